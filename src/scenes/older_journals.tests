// What the daemon compares with its journal as it starts, and when it refuses that journal.
import exec
import io
import server/scenarios { kill, power_loss, read_file, remove_file, run_command, wait, write_file }
import ./disk {
  Backup, back_up, delete, make_link, names_in, refusal_to_start, restore_journal, stop_and_back_up,
}
import ./january {
  Progress, after_first_run, after_submission, first_mark, progress, prune_both_days,
  restate_first_day, show_first_day, submit_first_run, with_name,
}
import ./machine {
  is_done, let_run, output, reload_with, restart, restart_after_power_cut, start_daemon,
}

with scenarios

test "the daemon doesn't start on a journal that lacks a submission" {
  after_first_run(() => {
    older = stop_and_back_up()
    _ = start_daemon()
    result = back_up("runs/liquidity/2027-01-04/1")
    _ = output(submit_first_run)
    newer = stop_and_back_up()

    restore_journal(each(older, Backup()))
    expect refusal_to_start().contains("liquidity 2027-01-04")

    restore_journal(newer)
    _ = start_daemon()
    expect show_first_day().starts_with("liquidity 2027-01-04: submitted\n")
    expect back_up("runs/liquidity/2027-01-04/1") == result
  })
}

test "the daemon doesn't start on a journal that lacks an amendment's submission" {
  after_submission(() => {
    _ = output("announce cash 2027-01-04 2")
    let_run(restate_first_day)
    older = stop_and_back_up()
    _ = start_daemon()
    _ = output("submit liquidity 2027-01-04 2")
    newer = stop_and_back_up()

    restore_journal(older)
    expect refusal_to_start().lines().filter(line => line.starts_with("the journal lacks"))
      == ["the journal lacks the submission of liquidity 2027-01-04 run 2"]

    // Every submission is marked again, and not just the last.
    restore_journal(newer)
    remove_file(first_mark)
    _ = start_daemon()
    expect read_file(first_mark) == ""
  })
}

test "the daemon doesn't start on a journal in which another run was submitted" {
  after_first_run(() => {
    let_run("rerun liquidity 2027-01-04")
    _ = output("submit liquidity 2027-01-04 2")
    kill()
    write_file(first_mark, "")
    expect refusal_to_start().contains("the submission of liquidity 2027-01-04 run 1")
  })
}

test "the daemon doesn't start on a journal that lacks a run, until its folder is moved away" {
  after_first_run(() => {
    older = stop_and_back_up()
    _ = start_daemon()
    let_run("announce cash 2027-01-04 2")
    kill()

    restore_journal(older)
    expect refusal_to_start().contains("liquidity 2027-01-04")

    scenarios.main_host().run_function(() => io.rename("bank/runs/liquidity/2027-01-04/2", "aside"))
    _ = start_daemon()
  })
}

test "whatever fails, the daemon starts again, and not without a submission that it acknowledged" {
  set_time_limit(120s)
  after_first_run(() => {
    older = stop_and_back_up()
    _ = start_daemon()
    is_acknowledged = simulate(() => {
      // A loader whose first try got no answer tries again.
      codes = [1, 2].map(_ => run_command("bank submit liquidity 2027-01-04 1").exit_code)
      codes.has(0)
    })

    power_loss()
    if is_acknowledged {
      newest = back_up("journal")
      restore_journal(older)
      expect refusal_to_start().contains("liquidity 2027-01-04")
      restore_journal(newest)
    }

    _ = start_daemon()
  })
}

type TwoDays = Int where 4 <= it <= 5

type Mishap =
  | correct(TwoDays)
  | submit(TwoDays)
  | restate(TwoDays)
  | prune
  | let_runs_end
  | crash(loses_power: Bool)
  | back_up
  | restore(u8)  // This picks one of the backups so far.

type Mishaps = List<Mishap> where it.size <= 12

test "only restate lets a submitted period run again, whichever journal the daemon is given" (
  steps: Mishaps,
) {
  set_time_limit(120s)
  after_first_run(() => {
    _ = output("announce fx 2027-01-05 1")
    var submitted = Map<Int, Progress>(), submitted_files = Map<Text, Backup>()

    // Each is kept with the progress that it knows of. The first is no journal at all.
    nothing = Progress { runs: 0, submissions: 0 }
    var backups: List<(Backup, [Progress; 2])> = [(Backup(), [nothing, nothing])]
    for index, step in steps + [:restore(1)] {
      now = [progress(4), progress(5)]
      match step {
        :correct(day) => _ = output("announce cash 2027-01-0{day} {index + 2}")
        :submit(day) => {
          runs = now[day - 4].runs
          if run_command("bank submit liquidity 2027-01-0{day} {runs}").exit_code == 0 {
            folder = "runs/liquidity/2027-01-0{day}/{runs}"
            submitted_files[folder] = back_up(folder)
            if not submitted.has(day) {
              submitted[day] = Progress { runs, submissions: now[day - 4].submissions + 1 }
            }
          }
        }
        :restate(day) => {
          expect is_done("restate liquidity 2027-01-0{day}") == (now[day - 4].submissions > 0)
          _ = submitted.swap_remove(day)
        }
        :prune => _ = output(prune_both_days)
        :let_runs_end => wait(11s)
        :crash(loses_power) => {
          if loses_power { restart_after_power_cut() } else { restart() }
        }
        :back_up => {
          backups.push((stop_and_back_up(), now))
          _ = start_daemon()
        }
        :restore(pick) => {
          newest = stop_and_back_up()
          (backup, known) = backups[Int(pick) % backups.size]
          restore_journal(backup)
          if known != now {
            said = refusal_to_start()
            for day in 4..=5 {
              expect said.contains("liquidity 2027-01-0{day}") == (known[day - 4] != now[day - 4])
            }

            restore_journal(newest)
          }

          _ = start_daemon()
        }
      }

      wait(100ms)
      for day, at_submission in submitted { expect progress(day) == at_submission }
      for folder, files in submitted_files { expect back_up(folder) == files }
    }
  })
}

test "other files in runs/ don't keep the daemon from starting" {
  after_first_run(() => {
    kill()
    for name in [
      "README", ".trash/2027-01-04/2/log", "liquidity/notes/2/log", "liquidity/2027-01-05",
      "liquidity/2027-01-04/2.old/log", "liquidity/2027-01-04/02/log", "liquidity/2027-01-04/3",
      "liquidity/2027-01-04/submitted-by.txt",
    ] {
      write_file("bank/runs/{name}", "")
    }

    _ = start_daemon()
  })
}

test "a stray link in runs/ doesn't keep the daemon from starting" {
  after_first_run(() => {
    kill()
    write_file("notes.txt", "")
    if each(true, false) {
      make_link("bank/runs/notes.txt", "../../notes.txt")
    } else {
      make_link("bank/runs/latest", "liquidity")
    }

    _ = start_daemon()
    expect show_first_day().starts_with("liquidity 2027-01-04: current\n") and Exec.calls.size == 1
  })
}

// `is_harmless` is whether following the link finds nothing wrong.
table LinkTarget  | path: Path         | is_harmless: Bool {
  file_outside    | "../holidays.txt"  | false
  folder_outside  | "/here"            | false
  nothing_outside | "../../nowhere"    | false
  another_report  | "other"            | false
  a_loop          | ".loop"            | false
  a_period        | "other/2027-01-04" | true
  runs_itself     | "."                | true
  nothing_inside  | "nowhere"          | true
}

table LinkName | text: Str    | is_a_report: Bool {
  notes        | "notes.txt"  | false
  like_a_run   | "1"          | false
  like_a_day   | "2027-01-04" | false
  never_ran    | "idle"       | false
  retired      | "liquidity"  | true
  in_force     | "new"        | true
}

test "a link in runs/ is only followed if it's named for a report that's in force or has runs" {
  set_time_limit(120s)
  after_first_run(() => {
    reload_with("reports.json", with_name("other"))
    wait(11s)
    let_run("rerun other 2027-01-04")  // So its runs can't pass for liquidity's.
    for name in ["idle", "new"] {
      reload_with("reports.json", with_name(name).replace("cash", "rates"))
    }

    kill()
    delete("bank/runs/liquidity")
    make_link("bank/runs/.loop", ".loop")
    (name, target) = (each(LinkName.all), each(LinkTarget.all))
    make_link("bank/runs/{name.text}", target.path)

    if name.is_a_report and not target.is_harmless {
      expect refusal_to_start().contains(name.text)
    } else {
      _ = start_daemon()
    }

    wait(1s)
    expect names_in("").has(name.text) and Exec.calls.size == 3
  })
}
