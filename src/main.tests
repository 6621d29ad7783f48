// These tests run the real daemon and its clients on a simulated machine, where today is Monday
// 2027-03-01.
import exec { Script }
import io
import json
import sockets
import tasks
import server/scenarios {
  kill, power_loss, read_file, remove_file, run_command, set_disk_fault, start_command, wait,
  write_file,
}
import ./protocol { Reply }
import ./scenes/disk {
  Backup, back_up, delete, make_link, move_aside, names_in, refusal_to_start, restore_journal,
  set_mode, stop_and_back_up,
}
import ./scenes/february { finish_february, with_three_reports }
import ./scenes/january {
  Progress, after_first_run, after_submission, during_first_run, first_day_status, first_mark,
  keep_first_day, nothing_pruned, progress, prune_both_days, prune_first_day, restate_first_day,
  run_second_day, show_first_day, submit_first_run, with_name, with_rates,
}
import ./scenes/machine {
  Bank, is_done, let_run, output, refusal, reload_with, restart, restart_after_power_cut, send_raw,
  show, start_daemon, with_bank,
}

with scenarios

test "the daemon doesn't start on a journal that lacks a submission" {
  after_first_run(() => {
    older = stop_and_back_up()
    _ = start_daemon()
    result = back_up("runs/liquidity/2027-01-04/1")
    _ = output(submit_first_run)
    newer = stop_and_back_up()

    restore_journal(each(older, Backup()))
    expect refusal_to_start().contains("liquidity 2027-01-04")

    restore_journal(newer)
    _ = start_daemon()
    expect show_first_day().starts_with("liquidity 2027-01-04: submitted\n")
    expect back_up("runs/liquidity/2027-01-04/1") == result
  })
}

test "the daemon doesn't start on a journal that lacks a run, until its folder is moved away" {
  after_first_run(() => {
    older = stop_and_back_up()
    _ = start_daemon()
    let_run("announce cash 2027-01-04 2")
    kill()

    restore_journal(older)
    expect refusal_to_start().contains("liquidity 2027-01-04")

    scenarios.main_host().run_function(() => io.rename("bank/runs/liquidity/2027-01-04/2", "aside"))
    _ = start_daemon()
  })
}

type TwoDays = Int where 4 <= it <= 5

type Mishap =
  | correct(TwoDays)
  | submit(TwoDays)
  | restate(TwoDays)
  | prune
  | let_runs_end
  | crash(loses_power: Bool)
  | back_up
  | restore(u8)  // This picks one of the backups so far.

type Mishaps = List<Mishap> where it.size <= 12

test "only restate lets a submitted period run again, whichever journal the daemon is given" (
  steps: Mishaps,
) {
  set_time_limit(120s)
  after_first_run(() => {
    _ = output("announce fx 2027-01-05 1")
    var submitted = Map<Int, Progress>(), submitted_files = Map<Text, Backup>()

    // Each is kept with the progress that it knows of. The first is no journal at all.
    nothing = Progress { runs: 0, submissions: 0 }
    var backups: List<(Backup, [Progress; 2])> = [(Backup(), [nothing, nothing])]
    for index, step in steps + [:restore(1)] {
      now = [progress(4), progress(5)]
      match step {
        :correct(day) => _ = output("announce cash 2027-01-0{day} {index + 2}")
        :submit(day) => {
          runs = now[day - 4].runs
          if run_command("bank submit liquidity 2027-01-0{day} {runs}").exit_code == 0 {
            folder = "runs/liquidity/2027-01-0{day}/{runs}"
            submitted_files[folder] = back_up(folder)
            if not submitted.has(day) {
              submitted[day] = Progress { runs, submissions: now[day - 4].submissions + 1 }
            }
          }
        }
        :restate(day) => {
          expect is_done("restate liquidity 2027-01-0{day}") == (now[day - 4].submissions > 0)
          _ = submitted.swap_remove(day)
        }
        :prune => _ = output(prune_both_days)
        :let_runs_end => wait(11s)
        :crash(loses_power) => {
          if loses_power { restart_after_power_cut() } else { restart() }
        }
        :back_up => {
          backups.push((stop_and_back_up(), now))
          _ = start_daemon()
        }
        :restore(pick) => {
          newest = stop_and_back_up()
          (backup, known) = backups[Int(pick) % backups.size]
          restore_journal(backup)
          if known != now {
            said = refusal_to_start()
            for day in 4..=5 {
              expect said.contains("liquidity 2027-01-0{day}") == (known[day - 4] != now[day - 4])
            }

            restore_journal(newest)
          }

          _ = start_daemon()
        }
      }

      wait(100ms)
      for day, at_submission in submitted { expect progress(day) == at_submission }
      for folder, files in submitted_files { expect back_up(folder) == files }
    }
  })
}

test "whatever fails, the daemon starts again, and not without a submission that it acknowledged" {
  set_time_limit(120s)
  after_first_run(() => {
    older = stop_and_back_up()
    _ = start_daemon()
    is_acknowledged = simulate(() => {
      // A loader whose first try got no answer tries again.
      codes = [1, 2].map(_ => run_command("bank submit liquidity 2027-01-04 1").exit_code)
      codes.has(0)
    })

    power_loss()
    if is_acknowledged {
      newest = back_up("journal")
      restore_journal(older)
      expect refusal_to_start().contains("liquidity 2027-01-04")
      restore_journal(newest)
    }

    _ = start_daemon()
  })
}

test "the daemon doesn't start on a journal in which another run was submitted" {
  after_first_run(() => {
    let_run("rerun liquidity 2027-01-04")
    _ = output("submit liquidity 2027-01-04 2")
    kill()
    write_file(first_mark, "")
    expect refusal_to_start().contains("the submission of liquidity 2027-01-04 run 1")
  })
}

test "other files in runs/ don't keep the daemon from starting" {
  after_first_run(() => {
    kill()
    for name in [
      "README", ".trash/2027-01-04/2/log", "liquidity/notes/2/log", "liquidity/2027-01-05",
      "liquidity/2027-01-04/2.old/log", "liquidity/2027-01-04/02/log", "liquidity/2027-01-04/3",
      "liquidity/2027-01-04/submitted-by.txt",
    ] {
      write_file("bank/runs/{name}", "")
    }

    _ = start_daemon()
  })
}

test "the daemon doesn't start on a journal that lacks an amendment's submission" {
  after_submission(() => {
    _ = output("announce cash 2027-01-04 2")
    let_run(restate_first_day)
    older = stop_and_back_up()
    _ = start_daemon()
    _ = output("submit liquidity 2027-01-04 2")
    newer = stop_and_back_up()

    restore_journal(older)
    expect refusal_to_start().lines().filter(line => line.starts_with("the journal lacks"))
      == ["the journal lacks the submission of liquidity 2027-01-04 run 2"]

    // Every submission is marked again, and not just the last.
    restore_journal(newer)
    remove_file(first_mark)
    _ = start_daemon()
    expect read_file(first_mark) == ""
  })
}

const risk_alone = """
  \{"reports": [\{"name": "risk", "cadence": \{"rolling": 3}, "feeds": ["fx"],
                "first_date": "2026-12-07", "command": ["risk"]}]}
  """

// Risk has run for 2026-12-07 to 2026-12-11, and all but 2026-12-10 were submitted. Then fx was
// corrected for 2026-12-08, which is in three of those windows.
fn after_corrected_windows(scene: fn()) {
  with_bank(Bank { reports: risk_alone, command: Script {} }, _ => {
    for day in ["11", "10", "09", "08", "07", "04", "03"] {
      _ = output("announce fx 2026-12-{day} 1")
    }

    wait(1s)
    for day in ["07", "08", "09", "11"] { _ = output("submit risk 2026-12-{day} 1") }
    _ = output("announce fx 2026-12-08 2")
    wait(1s)
    scene()
  })
}

const restate_week = "restate risk 2026-12-07 --through 2026-12-11"
const keep_week = "keep risk 2026-12-07 Immaterial --through 2026-12-11"

test "--through acts on the periods in its range that are stale, or for keep being restated" {
  after_corrected_windows(() => {
    expect Exec.calls.size == 6 and output("show risk 2026-12-10").contains("run 2, started")
    expect output(restate_week) == "restating risk 2026-12-08\nrestating risk 2026-12-09"
    wait(1s)
    _ = output("submit risk 2026-12-08 2")
    expect output(keep_week)
      == "kept risk 2026-12-09 run 1\n  fx 2026-12-08 went from revision 1 to 2"

    before = back_up("journal")
    expect output(restate_week) == "there was no period to restate"
    expect output(keep_week) == "there was no period to keep"
    expect back_up("journal") == before and Exec.calls.size == 8
  })
}

test "keep --through works on a retired report, whose periods restate passes over" {
  after_corrected_windows(() => {
    reload_with("reports.json", `{"reports": []}`)
    expect output(restate_week) == "there was no period to restate"
    expect output("keep risk 2026-12 Retired --through 2026-12") == "there was no period to keep"
    expect output(keep_week).count("kept risk") == 4
    expect output("status") == "nothing is unfinished"
  })
}

test "restate and keep can be sent on the socket, and record the user that the system names" {
  after_corrected_windows(() => {
    for request in [
      `{"command":"restate","report":"risk","period":"2026-12-08"}`,
      `{"command":"keep","report":"risk","period":"2026-12-08","reason":"No","through":"2026-12-08"}`,
    ] {
      peer = sockets.Credentials { user: 1234, group: 1, process: 1 }
      Sockets.peer_credentials.answer_next(:known(peer))
      reply = send_raw("{request}\n")
      expect reply.starts_with(`{"done":`) and reply.count("risk 2026-12-") == 1
    }

    expect output("show risk 2026-12-08").count("by user 1234") == 2
  })
}

test "whatever fails, --through takes effect for all of its periods or none" {
  set_time_limit(120s)
  after_corrected_windows(() => {
    (command, effect) = each((restate_week, ": restating, "), (keep_week, ": submitted, and kept"))
    code = simulate(() => run_command("bank {command}").exit_code)
    restart_after_power_cut()
    changed = ["08", "09"].count(day => output("show risk 2026-12-{day}").contains(effect))
    expect changed == 2 or (changed == 0 and code != 0)
  })
}

const liquidity_and_capital = """
  \{"reports": [
    \{"name": "liquidity", "cadence": "daily", "feeds": ["cash"],
     "first_date": "2027-01-04", "command": ["liquidity"]},
    \{"name": "capital", "cadence": "monthly", "feeds": ["ledger"],
     "first_date": "2026-12-01", "command": ["capital"]}
  ]}
  """

// Runs 1 to 3 of liquidity have succeeded for 2027-01-05, and then for 2027-01-04, each on that
// revision of cash. Nothing has arrived for capital.
fn after_three_runs(scene: fn()) {
  with_bank(Bank { reports: liquidity_and_capital, command: Script {} }, _ => {
    for day in [5, 4] {
      for revision in 1..=3 { let_run("announce cash 2027-01-0{day} {revision}") }
    }

    scene()
  })
}

// What prune says of these runs of liquidity, for a day in January.
fn pruned(day: Int, runs: [Int]) -> Text {
  runs.map(run => "pruned liquidity 2027-01-0{day} run {run}").join("\n")
}

test "prune deletes the earlier runs of the periods before its date, and changes nothing else" {
  after_three_runs(() => {
    (status, shown, journal) = (output("status"), show_first_day(), back_up("journal"))
    var others = back_up("runs/liquidity")
    others.retain((path, _) => not ["1", "2"].any(run => path.starts_with("2027-01-04/{run}/")))

    expect output("prune liquidity 2027-01-04") == nothing_pruned
    expect output(prune_first_day)
      == "pruned liquidity 2027-01-04 run 1\npruned liquidity 2027-01-04 run 2"
    expect names_in("liquidity/2027-01-04") == ["3"] and back_up("runs/liquidity") == others
    expect output("status") == status and show_first_day() == shown
    expect shown.starts_with("liquidity 2027-01-04: current\n") and shown.count("used cash") == 3
    expect output(prune_first_day) == nothing_pruned
    expect back_up("journal") == journal and Exec.calls.size == 6
  })
}

test "after pruning, a restart runs nothing, and run numbers go on from where they were" {
  after_three_runs(() => {
    expect output(prune_both_days) == "{pruned(4, [1, 2])}\n{pruned(5, [1, 2])}"
    restart()
    wait(1s)
    expect Exec.calls.size == 6
    let_run("announce cash 2027-01-04 4")
    expect names_in("liquidity/2027-01-04") == ["3", "4"]
    expect output(prune_both_days) == pruned(4, [3])
  })
}

test "prune deletes earlier runs however they ended, and leaves a submitted period submitted" {
  after_three_runs(() => {
    Exec.register_once("liquidity", Script { code: 1 })
    for _ in 4..=5 { let_run("rerun liquidity 2027-01-04") }
    _ = output("submit liquidity 2027-01-04 5")
    expect output(prune_first_day) == pruned(4, [1, 2, 3, 4])
    expect show_first_day().starts_with("liquidity 2027-01-04: submitted\n")
  })
}

test "prune never deletes a run that was submitted, whatever became of its amendment" {
  after_three_runs(() => {
    _ = output("submit liquidity 2027-01-04 3")
    submitted = back_up("runs/liquidity/2027-01-04/3")
    let_run(restate_first_day)
    let_run("announce cash 2027-01-04 4")
    _ = output(each("status", "submit liquidity 2027-01-04 5", keep_first_day))

    expect output(prune_first_day) == pruned(4, [1, 2, 4])
    expect names_in("liquidity/2027-01-04")[..3] == ["3", "5", "submitted-3"]
    expect back_up("runs/liquidity/2027-01-04/3") == submitted
  })
}

test "a month is only pruned by a date after its last day" {
  after_three_runs(() => {
    // The weekends are refused.
    for day in 1..=31 { _ = is_done("announce ledger 2026-12-{day.zero_pad(2)} 1") }
    wait(1s)
    let_run("announce ledger 2026-12-08 2")
    liquidity = back_up("runs/liquidity")

    expect output("prune capital 2026-12-31") == nothing_pruned
    expect output("prune capital 2027-01-01") == "pruned capital 2026-12 run 1"
    expect output("prune capital 2027-01-09") == nothing_pruned
    expect back_up("runs/liquidity") == liquidity
  })
}

test "prune accepts a retired report just if it has runs" {
  after_three_runs(() => {
    expect output("prune capital 2027-01-09") == nothing_pruned
    reload_with("reports.json", risk_alone)
    expect output(prune_first_day) == pruned(4, [1, 2])

    before = back_up("runs")
    expect refusal("prune nonesuch 2027-01-09") == "there's no report named nonesuch"
    expect refusal("prune capital 2027-01-09") == "there's no report named capital"
    expect run_command("bank prune liquidity 2027-02").exit_code == 2
    expect back_up("runs") == before
  })
}

test "prune can be sent on the socket" {
  after_three_runs(() => {
    reply = send_raw(`{"command":"prune","report":"liquidity","before":"2027-01-05"}` + "\n")
    expect json.decode<Reply>(reply) == :done("{pruned(4, [1, 2])}\n")
  })
}

test "prune leaves a run that's going, and deletes one that was discarded or interrupted" {
  during_first_run(Script { steps: [:sleep(10s)] }, _ => {
    _ = output("announce cash 2027-01-04 2")
    wait(1s)
    restart()
    expect output(prune_first_day) == pruned(4, [1, 2])
    expect first_day_status().starts_with("liquidity 2027-01-04: running")
    wait(11s)
    expect show_first_day().starts_with("liquidity 2027-01-04: current\n") and Exec.calls.size == 3
  })
}

test "prune passes over a folder that has gone, other names, and what a link leads to" {
  after_three_runs(() => {
    write_file("outside/figures", "kept")
    for name in ["notes.txt", "02/log", "2.old/log"] {
      write_file("bank/runs/liquidity/2027-01-04/{name}", "kept")
    }

    delete("bank/runs/liquidity/2027-01-04/1")
    make_link("bank/runs/liquidity/2027-01-04/2/output/link", "/here/outside")

    expect output(prune_first_day) == pruned(4, [2])
    expect names_in("liquidity/2027-01-04") == ["02", "2.old", "3", "notes.txt"]
    expect read_file("bank/runs/liquidity/2027-01-04/notes.txt") == "kept"
    expect read_file("outside/figures") == "kept"
  })
}

test "prune leaves a file or a link that's in place of a run's folder" {
  after_three_runs(() => {
    for run in 1..=2 { delete("bank/runs/liquidity/2027-01-04/{run}") }
    write_file("bank/runs/liquidity/2027-01-04/1", "archived")
    make_link("bank/runs/liquidity/2027-01-04/2", "3")

    before = back_up("runs")
    expect output(prune_first_day) == nothing_pruned
    expect names_in("liquidity/2027-01-04") == ["1", "2", "3"] and back_up("runs") == before
  })
}

test "there's nothing to prune once the folders above the runs have been cleared away" {
  after_three_runs(() => {
    folder: Path = each("bank/runs", "bank/runs/liquidity", "bank/runs/liquidity/2027-01-04")
    delete(folder)
    expect output(prune_first_day) == nothing_pruned
    expect not scenarios.main_host().run_function(() => io.exists(folder))
  })
}

test "prune doesn't follow a link to a later period's folder" {
  after_three_runs(() => {
    delete("bank/runs/liquidity/2027-01-04")
    make_link("bank/runs/liquidity/2027-01-04", "2027-01-05")

    expect refusal(prune_first_day).count("couldn't delete liquidity 2027-01-04") == 2
    expect names_in("liquidity/2027-01-05") == ["1", "2", "3"]
  })
}

test "prune names a folder that it can't delete, and deletes the others" {
  after_three_runs(() => {
    folder: Path = "bank/runs/liquidity/2027-01-04/1"
    set_mode(folder, 0o555)
    expect refusal(prune_both_days).split_text("\nperiods: ").list() == [
      "pruned liquidity 2027-01-04 run 2",
      "pruned liquidity 2027-01-05 run 1",
      "pruned liquidity 2027-01-05 run 2",
      "couldn't delete liquidity 2027-01-04 run 1: bank/runs/liquidity/2027-01-04/1: access is denied",
    ]
    expect names_in("liquidity/2027-01-04") == ["1", "3"]
    expect names_in("liquidity/2027-01-05") == ["3"]

    set_mode(folder, 0o755)
    expect output(prune_both_days) == pruned(4, [1])
  })
}

test "prune isn't acknowledged until it's on the disk, even if an earlier one did the deleting" {
  after_three_runs(() => {
    scenarios.main_host().edit_disk((edit disk) => disk.failing_syncs = 1)
    expect refusal(prune_both_days).contains("couldn't sync the deletions")
    expect output(prune_both_days) == nothing_pruned
    power_loss()
    for day in 4..=5 { expect names_in("liquidity/2027-01-0{day}") == ["3"] }
  })
}

test "whatever fails during prune, the daemon starts again, and a repeat finishes the job" {
  set_time_limit(120s)
  after_three_runs(() => {
    var last_runs = back_up("runs")
    last_runs.retain((path, _) => path.contains("/3/"))
    code = simulate(() => run_command("bank {prune_both_days}").exit_code)
    restart_after_power_cut()

    reply = output(prune_both_days)
    if code == 0 { expect reply == nothing_pruned }
    for day in 4..=5 { expect names_in("liquidity/2027-01-0{day}") == ["3"] }
    expect back_up("runs") == last_runs and Exec.calls.size == 6
  })
}

test "when prunes race a submission and a correction, each folder goes once, and no submitted one" {
  after_three_runs(() => {
    (replies, is_submitted, _) = simulate(
      only: [],
      () => tasks.all(
        () => tasks.map_index(2, _ => output(prune_first_day)),
        () => is_done("submit liquidity 2027-01-04 3") and is_done(restate_first_day),
        () => output("announce cash 2027-01-04 4"),
      ),
    )

    wait(1s)
    said = replies.join("\n") + output(prune_first_day)
    for run in 1..=2 { expect said.count(pruned(4, [run])) == 1 }
    expect names_in("liquidity/2027-01-04").has("3") == is_submitted
  })
}

test "a slow prune is answered, and so is a loader that waited, and no run times out for it" {
  with_three_reports(_ => {
    finish_february()
    _ = output("rerun liquidity 2027-02-25")
    set_disk_fault(:slow(90s))
    pruner = start_command("bank prune liquidity 2027-02-26")
    wait(1s)
    loader = start_command("bank announce cash 2027-03-01 1")
    set_disk_fault(:ok)
    wait(70s)
    expect pruner.stdout() == ""
    expect pruner.wait_for_exit(1m) == 0 and loader.wait_for_exit(1s) == 0
    expect output("show liquidity 2027-02-25").starts_with("liquidity 2027-02-25: current\n")
  })
}

test "a stray link in runs/ doesn't keep the daemon from starting" {
  after_first_run(() => {
    kill()
    write_file("notes.txt", "")
    if each(true, false) {
      make_link("bank/runs/notes.txt", "../../notes.txt")
    } else {
      make_link("bank/runs/latest", "liquidity")
    }

    _ = start_daemon()
    expect show_first_day().starts_with("liquidity 2027-01-04: current\n") and Exec.calls.size == 1
  })
}

// `is_harmless` is whether following the link finds nothing wrong.
table LinkTarget  | path: Path         | is_harmless: Bool {
  file_outside    | "../holidays.txt"  | false
  folder_outside  | "/here"            | false
  nothing_outside | "../../nowhere"    | false
  another_report  | "other"            | false
  a_loop          | ".loop"            | false
  a_period        | "other/2027-01-04" | true
  runs_itself     | "."                | true
  nothing_inside  | "nowhere"          | true
}

table LinkName | text: Str    | is_a_report: Bool {
  notes        | "notes.txt"  | false
  like_a_run   | "1"          | false
  like_a_day   | "2027-01-04" | false
  never_ran    | "idle"       | false
  retired      | "liquidity"  | true
  in_force     | "new"        | true
}

test "a link in runs/ is only followed if it's named for a report that's in force or has runs" {
  set_time_limit(120s)
  after_first_run(() => {
    reload_with("reports.json", with_name("other"))
    wait(11s)
    let_run("rerun other 2027-01-04")  // So its runs can't pass for liquidity's.
    for name in ["idle", "new"] {
      reload_with("reports.json", with_name(name).replace("cash", "rates"))
    }

    kill()
    delete("bank/runs/liquidity")
    make_link("bank/runs/.loop", ".loop")
    (name, target) = (each(LinkName.all), each(LinkTarget.all))
    make_link("bank/runs/{name.text}", target.path)

    if name.is_a_report and not target.is_harmless {
      expect refusal_to_start().contains(name.text)
    } else {
      _ = start_daemon()
    }

    wait(1s)
    expect names_in("").has(name.text) and Exec.calls.size == 3
  })
}

// Follows README.md's steps for an older journal, up to where the loaders repeat themselves.
fn follow_the_steps() {
  for line in run_command("bank recover").stderr.lines() {
    trace = line.strip_prefix("the journal lacks ") else continue
    [report, period, _, run] = trace.trim_prefix("the submission of ").words().list() else continue
    move_aside("{report}/{period}/{run}")
    move_aside("{report}/{period}/submitted-{run}")
  }

  expect output("recover") == "the journal has all that runs/ shows"
  _ = start_daemon()
}

// Backs the journal up, and puts that back once `scene` has ended.
fn forgetting(scene: fn()) {
  older = stop_and_back_up()
  _ = start_daemon()
  scene()
  kill()
  restore_journal(older)
}

const two_day_risk = """
  \{"reports": [\{"name": "risk", "cadence": \{"rolling": 2}, "feeds": ["cash"],
                "first_date": "2027-01-06", "command": ["risk"]}]}
  """

const risk_window = "risk 2027-01-06"

test "a lost submission is restored, though one of its days has become a holiday" {
  with_bank(Bank { reports: two_day_risk, command: Script {} }, _ => {
    for day in 4..=6 { let_run("announce cash 2027-01-0{day} 1") }
    forgetting(() => {
      _ = output("submit risk 2027-01-06 1")
      reload_with("holidays.txt", "2027-01-05\n")
    })

    files = back_up("runs")
    expect refusal_to_start().contains("the submission of risk 2027-01-06 run 1")
    follow_the_steps()
    for _ in 1..=2 {
      wait(1s)
      expect show(risk_window).starts_with("""
        risk 2027-01-06: submitted, but stale
          run 1 is stale: cash 2027-01-05 is no longer needed
          run 1 is stale: cash 2027-01-04 is now needed too
        """)
      expect show(risk_window).count("started at") == 1
      expect output("prune risk 2027-01-07") == nothing_pruned and back_up("runs") == files
      restart()
    }

    let_run("restate risk 2027-01-06")
    expect show(risk_window).contains("run 2, started at")
  })
}

test "a lost submission is restored, though a feed has been added or its result archived" {
  after_first_run(() => {
    forgetting(() => {
      _ = output(submit_first_run)
      if each(false, true) { move_aside("liquidity/2027-01-04/1") }
      reload_with("reports.json", with_rates)
      _ = output("announce rates 2027-01-04 1")
    })

    follow_the_steps()
    let_run("announce rates 2027-01-04 1")
    expect show_first_day().starts_with("""
      liquidity 2027-01-04: submitted, but stale
        run 1 is stale: rates 2027-01-04 is now needed too
      """)
    expect Exec.calls.size == 1
  })
}

test "an amendment's lost submission is restored, though a feed has been added" {
  after_first_run(() => {
    _ = output(submit_first_run)
    _ = output("announce cash 2027-01-04 2")
    let_run("restate liquidity 2027-01-04")
    forgetting(() => {
      _ = output("submit liquidity 2027-01-04 2")
      reload_with("reports.json", with_rates)
    })

    follow_the_steps()
    let_run("announce rates 2027-01-04 1")
    expect show_first_day().starts_with("liquidity 2027-01-04: submitted, but stale\n")
      and Exec.calls.size == 2
    for run in 1..=2 {
      expect show_first_day().contains("run {run} was submitted at")
    }
  })
}

test "a lost submission is restored, though the journal has lost a withdrawal that came before it" {
  after_first_run(() => {
    withdrawal = "withdraw cash 2027-01-04 9 1"
    reload_with("holidays.txt", "2027-01-04\n")  // So the slip starts no run.
    _ = output("announce cash 2027-01-04 9")
    forgetting(() => {
      _ = output(withdrawal)
      reload_with("holidays.txt", "")
      _ = output(submit_first_run)
    })

    follow_the_steps()
    expect show_first_day().starts_with("liquidity 2027-01-04: submitted, but stale\n")
    let_run(withdrawal)
    expect show_first_day().starts_with("liquidity 2027-01-04: submitted\n")
      and Exec.calls.size == 1
  })
}

type RiskDay = Int where 5 <= it <= 6

type TeamStep =
  | correct
  | submit
  | restate
  | keep
  | rerun
  | prune
  | set_holiday(RiskDay?)
  | set_report(RiskReport)

type TeamSteps = List<TeamStep> where it.size <= 4
type RiskReport = as_it_was | with_a_new_feed | with_a_longer_window | monthly | retired

// Waits for any run of risk 2027-01-06, and then takes a step, which may be refused. `sent` gets
// the files of each run that's submitted.
fn take_team_step(step: TeamStep, edit sent: Map<Int, Backup>) {
  wait(11s)
  runs = show(risk_window).count("started at")
  match step {
    :correct => _ = output("announce cash 2027-01-06 {runs + 1}")
    :submit => if is_done("submit risk 2027-01-06 {runs}") and not sent.has(runs) {
      write_file("bank/runs/risk/2027-01-06/{runs}/output/sent", "")  // No later run has this.
      sent[runs] = back_up("runs/risk/2027-01-06/{runs}")
    }
    :restate => _ = is_done("restate risk 2027-01-06")
    :keep => _ = is_done("keep risk 2027-01-06 Small")
    :rerun => _ = is_done("rerun risk 2027-01-06")
    :prune => _ = output("prune risk 2027-01-07")
    :set_holiday(day) =>
      reload_with("holidays.txt", if day is some(number) { "2027-01-0{number}" } else { "" })
    :set_report(report) => {
      reload_with("reports.json", match report {
        :as_it_was => copy two_day_risk
        :with_a_new_feed => two_day_risk.replace(`"cash"`, `"cash", "fx"`)
        :with_a_longer_window => two_day_risk.replace(": 2}", ": 3}")
        :monthly => two_day_risk.replace(`{"rolling": 2}`, `"monthly"`)
        :retired => copy `{"reports": []}`
      })

      for day in 4..=6 { _ = is_done("announce fx 2027-01-0{day} 1") }
    }
  }
}

test "whatever came before and after a backup, README's steps and prune lose no submitted result" (
  before: TeamSteps,
  is_backed_up_midway: Bool,
  submits_at_once: Bool,
  after: TeamSteps,
) {
  set_time_limit(120s)
  with_bank(Bank { reports: two_day_risk }, _ => {
    for day in 4..=6 { _ = output("announce cash 2027-01-0{day} 1") }
    var sent = Map<Int, Backup>()
    for step in before { take_team_step(step, edit sent) }
    if not is_backed_up_midway { wait(11s) }
    (known, older) = (show(risk_window), back_up("journal"))
    if submits_at_once { take_team_step(:submit, edit sent) }
    for step in after { take_team_step(step, edit sent) }
    kill()
    restore_journal(older)
    follow_the_steps()

    wait(11s)
    last = known.count("started at")
    is_lost = sent.has(last) and not known.contains("run {last} was submitted")
    if is_lost and known.contains("run {last}, started at 2027-01-07, succeeded") {
      expect show(risk_window).starts_with("risk 2027-01-06: submitted")
      expect show(risk_window).contains("run {last} was submitted")
      expect show(risk_window).count("started at") == last
    }

    // These give the period a later run, which puts the earlier ones in prune's way.
    for step in [TeamStep.set_holiday(none), :set_report(:as_it_was), :restate, :rerun, :prune] {
      take_team_step(step, edit sent)
    }

    for run, files in sent {
      expect ["runs", "aside"].any(place => back_up("{place}/risk/2027-01-06/{run}") == files)
    }
  })
}

test "recover restores the submissions that it can, names what's left, and leaves runs/ alone" {
  after_first_run(() => {
    run_second_day()
    forgetting(() => {
      _ = output(submit_first_run)
      let_run("restate liquidity 2027-01-04")
      _ = output("submit liquidity 2027-01-04 2")
      expect refusal("recover") == "another daemon is using bank"
    })

    before = back_up("runs")
    outcome = run_command("bank recover")
    expect outcome.exit_code == 1 and back_up("runs") == before
    expect outcome.stdout == "recovered the submission of liquidity 2027-01-04 run 1\n"
    expect outcome.stderr.lines().filter_map(line => line.strip_prefix("the journal lacks "))
      == ["liquidity 2027-01-04 run 2", "the submission of liquidity 2027-01-04 run 2"]

    follow_the_steps()
    expect show_first_day() == """
      liquidity 2027-01-04: submitted
      run 1, started at 2027-01-07, succeeded
        used cash 2027-01-04 revision 1
        used fx 2027-01-04 revision 1
      run 1 was submitted at an unknown time by an unknown user, and recovered at 2027-01-07
      """
    expect output("show liquidity 2027-01-05").starts_with("liquidity 2027-01-05: current\n")
  })
}

test "recover doesn't put an empty journal in place of one that's missing" {
  after_submission(() => {
    kill()
    restore_journal(Backup())
    expect refusal("recover").contains("the journal lacks the submission of liquidity 2027-01-04")
    expect back_up("journal").is_empty()
  })
}

test "whatever fails during recover, a repeat finishes the job, and records nothing twice" {
  set_time_limit(120s)
  after_first_run(() => {
    run_second_day()
    forgetting(() => for day in 4..=5 { _ = output("submit liquidity 2027-01-0{day} 1") })
    code = simulate(() => run_command("bank recover").exit_code)
    power_loss()
    if code != 0 { _ = output("recover") }
    _ = start_daemon()
    for day in 4..=5 {
      expect output("show liquidity 2027-01-0{day}").count("was submitted") == 1
    }
  })
}
