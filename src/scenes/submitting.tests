// Submitting a result, and the mark that this leaves in runs/.
import exec { Script }
import file_details
import io
import sockets
import tasks
import server/scenarios {
  kill, power_loss, read_file, remove_file, run_command, start_command, wait,
}
import ./disk {
  back_up, delete, move_aside, names_in, refusal_to_start, restore_journal, set_mode,
  stop_and_back_up,
}
import ./february { deliver, finish_february, standings, with_three_reports }
import ./january {
  after_first_run, during_first_run, first_mark, progress, run_second_day, show_first_day,
  submit_first_run,
}
import ./machine {
  is_done, let_run, output, programs_run, refusal, reload_with, restart, restart_after_power_cut,
  start_daemon,
}

with scenarios

test "only the current run can be submitted" {
  with_three_reports(_ => {
    finish_february()
    _ = output("announce cash 2027-02-01 2")
    expect refusal("submit capital 2027-02 1")
      == "capital 2027-02 has no current result: it's running"
    wait(1m)
    expect refusal("submit capital 2027-02 1")
      == "the current result of capital 2027-02 is run 2, not run 1"
    expect refusal("submit capital 2027-02 3")
      == "the current result of capital 2027-02 is run 2, not run 3"
    expect refusal("submit capital 2027-03 1")
      == "capital 2027-03 has no current result: it's waiting"
    expect refusal("submit capital 2027-01 1") == "capital has no period 2027-01"
    expect refusal("submit capital 2027-02-01 1") == "capital has no period 2027-02-01"
    expect refusal("submit capitol 2027-02 1") == "there's no report named capitol"
    expect output("submit capital 2027-02 2") == "submitted capital 2027-02 run 2"
  })
}

test "a submitted report isn't rerun by a correction, even after a restart" {
  with_three_reports(_ => {
    finish_february()
    expect output("submit capital 2027-02 1") == "submitted capital 2027-02 run 1"
    expect standings().is_empty()
    expect output("announce cash 2027-02-25 2")
      .ends_with("stale: capital 2027-02 run 1 (submitted, so restate or keep it)")
    wait(1m)
    restart_after_power_cut()
    wait(1m)

    expect programs_run()[4..] == ["liquidity"]
    expect output("status capital").starts_with("""
      capital 2027-02: submitted, but stale
        run 1 is stale: cash 2027-02-25 went from revision 1 to 2
      """)
    expect output("submit capital 2027-02 1") == "capital 2027-02 run 1 was already submitted"
  })
}

test "a submission records the user that the system names" {
  with_three_reports(_ => {
    finish_february()
    Sockets.peer_credentials.answer_next(:known(sockets.Credentials {
      user: 1234,
      group: 1,
      process: 1,
    }))

    _ = output("submit capital 2027-02 1")
    expect output("show capital 2027-02").ends_with("by user 1234")
  })
}

test "when a submission races a correction, the report is either submitted or rerun" {
  with_three_reports(_ => {
    deliver("cash", [25])
    deliver("fx", [25])
    wait(11s)
    (submission, _) = simulate(
      only: [],
      () => tasks.all(
        () => run_command("bank submit liquidity 2027-02-25 1"),
        () => output("announce fx 2027-02-25 2"),
      ),
    )

    expected = if submission.exit_code == 0 { "submitted, but stale" } else { "running" }
    expect standings()[0] == "liquidity 2027-02-25: {expected}"
  })
}

test "a result that's gone can't be submitted, though an empty one can" {
  after_first_run(() => {
    delete(
      each(
        "bank/runs/liquidity/2027-01-04/1",
        "bank/runs/liquidity/2027-01-04/1/output",
        "bank/runs",
      )
    )
    expect refusal(submit_first_run)
      == "liquidity 2027-01-04 run 1 can't be submitted: "
        + "bank/runs/liquidity/2027-01-04/1/output is gone, so `rerun` the period"
    expect refusal("submit liquidity 2027-01-04 2").ends_with("is run 1, not run 2")
    restart()
    expect read_file(first_mark) is none
    expect not show_first_day().contains("submitted")

    let_run("rerun liquidity 2027-01-04")
    expect names_in("liquidity/2027-01-04/2/output").is_empty()
    expect output("submit liquidity 2027-01-04 2") == "submitted liquidity 2027-01-04 run 2"
    move_aside(each("liquidity/2027-01-04/2", "liquidity/2027-01-04"))
    expect output("submit liquidity 2027-01-04 2")
      == "liquidity 2027-01-04 run 2 was already submitted"
  })
}

test "a read-only period can't be submitted, and holds no other period up" {
  after_first_run(() => {
    folder: Path = "bank/runs/liquidity/2027-01-04"
    set_mode(folder, 0o555)
    expect refusal(submit_first_run)
      == "liquidity 2027-01-04 run 1 can't be submitted: "
        + "the daemon may not write to bank/runs/liquidity/2027-01-04"
    run_second_day()
    expect output("show liquidity 2027-01-05").starts_with("liquidity 2027-01-05: current\n")
    restart()
    expect show_first_day().starts_with("liquidity 2027-01-04: current\n")

    set_mode(folder, 0o755)
    expect output(submit_first_run) == "submitted liquidity 2027-01-04 run 1"
    set_mode(folder, 0o555)
    expect output(submit_first_run) == "liquidity 2027-01-04 run 1 was already submitted"
    restart()
  })
}

test "a refusal names both a read-only period and a result that's gone" {
  after_first_run(() => {
    delete("bank/runs/liquidity/2027-01-04/1/output")
    set_mode("bank/runs/liquidity/2027-01-04", 0o555)
    expect refusal(submit_first_run)
      == "liquidity 2027-01-04 run 1 can't be submitted: "
        + "the daemon may not write to bank/runs/liquidity/2027-01-04, "
        + "and bank/runs/liquidity/2027-01-04/1/output is gone, so `rerun` the period"
    expect show_first_day().starts_with("liquidity 2027-01-04: current\n")
    expect read_file(first_mark) is none
  })
}

type Tampering = owner_rights(Int) | deleted | now_a_file | moved_and_linked

fn tamper(name: Str, tampering: Tampering) {
  bank: Path = "bank"
  path = bank.inside(name) else panic("it's below bank/")
  scenarios.main_host().run_function(() => {
    if tampering is not :owner_rights(_) { io.rename(path, "moved") }
    match tampering {
      :owner_rights(rights) => file_details.chmod(path, rights << 6)
      :deleted => {}
      :now_a_file => io.save(path, "")
      :moved_and_linked => file_details.make_symlink("/here/moved", path)
    }
  })
}

test "whatever was done to runs/, submit marks a result or changes nothing, and the daemon goes on" {
  set_time_limit(120s)
  after_first_run(() => {
    period = "runs/liquidity/2027-01-04"
    name = each("runs", "runs/liquidity", period, "{period}/1", "{period}/1/output")
    tampering: Tampering = if each(true, false) {
      :owner_rights(each(0..8))
    } else {
      each(:deleted, :now_a_file, :moved_and_linked)
    }

    tamper(name, tampering)
    (journal, runs) = (back_up("journal"), back_up("runs"))
    if is_done(submit_first_run) {
      expect tampering is not :deleted | :now_a_file
      expect scenarios.main_host()
          .run_function(() => io.list_names("bank/runs/liquidity/2027-01-04"))
        == ["1", "submitted-1"]
      expect show_first_day().starts_with("liquidity 2027-01-04: submitted\n")
    } else {
      expect tampering != :owner_rights(7)
      expect back_up("journal") == journal and back_up("runs") == runs
      expect show_first_day().starts_with("liquidity 2027-01-04: current\n")
    }
  })
}

test "a daemon that can't mark a submission doesn't acknowledge it, or serve until it can" {
  during_first_run(Script {}, process => {
    wait(1s)

    // The disk fails once the journal has been synced.
    scenarios.main_host().edit_disk((edit disk) => disk.syncs_before_failure = 1)
    expect run_command("bank submit liquidity 2027-01-04 1").exit_code == 3
    expect process.wait_for_exit(10s) == 1
    scenarios.main_host().edit_disk((edit disk) => disk.syncs_before_failure = none)

    folder: Path = "bank/runs/liquidity/2027-01-04"
    set_mode(folder, 0o555)
    expect refusal_to_start().contains("denied")
    set_mode(folder, 0o755)
    _ = start_daemon()
    expect read_file(first_mark) == ""
  })
}

test "the daemon doesn't serve while a recorded submission's mark can't be made again" {
  during_first_run(Script {}, process => {
    wait(1s)
    _ = output(submit_first_run)
    remove_file(first_mark)
    folder: Path = "bank/runs/liquidity/2027-01-04"
    set_mode(folder, 0o555)
    expect run_command("bank {submit_first_run}").exit_code == 3
    expect process.wait_for_exit(10s) == 1
    expect refusal_to_start().contains("denied")

    set_mode(folder, 0o755)
    _ = start_daemon()
    expect read_file(first_mark) == ""
    expect show_first_day().starts_with("liquidity 2027-01-04: submitted\n")
    expect progress(4).submissions == 1
  })
}

// That's how an earlier version left runs/.
test "a submission that isn't marked in runs/ is marked at the next start, whatever fails" {
  set_time_limit(120s)
  after_first_run(() => {
    older = stop_and_back_up()
    _ = start_daemon()
    _ = output(submit_first_run)
    kill()
    remove_file(first_mark)
    result = back_up("runs/liquidity/2027-01-04/1")

    simulate(() => {
      _ = start_command("bank serve")
      wait(1s)
    })

    restart()
    power_loss()
    expect back_up("runs/liquidity/2027-01-04/1") == result
    restore_journal(older)
    expect refusal_to_start()
      .starts_with("the journal lacks the submission of liquidity 2027-01-04 run 1\n")
  })
}

test "a submission is marked again if its folder was cleared away, even for a retired report" {
  after_first_run(() => {
    _ = output(submit_first_run)
    reload_with("reports.json", `{"reports": []}`)
    kill()
    delete("bank/runs")
    _ = start_daemon()
    expect read_file(first_mark) == ""
  })
}
