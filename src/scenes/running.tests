// When a report's command starts, what it's told, and how it ends.
import exec { Script }
import server/scenarios { kill, read_file, wait }
import ./february {
  deliver, deliver_month_end, february, standings, with_month_end, with_three_reports,
}
import ./machine { output, programs_run, refusal, start_daemon, stubborn }

with scenarios

test "a daily report starts when its last feed arrives, and is told its inputs" {
  with_three_reports(_ => {
    _ = output("announce fx 2027-02-25 7")
    expect Exec.calls.is_empty()
    _ = output("announce cash 2027-02-25 1")
    expect standings().has("liquidity 2027-02-25: running")
    expect Exec.calls == [["liquidity", "--quiet"]]
    expect read_file("bank/runs/liquidity/2027-02-25/1/inputs.csv")
      == "feed,date,revision\ncash,2027-02-25,1\nfx,2027-02-25,7\n"

    wait(11s)
    expect not output("status").contains("liquidity 2027-02-25")
  })
}

test "a monthly report waits for a late day, but not for a holiday" {
  with_three_reports(_ => {
    deliver("cash", february.filter(day => day != 9))
    expect Exec.calls.is_empty()
    deliver("cash", [9])
    expect standings().has("capital 2027-02: running") and programs_run() == ["capital"]
  })
}

test "a late day releases each window that it's in, oldest first and two at a time" {
  with_three_reports(_ => {
    deliver("fx", [24, 26])
    deliver("cash", [25])
    _ = output("announce fx 2027-03-01 1")
    deliver("fx", [25])
    expect output("status risk") == "risk 2027-02-26: running\nrisk 2027-03-01: ready"
    wait(21s)
    expect output("status risk") == "nothing is unfinished"
    expect programs_run() == ["liquidity", "risk", "risk"]
  })
}

test "--jobs says how many reports run at once" {
  with_three_reports(_ => {
    jobs = each(1, 3)
    kill()
    _ = start_daemon("bank serve --jobs {jobs}")
    deliver("cash", february)
    deliver("fx", [24, 25, 26])
    expect standings().count(line => line.ends_with("running")) == jobs
    wait(1m)
    expect standings().is_empty()
  })
}

test "a command is told every input that the journal records" {
  with_month_end(() => {
    csv = deliver_month_end()
    wait(1s)
    expect read_file("bank/runs/books/2027-02/1/output/tables/used.csv") == csv

    recorded = output("show books 2027-02")
      .lines()[2..]
      .map(line => line.trim_prefix("  used ").replace(" revision", "").replace(" ", ","))
    expect recorded.size == 38 and recorded.join("\n") == csv.cut('\n').1?.trim_end()
  })
}

test "a run that fails says why, and isn't repeated" {
  with_three_reports(_ => {
    (script, reason) = each(
      (Script { code: 3 }, "it exited with 3"),
      (Script { steps: [:sleep(1h)] }, "it ran past its timeout"),
      (Script { runnable: false }, "its command can't be run"),
    )
    Exec.register_once("liquidity", script)
    deliver("cash", [25])
    deliver("fx", [25])
    wait(2m)
    expect output("status").starts_with("liquidity 2027-02-25: failed\n  run 1 failed: {reason}\n")
  })
}

test "a result that can't be put on the disk isn't current" {
  with_three_reports(_ => {
    deliver("cash", [25])
    deliver("fx", [25])
    wait(1s)
    scenarios.main_host().edit_disk((edit disk) => disk.failing_syncs = 1)
    wait(10s)
    expect output("status")
      .starts_with("liquidity 2027-02-25: failed\n  run 1 failed: its result couldn't be saved")
  })
}

test "a failed or current report can be rerun by hand, but no other" {
  with_three_reports(_ => {
    rerun = "rerun liquidity 2027-02-25"
    Exec.register_once("liquidity", Script { code: each(0, 1) })
    expect refusal(rerun) == "liquidity 2027-02-25 can't be rerun: it's waiting"
    deliver("cash", [25])
    deliver("fx", [25])
    wait(1s)

    expect output(rerun) == "liquidity 2027-02-25 will run again"
    expect refusal(rerun) == "liquidity 2027-02-25 can't be rerun: it's running"
    wait(1m)
    _ = output("submit liquidity 2027-02-25 2")
    expect refusal(rerun) == "liquidity 2027-02-25 can't be rerun: it's submitted"
    expect Exec.calls.size == 2
  })
}

test "a superseded command that ignores SIGTERM is killed after five seconds, and then rerun" {
  with_three_reports(_ => {
    Exec.register_once("liquidity", stubborn)
    deliver("cash", [25])
    deliver("fx", [25])
    _ = output("announce fx 2027-02-25 2")
    wait(4500ms)
    expect Exec.signals == [:term, :cont] and Exec.calls.size == 1

    // Another correction doesn't give it longer.
    _ = output("announce fx 2027-02-25 3")
    wait(1s)
    expect Exec.signals.has(:kill) and Exec.calls.size == 2
    wait(10s)
    expect output("show liquidity 2027-02-25").starts_with("liquidity 2027-02-25: current\n")
  })
}

test "a command that ignores SIGTERM is killed five seconds after its timeout" {
  with_three_reports(_ => {
    Exec.register_once("liquidity", stubborn)
    deliver("cash", [25])
    deliver("fx", [25])
    wait(59s)
    expect Exec.signals.is_empty()
    wait(5s)
    expect Exec.signals == [:term, :cont]
    wait(2s)
    expect Exec.signals.has(:kill)
    expect output("status")
      .starts_with("liquidity 2027-02-25: failed\n  run 1 failed: it ran past its timeout\n")
  })
}
