// Changes to the reports and the calendar.
import exec
import server/scenarios { becomes_true, start_command, wait, write_file }
import ./february { deliver, february, finish_february, standings, with_three_reports }
import ./january { after_first_run }
import ./machine { heedless, output, programs_run, refusal, reload_with, show }

with scenarios

test "a holiday that's added late releases the reports that were waiting for it" {
  with_three_reports(process => {
    deliver("cash", february.filter(day => day != 9))
    write_file("bank/holidays.txt", "2027-02-09\n2027-02-15\n")
    if each(true, false) { process.signal(:hup) } else { expect output("reload") == "reloaded" }
    wait(1s)
    expect standings().has("capital 2027-02: running")
  })
}

test "a second date on a line of holidays.txt is only the holiday's name" {
  after_first_run(() => {
    reload_with("holidays.txt", "2027-01-05 2027-01-06\n")
    expect refusal("announce cash 2027-01-05 1") == "2027-01-05 isn't a business day"
    expect output("announce cash 2027-01-06 1") == "recorded cash 2027-01-06 revision 1"
  })
}

test "each SIGHUP reloads once, even one that comes while the daemon is starting" {
  with_three_reports(first => {
    second = start_command("bank serve")
    wait(1s)
    second.signal(:hup)
    first.signal(:term)
    for reloads in 1..=3 {
      wait(5s)
      expect second.stderr().count("reloaded") == reloads
      second.signal(:hup)
    }
  })
}

test "a new calendar makes stale the results whose days it changes" {
  with_three_reports(_ => {
    finish_february()
    reload_with("holidays.txt", "2027-02-25\n2027-02-15\n")
    wait(1m)
    expect programs_run()[4..] == ["capital"]
    expect output("status risk").starts_with("""
      risk 2027-02-26: waiting
        lacks fx: 2027-02-23
        run 1 is stale: fx 2027-02-25 is no longer needed
        run 1 is stale: fx 2027-02-23 is now needed too
      """)
    expect output("show liquidity 2027-02-25").starts_with("liquidity 2027-02-25: not scheduled")
  })
}

test "removing a report stops its run" {
  with_three_reports(_ => {
    deliver("fx", [24, 25, 26])
    reload_with("reports.json", `{"reports": []}`)
    wait(1s)
    expect output("show risk 2027-02-26").contains("run 1 was discarded") and Exec.calls.size == 1
  })
}

// It may have cut its work short, though its inputs are the right ones again when it exits with 0.
test "a run that was asked to stop doesn't count, even if the calendar is changed back" {
  with_three_reports(_ => {
    Exec.register_once("risk", heedless)
    deliver("fx", [24, 25, 26])
    for holidays in ["2027-02-15\n2027-02-25\n", "2027-02-15\n"] {
      reload_with("holidays.txt", holidays)
    }

    wait(1m)
    shown = show("risk 2027-02-26")
    expect shown.starts_with("risk 2027-02-26: current\n")
    expect shown.contains("run 1, started at 2027-03-01, was interrupted\n")
    expect shown.contains("run 2, started at 2027-03-01, succeeded\n")
  })
}

test "a reload with a mistake changes nothing" {
  with_three_reports(process => {
    before = output("status")
    write_file("bank/holidays.txt", "2027-02-09\n9 Feb\n")
    expect refusal("reload") == "holidays.txt: line 2 doesn't begin with a date"
    process.signal(:hup)
    expect becomes_true(1s, () => process.stderr().contains("not reloaded: holidays.txt: line 2"))
    expect output("status") == before
  })
}
