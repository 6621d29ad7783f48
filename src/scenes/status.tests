// What status and show say.
import server/scenarios { kill, move_clock, wait }
import ./february { deliver, deliver_month_end, february, with_month_end, with_three_reports }
import ./machine { output, refusal, reload_with, restart_after_power_cut, show, start_daemon }

with scenarios

test "status shows exactly what each period that has begun lacks" {
  with_three_reports(_ => {
    deliver("cash", [1, 2, 3, 5, 8, 9, 19, 22, 25])
    deliver("fx", [24, 26])
    expect output("status") == """
      liquidity 2027-02-25: waiting
        lacks fx: 2027-02-25
      liquidity 2027-02-26: waiting
        lacks cash: 2027-02-26
      liquidity 2027-03-01: waiting
        lacks cash: 2027-03-01
        lacks fx: 2027-03-01
      capital 2027-02: waiting
        lacks cash: 2027-02-04, 2027-02-10 to 2027-02-18 (6 business days), 2027-02-23, 2027-02-24, 2027-02-26
      capital 2027-03: waiting
        lacks cash: 2027-03-01 to 2027-03-31 (23 business days)
      risk 2027-02-26: waiting
        lacks fx: 2027-02-25
      risk 2027-03-01: waiting
        lacks fx: 2027-02-25, 2027-03-01
      """
  })
}

test "status lists every gap, however many there are" {
  with_three_reports(_ => {
    deliver("cash", [2, 4, 8, 10, 12, 17, 19, 23, 25])
    gaps = [1, 3, 5, 9, 11, 16, 18, 22, 24, 26].map(day => "2027-02-{day.zero_pad(2)}")
    expect output("status capital").lines()[1] == "  lacks cash: {gaps.join(", ")}"
  })
}

test "status can be narrowed to one report, and to recent periods" {
  with_three_reports(_ => {
    expect output("status capital --since 2027-03-01") == """
      capital 2027-03: waiting
        lacks cash: 2027-03-01 to 2027-03-31 (23 business days)
      """
    expect output("status capital --since 2027-03-31").starts_with("capital 2027-03: waiting")
    expect output("status --since 2027-04-01") == "nothing is unfinished"
    expect refusal("status capitol") == "there's no report named capitol"
  })
}

test "a period is listed once its day comes, or once any figures for that day do" {
  with_three_reports(_ => {
    expect not output("status liquidity").contains("2027-03-02")
    if each(true, false) { move_clock(24h) } else { _ = output("announce cash 2027-03-02 1") }
    expect output("status liquidity").contains("lacks fx: 2027-03-02")
  })
}

test "the day changes at midnight in the daemon's time zone" {
  with_three_reports(_ => {
    // How long it is from 09:00 UTC to the next midnight there.
    (zone, until_midnight) = each(("UTC", 15h), ("JST-9", 6h), ("EST5", 20h))
    kill()
    _ = start_daemon("TZ={zone} bank serve")

    move_clock(until_midnight - 1m)
    expect output("status liquidity --since 2027-03-01").starts_with("liquidity 2027-03-01")
    expect output("status --since 2027-03-02").count("2027-03-02: waiting") == 0
    expect refusal("announce cash 2027-03-03 1") == "2027-03-03 is in the future"

    move_clock(1m)
    expect output("status --since 2027-03-02").count("2027-03-02: waiting") == 2
    expect output("status --since 2027-03-03").count("2027-03-03: waiting") == 0
    expect refusal("announce cash 2027-03-04 1") == "2027-03-04 is in the future"
    expect output("announce cash 2027-03-03 1").starts_with("recorded")
  })
}

test "status lists every correction to a submitted month" {
  with_month_end(() => {
    _ = deliver_month_end()
    wait(1s)
    _ = output("submit books 2027-02 1")
    for feed in ["cash", "fx"] {
      for day in february { _ = output("announce {feed} 2027-02-{day.zero_pad(2)} 99") }
    }

    expect output("status").count(" to 99\n") == 38
  })
}

test "status accepts a retired report just if it has runs" {
  with_three_reports(_ => {
    deliver("fx", [24, 25, 26])
    wait(11s)
    reload_with("reports.json", `{"reports": []}`)
    expect output("status risk") == "nothing is unfinished"
    expect refusal("status capital") == "there's no report named capital"
  })
}

test "show lists every run with the revisions that it used, after a power cut too" {
  with_three_reports(_ => {
    deliver("fx", [24, 25, 26])
    _ = output("announce fx 2027-02-24 5")
    wait(1m)
    _ = output("submit risk 2027-02-26 2")
    before = output("show risk 2027-02-26")
    expect show("risk 2027-02-26") == """
      risk 2027-02-26: submitted
      run 1, started at 2027-03-01, was discarded: its inputs changed midway
        used fx 2027-02-24 revision 1
        used fx 2027-02-25 revision 1
        used fx 2027-02-26 revision 1
      run 2, started at 2027-03-01, succeeded
        used fx 2027-02-24 revision 5
        used fx 2027-02-25 revision 1
        used fx 2027-02-26 revision 1
      run 2 was submitted at 2027-03-01 by user 0
      """

    restart_after_power_cut()
    expect output("show risk 2027-02-26") == before
  })
}

test "show says what a period that has never run lacks" {
  with_three_reports(_ => {
    expect output("show risk 2027-02-26")
      == "risk 2027-02-26: waiting\n  lacks fx: 2027-02-24 to 2027-02-26 (3 business days)"
    expect refusal("show risk 2027-02-27") == "risk has no period 2027-02-27"
  })
}
