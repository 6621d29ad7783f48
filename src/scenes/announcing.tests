// Announcements, and the reruns that a correction causes.
import exec { Script }
import tasks
import server/scenarios { move_clock, read_file, wait }
import ./february { deliver, finish_february, standings, three_reports, with_three_reports }
import ./january { after_first_run, show_first_day, submit_first_run, with_name }
import ./machine { heedless, output, programs_run, refusal, reload_with, stubborn }

with scenarios

test "only a higher revision is news" {
  with_three_reports(_ => {
    expect output("announce cash 2027-02-01 2") == "recorded cash 2027-02-01 revision 2"
    expect output("announce cash 2027-02-01 2")
      == "ignored cash 2027-02-01 revision 2: already have revision 2"
    expect output("announce cash 2027-02-01 1")
      == "ignored cash 2027-02-01 revision 1: already have revision 2"
    expect output("announce fx 2027-02-01 1") == "recorded fx 2027-02-01 revision 1"
    expect output("announce cash 2027-02-01 3") == "recorded cash 2027-02-01 revision 3"
  })
}

test "of several loaders that announce the same revision at once, one is recorded" {
  with_three_reports(_ => {
    replies =
      simulate(only: [], () => tasks.map_index(3, _ => output("announce cash 2027-02-01 1")))
    expect replies.count(reply => reply.starts_with("recorded")) == 1
  })
}

test "an announcement has to be of a known feed, and a business day that isn't in the future" {
  with_three_reports(_ => {
    expect refusal("announce csah 2027-02-01 1") == "no report uses the feed csah"
    expect refusal("announce cash 2027-02-13 1") == "2027-02-13 isn't a business day"
    expect refusal("announce cash 2027-02-15 1") == "2027-02-15 isn't a business day"
    expect refusal("announce cash 2027-03-03 1") == "2027-03-03 is in the future"
    expect output("announce cash 2027-03-02 1").starts_with("recorded")
  })
}

test "a correction reruns the daily and monthly results that it makes stale, and no others" {
  with_three_reports(_ => {
    finish_february()
    expect output("announce cash 2027-02-25 2") == """
      recorded cash 2027-02-25 revision 2
        stale: liquidity 2027-02-25 run 1
        stale: capital 2027-02 run 1
      """
    expect output("status capital").starts_with("capital 2027-02: running\ncapital 2027-03")
    wait(1m)
    expect standings().is_empty() and programs_run()[4..] == ["liquidity", "capital"]

    folder = "bank/runs/liquidity/2027-02-25"
    expect read_file("{folder}/1/inputs.csv")?.contains("cash,2027-02-25,1\n") == true
    expect read_file("{folder}/2/inputs.csv")?.contains("cash,2027-02-25,2\n") == true
  })
}

test "a repeat, an older revision or a date outside every period reruns nothing" {
  with_three_reports(_ => {
    finish_february()
    for source in [
      "cash 2027-02-25 1", "cash 2027-02-25 0", "fx 2027-02-23 2", "cash 2027-01-29 2",
    ] {
      expect not output("announce {source}").contains("stale")
    }

    wait(1m)
    expect Exec.calls.size == 4
  })
}

test "a run whose input changes midway is stopped, and run again once it has ended" {
  with_three_reports(_ => {
    Exec.register_once("liquidity", heedless)
    deliver("cash", [25])
    deliver("fx", [25])
    _ = output("announce fx 2027-02-25 2")
    _ = output("announce fx 2027-02-25 3")
    expect output("status").starts_with("""
      liquidity 2027-02-25: running
        run 1 is stale: fx 2027-02-25 went from revision 1 to 3
      """)
    expect Exec.signals == [:term, :cont] and Exec.calls.size == 1

    wait(5s)
    expect output("status").starts_with("liquidity 2027-02-25: running\nliquidity")
    wait(10s)
    expect not output("status").contains("liquidity 2027-02-25") and Exec.calls.size == 2
  })
}

test "a correction gives a failed report another run" {
  with_three_reports(_ => {
    Exec.register_once("liquidity", Script { code: 1 })
    deliver("cash", [25])
    deliver("fx", [25])
    wait(1s)
    _ = output("announce cash 2027-02-25 2")
    expect standings().has("liquidity 2027-02-25: running")
  })
}

// No client calls meanwhile, since that would wake the daemon.
test "one correction starts all the reruns that fit, and the next stops them all" {
  with_three_reports(_ => {
    finish_february()
    for program in ["liquidity", "capital"] { Exec.register_once(program, stubborn) }
    for revision in [2, 3] {
      _ = output("announce cash 2027-02-25 {revision}")
      wait(1s)
      expect programs_run()[4..] == ["liquidity", "capital"]
    }

    expect Exec.signals.count(signal => signal is :term) == 2
  })
}

test "a correction is kept while its day is wrongly a holiday" {
  after_first_run(() => {
    reload_with("holidays.txt", "2027-01-04\n2027-01-05\n")
    expect output("announce cash 2027-01-04 2") == "recorded cash 2027-01-04 revision 2"
    expect output("announce cash 2027-01-04 1")
      == "ignored cash 2027-01-04 revision 1: already have revision 2"
    expect refusal("announce cash 2027-01-05 1") == "2027-01-05 isn't a business day"
    wait(1m)
    expect Exec.calls.size == 1

    reload_with("holidays.txt", "")
    wait(1m)
    expect show_first_day().ends_with(
      "run 2, started at 2027-01-07, succeeded\n"
        + "  used cash 2027-01-04 revision 2\n  used fx 2027-01-04 revision 1"
    )
    expect refusal(submit_first_run)
      == "the current result of liquidity 2027-01-04 is run 2, not run 1"
  })
}

test "a correction to a retired report's feed is kept, and flags its submitted result" {
  after_first_run(() => {
    _ = output(submit_first_run)
    reload_with("reports.json", with_name("balances").replace(`, "fx"`, ""))
    expect output("announce fx 2027-01-04 2") == """
      recorded fx 2027-01-04 revision 2
        stale: liquidity 2027-01-04 run 1 (submitted, so restate or keep it)
      """
    for command in ["status", "status liquidity"] {
      expect output(command).contains("liquidity 2027-01-04: submitted, but stale\n")
    }

    expect refusal("announce fx 2027-01-05 1") == "no report uses the feed fx"
  })
}

test "a correction is kept even if the clock has been put back to before its day" {
  after_first_run(() => {
    move_clock(-7 * 24h)
    expect output("announce cash 2027-01-04 2").starts_with("recorded")
    expect refusal("announce cash 2027-01-05 1") == "2027-01-05 is in the future"
  })
}

// Moving `first_date` on is how the team changes a report without rerunning all of its past.
test "a correction to a submitted result is reported, even once its period isn't scheduled" {
  with_three_reports(_ => {
    finish_february()
    _ = output("submit liquidity 2027-02-25 1")
    reload_with("reports.json", three_reports.replace("2027-02-25", "2027-03-01"))
    expect standings().is_empty()

    expect output("announce cash 2027-02-25 2")
      .contains("stale: liquidity 2027-02-25 run 1 (submitted, so restate or keep it)")
    expect standings().has("liquidity 2027-02-25: submitted, but stale")
    expect output("status liquidity").contains("cash 2027-02-25 went from revision 1 to 2")
    expect not output("status --since 2027-02-26").contains("submitted")
    expect not output("status risk").contains("submitted")
  })
}
