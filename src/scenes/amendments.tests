// Restating or keeping one submitted period.
import exec { Script }
import tasks
import server/scenarios { read_file, run_command, wait }
import ./disk { back_up }
import ./january {
  after_first_run, after_submission, first_day_status, first_mark, keep_first_day,
  restate_first_day, show_first_day, submit_first_run, with_rates,
}
import ./machine { heedless, let_run, output, refusal, reload_with, restart }

with scenarios

// Returns the PERIODS_AMENDS that each command so far was given, from runs/ on.
fn amended_outputs() -> List<Text?> {
  Exec.start_settings.map(start => {
    variable = try start.env.first_where(variable => variable.name == "PERIODS_AMENDS")
    copy (try variable.value.cut_text("/bank/runs/").1)
  })
}

const first_output = "liquidity/2027-01-04/1/output"

test "a submitted period can be restated, and so can its amendment" {
  after_submission(() => {
    first_result = back_up("runs/liquidity/2027-01-04/1")
    let_run("announce cash 2027-01-04 2")
    expect Exec.calls.size == 1

    expect output(restate_first_day) == "restating liquidity 2027-01-04"
    wait(11s)
    restating = """
      liquidity 2027-01-04: restating, current
        run 1 is stale: cash 2027-01-04 went from revision 1 to 2
      """
    expect first_day_status() == restating
    expect output(submit_first_run) == "liquidity 2027-01-04 run 1 was already submitted"
    expect first_day_status() == restating

    expect output("submit liquidity 2027-01-04 2") == "submitted liquidity 2027-01-04 run 2"
    expect first_day_status() == ""
    expect show_first_day() == """
      liquidity 2027-01-04: submitted
      run 1, started at 2027-01-07, succeeded
        used cash 2027-01-04 revision 1
        used fx 2027-01-04 revision 1
      run 2, started at 2027-01-07, succeeded
        used cash 2027-01-04 revision 2
        used fx 2027-01-04 revision 1
      run 1 was submitted at 2027-01-07 by user 0
      a restatement of run 1 was opened at 2027-01-07 by user 0
      run 2 was submitted at 2027-01-07 by user 0
      """
    expect read_file(first_mark) == ""
      and read_file("bank/runs/liquidity/2027-01-04/submitted-2") == ""
    expect back_up("runs/liquidity/2027-01-04/1") == first_result

    expect output("announce cash 2027-01-04 3")
      .ends_with("\n  stale: liquidity 2027-01-04 run 2 (submitted, so restate or keep it)")
    wait(11s)
    expect Exec.calls.size == 2
    expect first_day_status() == """
      liquidity 2027-01-04: submitted, but stale
        run 2 is stale: cash 2027-01-04 went from revision 2 to 3
      """
    _ = output(restate_first_day)
    expect show_first_day().contains("run 3, started at 2027-01-07, is running\n")
    expect amended_outputs() == [none, first_output, "liquidity/2027-01-04/2/output"]
  })
}

test "an amendment follows corrections, failures, restarts and rerun" {
  after_submission(() => {
    _ = output(restate_first_day)
    expect first_day_status() == "liquidity 2027-01-04: restating, running"
    Exec.register_once("liquidity", Script { code: 3 })
    expect output("announce fx 2027-01-04 2")
      == "recorded fx 2027-01-04 revision 2\n  stale: liquidity 2027-01-04 run 2"
    wait(1s)
    expect show_first_day().contains("run 2, started at 2027-01-07, was discarded")
    expect read_file("bank/runs/liquidity/2027-01-04/3/inputs.csv")
      == "feed,date,revision\ncash,2027-01-04,1\nfx,2027-01-04,2\n"

    restart()
    expect first_day_status() == """
      liquidity 2027-01-04: restating, failed
        run 3 failed: it exited with 3
        run 1 is stale: fx 2027-01-04 went from revision 1 to 2
      """
    expect output(restate_first_day) == "liquidity 2027-01-04 is already being restated"
    wait(11s)
    expect Exec.calls.size == 3 and show_first_day().count("restatement") == 1

    _ = output("rerun liquidity 2027-01-04")
    expect refusal("submit liquidity 2027-01-04 4")
      == "liquidity 2027-01-04 has no current result: it's restating, running"
    wait(11s)
    expect refusal("submit liquidity 2027-01-04 2")
      == "the current result of liquidity 2027-01-04 is run 4, not run 2"
    expect output("submit liquidity 2027-01-04 4") == "submitted liquidity 2027-01-04 run 4"
    expect amended_outputs() == [none, first_output, first_output, first_output]
  })
}

test "only a period that has been submitted, and still exists, can be restated" {
  after_first_run(() => {
    expect refusal(restate_first_day) == "liquidity 2027-01-04 has never been submitted"
    expect refusal("restate liquidity 2027-01") == "liquidity has no period 2027-01"
    expect refusal("restate liquidty 2027-01-04") == "there's no report named liquidty"
    _ = output(submit_first_run)
    if each(true, false) { _ = output(restate_first_day) }
    reload_with("holidays.txt", "2027-01-04\n")
    expect refusal(restate_first_day) == "liquidity 2027-01-04 is no longer scheduled"
  })
}

test "a stale submission is kept just while its inputs are as they were" {
  after_submission(() => {
    _ = output("announce cash 2027-01-04 2")
    expect output(keep_first_day)
      == "kept liquidity 2027-01-04 run 1\n  cash 2027-01-04 went from revision 1 to 2"
    restart()
    kept = """
      liquidity 2027-01-04: submitted, and kept
        run 1 is stale: cash 2027-01-04 went from revision 1 to 2
      run 1, started at 2027-01-07, succeeded
        used cash 2027-01-04 revision 1
        used fx 2027-01-04 revision 1
      run 1 was submitted at 2027-01-07 by user 0
      run 1 was kept at 2027-01-07 by user 0: Under the threshold
        cash 2027-01-04 went from revision 1 to 2
      """
    expect show_first_day() == kept and first_day_status() == ""
    expect output(keep_first_day) == "liquidity 2027-01-04 has nothing new to keep"
    expect show_first_day() == kept

    expect output("announce cash 2027-01-04 9").contains("stale: liquidity 2027-01-04 run 1")
    expect first_day_status().starts_with("liquidity 2027-01-04: submitted, but stale\n")
    expect show_first_day().ends_with("threshold\n  cash 2027-01-04 went from revision 1 to 2")
    expect not output("withdraw cash 2027-01-04 9 2").contains("stale")
    expect show_first_day() == kept
    expect not output("withdraw cash 2027-01-04 2 1").contains("stale")
    expect show_first_day().starts_with("liquidity 2027-01-04: submitted\n")
    wait(11s)
    expect Exec.calls.size == 1
  })
}

test "a withdrawal that ends a decision is reported, even if it's back to the submitted revision" {
  after_submission(() => {
    for feed in ["cash", "fx"] { _ = output("announce {feed} 2027-01-04 2") }
    _ = output(keep_first_day)
    expect output("withdraw fx 2027-01-04 2 1").contains("stale: liquidity 2027-01-04 run 1")
    expect first_day_status().starts_with("liquidity 2027-01-04: submitted, but stale\n")
  })
}

test "a decision that was made while figures were missing ends when they arrive" {
  after_submission(() => {
    reload_with("reports.json", with_rates)
    expect output(keep_first_day).ends_with("\n  rates 2027-01-04 is now needed too")
    expect first_day_status() == ""
    expect output("announce rates 2027-01-04 1").contains("stale: liquidity 2027-01-04 run 1")
    expect first_day_status().starts_with("liquidity 2027-01-04: submitted, but stale\n")
  })
}

test "keeping stops an amendment's run for good, and no decision outlasts its submission" {
  after_submission(() => {
    _ = output("announce cash 2027-01-04 2")
    _ = output(keep_first_day)
    _ = output("announce cash 2027-01-04 3")
    Exec.register_once("liquidity", heedless)
    _ = output(restate_first_day)
    expect output(keep_first_day).ends_with("went from revision 1 to 3")
    expect first_day_status() == "" and Exec.signals == [:term, :cont]

    // The next amendment may be opened before that run has ended.
    if each(true, false) {
      wait(4s)
      expect refusal("submit liquidity 2027-01-04 2")
        == "the submitted, and kept result of liquidity 2027-01-04 is run 1, not run 2"
    }

    _ = output(restate_first_day)
    wait(15s)
    expect show_first_day()
      .contains("run 2, started at 2027-01-07, was discarded: its amendment was closed midway\n")
    expect refusal("submit liquidity 2027-01-04 2").ends_with("is run 3, not run 2")
    _ = output("submit liquidity 2027-01-04 3")
    expect output("withdraw cash 2027-01-04 3 2").contains("stale: liquidity 2027-01-04 run 3")
    expect first_day_status() == """
      liquidity 2027-01-04: submitted, but stale
        run 3 is stale: cash 2027-01-04 went from revision 3 to 2
      """
  })
}

test "a result of an amendment that was closed doesn't count for the next one" {
  after_submission(() => {
    let_run(restate_first_day)
    expect output(keep_first_day) == "kept liquidity 2027-01-04 run 1"
    expect refusal("submit liquidity 2027-01-04 2")
      == "the submitted result of liquidity 2027-01-04 is run 1, not run 2"
    _ = output(restate_first_day)
    expect first_day_status() == "liquidity 2027-01-04: restating, running"
    expect amended_outputs() == [none, first_output, first_output]
  })
}

test "an amendment is listed until it's closed, even if its period ceases to exist" {
  after_submission(() => {
    reload_with("reports.json", with_rates)
    _ = output(restate_first_day)
    expect first_day_status() == """
      liquidity 2027-01-04: restating, waiting
        lacks rates: 2027-01-04
        run 1 is stale: rates 2027-01-04 is now needed too
      """
    reload_with("holidays.txt", "2027-01-04\n")
    expect first_day_status().starts_with("liquidity 2027-01-04: restating, not scheduled\n")

    expect output(keep_first_day).contains("\n  cash 2027-01-04 is no longer needed\n")
    before = show_first_day()
    restart()
    expect show_first_day() == before and first_day_status() == ""
    expect refusal(restate_first_day) == "liquidity 2027-01-04 is no longer scheduled"
    expect output("announce cash 2027-01-04 2").contains("stale: liquidity 2027-01-04 run 1")
    expect first_day_status().starts_with("liquidity 2027-01-04: submitted, but stale\n")
  })
}

test "a request to restate, keep or rerun that's refused changes nothing" {
  after_submission(() => {
    _ = output("announce cash 2027-01-04 2")
    before = back_up("journal")
    expect refusal("restate liquidity 2027-01-05")
      == "liquidity 2027-01-05 has never been submitted"
    expect refusal("keep liquidity 2027-01-05 Why")
      == "liquidity 2027-01-05 has never been submitted"
    for blank in ["", " ", "\t\u{a0}"] {
      expect refusal("keep liquidity 2027-01-04 '{blank}'") == "the reason can't be blank"
    }

    for lines in ["a\nb", "a\rb", "a\u{2028}b", "a\n"] {
      expect refusal("keep liquidity 2027-01-04 '{lines}'") == "the reason has to be one line"
    }

    for command in [restate_first_day, keep_first_day] {
      expect refusal("{command} --through 2027-01-01") == "2027-01-01 is before 2027-01-04"
      expect refusal("{command} --through 2027-01")
        == "2027-01-04 and 2027-01 have to be both dates or both months"
      expect refusal(command.replace("liquidity", "liquid") + " --through 2027-01-05")
        == "there's no report named liquid"
    }

    expect refusal("keep liquidity 2027-01-04 ' ' --through 2027-01-04")
      == "the reason can't be blank"
    expect refusal("rerun liquidity 2027-01-04")
      == "liquidity 2027-01-04 can't be rerun: it's submitted, but stale"
    expect back_up("journal") == before
  })
}

test "a reason can't rewrite the screen of whoever reads it" {
  after_submission(() => {
    _ = output("announce cash 2027-01-04 2")
    _ = output("keep liquidity 2027-01-04 '-5 €\u{1b}[1A'")
    expect show_first_day().contains("by user 0: -5 €\u{fffd}[1A\n")
  })
}

test "when keep races an amendment's submission and a correction, the correction isn't hidden" {
  after_submission(() => {
    let_run(restate_first_day)
    (submission, decision, _) = simulate(
      only: [],
      () => tasks.all(
        () => run_command("bank submit liquidity 2027-01-04 2"),
        () => output(keep_first_day),
        () => output("announce cash 2027-01-04 2"),
      ),
    )

    standing = if decision.contains("from revision 1 to 2") { "and kept" } else { "but stale" }
    run = if submission.exit_code == 0 { 2 } else { 1 }
    expect show_first_day()
      .starts_with("liquidity 2027-01-04: submitted, {standing}\n  run {run} is")
  })
}
