// The recover command, and README.md's steps for an older journal.
import exec { Script }
import server/scenarios { kill, power_loss, run_command, wait, write_file }
import ./disk { Backup, back_up, move_aside, refusal_to_start, restore_journal, stop_and_back_up }
import ./january {
  after_first_run, after_submission, keep_first_day, nothing_pruned, progress, run_second_day,
  show_first_day, submit_first_run, with_rates,
}
import ./machine {
  Bank, is_done, let_run, output, refusal, reload_with, restart, show, start_daemon, with_bank,
}

with scenarios

// Follows README.md's steps for an older journal, up to where the loaders repeat themselves.
fn follow_the_steps() {
  for line in run_command("bank recover").stderr.lines() {
    trace = line.strip_prefix("the journal lacks ") else continue
    [report, period, _, run] = trace.trim_prefix("the submission of ").words().list() else continue
    move_aside("{report}/{period}/{run}")
    move_aside("{report}/{period}/submitted-{run}")
  }

  expect output("recover") == "the journal has all that runs/ shows"
  _ = start_daemon()
}

// Backs the journal up, and puts that back once `scene` has ended.
fn forgetting(scene: fn()) {
  older = stop_and_back_up()
  _ = start_daemon()
  scene()
  kill()
  restore_journal(older)
}

const two_day_risk = """
  \{"reports": [\{"name": "risk", "cadence": \{"rolling": 2}, "feeds": ["cash"],
                "first_date": "2027-01-06", "command": ["risk"]}]}
  """

const risk_window = "risk 2027-01-06"

test "recover restores the submissions that it can, names what's left, and leaves runs/ alone" {
  after_first_run(() => {
    run_second_day()
    forgetting(() => {
      _ = output(submit_first_run)
      let_run("restate liquidity 2027-01-04")
      _ = output("submit liquidity 2027-01-04 2")
      expect refusal("recover") == "another daemon is using bank"
    })

    before = back_up("runs")
    outcome = run_command("bank recover")
    expect outcome.exit_code == 1 and back_up("runs") == before
    expect outcome.stdout == "recovered the submission of liquidity 2027-01-04 run 1\n"
    expect outcome.stderr.lines().filter_map(line => line.strip_prefix("the journal lacks "))
      == ["liquidity 2027-01-04 run 2", "the submission of liquidity 2027-01-04 run 2"]

    follow_the_steps()
    expect show_first_day() == """
      liquidity 2027-01-04: submitted
      run 1, started at 2027-01-07, succeeded
        used cash 2027-01-04 revision 1
        used fx 2027-01-04 revision 1
      run 1 was submitted at an unknown time by an unknown user, and recovered at 2027-01-07
      """
    expect output("show liquidity 2027-01-05").starts_with("liquidity 2027-01-05: current\n")
  })
}

test "recover doesn't put an empty journal in place of one that's missing" {
  after_submission(() => {
    kill()
    restore_journal(Backup())
    expect refusal("recover").contains("the journal lacks the submission of liquidity 2027-01-04")
    expect back_up("journal").is_empty()
  })
}

test "recover can't tell that a decision to keep was lost, so that has to be repeated" {
  after_submission(() => {
    _ = output("announce cash 2027-01-04 2")
    forgetting(() => _ = output(keep_first_day))
    expect output("recover") == "the journal has all that runs/ shows"
    _ = start_daemon()
    wait(11s)
    expect show_first_day().starts_with("liquidity 2027-01-04: submitted, but stale\n")
    expect not show_first_day().contains("kept") and progress(4).runs == 1

    _ = output(keep_first_day)
    expect show_first_day().starts_with("liquidity 2027-01-04: submitted, and kept\n")
  })
}

test "whatever fails during recover, a repeat finishes the job, and records nothing twice" {
  set_time_limit(120s)
  after_first_run(() => {
    run_second_day()
    forgetting(() => for day in 4..=5 { _ = output("submit liquidity 2027-01-0{day} 1") })
    code = simulate(() => run_command("bank recover").exit_code)
    power_loss()
    if code != 0 { _ = output("recover") }
    _ = start_daemon()
    for day in 4..=5 {
      expect output("show liquidity 2027-01-0{day}").count("was submitted") == 1
    }
  })
}

test "a lost submission is restored, though one of its days has become a holiday" {
  with_bank(Bank { reports: two_day_risk, command: Script {} }, _ => {
    for day in 4..=6 { let_run("announce cash 2027-01-0{day} 1") }
    forgetting(() => {
      _ = output("submit risk 2027-01-06 1")
      reload_with("holidays.txt", "2027-01-05\n")
    })

    files = back_up("runs")
    expect refusal_to_start().contains("the submission of risk 2027-01-06 run 1")
    follow_the_steps()
    for _ in 1..=2 {
      wait(1s)
      expect show(risk_window).starts_with("""
        risk 2027-01-06: submitted, but stale
          run 1 is stale: cash 2027-01-05 is no longer needed
          run 1 is stale: cash 2027-01-04 is now needed too
        """)
      expect show(risk_window).count("started at") == 1
      expect output("prune risk 2027-01-07") == nothing_pruned and back_up("runs") == files
      restart()
    }

    let_run("restate risk 2027-01-06")
    expect show(risk_window).contains("run 2, started at")
  })
}

test "a lost submission is restored, though a feed has been added or its result archived" {
  after_first_run(() => {
    forgetting(() => {
      _ = output(submit_first_run)
      if each(false, true) { move_aside("liquidity/2027-01-04/1") }
      reload_with("reports.json", with_rates)
      _ = output("announce rates 2027-01-04 1")
    })

    follow_the_steps()
    let_run("announce rates 2027-01-04 1")
    expect show_first_day().starts_with("""
      liquidity 2027-01-04: submitted, but stale
        run 1 is stale: rates 2027-01-04 is now needed too
      """)
    expect Exec.calls.size == 1
  })
}

test "an amendment's lost submission is restored, though a feed has been added" {
  after_first_run(() => {
    _ = output(submit_first_run)
    _ = output("announce cash 2027-01-04 2")
    let_run("restate liquidity 2027-01-04")
    forgetting(() => {
      _ = output("submit liquidity 2027-01-04 2")
      reload_with("reports.json", with_rates)
    })

    follow_the_steps()
    let_run("announce rates 2027-01-04 1")
    expect show_first_day().starts_with("liquidity 2027-01-04: submitted, but stale\n")
      and Exec.calls.size == 2
    for run in 1..=2 {
      expect show_first_day().contains("run {run} was submitted at")
    }
  })
}

test "a lost submission is restored, though the journal has lost a withdrawal that came before it" {
  after_first_run(() => {
    withdrawal = "withdraw cash 2027-01-04 9 1"
    reload_with("holidays.txt", "2027-01-04\n")  // So the slip starts no run.
    _ = output("announce cash 2027-01-04 9")
    forgetting(() => {
      _ = output(withdrawal)
      reload_with("holidays.txt", "")
      _ = output(submit_first_run)
    })

    follow_the_steps()
    expect show_first_day().starts_with("liquidity 2027-01-04: submitted, but stale\n")
    let_run(withdrawal)
    expect show_first_day().starts_with("liquidity 2027-01-04: submitted\n")
      and Exec.calls.size == 1
  })
}

type RiskDay = Int where 5 <= it <= 6

type TeamStep =
  | correct
  | submit
  | restate
  | keep
  | rerun
  | prune
  | set_holiday(RiskDay?)
  | set_report(RiskReport)

type TeamSteps = List<TeamStep> where it.size <= 4

type RiskReport = as_it_was | with_a_new_feed | with_a_longer_window | monthly | retired

// Waits for any run of risk 2027-01-06, and then takes a step, which may be refused. `sent` gets
// the files of each run that's submitted.
fn take_team_step(step: TeamStep, edit sent: Map<Int, Backup>) {
  wait(11s)
  runs = show(risk_window).count("started at")
  match step {
    :correct => _ = output("announce cash 2027-01-06 {runs + 1}")
    :submit => if is_done("submit risk 2027-01-06 {runs}") and not sent.has(runs) {
      write_file("bank/runs/risk/2027-01-06/{runs}/output/sent", "")  // No later run has this.
      sent[runs] = back_up("runs/risk/2027-01-06/{runs}")
    }
    :restate => _ = is_done("restate risk 2027-01-06")
    :keep => _ = is_done("keep risk 2027-01-06 Small")
    :rerun => _ = is_done("rerun risk 2027-01-06")
    :prune => _ = output("prune risk 2027-01-07")
    :set_holiday(day) =>
      reload_with("holidays.txt", if day is some(number) { "2027-01-0{number}" } else { "" })
    :set_report(report) => {
      reload_with("reports.json", match report {
        :as_it_was => copy two_day_risk
        :with_a_new_feed => two_day_risk.replace(`"cash"`, `"cash", "fx"`)
        :with_a_longer_window => two_day_risk.replace(": 2}", ": 3}")
        :monthly => two_day_risk.replace(`{"rolling": 2}`, `"monthly"`)
        :retired => copy `{"reports": []}`
      })

      for day in 4..=6 { _ = is_done("announce fx 2027-01-0{day} 1") }
    }
  }
}

test "whatever came before and after a backup, README's steps and prune lose no submitted result" (
  before: TeamSteps,
  is_backed_up_midway: Bool,
  submits_at_once: Bool,
  after: TeamSteps,
) {
  set_time_limit(120s)
  with_bank(Bank { reports: two_day_risk }, _ => {
    for day in 4..=6 { _ = output("announce cash 2027-01-0{day} 1") }
    var sent = Map<Int, Backup>()
    for step in before { take_team_step(step, edit sent) }
    if not is_backed_up_midway { wait(11s) }
    (known, older) = (show(risk_window), back_up("journal"))
    if submits_at_once { take_team_step(:submit, edit sent) }
    for step in after { take_team_step(step, edit sent) }
    kill()
    restore_journal(older)
    follow_the_steps()

    wait(11s)
    last = known.count("started at")
    is_lost = sent.has(last) and not known.contains("run {last} was submitted")
    if is_lost and known.contains("run {last}, started at 2027-01-07, succeeded") {
      expect show(risk_window).starts_with("risk 2027-01-06: submitted")
      expect show(risk_window).contains("run {last} was submitted")
      expect show(risk_window).count("started at") == last
    }

    // These give the period a later run, which puts the earlier ones in prune's way.
    for step in [TeamStep.set_holiday(none), :set_report(:as_it_was), :restate, :rerun, :prune] {
      take_team_step(step, edit sent)
    }

    for run, files in sent {
      expect ["runs", "aside"].any(place => back_up("{place}/risk/2027-01-06/{run}") == files)
    }
  })
}
