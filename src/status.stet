// Words the state of the reports for people.
import printf
import time { Date }
import ./config { Config }
import ./ledger { Act, Decision, Ledger, Run, RunId, Standing }
import ./periods { Job }
import ./revisions { Revisions, Source }

// Lists the unfinished ones among these jobs.
pub fn unfinished(jobs: [Job], config: Config, ledger: Ledger) -> Text {
  var text = ""
  for job in jobs {
    needs = config.needs(job)
    standing = ledger.standing(job, needs)
    if standing.is_finished and not ledger.is_restating(job) { continue }
    text += describe(job, standing, needs, config, ledger)
  }

  if text.is_empty() { "nothing is unfinished\n" } else { text }
}

// Lists the runs that a loader's request has made stale.
pub fn stale_runs(runs: [RunId], ledger: Ledger) -> Text {
  var text = ""
  for run in runs {
    remark = if ledger.is_closed(run.job) { " (submitted, so restate or keep it)" } else { "" }
    text += "  stale: {run}{remark}\n"
  }

  text
}

// Lists the differences that the decision which has just been made covers.
pub fn decision(job: Job, ledger: Ledger) -> Text {
  history = ledger.histories.get(job) else panic("the job has been kept")
  number = history.submitted_number() else panic("the job has been submitted")
  made = history.decision() else panic("nothing has been done since")
  "kept {job} run {number}\n" + describe_differences(made)
}

// Says where a job stands, and lists each of its runs with the inputs that it used.
pub fn history(job: Job, config: Config, ledger: Ledger) -> Text {
  needs = config.needs(job)
  var text = describe(job, ledger.standing(job, needs), needs, config, ledger)
  recorded = ledger.histories.get(job) else return text
  for index, run in recorded.runs {
    ending = if run.outcome is some(outcome) { "{outcome}" } else { "is running" }
    text += "run {index + 1}, started at {run.started}, {ending}\n"
    for input in run.inputs { text += "  used {input}\n" }
  }

  for act in recorded.acts { text += describe_act(act) }
  text
}

fn describe_act(act: Act) -> Text {
  who = if act.user is some(id) { "user {id}" } else { "an unknown user" }
  match act.kind {
    :submitted => "run {act.run} was submitted at {act.at} by {who}\n"
    :recovered =>
      "run {act.run} was submitted at an unknown time by {who}, and recovered at {act.at}\n"
    :restated(_) => "a restatement of run {act.run} was opened at {act.at} by {who}\n"
    :kept(made) => {
      reason = printf.replace_control_chars(made.reason)
      "run {act.run} was kept at {act.at} by {who}: {reason}\n" + describe_differences(made)
    }
  }
}

fn describe_differences(made: Decision) -> Text {
  made.differences.map(difference => "  {difference}\n").join("")
}

pub fn label(job: Job, standing: Standing, ledger: Ledger) -> Text {
  if ledger.is_restating(job) { "restating, {standing.text}" } else { standing.text }
}

fn describe(job: Job, standing: Standing, needs: [Source], config: Config, ledger: Ledger) -> Text {
  var text = "{job}: {label(job, standing, ledger)}\n"
  text += describe_missing(ledger.revisions.missing(needs), config)
  history = ledger.histories.get(job) else return text
  if history.last_run_counts() {
    text += describe_run(history.last(), history.runs.size, needs, ledger.revisions)
  }

  if history.submitted_number() is some(number) {
    text += describe_run(history.runs[number - 1], number, needs, ledger.revisions)
  }

  text
}

fn describe_run(run: Run, number: Int, needs: [Source], revisions: Revisions) -> Text {
  var text = ""
  if run.outcome is some(outcome) and outcome is not :succeeded {
    text += "  run {number} {outcome}\n"
  }

  for difference in revisions.differences(run.inputs, needs) {
    text += "  run {number} is stale: {difference}\n"
  }

  text
}

fn describe_missing(missing: [Source], config: Config) -> Text {
  var text = ""
  for feed, sources in missing.group_by(source => source.feed) {
    stretches = config.calendar.stretches(sources.map(source => source.date))
    text += "  lacks {feed}: {stretches.map(describe_stretch).join(", ")}\n"
  }

  text
}

fn describe_stretch(dates: List<Date>) -> Text {
  if dates.size <= 2 { return dates.map(date => "{date}").join(", ") }
  "{dates[0]} to {dates[dates.size - 1]} ({dates.size} business days)"
}
