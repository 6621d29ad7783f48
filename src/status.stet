// Words the state of the reports for people.
import time { Date }
import ./config { Config }
import ./ledger { Act, Ledger, Run, Standing }
import ./periods { Job }
import ./revisions { Input, Revisions, Source }

// Lists the unfinished ones among these jobs.
pub fn unfinished(jobs: [Job], config: Config, ledger: Ledger) -> Text {
  var text = ""
  for job in jobs {
    needs = config.needs(job)
    standing = ledger.standing(job, needs)
    if standing.is_finished and not ledger.is_restating(job) { continue }
    text += describe(job, standing, needs, config, ledger)
  }

  if text.is_empty() { "nothing is unfinished\n" } else { text }
}

// Lists the runs that a new revision has made stale, given the jobs that it affects.
pub fn made_stale(latest: Input, affected: [Job], ledger: Ledger) -> Text {
  var text = ""
  for job in affected {
    history = ledger.histories.get(job) else continue
    number = history.result_number() else continue

    // After a withdrawal, a revision that a run used can be the latest again.
    if history.runs[number - 1].inputs.has(latest) { continue }
    remark = if history.is_closed() { " (submitted, so restate or keep it)" } else { "" }
    text += "  stale: {job} run {number}{remark}\n"
  }

  text
}

// Says where a job stands, and lists each of its runs with the inputs that it used.
pub fn history(job: Job, standing: Standing, config: Config, ledger: Ledger) -> Text {
  var text = describe(job, standing, config.needs(job), config, ledger)
  recorded = ledger.histories.get(job) else return text
  for index, run in recorded.runs {
    ending = if run.outcome is some(outcome) { "{outcome}" } else { "is running" }
    text += "run {index + 1}, started at {run.started}, {ending}\n"
    for input in run.inputs { text += "  used {input}\n" }
  }

  for act in recorded.acts { text += describe_act(act) }
  text
}

fn describe_act(act: Act) -> Text {
  who = if act.user is some(id) { "user {id}" } else { "an unknown user" }
  match act.kind {
    :submitted => "run {act.run} was submitted at {act.at} by {who}\n"
    :restated(_) => "a restatement of run {act.run} was opened at {act.at} by {who}\n"
  }
}

pub fn label(job: Job, standing: Standing, ledger: Ledger) -> Text {
  if ledger.is_restating(job) { "restating, {standing.text}" } else { standing.text }
}

fn describe(job: Job, standing: Standing, needs: [Source], config: Config, ledger: Ledger) -> Text {
  var text = "{job}: {label(job, standing, ledger)}\n"
  text += describe_missing(ledger.revisions.missing(needs), config)
  history = ledger.histories.get(job) else return text
  if history.last_run_counts() {
    text += describe_run(history.last(), history.runs.size, needs, ledger.revisions)
  }

  if history.submitted_number() is some(number) {
    text += describe_run(history.runs[number - 1], number, needs, ledger.revisions)
  }

  text
}

fn describe_run(run: Run, number: Int, needs: [Source], revisions: Revisions) -> Text {
  var text = ""
  if run.outcome is some(outcome) and outcome is not :succeeded {
    text += "  run {number} {outcome}\n"
  }

  for change in changes(run.inputs, needs, revisions) {
    text += "  run {number} is stale: {change}\n"
  }

  text
}

// Lists the ways in which a run's inputs differ from those that it would have now.
fn changes(inputs: [Input], needs: [Source], revisions: Revisions) -> List<Text> {
  needed = Set.of(needs)
  used = Set.of(inputs.map(input => input.source))
  var found = List<Text>()
  for input in inputs {
    latest = revisions.latest.get(input.source) else panic("a run only uses what has arrived")
    if not needed.has(input.source) { found.push("{input.source} is no longer needed") }
    if latest != input.revision {
      found.push("{input.source} went from revision {input.revision} to {latest}")
    }
  }

  for source in needs {
    if not used.has(source) { found.push("{source} is now needed too") }
  }

  found
}

fn describe_missing(missing: [Source], config: Config) -> Text {
  var text = ""
  for feed, sources in missing.group_by(source => source.feed) {
    stretches = config.calendar.stretches(sources.map(source => source.date))
    text += "  lacks {feed}: {stretches.map(describe_stretch).join(", ")}\n"
  }

  text
}

fn describe_stretch(dates: List<Date>) -> Text {
  if dates.size <= 2 { return dates.map(date => "{date}").join(", ") }
  "{dates[0]} to {dates[dates.size - 1]} ({dates.size} business days)"
}
