// Decides which runs a new revision has made stale, so that its loader can be told.
import ./config { Config }
import ./ledger { Ledger, RunId }
import ./periods { Job }
import ./revisions { Input, Revisions, Source }

// `latest` has just been recorded. `affected` has the jobs that need those figures or whose
// submissions used them, and `were_kept` has those of them that were kept until it came.
pub fn made_stale(
  latest: Input,
  affected: [Job],
  were_kept: Set<Job>,
  config: Config,
  ledger: Ledger,
) -> List<RunId> {
  var runs = List<RunId>()
  for job in affected {
    history = ledger.histories.get(job) else continue
    number = history.result_number() else continue
    if is_kept(job, config, ledger) { continue }

    // After a withdrawal, a revision that a run used can be the latest again. That still ends a
    // decision, which may have covered other differences too.
    inputs = history.runs[number - 1].inputs
    is_stale_again = were_kept.has(job) and is_outdated(inputs, config.needs(job), ledger.revisions)
    if is_stale_again or not inputs.has(latest) { runs.push(RunId { job, number }) }
  }

  runs
}

pub fn is_kept(job: Job, config: Config, ledger: Ledger) -> Bool {
  // Most jobs have no decision, and a long window's needs are slow to list.
  ledger.histories.get(job)?.decision() is not none
    and ledger.standing(job, config.needs(job)) is :submitted_kept
}

// Once a period no longer exists, only a correction brings its submission to anyone's notice.
fn is_outdated(inputs: [Input], needs: [Source], revisions: Revisions) -> Bool {
  if needs.is_empty() { return not revisions.are_latest(inputs) }
  not revisions.are_latest_of(inputs, needs)
}
