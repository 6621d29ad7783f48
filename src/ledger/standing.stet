// Where a job stands, and the terms in which the claims describe that.
part of ledger

// A job that's being restated stands as an unsubmitted one does, but is never finished.
pub table Standing | text: Str              | is_finished: Bool {
  // The reports and the calendar have no such job, though they may once have had.
  unscheduled      | "not scheduled"        | true
  // Some of its inputs haven't arrived.
  waiting          | "waiting"              | false
  // It needs a run, and can have one.
  ready            | "ready"                | false
  running          | "running"              | false
  // Its last run had the latest inputs, and failed.
  failed           | "failed"               | false
  // Its last run had the latest inputs, and succeeded.
  current          | "current"              | true
  submitted        | "submitted"            | true
  // It's stale in just the ways that someone has decided don't matter.
  submitted_kept   | "submitted, and kept"  | true
  // Someone has to decide whether to restate it or keep it.
  submitted_stale  | "submitted, but stale" | false
}

// Says where a job stands, given what it needs. This is worked out each time and never stored, so
// there's no mark that a correction or a new calendar could forget to clear.
pub fn Ledger.standing(self, job: Job, needs: [Source]) -> Standing {
  // A job is only ready once all that it needs has arrived, and never while it's closed.
  claim (result is :ready) == @calls_for_a_run(job, needs)

  // A result is current just if its run succeeded, none of its inputs has changed since it began,
  // and nobody has submitted it or asked for another.
  claim (result is :current) == @has_current_result(job, needs)

  // No result that used a withdrawn revision is current, or passes for a sound submission.
  claim if result is :current and @histories.get(job) is some(history) {
    every input in history.last().inputs { not @revisions.withdrawn.has(input) }
  }

  claim if result is :submitted and @histories.get(job)?.submitted_run() is some(run) {
    every input in run.inputs { not @revisions.withdrawn.has(input) }
  }

  // A submitted period is stale just if its run's inputs aren't those that it would have now.
  claim (result is :submitted | :submitted_kept | :submitted_stale) == @is_closed(job)
  claim if @is_closed(job) {
    @histories.get(job)?.submitted_run() is some(run)
      and (result is :submitted) == @is_up_to_date(run.inputs, needs)
  }

  claim (result is :submitted_kept) == @is_kept(job, needs)

  // A period that can still run is waiting just if it lacks something.
  claim if not @is_closed(job) and not @is_running(job) {
    (result is :waiting) == any source in needs { not @revisions.latest.has(source) }
  }

  // Status only leaves out a period that has a good result from the latest inputs, or that's kept.
  claim if needs.size > 0 and result.is_finished and not @is_kept(job, needs) {
    @histories.get(job) is some(history)
      and (if history.is_closed() { history.submitted_run() } else { history.last() }) is some(run)
      and run.outcome is some(:succeeded)
      and @is_up_to_date(run.inputs, needs)
  }

  if @is_closed(job) {
    run = @histories[job].submitted_run() else panic("a closed job has been submitted")
    if @revisions.are_latest_of(run.inputs, needs) { return :submitted }
    is_kept = @histories[job].decision() is some(decision)
      and decision.differences == @revisions.differences(run.inputs, needs)
    return if is_kept { :submitted_kept } else { :submitted_stale }
  }

  if @is_running(job) { return :running }
  if needs.is_empty() { return :unscheduled }
  if not @revisions.has_all(needs) { return :waiting }
  history = @histories.get(job) else return :ready
  if history.wants_rerun or not history.last_run_counts() { return :ready }
  if not @revisions.are_latest_of(history.last().inputs, needs) { return :ready }

  match history.last().outcome else panic("it isn't running") {
    :succeeded => :current
    :failed(_) => :failed
    :superseded | :interrupted | :abandoned => :ready
  }
}

// The inputs are exactly what's needed, each at the latest revision that has been announced.
pub spec fn Ledger.is_up_to_date(self, inputs: [Input], needs: [Source]) -> Bool {
  inputs.size == needs.size and every i in 0..needs.size {
    inputs[i].source == needs[i] and @revisions.latest.get(needs[i]) == inputs[i].revision
  }
}

pub spec fn Ledger.has_current_result(self, job: Job, needs: [Source]) -> Bool {
  needs.size > 0
    and @histories.get(job) is some(history)
    and history.last().outcome is some(:succeeded)
    and @is_up_to_date(history.last().inputs, needs)
    and not history.wants_rerun
    and history.last_run_counts()
}

// These are just the ways in which a job's last submission is stale.
pub spec fn Ledger.are_its_differences(
  self,
  differences: Set<Difference>,
  job: Job,
  needs: [Source],
) -> Bool {
  @histories.get(job)?.submitted_run() is some(run) and every difference: Difference {
    differences.has(difference) == @revisions.has_difference(difference, run.inputs, needs)
  }
}

// The last thing done about a stale submission was to keep it, and it's stale just as it was then.
pub spec fn Ledger.is_kept(self, job: Job, needs: [Source]) -> Bool {
  @histories.get(job) is some(history)
    and history.acts.last()?.kind is some(:kept(decision))
    and history.submitted_run() is some(run)
    and not @is_up_to_date(run.inputs, needs)
    and @are_its_differences(decision.differences, job, needs)
}

// All that the job needs has arrived, and there's a reason to run it: it has never run, or its last
// run had other inputs or was cut short, or someone has asked for another or for an amendment.
pub spec fn Ledger.calls_for_a_run(self, job: Job, needs: [Source]) -> Bool {
  needs.size > 0
    and (every source in needs { @revisions.latest.has(source) })
    and if @histories.get(job) is some(history) {
      not history.is_closed()
        and history.last().outcome is some(outcome)
        and (not @is_up_to_date(history.last().inputs, needs)
          or outcome is :superseded | :interrupted | :abandoned
          or history.wants_rerun
          or not history.last_run_counts())
    }
}
