// Everything that the daemon remembers. It changes only by events, so replaying the journal's
// events rebuilds it.
part ledger/history, ledger/events

import bytes { Bytes }
import ./periods { Job }
import ./revisions { Difference, Input, Revisions, Source, Withdrawal }

pub type Ledger {
  pub readonly revisions: Revisions = Revisions.new(),
  pub readonly histories: Map<Job, History> = Map(),
  // The running jobs whose inputs have been the latest ever since their runs began, apart from any
  // whose amendments have been closed.
  pub readonly undisturbed: Set<Job> = Set(),
}
  claim every job in @undisturbed {
    @histories.get(job) is some(history)
      and history.last().outcome is none
      and history.last_run_counts()
      and every input in history.last().inputs {
        @revisions.latest.get(input.source) == input.revision
      }
  }
  claim every _, history in @histories {
    if history.is_closed() { not history.wants_rerun }
  }
  // A run only uses what has arrived.
  claim every _, history in @histories {
    every run in history.runs {
      every input in run.inputs { @revisions.latest.has(input.source) }
    }
  }
  // Only a job's last run can still be going.
  claim every _, history in @histories {
    every i in 0..history.runs.size - 1 { history.runs[i].outcome is not none }
  }
  // A run that begins meets the request for it.
  claim every _, history in @histories {
    if history.last().outcome is none { not history.wants_rerun }
  }
  claim every method { keeps_submitted(old self, self) }
  claim every method { keeps_inputs(old self, self) }
  claim every method { keeps_outcomes(old self, self) }
  claim every method { keeps_revisions(old self, self) }
  claim every method { keeps_withdrawals(old self, self) }
  claim every method { keeps_disturbances(old self, self) }

// The record of a submission and of its run never changes, and a closed job gets no more runs.
spec fn keeps_submitted(before: Ledger, after: Ledger) -> Bool {
  every job, history in before.histories {
    after.histories.get(job) is some(later)
      and later.runs.size >= history.runs.size
      and later.acts.size >= history.acts.size
      and (every i, act in history.acts {
        identical(later.acts[i], act) and later.runs[act.run - 1] == history.runs[act.run - 1]
      })
      and if history.is_closed() { later.runs.size == history.runs.size }
  }
}

// No run is forgotten, and its record of its inputs never changes.
spec fn keeps_inputs(before: Ledger, after: Ledger) -> Bool {
  every job, history in before.histories {
    after.histories.get(job) is some(later)
      and later.runs.size >= history.runs.size
      and every i in 0..history.runs.size { later.runs[i].inputs == history.runs[i].inputs }
  }
}

// Once a run has ended, how it ended never changes.
spec fn keeps_outcomes(before: Ledger, after: Ledger) -> Bool {
  every job, history in before.histories {
    after.histories.get(job) is some(later)
      and later.runs.size >= history.runs.size
      and every i, run in history.runs {
        run.outcome is none or later.runs[i].outcome == run.outcome
      }
  }
}

// A revision only goes back if it's withdrawn.
spec fn keeps_revisions(before: Ledger, after: Ledger) -> Bool {
  every source, revision in before.revisions.latest {
    after.revisions.latest.get(source) is some(later)
      and (later >= revision or after.revisions.withdrawn.has(Input { source, revision }))
  }
}

// A withdrawal is for good.
spec fn keeps_withdrawals(before: Ledger, after: Ledger) -> Bool {
  every input, right in before.revisions.withdrawn { after.revisions.withdrawn.get(input) == right }
}

// Once a run's input has changed, or its amendment has been closed, nothing can make that run
// succeed.
spec fn keeps_disturbances(before: Ledger, after: Ledger) -> Bool {
  every job, history in before.histories {
    if history.last().outcome is none and not before.undisturbed.has(job) {
      not after.undisturbed.has(job)
        and after.histories.get(job)?.runs.get(history.runs.size - 1)?.outcome != some(:succeeded)
    }
  }
}

// The inputs are exactly what's needed, each at the latest revision that has been announced.
pub spec fn Ledger.is_up_to_date(self, inputs: [Input], needs: [Source]) -> Bool {
  inputs.size == needs.size and every i in 0..needs.size {
    inputs[i].source == needs[i] and @revisions.latest.get(needs[i]) == inputs[i].revision
  }
}

pub spec fn Ledger.has_current_result(self, job: Job, needs: [Source]) -> Bool {
  needs.size > 0
    and @histories.get(job) is some(history)
    and history.last().outcome is some(:succeeded)
    and @is_up_to_date(history.last().inputs, needs)
    and not history.wants_rerun
    and history.last_run_counts()
}

// These are just the ways in which a job's last submission is stale.
pub spec fn Ledger.are_its_differences(
  self,
  differences: Set<Difference>,
  job: Job,
  needs: [Source],
) -> Bool {
  @histories.get(job)?.submitted_run() is some(run) and every difference: Difference {
    differences.has(difference) == @revisions.has_difference(difference, run.inputs, needs)
  }
}

// The last thing done about a stale submission was to keep it, and it's stale just as it was then.
pub spec fn Ledger.is_kept(self, job: Job, needs: [Source]) -> Bool {
  @histories.get(job) is some(history)
    and history.acts.last()?.kind is some(:kept(decision))
    and history.submitted_run() is some(run)
    and not @is_up_to_date(run.inputs, needs)
    and @are_its_differences(decision.differences, job, needs)
}

// All that the job needs has arrived, and there's a reason to run it: it has never run, or its last
// run had other inputs or was cut short, or someone has asked for another or for an amendment.
pub spec fn Ledger.calls_for_a_run(self, job: Job, needs: [Source]) -> Bool {
  needs.size > 0
    and (every source in needs { @revisions.latest.has(source) })
    and if @histories.get(job) is some(history) {
      not history.is_closed()
        and history.last().outcome is some(outcome)
        and (not @is_up_to_date(history.last().inputs, needs)
          or outcome is :superseded | :interrupted | :abandoned
          or history.wants_rerun
          or not history.last_run_counts())
    }
}

pub fn Ledger.new() -> Ledger { Ledger {} }

pub fn Ledger.apply(edit self, take event: Event, at: Moment) {
  require @allows(event)
  claim has_effect(old event, old self, self)

  // Only restating a closed job lets it run again.
  claim every job: Job {
    if (old self).is_closed(job) and not @is_closed(job) {
      old event is :restated(jobs, _) and jobs.has(job)
    }
  }

  // Nothing but a change to its inputs disturbs a run, unless its amendment is closed.
  claim every job, history in @histories {
    if history.last().outcome is none
        and not history.is_closed()
        and ((old @undisturbed).has(job) or not (old self).is_running(job)) {
      @undisturbed.has(job) == @revisions.are_latest(history.last().inputs)
    }
  }

  match take event {
    :announced(input) => {
      if @revisions.latest.has(input.source) { @disturb_runs_using(input.source) }
      @revisions.record(input)
    }
    :withdrawn(withdrawal) => {
      @disturb_runs_using(withdrawal.source)
      @revisions.withdraw(withdrawal)
    }
    :started(job, inputs) => {
      @undisturbed.add(job)
      run = Run { inputs, started: at }
      if edit @histories.get(job) is some(history) {
        history.runs.push(run)
        history.wants_rerun = false
      } else {
        @histories[job] = History { runs: [run] }
      }
    }
    :ended(job, outcome) => {
      _ = @undisturbed.swap_remove(job)
      edit history = @histories[job]
      history.runs[history.runs.size - 1].outcome = outcome
    }
    :rerun_requested(job) => @histories[job].wants_rerun = true
    :submitted(job, user) => {
      edit history = @histories[job]
      history.acts.push(Act { kind: :submitted, run: history.runs.size, at, user })
    }
    :recovered(job) => {
      edit history = @histories[job]
      history.acts.push(Act { kind: :recovered, run: history.runs.size, at, user: none })
      history.wants_rerun = false
    }
    :restated(jobs, user) => @restate(jobs, at, user)
    :kept(covered, reason, user) => @keep(covered, reason, at, user)
  }
}

fn Ledger.restate(edit self, jobs: Set<Job>, at: Moment, user: Int?) {
  proved require every job in jobs { @is_closed(job) }
  claim has_effect(:restated(jobs, user), old self, self)
  claim identical(@undisturbed, old @undisturbed)

  for job in jobs {
    invariant every other: Job {
      if jobs.has(other) and not _rest.has(other) {
        @histories.get(other) is some(later)
          and (old @histories).get(other) is some(earlier)
          and has_one_more_act(earlier, later, user)
          and later.acts.last()?.kind is some(:restated(earlier_runs))
          and earlier_runs == later.runs.size
      } else {
        identical(@histories.get(other), (old @histories).get(other))
      }
    }

    edit history = @histories[job]
    history.add_act(:restated(history.runs.size), at, user)
  }
}

fn Ledger.keep(
  edit self,
  covered: Map<Job, Set<Difference>>,
  reason: Text,
  at: Moment,
  user: Int?,
) {
  proved require every job, _ in covered { @has_submission(job) }
  claim has_effect(:kept(covered, reason, user), old self, self)
  claim every job: Job {
    @undisturbed.has(job) == ((old @undisturbed).has(job) and not covered.has(job))
  }

  @undisturbed.retain(job => not covered.has(job))
  for job, differences in covered {
    invariant every other: Job {
      if covered.get(other) is some(its_differences) and not _rest.has(other) {
        @histories.get(other) is some(later)
          and (old @histories).get(other) is some(earlier)
          and has_one_more_act(earlier, later, user)
          and later.decision() is some(decision)
          and decision.reason == reason
          and identical(decision.differences, its_differences)
      } else {
        identical(@histories.get(other), (old @histories).get(other))
      }
    }

    @histories[job].add_act(:kept(Decision { reason, differences }), at, user)
  }
}

fn Ledger.disturb_runs_using(edit self, source: Source) {
  @undisturbed.retain(job => not @histories[job].last().has_used(source))
}

pub fn Ledger.is_running(self, job: Job) -> Bool {
  @histories.get(job) is some(history) and history.last().outcome is none
}

pub fn Ledger.has_submission(self, job: Job) -> Bool {
  @histories.get(job)?.submitted_number() is not none
}

pub fn Ledger.is_closed(self, job: Job) -> Bool {
  @histories.get(job) is some(history) and history.is_closed()
}

pub fn Ledger.is_restating(self, job: Job) -> Bool {
  @histories.get(job) is some(history) and history.is_restating()
}

pub fn Ledger.has_submitted(self, run: RunId) -> Bool {
  @histories.get(run.job) is some(history)
    and history.acts.any(act => act.is_submission() and act.run == run.number)
}

pub fn Ledger.submitted_runs(self) -> List<RunId> {
  claim every run: RunId { result.has(run) == @has_submitted(run) }

  @histories.keys().flat_map(job => {
    @histories[job].acts
      .filter(act => act.is_submission())
      .map(act => RunId { job, number: act.run })
  })
}

// Lists the runs that came before a job's last, apart from any that were submitted.
pub fn Ledger.obsolete_runs(self, job: Job) -> List<RunId> {
  claim every run: RunId {
    result.has(run)
      == (run.job == job
        and 1 <= run.number < (@histories.get(job)?.runs.size else 0)
        and not @has_submitted(run))
  }

  history = @histories.get(job) else return []
  var runs = List<RunId>()
  for number in 1..history.runs.size {
    invariant every run: RunId {
      runs.has(run) == (run.job == job and 1 <= run.number < number and not @has_submitted(run))
    }

    id = RunId { job, number }
    if not @has_submitted(id) { runs.push(id) }
  }

  runs
}

pub fn Ledger.has_runs_of(self, report: Str) -> Bool {
  @histories.any((job, _) => job.report == report)
}

pub fn Ledger.running_jobs(self) -> List<Job> {
  claim every job: Job { result.has(job) == @is_running(job) }

  @histories.keys().filter(job => @is_running(job))
}

pub fn Ledger.restating_jobs(self) -> List<Job> {
  claim every job: Job { result.has(job) == @is_restating(job) }

  @histories.keys().filter(job => @is_restating(job))
}

// Lists the closed jobs whose last submissions used any revision of these figures.
pub fn Ledger.submissions_using(self, source: Source) -> List<Job> {
  @histories.keys().filter(
    job => @is_closed(job) and @histories[job].submitted_run() is some(run) and run.has_used(source)
  )
}

// Lists the jobs whose last submissions used figures that have since been corrected.
pub fn Ledger.corrected_submissions(self) -> List<Job> {
  claim every job: Job {
    result.has(job)
      == (@histories.get(job) is some(history)
        and history.submitted_run() is some(run)
        and any input in run.inputs { @revisions.latest.get(input.source) != input.revision })
  }

  @histories.keys().filter(job => {
    @histories[job].submitted_run() is some(run) and not @revisions.are_latest(run.inputs)
  })
}

// A job that's being restated stands as an unsubmitted one does, but is never finished.
pub table Standing | text: Str              | is_finished: Bool {
  // The reports and the calendar have no such job, though they may once have had.
  unscheduled      | "not scheduled"        | true
  // Some of its inputs haven't arrived.
  waiting          | "waiting"              | false
  // It needs a run, and can have one.
  ready            | "ready"                | false
  running          | "running"              | false
  // Its last run had the latest inputs, and failed.
  failed           | "failed"               | false
  // Its last run had the latest inputs, and succeeded.
  current          | "current"              | true
  submitted        | "submitted"            | true
  // It's stale in just the ways that someone has decided don't matter.
  submitted_kept   | "submitted, and kept"  | true
  // Someone has to decide whether to restate it or keep it.
  submitted_stale  | "submitted, but stale" | false
}

// Says where a job stands, given what it needs. This is worked out each time and never stored, so
// there's no mark that a correction or a new calendar could forget to clear.
pub fn Ledger.standing(self, job: Job, needs: [Source]) -> Standing {
  // A job is only ready once all that it needs has arrived, and never while it's closed.
  claim (result is :ready) == @calls_for_a_run(job, needs)

  // A result is current just if its run succeeded, none of its inputs has changed since it began,
  // and nobody has submitted it or asked for another.
  claim (result is :current) == @has_current_result(job, needs)

  // No result that used a withdrawn revision is current, or passes for a sound submission.
  claim if result is :current and @histories.get(job) is some(history) {
    every input in history.last().inputs { not @revisions.withdrawn.has(input) }
  }

  claim if result is :submitted and @histories.get(job)?.submitted_run() is some(run) {
    every input in run.inputs { not @revisions.withdrawn.has(input) }
  }

  // A submitted period is stale just if its run's inputs aren't those that it would have now.
  claim (result is :submitted | :submitted_kept | :submitted_stale) == @is_closed(job)
  claim if @is_closed(job) {
    @histories.get(job)?.submitted_run() is some(run)
      and (result is :submitted) == @is_up_to_date(run.inputs, needs)
  }

  claim (result is :submitted_kept) == @is_kept(job, needs)

  // A period that can still run is waiting just if it lacks something.
  claim if not @is_closed(job) and not @is_running(job) {
    (result is :waiting) == any source in needs { not @revisions.latest.has(source) }
  }

  // Status only leaves out a period that has a good result from the latest inputs, or that's kept.
  claim if needs.size > 0 and result.is_finished and not @is_kept(job, needs) {
    @histories.get(job) is some(history)
      and (if history.is_closed() { history.submitted_run() } else { history.last() }) is some(run)
      and run.outcome is some(:succeeded)
      and @is_up_to_date(run.inputs, needs)
  }

  if @is_closed(job) {
    run = @histories[job].submitted_run() else panic("a closed job has been submitted")
    if @revisions.are_latest_of(run.inputs, needs) { return :submitted }
    is_kept = @histories[job].decision() is some(decision)
      and decision.differences == @revisions.differences(run.inputs, needs)
    return if is_kept { :submitted_kept } else { :submitted_stale }
  }

  if @is_running(job) { return :running }
  if needs.is_empty() { return :unscheduled }
  if not @revisions.has_all(needs) { return :waiting }
  history = @histories.get(job) else return :ready
  if history.wants_rerun or not history.last_run_counts() { return :ready }
  if not @revisions.are_latest_of(history.last().inputs, needs) { return :ready }

  match history.last().outcome else panic("it isn't running") {
    :succeeded => :current
    :failed(_) => :failed
    :superseded | :interrupted | :abandoned => :ready
  }
}

// Returns the ledger as it would be after an announcement. Only the lemmas use this, to compare the
// two. It isn't a spec function, so that what they prove is about the real `apply`.
fn Ledger.after_announcing(self, input: Input, at: Moment) -> Ledger {
  var next = copy self
  if next.allows(:announced(input)) { next.apply(:announced(input), at) }
  next
}

// An announcement only affects a job if it's a higher revision of something that the job needs. One
// of something that only its submission used can also change whether that's kept.
pub proof fn other_jobs_are_unaffected(
  ledger: Ledger,
  input: Input,
  at: Moment,
  job: Job,
  needs: [Source],
) {
  require not needs.has(input.source)
    or (ledger.revisions.latest.get(input.source) is some(known) and input.revision <= known)

  claim if ledger.after_announcing(input, at) returns after {
    after.standing(job, needs) == ledger.standing(job, needs)
      or (ledger.revisions.is_new(input)
        and ledger.histories.get(job)?.submitted_run() is some(run)
        and run.has_used(input.source)
        and ledger.standing(job, needs) is :submitted_kept | :submitted_stale
        and after.standing(job, needs) is :submitted_kept | :submitted_stale)
  }
}

// A correction to something that a current or failed run used makes its job ready to run again, and
// one to a submitted result flags it as stale, unless the last decision was about that very
// revision.
pub proof fn a_correction_calls_for_a_rerun(
  ledger: Ledger,
  input: Input,
  at: Moment,
  job: Job,
  needs: [Source],
) {
  require needs.has(input.source)
  require ledger.revisions.latest.get(input.source) is some(known) and input.revision > known
  require not ledger.revisions.withdrawn.has(input)

  claim if ledger.standing(job, needs) is :current | :failed
      and ledger.after_announcing(input, at) returns after {
    after.standing(job, needs) is :ready
  }

  claim if ledger.standing(job, needs) is :submitted
      and ledger.after_announcing(input, at) returns after {
    after.standing(job, needs) is :submitted_stale
      or (after.standing(job, needs) is :submitted_kept
        and ledger.histories.get(job)?.decision() is some(decision)
        and any used in ledger.histories.get(job)?.submitted_run()?.inputs else [] {
          used.source == input.source and decision.differences.has(:revised(used, input.revision))
        })
  }
}

// No decision hides a later change to anything that the job needs or that its submission used,
// whether that's a correction, a withdrawal or a first arrival. Nor does it hide a change of needs.
pub proof fn a_decision_hides_nothing_new(
  before: Ledger,
  after: Ledger,
  job: Job,
  needs: [Source],
  later_needs: [Source],
  source: Source,
) {
  require before.is_kept(job, needs) and after.is_kept(job, later_needs)
  require identical(after.histories.get(job), before.histories.get(job))

  spec used = before.histories.get(job)?.submitted_run()?.inputs else []
  claim later_needs.has(source) == needs.has(source)
  claim if needs.has(source) or used.any(input => input.source == source) {
    after.revisions.latest.get(source) == before.revisions.latest.get(source)
  }

  // Any such change would have added or removed one of these differences.
  (earlier, later) = (before.revisions, after.revisions)
  if used.first_where(input => input.source == source) is some(input) {
    prove earlier.has_difference(:unneeded(source), used, needs)
      == later.has_difference(:unneeded(source), used, later_needs)
    prove earlier.latest.get(source) is some(revision)
      and earlier.has_difference(:revised(input, revision), used, needs)
        == later.has_difference(:revised(input, revision), used, later_needs)
    prove later.latest.get(source) is some(revision)
      and earlier.has_difference(:revised(input, revision), used, needs)
        == later.has_difference(:revised(input, revision), used, later_needs)
  } else {
    prove earlier.has_difference(:needed(source, earlier.latest.get(source)), used, needs)
      == later.has_difference(:needed(source, earlier.latest.get(source)), used, later_needs)
    prove earlier.has_difference(:needed(source, later.latest.get(source)), used, needs)
      == later.has_difference(:needed(source, later.latest.get(source)), used, later_needs)
  }
}
