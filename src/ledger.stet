// Everything that the daemon remembers. It changes only by events, so replaying the journal's
// events rebuilds it.
import bytes { Bytes }
import ./periods { Job }
import ./revisions { Difference, Input, Revisions, Source, Withdrawal }

pub type Event =
  | announced(Input)
  | started(job: Job, inputs: List<Input>)
  | ended(job: Job, outcome: Outcome)
  | rerun_requested(job: Job)
  | submitted(job: Job, user: Int?)
  | withdrawn(Withdrawal)
  | restated(jobs: Set<Job>, user: Int?)
  | kept(covered: Map<Job, Set<Difference>>, reason: Text, user: Int?)
  | recovered(job: Job)  // Its last run was submitted, and the record of that was lost.

pub type Outcome =
  | succeeded
  | failed(reason: Text)
  | superseded   // Its inputs changed midway.
  | interrupted  // The daemon stopped midway.
  | abandoned    // Its amendment was closed midway.

pub Outcome is Shown {
  fn text(self) -> Text {
    match self {
      :succeeded => "succeeded"
      :failed(reason) => "failed: {reason}"
      :superseded => "was discarded: its inputs changed midway"
      :interrupted => "was interrupted"
      :abandoned => "was discarded: its amendment was closed midway"
    }
  }
}

pub Outcome is Bytes

// A run has no outcome until it ends.
pub data Run { inputs: List<Input>, started: Moment, outcome: Outcome? = none }

fn Run.has_used(self, source: Source) -> Bool { @inputs.any(input => input.source == source) }

// Something that a person did about a job's submission. `run` is the number of the last run that
// had then been submitted, and `user` is the id that the system gave for whoever asked.
pub data Act { kind: ActKind, run: Int, at: Moment, user: Int? }

pub type ActKind =
  | submitted
  | recovered                    // This restores a submission whose own record was lost.
  | restated(earlier_runs: Int)  // This opens an amendment, which none of those runs counts for.
  | kept(Decision)

fn Act.is_submission(self) -> Bool { @kind is :submitted | :recovered }

// That a submission stands, for as long as it's stale in just these ways.
pub data Decision { reason: Text, differences: Set<Difference> }

// A job's runs are numbered from 1. Only the last one can be running or current. It has no acts
// until it's submitted, and then the last one says where it stands.
pub type History {
  pub readonly runs: List<Run>,
  pub readonly wants_rerun: Bool = false,
  pub readonly acts: List<Act> = [],
} where @runs.size > 0
  claim every act in @acts {
    1 <= act.run <= @runs.size and @runs[act.run - 1].outcome is some(:succeeded)
  }
  claim every act in @acts {
    if act.kind is :restated(earlier_runs) { earlier_runs <= @runs.size }
  }
  // A job is only submitted again from an open amendment, by a run that began after it was opened.
  claim every i in 1..@acts.size {
    if @acts[i].kind is :submitted | :recovered {
      @acts[i - 1].kind is :restated(earlier_runs) and @acts[i].run > earlier_runs
    }
  }
  // Nothing but a submission changes which run was submitted last.
  claim every i, act in @acts {
    act.kind is :submitted | :recovered or (i > 0 and act.run == @acts[i - 1].run)
  }
  // So every act is about a run that was submitted.
  claim every act in @acts {
    any submission in @acts {
      submission.kind is :submitted | :recovered and submission.run == act.run
    }
  }

pub data RunId { job: Job, number: Int }

pub RunId is Shown {
  fn text(self) -> Text { "{@job} run {@number}" }
}

pub fn History.last(self) -> read Run { @runs[@runs.size - 1] }

// Returns the number of the run that was submitted last.
pub fn History.submitted_number(self) -> Int? { @acts.last()?.run }

pub fn History.submitted_run(self) -> read Run? { @runs[(try @submitted_number()) - 1] }

pub fn History.is_restating(self) -> Bool { @acts.last()?.kind is some(:restated(_)) }

// A closed job has been submitted, and gets no more runs until it's restated.
pub fn History.is_closed(self) -> Bool { not @acts.is_empty() and not @is_restating() }

// Returns the only decision that can count, which is one that nothing has been done since.
pub fn History.decision(self) -> read Decision? {
  act = try @acts.last()
  if act.kind is :kept(decision) { decision } else { none }
}

// Returns whether the last run is one that could come to be submitted.
pub fn History.last_run_counts(self) -> Bool {
  act = @acts.last() else return true
  act.kind is :restated(earlier_runs) and @runs.size > earlier_runs
}

// Returns the number of the run that the job is judged by, or none if an amendment has had no run.
pub fn History.result_number(self) -> Int? {
  if @is_closed() { return @submitted_number() }
  if @last_run_counts() { @runs.size } else { none }
}

pub type Ledger {
  pub readonly revisions: Revisions = Revisions.new(),
  pub readonly histories: Map<Job, History> = Map(),
  // The running jobs whose inputs have been the latest ever since their runs began, apart from any
  // whose amendments have been closed.
  pub readonly undisturbed: Set<Job> = Set(),
}
  claim every job in @undisturbed {
    @histories.get(job) is some(history)
      and history.last().outcome is none
      and history.last_run_counts()
      and every input in history.last().inputs {
        @revisions.latest.get(input.source) == input.revision
      }
  }
  claim every _, history in @histories {
    if history.is_closed() { not history.wants_rerun }
  }
  // A run only uses what has arrived.
  claim every _, history in @histories {
    every run in history.runs {
      every input in run.inputs { @revisions.latest.has(input.source) }
    }
  }
  // Only a job's last run can still be going.
  claim every _, history in @histories {
    every i in 0..history.runs.size - 1 { history.runs[i].outcome is not none }
  }
  // A run that begins meets the request for it.
  claim every _, history in @histories {
    if history.last().outcome is none { not history.wants_rerun }
  }
  claim every method { keeps_submitted(old self, self) }
  claim every method { keeps_inputs(old self, self) }
  claim every method { keeps_outcomes(old self, self) }
  claim every method { keeps_revisions(old self, self) }
  claim every method { keeps_withdrawals(old self, self) }
  claim every method { keeps_disturbances(old self, self) }

// The record of a submission and of its run never changes, and a closed job gets no more runs.
spec fn keeps_submitted(before: Ledger, after: Ledger) -> Bool {
  every job, history in before.histories {
    after.histories.get(job) is some(later)
      and later.runs.size >= history.runs.size
      and later.acts.size >= history.acts.size
      and (every i, act in history.acts {
        identical(later.acts[i], act) and later.runs[act.run - 1] == history.runs[act.run - 1]
      })
      and if history.is_closed() { later.runs.size == history.runs.size }
  }
}

// No run is forgotten, and its record of its inputs never changes.
spec fn keeps_inputs(before: Ledger, after: Ledger) -> Bool {
  every job, history in before.histories {
    after.histories.get(job) is some(later)
      and later.runs.size >= history.runs.size
      and every i in 0..history.runs.size { later.runs[i].inputs == history.runs[i].inputs }
  }
}

// Once a run has ended, how it ended never changes.
spec fn keeps_outcomes(before: Ledger, after: Ledger) -> Bool {
  every job, history in before.histories {
    after.histories.get(job) is some(later)
      and later.runs.size >= history.runs.size
      and every i, run in history.runs {
        run.outcome is none or later.runs[i].outcome == run.outcome
      }
  }
}

// A revision only goes back if it's withdrawn.
spec fn keeps_revisions(before: Ledger, after: Ledger) -> Bool {
  every source, revision in before.revisions.latest {
    after.revisions.latest.get(source) is some(later)
      and (later >= revision or after.revisions.withdrawn.has(Input { source, revision }))
  }
}

// A withdrawal is for good.
spec fn keeps_withdrawals(before: Ledger, after: Ledger) -> Bool {
  every input, right in before.revisions.withdrawn { after.revisions.withdrawn.get(input) == right }
}

// Once a run's input has changed, or its amendment has been closed, nothing can make that run
// succeed.
spec fn keeps_disturbances(before: Ledger, after: Ledger) -> Bool {
  every job, history in before.histories {
    if history.last().outcome is none and not before.undisturbed.has(job) {
      not after.undisturbed.has(job)
        and after.histories.get(job)?.runs.get(history.runs.size - 1)?.outcome != some(:succeeded)
    }
  }
}

// The inputs are exactly what's needed, each at the latest revision that has been announced.
pub spec fn Ledger.is_up_to_date(self, inputs: [Input], needs: [Source]) -> Bool {
  inputs.size == needs.size and every i in 0..needs.size {
    inputs[i].source == needs[i] and @revisions.latest.get(needs[i]) == inputs[i].revision
  }
}

pub spec fn Ledger.has_current_result(self, job: Job, needs: [Source]) -> Bool {
  needs.size > 0
    and @histories.get(job) is some(history)
    and history.last().outcome is some(:succeeded)
    and @is_up_to_date(history.last().inputs, needs)
    and not history.wants_rerun
    and history.last_run_counts()
}

// These are just the ways in which a job's last submission is stale.
pub spec fn Ledger.are_its_differences(
  self,
  differences: Set<Difference>,
  job: Job,
  needs: [Source],
) -> Bool {
  @histories.get(job)?.submitted_run() is some(run) and every difference: Difference {
    differences.has(difference) == @revisions.has_difference(difference, run.inputs, needs)
  }
}

// The last thing done about a stale submission was to keep it, and it's stale just as it was then.
pub spec fn Ledger.is_kept(self, job: Job, needs: [Source]) -> Bool {
  @histories.get(job) is some(history)
    and history.acts.last()?.kind is some(:kept(decision))
    and history.submitted_run() is some(run)
    and not @is_up_to_date(run.inputs, needs)
    and @are_its_differences(decision.differences, job, needs)
}

// All that the job needs has arrived, and there's a reason to run it: it has never run, or its last
// run had other inputs or was cut short, or someone has asked for another or for an amendment.
pub spec fn Ledger.calls_for_a_run(self, job: Job, needs: [Source]) -> Bool {
  needs.size > 0
    and (every source in needs { @revisions.latest.has(source) })
    and if @histories.get(job) is some(history) {
      not history.is_closed()
        and history.last().outcome is some(outcome)
        and (not @is_up_to_date(history.last().inputs, needs)
          or outcome is :superseded | :interrupted | :abandoned
          or history.wants_rerun
          or not history.last_run_counts())
    }
}

// What an event does to the ledger.
pub spec fn has_effect(event: Event, before: Ledger, after: Ledger) -> Bool {
  changes_only_its_subject(event, before, after) and match event {
    :announced(input) => {
      after.revisions.latest.get(input.source) == input.revision
        and identical(after.revisions.withdrawn, before.revisions.withdrawn)
    }
    :withdrawn(withdrawal) => {
      after.revisions.latest.get(withdrawal.source) == withdrawal.right
        and after.revisions.withdrawn.get(withdrawal.wrong_input()) == withdrawal.right
        and every other: Input {
          other == withdrawal.wrong_input()
            or after.revisions.withdrawn.get(other) == before.revisions.withdrawn.get(other)
        }
    }
    :started(job, inputs) => {
      after.histories.get(job) is some(history)
        and history.runs.size == (before.histories.get(job)?.runs.size else 0) + 1
        and history.last().inputs == inputs
        and history.last().outcome is none
        and history.last_run_counts()
    }
    :ended(job, outcome) => {
      after.histories.get(job) is some(history)
        and before.histories.get(job) is some(earlier)
        and history.runs.size == earlier.runs.size
        and history.last().inputs == earlier.last().inputs
        and history.last().outcome == outcome
        and not history.wants_rerun
        and identical(history.acts, earlier.acts)
    }
    :rerun_requested(job) => after.histories.get(job) is some(history)
      and history.wants_rerun
      and history.last().outcome is not none
      and not history.is_closed()
    :submitted(job, user) => {
      after.histories.get(job) is some(history)
        and history.acts.last() is some(act)
        and act.kind is :submitted
        and act.run == history.runs.size
        and act.user == user
        and history.runs == before.histories.get(job)?.runs
    }
    :recovered(job) => {
      after.histories.get(job) is some(history)
        and before.histories.get(job) is some(earlier)
        and history.runs == earlier.runs
        and history.acts.size == earlier.acts.size + 1
        and (every i, done in earlier.acts { identical(history.acts[i], done) })
        and history.acts.last() is some(act)
        and act.kind is :recovered
        and act.run == history.runs.size
    }
    :restated(jobs, user) => every job in jobs {
      after.histories.get(job) is some(history)
        and before.histories.get(job) is some(earlier)
        and has_one_more_act(earlier, history, user)
        and history.acts.last()?.kind is some(:restated(earlier_runs))
        and earlier_runs == history.runs.size
    }
    :kept(covered, reason, user) => every job, differences in covered {
      after.histories.get(job) is some(history)
        and before.histories.get(job) is some(earlier)
        and has_one_more_act(earlier, history, user)
        and history.decision() is some(decision)
        and decision.reason == reason
        and identical(decision.differences, differences)
    }
  }
}

// This user has done one more thing about the same submission, and no run has changed.
pub spec fn has_one_more_act(before: History, after: History, user: Int?) -> Bool {
  after.runs == before.runs
    and not after.wants_rerun
    and after.acts.size == before.acts.size + 1
    and (every i, earlier in before.acts { identical(after.acts[i], earlier) })
    and after.acts.last() is some(act)
    and act.run == before.submitted_number()
    and act.user == user
}

// An announcement or a withdrawal changes one revision, and any other event changes the histories
// of the jobs that it names.
pub spec fn changes_only_its_subject(event: Event, before: Ledger, after: Ledger) -> Bool {
  match event {
    :announced(input) => revises_only(input.source, before, after)
    :withdrawn(withdrawal) => revises_only(withdrawal.source, before, after)
    :started(job, _)
        | :ended(job, _)
        | :rerun_requested(job)
        | :submitted(job, _)
        | :recovered(job) => {
      identical(after.revisions, before.revisions) and every other: Job {
        other == job or identical(after.histories.get(other), before.histories.get(other))
      }
    }
    :restated(jobs, _) => {
      identical(after.revisions, before.revisions) and every other: Job {
        jobs.has(other) or identical(after.histories.get(other), before.histories.get(other))
      }
    }
    :kept(covered, _, _) => {
      identical(after.revisions, before.revisions) and every other: Job {
        covered.has(other) or identical(after.histories.get(other), before.histories.get(other))
      }
    }
  }
}

pub spec fn revises_only(source: Source, before: Ledger, after: Ledger) -> Bool {
  identical(after.histories, before.histories) and every other: Source {
    other == source or after.revisions.latest.get(other) == before.revisions.latest.get(other)
  }
}

pub fn Ledger.new() -> Ledger { Ledger {} }

// These rules don't depend on the reports or the calendar, which may have changed by the time that
// an event is replayed.
pub fn Ledger.allows(self, event: Event) -> Bool {
  match event {
    :announced(input) => @revisions.is_new(input)
    :withdrawn(withdrawal) => @revisions.objection_to(withdrawal) is none
    :started(job, inputs) =>
      not @is_closed(job) and not @is_running(job) and @revisions.are_latest(inputs)
    :ended(job, outcome) =>
      @is_running(job) and (outcome is not :succeeded or @undisturbed.has(job))
    :rerun_requested(job) => {
      @histories.get(job) is some(history) and history.last_run_counts() and not @is_running(job)
    }
    :submitted(job, _) => {
      history = @histories.get(job) else return false
      history.last_run_counts()
        and not history.wants_rerun
        and history.last().outcome is some(:succeeded)
        and @revisions.are_latest(history.last().inputs)
    }
    // Its inputs were the latest when it was submitted, but what made them so may be lost too.
    :recovered(job) => {
      history = @histories.get(job) else return false
      history.last_run_counts() and history.last().outcome is some(:succeeded)
    }
    :restated(jobs, _) => jobs.all(job => @is_closed(job))
    :kept(covered, _, _) => covered.all((job, _) => @has_submission(job))
  }
}

pub fn Ledger.apply(edit self, take event: Event, at: Moment) {
  require @allows(event)
  claim has_effect(old event, old self, self)

  // Only restating a closed job lets it run again.
  claim every job: Job {
    if (old self).is_closed(job) and not @is_closed(job) {
      old event is :restated(jobs, _) and jobs.has(job)
    }
  }

  // Nothing but a change to its inputs disturbs a run, unless its amendment is closed.
  claim every job, history in @histories {
    if history.last().outcome is none
        and not history.is_closed()
        and ((old @undisturbed).has(job) or not (old self).is_running(job)) {
      @undisturbed.has(job) == @revisions.are_latest(history.last().inputs)
    }
  }

  match take event {
    :announced(input) => {
      if @revisions.latest.has(input.source) { @disturb_runs_using(input.source) }
      @revisions.record(input)
    }
    :withdrawn(withdrawal) => {
      @disturb_runs_using(withdrawal.source)
      @revisions.withdraw(withdrawal)
    }
    :started(job, inputs) => {
      @undisturbed.add(job)
      run = Run { inputs, started: at }
      if edit @histories.get(job) is some(history) {
        history.runs.push(run)
        history.wants_rerun = false
      } else {
        @histories[job] = History { runs: [run] }
      }
    }
    :ended(job, outcome) => {
      _ = @undisturbed.swap_remove(job)
      edit history = @histories[job]
      history.runs[history.runs.size - 1].outcome = outcome
    }
    :rerun_requested(job) => @histories[job].wants_rerun = true
    :submitted(job, user) => {
      edit history = @histories[job]
      history.acts.push(Act { kind: :submitted, run: history.runs.size, at, user })
    }
    :recovered(job) => {
      edit history = @histories[job]
      history.acts.push(Act { kind: :recovered, run: history.runs.size, at, user: none })
      history.wants_rerun = false
    }
    :restated(jobs, user) => @restate(jobs, at, user)
    :kept(covered, reason, user) => @keep(covered, reason, at, user)
  }
}

fn Ledger.restate(edit self, jobs: Set<Job>, at: Moment, user: Int?) {
  proved require every job in jobs { @is_closed(job) }
  claim has_effect(:restated(jobs, user), old self, self)
  claim identical(@undisturbed, old @undisturbed)

  for job in jobs {
    invariant every other: Job {
      if jobs.has(other) and not _rest.has(other) {
        @histories.get(other) is some(later)
          and (old @histories).get(other) is some(earlier)
          and has_one_more_act(earlier, later, user)
          and later.acts.last()?.kind is some(:restated(earlier_runs))
          and earlier_runs == later.runs.size
      } else {
        identical(@histories.get(other), (old @histories).get(other))
      }
    }

    edit history = @histories[job]
    history.add_act(:restated(history.runs.size), at, user)
  }
}

fn Ledger.keep(
  edit self,
  covered: Map<Job, Set<Difference>>,
  reason: Text,
  at: Moment,
  user: Int?,
) {
  proved require every job, _ in covered { @has_submission(job) }
  claim has_effect(:kept(covered, reason, user), old self, self)
  claim every job: Job {
    @undisturbed.has(job) == ((old @undisturbed).has(job) and not covered.has(job))
  }

  @undisturbed.retain(job => not covered.has(job))
  for job, differences in covered {
    invariant every other: Job {
      if covered.get(other) is some(its_differences) and not _rest.has(other) {
        @histories.get(other) is some(later)
          and (old @histories).get(other) is some(earlier)
          and has_one_more_act(earlier, later, user)
          and later.decision() is some(decision)
          and decision.reason == reason
          and identical(decision.differences, its_differences)
      } else {
        identical(@histories.get(other), (old @histories).get(other))
      }
    }

    @histories[job].add_act(:kept(Decision { reason, differences }), at, user)
  }
}

// Adds an act that's about the last submission. It takes the place of any request for a rerun.
fn History.add_act(edit self, take kind: ActKind, at: Moment, user: Int?) {
  proved require kind is :kept(_) or kind == :restated(@runs.size)
  claim has_one_more_act(old self, self, user) and identical(@acts.last()?.kind, some(old kind))

  run = @submitted_number() else panic("the job has been submitted")
  @acts.push(Act { kind, run, at, user })
  @wants_rerun = false
}

fn Ledger.disturb_runs_using(edit self, source: Source) {
  @undisturbed.retain(job => not @histories[job].last().has_used(source))
}

pub fn Ledger.is_running(self, job: Job) -> Bool {
  @histories.get(job) is some(history) and history.last().outcome is none
}

pub fn Ledger.has_submission(self, job: Job) -> Bool {
  @histories.get(job)?.submitted_number() is not none
}

pub fn Ledger.is_closed(self, job: Job) -> Bool {
  @histories.get(job) is some(history) and history.is_closed()
}

pub fn Ledger.is_restating(self, job: Job) -> Bool {
  @histories.get(job) is some(history) and history.is_restating()
}

pub fn Ledger.has_submitted(self, run: RunId) -> Bool {
  @histories.get(run.job) is some(history)
    and history.acts.any(act => act.is_submission() and act.run == run.number)
}

pub fn Ledger.submitted_runs(self) -> List<RunId> {
  claim every run: RunId { result.has(run) == @has_submitted(run) }

  @histories.keys().flat_map(job => {
    @histories[job].acts
      .filter(act => act.is_submission())
      .map(act => RunId { job, number: act.run })
  })
}

// Lists the runs that came before a job's last, apart from any that were submitted.
pub fn Ledger.obsolete_runs(self, job: Job) -> List<RunId> {
  claim every run: RunId {
    result.has(run)
      == (run.job == job
        and 1 <= run.number < (@histories.get(job)?.runs.size else 0)
        and not @has_submitted(run))
  }

  history = @histories.get(job) else return []
  var runs = List<RunId>()
  for number in 1..history.runs.size {
    invariant every run: RunId {
      runs.has(run) == (run.job == job and 1 <= run.number < number and not @has_submitted(run))
    }

    id = RunId { job, number }
    if not @has_submitted(id) { runs.push(id) }
  }

  runs
}

pub fn Ledger.has_runs_of(self, report: Str) -> Bool {
  @histories.any((job, _) => job.report == report)
}

pub fn Ledger.running_jobs(self) -> List<Job> {
  claim every job: Job { result.has(job) == @is_running(job) }

  @histories.keys().filter(job => @is_running(job))
}

pub fn Ledger.restating_jobs(self) -> List<Job> {
  claim every job: Job { result.has(job) == @is_restating(job) }

  @histories.keys().filter(job => @is_restating(job))
}

// Lists the closed jobs whose last submissions used any revision of these figures.
pub fn Ledger.submissions_using(self, source: Source) -> List<Job> {
  @histories.keys().filter(
    job => @is_closed(job) and @histories[job].submitted_run() is some(run) and run.has_used(source)
  )
}

// Lists the jobs whose last submissions used figures that have since been corrected.
pub fn Ledger.corrected_submissions(self) -> List<Job> {
  claim every job: Job {
    result.has(job)
      == (@histories.get(job) is some(history)
        and history.submitted_run() is some(run)
        and any input in run.inputs { @revisions.latest.get(input.source) != input.revision })
  }

  @histories.keys().filter(job => {
    @histories[job].submitted_run() is some(run) and not @revisions.are_latest(run.inputs)
  })
}

// A job that's being restated stands as an unsubmitted one does, but is never finished.
pub table Standing | text: Str              | is_finished: Bool {
  // The reports and the calendar have no such job, though they may once have had.
  unscheduled      | "not scheduled"        | true
  // Some of its inputs haven't arrived.
  waiting          | "waiting"              | false
  // It needs a run, and can have one.
  ready            | "ready"                | false
  running          | "running"              | false
  // Its last run had the latest inputs, and failed.
  failed           | "failed"               | false
  // Its last run had the latest inputs, and succeeded.
  current          | "current"              | true
  submitted        | "submitted"            | true
  // It's stale in just the ways that someone has decided don't matter.
  submitted_kept   | "submitted, and kept"  | true
  // Someone has to decide whether to restate it or keep it.
  submitted_stale  | "submitted, but stale" | false
}

// Says where a job stands, given what it needs. This is worked out each time and never stored, so
// there's no mark that a correction or a new calendar could forget to clear.
pub fn Ledger.standing(self, job: Job, needs: [Source]) -> Standing {
  // A job is only ready once all that it needs has arrived, and never while it's closed.
  claim (result is :ready) == @calls_for_a_run(job, needs)

  // A result is current just if its run succeeded, none of its inputs has changed since it began,
  // and nobody has submitted it or asked for another.
  claim (result is :current) == @has_current_result(job, needs)

  // No result that used a withdrawn revision is current, or passes for a sound submission.
  claim if result is :current and @histories.get(job) is some(history) {
    every input in history.last().inputs { not @revisions.withdrawn.has(input) }
  }

  claim if result is :submitted and @histories.get(job)?.submitted_run() is some(run) {
    every input in run.inputs { not @revisions.withdrawn.has(input) }
  }

  // A submitted period is stale just if its run's inputs aren't those that it would have now.
  claim (result is :submitted | :submitted_kept | :submitted_stale) == @is_closed(job)
  claim if @is_closed(job) {
    @histories.get(job)?.submitted_run() is some(run)
      and (result is :submitted) == @is_up_to_date(run.inputs, needs)
  }

  claim (result is :submitted_kept) == @is_kept(job, needs)

  // A period that can still run is waiting just if it lacks something.
  claim if not @is_closed(job) and not @is_running(job) {
    (result is :waiting) == any source in needs { not @revisions.latest.has(source) }
  }

  // Status only leaves out a period that has a good result from the latest inputs, or that's kept.
  claim if needs.size > 0 and result.is_finished and not @is_kept(job, needs) {
    @histories.get(job) is some(history)
      and (if history.is_closed() { history.submitted_run() } else { history.last() }) is some(run)
      and run.outcome is some(:succeeded)
      and @is_up_to_date(run.inputs, needs)
  }

  if @is_closed(job) {
    run = @histories[job].submitted_run() else panic("a closed job has been submitted")
    if @revisions.are_latest_of(run.inputs, needs) { return :submitted }
    is_kept = @histories[job].decision() is some(decision)
      and decision.differences == @revisions.differences(run.inputs, needs)
    return if is_kept { :submitted_kept } else { :submitted_stale }
  }

  if @is_running(job) { return :running }
  if needs.is_empty() { return :unscheduled }
  if not @revisions.has_all(needs) { return :waiting }
  history = @histories.get(job) else return :ready
  if history.wants_rerun or not history.last_run_counts() { return :ready }
  if not @revisions.are_latest_of(history.last().inputs, needs) { return :ready }

  match history.last().outcome else panic("it isn't running") {
    :succeeded => :current
    :failed(_) => :failed
    :superseded | :interrupted | :abandoned => :ready
  }
}

// Returns the ledger as it would be after an announcement. Only the lemmas use this, to compare the
// two. It isn't a spec function, so that what they prove is about the real `apply`.
fn Ledger.after_announcing(self, input: Input, at: Moment) -> Ledger {
  var next = copy self
  if next.allows(:announced(input)) { next.apply(:announced(input), at) }
  next
}

// An announcement only affects a job if it's a higher revision of something that the job needs. One
// of something that only its submission used can also change whether that's kept.
pub proof fn other_jobs_are_unaffected(
  ledger: Ledger,
  input: Input,
  at: Moment,
  job: Job,
  needs: [Source],
) {
  require not needs.has(input.source)
    or (ledger.revisions.latest.get(input.source) is some(known) and input.revision <= known)

  claim if ledger.after_announcing(input, at) returns after {
    after.standing(job, needs) == ledger.standing(job, needs)
      or (ledger.revisions.is_new(input)
        and ledger.histories.get(job)?.submitted_run() is some(run)
        and run.has_used(input.source)
        and ledger.standing(job, needs) is :submitted_kept | :submitted_stale
        and after.standing(job, needs) is :submitted_kept | :submitted_stale)
  }
}

// A correction to something that a current or failed run used makes its job ready to run again, and
// one to a submitted result flags it as stale, unless the last decision was about that very
// revision.
pub proof fn a_correction_calls_for_a_rerun(
  ledger: Ledger,
  input: Input,
  at: Moment,
  job: Job,
  needs: [Source],
) {
  require needs.has(input.source)
  require ledger.revisions.latest.get(input.source) is some(known) and input.revision > known
  require not ledger.revisions.withdrawn.has(input)

  claim if ledger.standing(job, needs) is :current | :failed
      and ledger.after_announcing(input, at) returns after {
    after.standing(job, needs) is :ready
  }

  claim if ledger.standing(job, needs) is :submitted
      and ledger.after_announcing(input, at) returns after {
    after.standing(job, needs) is :submitted_stale
      or (after.standing(job, needs) is :submitted_kept
        and ledger.histories.get(job)?.decision() is some(decision)
        and any used in ledger.histories.get(job)?.submitted_run()?.inputs else [] {
          used.source == input.source and decision.differences.has(:revised(used, input.revision))
        })
  }
}

// No decision hides a later change to anything that the job needs or that its submission used,
// whether that's a correction, a withdrawal or a first arrival. Nor does it hide a change of needs.
pub proof fn a_decision_hides_nothing_new(
  before: Ledger,
  after: Ledger,
  job: Job,
  needs: [Source],
  later_needs: [Source],
  source: Source,
) {
  require before.is_kept(job, needs) and after.is_kept(job, later_needs)
  require identical(after.histories.get(job), before.histories.get(job))

  spec used = before.histories.get(job)?.submitted_run()?.inputs else []
  claim later_needs.has(source) == needs.has(source)
  claim if needs.has(source) or used.any(input => input.source == source) {
    after.revisions.latest.get(source) == before.revisions.latest.get(source)
  }

  // Any such change would have added or removed one of these differences.
  (earlier, later) = (before.revisions, after.revisions)
  if used.first_where(input => input.source == source) is some(input) {
    prove earlier.has_difference(:unneeded(source), used, needs)
      == later.has_difference(:unneeded(source), used, later_needs)
    prove earlier.latest.get(source) is some(revision)
      and earlier.has_difference(:revised(input, revision), used, needs)
        == later.has_difference(:revised(input, revision), used, later_needs)
    prove later.latest.get(source) is some(revision)
      and earlier.has_difference(:revised(input, revision), used, needs)
        == later.has_difference(:revised(input, revision), used, later_needs)
  } else {
    prove earlier.has_difference(:needed(source, earlier.latest.get(source)), used, needs)
      == later.has_difference(:needed(source, earlier.latest.get(source)), used, later_needs)
    prove earlier.has_difference(:needed(source, later.latest.get(source)), used, needs)
      == later.has_difference(:needed(source, later.latest.get(source)), used, later_needs)
  }
}
