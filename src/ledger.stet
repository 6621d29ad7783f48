// Everything that the daemon remembers. It changes only by events, so replaying the journal's
// events rebuilds it.
part ledger/history, ledger/events, ledger/standing, ledger/lemmas

import bytes { Bytes }
import ./periods { Job }
import ./revisions { Difference, Input, Revisions, Source, Withdrawal }

pub type Ledger {
  pub readonly revisions: Revisions = Revisions.new(),
  pub readonly histories: Map<Job, History> = Map(),
  // The running jobs whose inputs have been the latest ever since their runs began, apart from any
  // whose amendments have been closed.
  pub readonly undisturbed: Set<Job> = Set(),
}
  claim every job in @undisturbed {
    @histories.get(job) is some(history)
      and history.last().outcome is none
      and history.last_run_counts()
      and every input in history.last().inputs {
        @revisions.latest.get(input.source) == input.revision
      }
  }
  claim every _, history in @histories {
    if history.is_closed() { not history.wants_rerun }
  }
  // A run only uses what has arrived.
  claim every _, history in @histories {
    every run in history.runs {
      every input in run.inputs { @revisions.latest.has(input.source) }
    }
  }
  // Only a job's last run can still be going.
  claim every _, history in @histories {
    every i in 0..history.runs.size - 1 { history.runs[i].outcome is not none }
  }
  // A run that begins meets the request for it.
  claim every _, history in @histories {
    if history.last().outcome is none { not history.wants_rerun }
  }
  claim every method { keeps_submitted(old self, self) }
  claim every method { keeps_inputs(old self, self) }
  claim every method { keeps_outcomes(old self, self) }
  claim every method { keeps_revisions(old self, self) }
  claim every method { keeps_withdrawals(old self, self) }
  claim every method { keeps_disturbances(old self, self) }

// The record of a submission and of its run never changes, and a closed job gets no more runs.
spec fn keeps_submitted(before: Ledger, after: Ledger) -> Bool {
  every job, history in before.histories {
    after.histories.get(job) is some(later)
      and later.runs.size >= history.runs.size
      and later.acts.size >= history.acts.size
      and (every i, act in history.acts {
        identical(later.acts[i], act) and later.runs[act.run - 1] == history.runs[act.run - 1]
      })
      and if history.is_closed() { later.runs.size == history.runs.size }
  }
}

// No run is forgotten, and its record of its inputs never changes.
spec fn keeps_inputs(before: Ledger, after: Ledger) -> Bool {
  every job, history in before.histories {
    after.histories.get(job) is some(later)
      and later.runs.size >= history.runs.size
      and every i in 0..history.runs.size { later.runs[i].inputs == history.runs[i].inputs }
  }
}

// Once a run has ended, how it ended never changes.
spec fn keeps_outcomes(before: Ledger, after: Ledger) -> Bool {
  every job, history in before.histories {
    after.histories.get(job) is some(later)
      and later.runs.size >= history.runs.size
      and every i, run in history.runs {
        run.outcome is none or later.runs[i].outcome == run.outcome
      }
  }
}

// A revision only goes back if it's withdrawn.
spec fn keeps_revisions(before: Ledger, after: Ledger) -> Bool {
  every source, revision in before.revisions.latest {
    after.revisions.latest.get(source) is some(later)
      and (later >= revision or after.revisions.withdrawn.has(Input { source, revision }))
  }
}

// A withdrawal is for good.
spec fn keeps_withdrawals(before: Ledger, after: Ledger) -> Bool {
  every input, right in before.revisions.withdrawn { after.revisions.withdrawn.get(input) == right }
}

// Once a run's input has changed, or its amendment has been closed, nothing can make that run
// succeed.
spec fn keeps_disturbances(before: Ledger, after: Ledger) -> Bool {
  every job, history in before.histories {
    if history.last().outcome is none and not before.undisturbed.has(job) {
      not after.undisturbed.has(job)
        and after.histories.get(job)?.runs.get(history.runs.size - 1)?.outcome != some(:succeeded)
    }
  }
}

pub fn Ledger.new() -> Ledger { Ledger {} }

pub fn Ledger.apply(edit self, take event: Event, at: Moment) {
  require @allows(event)
  claim has_effect(old event, old self, self)

  // Only restating a closed job lets it run again.
  claim every job: Job {
    if (old self).is_closed(job) and not @is_closed(job) {
      old event is :restated(jobs, _) and jobs.has(job)
    }
  }

  // Nothing but a change to its inputs disturbs a run, unless its amendment is closed.
  claim every job, history in @histories {
    if history.last().outcome is none
        and not history.is_closed()
        and ((old @undisturbed).has(job) or not (old self).is_running(job)) {
      @undisturbed.has(job) == @revisions.are_latest(history.last().inputs)
    }
  }

  match take event {
    :announced(input) => {
      if @revisions.latest.has(input.source) { @disturb_runs_using(input.source) }
      @revisions.record(input)
    }
    :withdrawn(withdrawal) => {
      @disturb_runs_using(withdrawal.source)
      @revisions.withdraw(withdrawal)
    }
    :started(job, inputs) => {
      @undisturbed.add(job)
      run = Run { inputs, started: at }
      if edit @histories.get(job) is some(history) {
        history.runs.push(run)
        history.wants_rerun = false
      } else {
        @histories[job] = History { runs: [run] }
      }
    }
    :ended(job, outcome) => {
      _ = @undisturbed.swap_remove(job)
      edit history = @histories[job]
      history.runs[history.runs.size - 1].outcome = outcome
    }
    :rerun_requested(job) => @histories[job].wants_rerun = true
    :submitted(job, user) => {
      edit history = @histories[job]
      history.acts.push(Act { kind: :submitted, run: history.runs.size, at, user })
    }
    :recovered(job) => {
      edit history = @histories[job]
      history.acts.push(Act { kind: :recovered, run: history.runs.size, at, user: none })
      history.wants_rerun = false
    }
    :restated(jobs, user) => @restate(jobs, at, user)
    :kept(covered, reason, user) => @keep(covered, reason, at, user)
  }
}

fn Ledger.restate(edit self, jobs: Set<Job>, at: Moment, user: Int?) {
  proved require every job in jobs { @is_closed(job) }
  claim has_effect(:restated(jobs, user), old self, self)
  claim identical(@undisturbed, old @undisturbed)

  for job in jobs {
    invariant every other: Job {
      if jobs.has(other) and not _rest.has(other) {
        @histories.get(other) is some(later)
          and (old @histories).get(other) is some(earlier)
          and has_one_more_act(earlier, later, user)
          and later.acts.last()?.kind is some(:restated(earlier_runs))
          and earlier_runs == later.runs.size
      } else {
        identical(@histories.get(other), (old @histories).get(other))
      }
    }

    edit history = @histories[job]
    history.add_act(:restated(history.runs.size), at, user)
  }
}

fn Ledger.keep(
  edit self,
  covered: Map<Job, Set<Difference>>,
  reason: Text,
  at: Moment,
  user: Int?,
) {
  proved require every job, _ in covered { @has_submission(job) }
  claim has_effect(:kept(covered, reason, user), old self, self)
  claim every job: Job {
    @undisturbed.has(job) == ((old @undisturbed).has(job) and not covered.has(job))
  }

  @undisturbed.retain(job => not covered.has(job))
  for job, differences in covered {
    invariant every other: Job {
      if covered.get(other) is some(its_differences) and not _rest.has(other) {
        @histories.get(other) is some(later)
          and (old @histories).get(other) is some(earlier)
          and has_one_more_act(earlier, later, user)
          and later.decision() is some(decision)
          and decision.reason == reason
          and identical(decision.differences, its_differences)
      } else {
        identical(@histories.get(other), (old @histories).get(other))
      }
    }

    @histories[job].add_act(:kept(Decision { reason, differences }), at, user)
  }
}

fn Ledger.disturb_runs_using(edit self, source: Source) {
  @undisturbed.retain(job => not @histories[job].last().has_used(source))
}

pub fn Ledger.is_running(self, job: Job) -> Bool {
  @histories.get(job) is some(history) and history.last().outcome is none
}

pub fn Ledger.has_submission(self, job: Job) -> Bool {
  @histories.get(job)?.submitted_number() is not none
}

pub fn Ledger.is_closed(self, job: Job) -> Bool {
  @histories.get(job) is some(history) and history.is_closed()
}

pub fn Ledger.is_restating(self, job: Job) -> Bool {
  @histories.get(job) is some(history) and history.is_restating()
}

pub fn Ledger.has_submitted(self, run: RunId) -> Bool {
  @histories.get(run.job) is some(history)
    and history.acts.any(act => act.is_submission() and act.run == run.number)
}

pub fn Ledger.submitted_runs(self) -> List<RunId> {
  claim every run: RunId { result.has(run) == @has_submitted(run) }

  var runs = List<RunId>()
  for job, history in @histories {
    invariant every run: RunId {
      runs.has(run) == (@has_submitted(run) and not _rest.has(run.job))
    }

    submissions = history.acts.filter(act => act.is_submission())
    runs += submissions.map(act => RunId { job, number: act.run })
  }

  runs
}

// Lists the runs that came before a job's last, apart from any that were submitted.
pub fn Ledger.obsolete_runs(self, job: Job) -> List<RunId> {
  claim every run: RunId {
    result.has(run)
      == (run.job == job
        and 1 <= run.number < (@histories.get(job)?.runs.size else 0)
        and not @has_submitted(run))
  }

  history = @histories.get(job) else return []
  var runs = List<RunId>()
  for number in 1..history.runs.size {
    invariant every run: RunId {
      runs.has(run) == (run.job == job and 1 <= run.number < number and not @has_submitted(run))
    }

    id = RunId { job, number }
    if not @has_submitted(id) { runs.push(id) }
  }

  runs
}

pub fn Ledger.has_runs_of(self, report: Str) -> Bool {
  @histories.any((job, _) => job.report == report)
}

pub fn Ledger.running_jobs(self) -> List<Job> {
  claim every job: Job { result.has(job) == @is_running(job) }

  @histories.keys().filter(job => @is_running(job))
}

pub fn Ledger.restating_jobs(self) -> List<Job> {
  claim every job: Job { result.has(job) == @is_restating(job) }

  @histories.keys().filter(job => @is_restating(job))
}

// Lists the closed jobs whose last submissions used any revision of these figures.
pub fn Ledger.submissions_using(self, source: Source) -> List<Job> {
  @histories.keys().filter(
    job => @is_closed(job) and @histories[job].submitted_run() is some(run) and run.has_used(source)
  )
}

// Lists the jobs whose last submissions used figures that have since been corrected.
pub fn Ledger.corrected_submissions(self) -> List<Job> {
  claim every job: Job {
    result.has(job)
      == (@histories.get(job) is some(history)
        and history.submitted_run() is some(run)
        and any input in run.inputs { @revisions.latest.get(input.source) != input.revision })
  }

  @histories.keys().filter(job => {
    @histories[job].submitted_run() is some(run) and not @revisions.are_latest(run.inputs)
  })
}
