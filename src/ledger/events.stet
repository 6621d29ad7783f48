// The events that change the ledger: when each is allowed, and what `Ledger.apply` has to do for
// it.
part of ledger

pub type Event =
  | announced(Input)
  | started(job: Job, inputs: List<Input>)
  | ended(job: Job, outcome: Outcome)
  | rerun_requested(job: Job)
  | submitted(job: Job, user: Int?)
  | withdrawn(Withdrawal)
  | restated(jobs: Set<Job>, user: Int?)
  | kept(covered: Map<Job, Set<Difference>>, reason: Text, user: Int?)
  | recovered(job: Job)  // Its last run was submitted, and the record of that was lost.

// These rules don't depend on the reports or the calendar, which may have changed by the time that
// an event is replayed.
pub fn Ledger.allows(self, event: Event) -> Bool {
  match event {
    :announced(input) => @revisions.is_new(input)
    :withdrawn(withdrawal) => @revisions.objection_to(withdrawal) is none
    :started(job, inputs) =>
      not @is_closed(job) and not @is_running(job) and @revisions.are_latest(inputs)
    :ended(job, outcome) =>
      @is_running(job) and (outcome is not :succeeded or @undisturbed.has(job))
    :rerun_requested(job) => {
      @histories.get(job) is some(history) and history.last_run_counts() and not @is_running(job)
    }
    :submitted(job, _) => {
      history = @histories.get(job) else return false
      history.last_run_counts()
        and not history.wants_rerun
        and history.last().outcome is some(:succeeded)
        and @revisions.are_latest(history.last().inputs)
    }
    // Its inputs were the latest when it was submitted, but what made them so may be lost too.
    :recovered(job) => {
      history = @histories.get(job) else return false
      history.last_run_counts() and history.last().outcome is some(:succeeded)
    }
    :restated(jobs, _) => jobs.all(job => @is_closed(job))
    :kept(covered, _, _) => covered.all((job, _) => @has_submission(job))
  }
}

// What an event does to the ledger.
pub spec fn has_effect(event: Event, before: Ledger, after: Ledger) -> Bool {
  changes_only_its_subject(event, before, after) and match event {
    :announced(input) => {
      after.revisions.latest.get(input.source) == input.revision
        and identical(after.revisions.withdrawn, before.revisions.withdrawn)
    }
    :withdrawn(withdrawal) => {
      after.revisions.latest.get(withdrawal.source) == withdrawal.right
        and after.revisions.withdrawn.get(withdrawal.wrong_input()) == withdrawal.right
        and every other: Input {
          other == withdrawal.wrong_input()
            or after.revisions.withdrawn.get(other) == before.revisions.withdrawn.get(other)
        }
    }
    :started(job, inputs) => {
      after.histories.get(job) is some(history)
        and history.runs.size == (before.histories.get(job)?.runs.size else 0) + 1
        and history.last().inputs == inputs
        and history.last().outcome is none
        and history.last_run_counts()
    }
    :ended(job, outcome) => {
      after.histories.get(job) is some(history)
        and before.histories.get(job) is some(earlier)
        and history.runs.size == earlier.runs.size
        and history.last().inputs == earlier.last().inputs
        and history.last().outcome == outcome
        and not history.wants_rerun
        and identical(history.acts, earlier.acts)
    }
    :rerun_requested(job) => after.histories.get(job) is some(history)
      and history.wants_rerun
      and history.last().outcome is not none
      and not history.is_closed()
    :submitted(job, user) => {
      after.histories.get(job) is some(history)
        and history.acts.last() is some(act)
        and act.kind is :submitted
        and act.run == history.runs.size
        and act.user == user
        and history.runs == before.histories.get(job)?.runs
    }
    :recovered(job) => {
      after.histories.get(job) is some(history)
        and before.histories.get(job) is some(earlier)
        and history.runs == earlier.runs
        and history.acts.size == earlier.acts.size + 1
        and (every i, done in earlier.acts { identical(history.acts[i], done) })
        and history.acts.last() is some(act)
        and act.kind is :recovered
        and act.run == history.runs.size
    }
    :restated(jobs, user) => every job in jobs {
      after.histories.get(job) is some(history)
        and before.histories.get(job) is some(earlier)
        and has_one_more_act(earlier, history, user)
        and history.acts.last()?.kind is some(:restated(earlier_runs))
        and earlier_runs == history.runs.size
    }
    :kept(covered, reason, user) => every job, differences in covered {
      after.histories.get(job) is some(history)
        and before.histories.get(job) is some(earlier)
        and has_one_more_act(earlier, history, user)
        and history.decision() is some(decision)
        and decision.reason == reason
        and identical(decision.differences, differences)
    }
  }
}

// An announcement or a withdrawal changes one revision, and any other event changes the histories
// of the jobs that it names.
pub spec fn changes_only_its_subject(event: Event, before: Ledger, after: Ledger) -> Bool {
  match event {
    :announced(input) => revises_only(input.source, before, after)
    :withdrawn(withdrawal) => revises_only(withdrawal.source, before, after)
    :started(job, _)
        | :ended(job, _)
        | :rerun_requested(job)
        | :submitted(job, _)
        | :recovered(job) => {
      identical(after.revisions, before.revisions) and every other: Job {
        other == job or identical(after.histories.get(other), before.histories.get(other))
      }
    }
    :restated(jobs, _) => {
      identical(after.revisions, before.revisions) and every other: Job {
        jobs.has(other) or identical(after.histories.get(other), before.histories.get(other))
      }
    }
    :kept(covered, _, _) => {
      identical(after.revisions, before.revisions) and every other: Job {
        covered.has(other) or identical(after.histories.get(other), before.histories.get(other))
      }
    }
  }
}

pub spec fn revises_only(source: Source, before: Ledger, after: Ledger) -> Bool {
  identical(after.histories, before.histories) and every other: Source {
    other == source or after.revisions.latest.get(other) == before.revisions.latest.get(other)
  }
}
