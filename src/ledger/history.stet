// One job's runs, and what people have done about its submission.
part of ledger

pub type Outcome =
  | succeeded
  | failed(reason: Text)
  | superseded   // Its inputs changed midway.
  | interrupted  // The daemon stopped midway.
  | abandoned    // Its amendment was closed midway.

pub Outcome is Shown {
  fn text(self) -> Text {
    match self {
      :succeeded => "succeeded"
      :failed(reason) => "failed: {reason}"
      :superseded => "was discarded: its inputs changed midway"
      :interrupted => "was interrupted"
      :abandoned => "was discarded: its amendment was closed midway"
    }
  }
}

pub Outcome is Bytes

pub data RunId { job: Job, number: Int }

pub RunId is Shown {
  fn text(self) -> Text { "{@job} run {@number}" }
}

// A run has no outcome until it ends.
pub data Run { inputs: List<Input>, started: Moment, outcome: Outcome? = none }

fn Run.has_used(self, source: Source) -> Bool { @inputs.any(input => input.source == source) }

// Something that a person did about a job's submission. `run` is the number of the last run that
// had then been submitted, and `user` is the id that the system gave for whoever asked.
pub data Act { kind: ActKind, run: Int, at: Moment, user: Int? }

pub type ActKind =
  | submitted
  | recovered                    // This restores a submission whose own record was lost.
  | restated(earlier_runs: Int)  // This opens an amendment, which none of those runs counts for.
  | kept(Decision)

fn Act.is_submission(self) -> Bool { @kind is :submitted | :recovered }

// That a submission stands, for as long as it's stale in just these ways.
pub data Decision { reason: Text, differences: Set<Difference> }

// A job's runs are numbered from 1. Only the last one can be running or current. It has no acts
// until it's submitted, and then the last one says where it stands.
pub type History {
  pub readonly runs: List<Run>,
  pub readonly wants_rerun: Bool = false,
  pub readonly acts: List<Act> = [],
} where @runs.size > 0
  claim every act in @acts {
    1 <= act.run <= @runs.size and @runs[act.run - 1].outcome is some(:succeeded)
  }
  claim every act in @acts {
    if act.kind is :restated(earlier_runs) { earlier_runs <= @runs.size }
  }
  // A job is only submitted again from an open amendment, by a run that began after it was opened.
  claim every i in 1..@acts.size {
    if @acts[i].kind is :submitted | :recovered {
      @acts[i - 1].kind is :restated(earlier_runs) and @acts[i].run > earlier_runs
    }
  }
  // Nothing but a submission changes which run was submitted last.
  claim every i, act in @acts {
    act.kind is :submitted | :recovered or (i > 0 and act.run == @acts[i - 1].run)
  }
  // So every act is about a run that was submitted.
  claim every act in @acts {
    any submission in @acts {
      submission.kind is :submitted | :recovered and submission.run == act.run
    }
  }

pub fn History.last(self) -> read Run { @runs[@runs.size - 1] }

// Returns the number of the run that was submitted last.
pub fn History.submitted_number(self) -> Int? { @acts.last()?.run }

pub fn History.submitted_run(self) -> read Run? { @runs[(try @submitted_number()) - 1] }

pub fn History.is_restating(self) -> Bool { @acts.last()?.kind is some(:restated(_)) }

// A closed job has been submitted, and gets no more runs until it's restated.
pub fn History.is_closed(self) -> Bool { not @acts.is_empty() and not @is_restating() }

// Returns the only decision that can count, which is one that nothing has been done since.
pub fn History.decision(self) -> read Decision? {
  act = try @acts.last()
  if act.kind is :kept(decision) { decision } else { none }
}

// Returns whether the last run is one that could come to be submitted.
pub fn History.last_run_counts(self) -> Bool {
  act = @acts.last() else return true
  act.kind is :restated(earlier_runs) and @runs.size > earlier_runs
}

// Returns the number of the run that the job is judged by, or none if an amendment has had no run.
pub fn History.result_number(self) -> Int? {
  if @is_closed() { return @submitted_number() }
  if @last_run_counts() { @runs.size } else { none }
}

// Adds an act that's about the last submission. It takes the place of any request for a rerun.
fn History.add_act(edit self, take kind: ActKind, at: Moment, user: Int?) {
  proved require kind is :kept(_) or kind == :restated(@runs.size)
  claim has_one_more_act(old self, self, user) and identical(@acts.last()?.kind, some(old kind))

  run = @submitted_number() else panic("the job has been submitted")
  @acts.push(Act { kind, run, at, user })
  @wants_rerun = false
}

// This user has done one more thing about the same submission, and no run has changed.
pub spec fn has_one_more_act(before: History, after: History, user: Int?) -> Bool {
  after.runs == before.runs
    and not after.wants_rerun
    and after.acts.size == before.acts.size + 1
    and (every i, earlier in before.acts { identical(after.acts[i], earlier) })
    and after.acts.last() is some(act)
    and act.run == before.submitted_number()
    and act.user == user
}
