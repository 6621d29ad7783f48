// Everything that the daemon remembers. It changes only by events, so replaying the journal's
// events rebuilds it.
import bytes { Bytes }
import ./periods { Job }
import ./revisions { Input, Revisions, Source }

pub type Event =
  | announced(Input)
  | started(job: Job, inputs: List<Input>)
  | ended(job: Job, outcome: Outcome)
  | rerun_requested(job: Job)
  | submitted(job: Job, user: Int?)

pub type Outcome =
  | succeeded
  | failed(reason: Text)
  | superseded   // Its inputs changed midway.
  | interrupted  // The daemon stopped midway.

pub Outcome is Shown {
  fn text(self) -> Text {
    match self {
      :succeeded => "succeeded"
      :failed(reason) => "failed: {reason}"
      :superseded => "was discarded: its inputs changed midway"
      :interrupted => "was interrupted"
    }
  }
}

pub Outcome is Bytes

// A run has no outcome until it ends.
pub data Run { inputs: List<Input>, started: Moment, outcome: Outcome? = none }

// `user` is the id that the system gave for whoever asked.
pub data Submission { at: Moment, user: Int? }

// A job's runs are numbered from 1. Only the last one can be running, current or submitted.
pub data History { runs: List<Run>, wants_rerun: Bool = false, submission: Submission? = none }
  where @runs.size > 0

pub data RunId { job: Job, number: Int }

pub RunId is Shown {
  fn text(self) -> Text { "{@job} run {@number}" }
}

pub fn History.last(self) -> read Run { @runs[@runs.size - 1] }

pub type Ledger {
  pub readonly revisions: Revisions = Revisions.new(),
  pub readonly histories: Map<Job, History> = Map(),
}

pub fn Ledger.new() -> Ledger { Ledger {} }

pub fn Ledger.allows(self, event: Event) -> Bool {
  match event {
    :announced(input) => @revisions.is_new(input)
    :started(job, inputs) =>
      not @is_submitted(job) and not @is_running(job) and @revisions.are_latest(inputs)
    :ended(job, outcome) => {
      @is_running(job)
        and (outcome is not :succeeded or @revisions.are_latest(@histories[job].last().inputs))
    }
    :rerun_requested(job) => @histories.has(job) and not @is_submitted(job) and not @is_running(job)
    :submitted(job, _) => {
      history = @histories.get(job) else return false
      history.submission is none
        and history.last().outcome is some(:succeeded)
        and @revisions.are_latest(history.last().inputs)
    }
  }
}

pub fn Ledger.apply(edit self, take event: Event, at: Moment) {
  require @allows(event)

  match take event {
    :announced(input) => @revisions.record(input)
    :started(job, inputs) => {
      run = Run { inputs, started: at }
      if edit @histories.get(job) is some(history) {
        history.runs.push(run)
        history.wants_rerun = false
      } else {
        @histories[job] = History { runs: [run] }
      }
    }
    :ended(job, outcome) => {
      edit history = @histories[job]
      history.runs[history.runs.size - 1].outcome = outcome
    }
    :rerun_requested(job) => @histories[job].wants_rerun = true
    :submitted(job, user) => @histories[job].submission = Submission { at, user }
  }
}

pub fn Ledger.is_running(self, job: Job) -> Bool {
  @histories.get(job) is some(history) and history.last().outcome is none
}

pub fn Ledger.is_submitted(self, job: Job) -> Bool {
  @histories.get(job) is some(history) and history.submission is not none
}

pub fn Ledger.running_jobs(self) -> List<Job> { @histories.keys().filter(job => @is_running(job)) }

pub table Standing | text: Str              | is_finished: Bool {
  // The reports and the calendar have no such job, though they may once have had.
  unscheduled      | "not scheduled"        | true
  // Some of its inputs haven't arrived.
  waiting          | "waiting"              | false
  // It needs a run, and can have one.
  ready            | "ready"                | false
  running          | "running"              | false
  // Its last run had the latest inputs, and failed.
  failed           | "failed"               | false
  // Its last run had the latest inputs, and succeeded.
  current          | "current"              | true
  submitted        | "submitted"            | true
  // It won't run again, so someone has to decide whether to restate it.
  submitted_stale  | "submitted, but stale" | false
}

// Says where a job stands, given what it needs. This is worked out each time and never stored, so
// there's no mark that a correction or a new calendar could forget to clear.
pub fn Ledger.standing(self, job: Job, needs: [Source]) -> Standing {
  if @is_submitted(job) {
    is_fresh = @revisions.are_latest_of(@histories[job].last().inputs, needs)
    return if is_fresh { :submitted } else { :submitted_stale }
  }

  if @is_running(job) { return :running }
  if needs.is_empty() { return :unscheduled }
  if not @revisions.has_all(needs) { return :waiting }
  history = @histories.get(job) else return :ready
  if history.wants_rerun or not @revisions.are_latest_of(history.last().inputs, needs) {
    return :ready
  }

  match history.last().outcome else panic("it isn't running") {
    :succeeded => :current
    :failed(_) => :failed
    :superseded | :interrupted => :ready
  }
}
