// Decides what each request does, and which job runs next. It saves to the journal, and knows
// nothing of sockets or processes.
part scheduler/runs, scheduler/announcements

import time { Date }
import ./config { Config }
import ./journal { Journal }
import ./known
import ./ledger {
  Event, Ledger, Outcome, RunId, Standing, changes_only_its_subject, has_effect, revises_only,
}
import ./periods { Job, Span }
import ./protocol { Refused }
import ./queue { Queue }
import ./reasons
import ./revisions { Difference, Input, Source, Withdrawal }
import ./staleness
import ./status

pub type Scheduler {
  pub readonly config: Config,
  pub readonly journal: Journal,
  candidates: Queue,
  running: List<RunId> = [],
}
  // No job that's ready is ever forgotten. Some that aren't ready are candidates too.
  claim every job: Job {
    if is_ready(job, @config, @journal.ledger) { @candidates.has(job) }
  }
  // A run that has ended doesn't go on taking up room, and one that hasn't is still watched.
  claim every run in @running { @journal.ledger.is_running(run.job) }
  claim every job: Job {
    if @journal.ledger.is_running(job) { @running.any(run => run.job == job) }
  }

spec fn is_ready(job: Job, config: Config, ledger: Ledger) -> Bool {
  opaque
  config.needs(job) returns _ and ledger.calls_for_a_run(job, config.needs(job))
}

spec fn is_current(job: Job, config: Config, ledger: Ledger) -> Bool {
  config.needs(job) returns _ and ledger.has_current_result(job, config.needs(job))
}

pub spec fn is_current_run(run: RunId, config: Config, ledger: Ledger) -> Bool {
  is_current(run.job, config, ledger) and ledger.histories.get(run.job)?.runs.size == run.number
}

// The job is "submitted, but stale".
spec fn is_stale(job: Job, config: Config, ledger: Ledger) -> Bool {
  config.needs(job) returns _
    and ledger.is_closed(job)
    and ledger.histories.get(job)?.submitted_run() is some(run)
    and not ledger.is_up_to_date(run.inputs, config.needs(job))
    and not ledger.is_kept(job, config.needs(job))
}

// The rules for an event that depend on the reports and the calendar. `Ledger.allows` can't have
// these, since it also judges old events as they're replayed, and those files may have changed.
pub spec fn suits(event: Event, config: Config, ledger: Ledger) -> Bool {
  match event {
    :started(job, inputs) =>
      is_ready(job, config, ledger) and ledger.is_up_to_date(inputs, config.needs(job))
    :ended(job, :succeeded) => {
      ledger.histories.get(job) is some(history)
        and ledger.is_up_to_date(history.last().inputs, config.needs(job))
    }
    :submitted(job, _) => is_current(job, config, ledger)
    // It was judged by the reports and the calendar of its day.
    :recovered(_) => true
    :kept(covered, _, _) => every job, differences in covered {
      ledger.are_its_differences(differences, job, config.needs(job))
    }
    :announced(_) | :withdrawn(_) | :ended(_, _) | :rerun_requested(_) | :restated(_, _) => true
  }
}

spec fn is_unchanged(job: Job, before: Ledger, after: Ledger) -> Bool {
  identical(after.histories.get(job), before.histories.get(job))
}

// Every event is saved through here, as main.stet claims.
pub fn record(edit journal: Journal, config: Config, take event: Event) {
  proved require suits(event, config, journal.ledger)
  claim if succeeds { has_effect(old event, old journal.ledger, journal.ledger) }
  claim if fails { identical(journal.ledger, old journal.ledger) }

  journal.commit(event)
}

// Takes up where the last daemon left off.
pub fn Scheduler.resume(take config: Config, take journal: Journal) -> Scheduler {
  claim if succeeds { identical(result.config, old config) }

  interrupted = journal.ledger.running_jobs()
  for index, job in interrupted {
    invariant every other: Job {
      if journal.ledger.is_running(other) { interrupted[index..].has(other) }
    }

    record(edit journal, config, :ended(job, :interrupted))
  }

  candidates = all_candidates(config, journal.ledger)
  Scheduler { config, journal, candidates }
}

// Takes up new reports or a new calendar. A result whose period now needs other inputs is stale.
pub fn Scheduler.reconfigure(edit self, take config: Config) {
  claim identical(@config, old config) and identical(@journal.ledger, old @journal.ledger)

  @candidates = all_candidates(config, @journal.ledger)
  @config = config
}

fn all_candidates(config: Config, ledger: Ledger) -> Queue {
  claim every job: Job {
    if is_ready(job, config, ledger) { result.has(job) }
  }

  var candidates = Queue.new()
  last_date = ledger.revisions.last_date else return candidates
  consider(edit candidates, config.jobs_through(last_date), config)
  candidates
}

fn consider(edit candidates: Queue, jobs: [Job], config: Config) {
  // A job of a report's old cadence could displace a real candidate.
  proved require every job in jobs { config.has_job(job) }
  claim every job in jobs { candidates.has(job) }
  claim every job: Job {
    if candidates.has(job) { jobs.has(job) or (old candidates).has(job) }
  }

  claim every job: Job {
    if config.has_job(job) and (old candidates).has(job) { candidates.has(job) }
  }

  for job in jobs { candidates.add(job) }
}

// Lists the unfinished jobs of one report or of all, leaving out periods that ended before `since`.
pub fn Scheduler.status(self, report: Text?, since: Date?, today: Date) -> Text {
  ledger = @journal.ledger
  if report is some(name) { known.check_report(name, @config, ledger) }

  horizon = if ledger.revisions.last_date is some(last) and last > today { last } else { today }

  // A submitted result that's known to be wrong, or is being restated, is listed even if its period
  // no longer exists.
  in_question = ledger.corrected_submissions() + ledger.restating_jobs()
  var jobs = union(@config.jobs_through(horizon), in_question)
  if report is some(name) { jobs.retain(job => job.report == name) }
  if since is some(date) { jobs.retain(job => job.period.last_day() >= date) }
  status.unfinished(jobs, @config, ledger)
}

// Lists each job once, in the order that they first appear.
fn union(jobs: [Job], more: [Job]) -> List<Job> { Set.of(jobs + more).keys() }

pub fn Scheduler.show(self, job: Job) -> Text {
  known.check_job(job, @config, @journal.ledger)
  status.history(job, @config, @journal.ledger)
}

pub type Submission = new | repeat

// Refuses a run that's neither current nor already submitted. The caller names the run that they
// looked at, so that a rerun that has finished since isn't submitted in its place.
pub fn Scheduler.check_submission(self, run: RunId) -> Submission {
  claim succeeds
    == (@journal.ledger.has_submitted(run) or is_current_run(run, @config, @journal.ledger))
  claim if succeeds { (result is :repeat) == @journal.ledger.has_submitted(run) }

  if @journal.ledger.has_submitted(run) { return :repeat }
  job = run.job
  known.check_job(job, @config, @journal.ledger)
  standing = @standing(job)
  if standing is not :current | :submitted | :submitted_kept | :submitted_stale {
    label = status.label(job, standing, @journal.ledger)
    fail Refused { reason: "{job} has no current result: it's {label}" }
  }

  number = @journal.ledger.histories[job].result_number() else panic("it has a result")
  if standing is not :current or run.number != number {
    fail Refused {
      reason: "the {standing.text} result of {job} is run {number}, not run {run.number}",
    }
  }

  :new
}

// Records a submission that `check_submission` has found to be new.
pub fn Scheduler.submit(edit self, run: RunId, user: Int?) {
  proved require is_current_run(run, @config, @journal.ledger)
  claim if succeeds { @journal.ledger.has_submitted(run) }

  record(edit @journal, @config, :submitted(run.job, user))
}

// Opens an amendment to a submitted job, which then runs as if it had never run.
pub fn Scheduler.restate(edit self, job: Job, user: Int?) -> Text {
  spec before = old @journal.ledger
  claim (fails Refused) == (not before.has_submission(job) or @config.needs(job).is_empty())
  claim if succeeds { @journal.ledger.is_restating(job) }
  claim if fails or before.is_restating(job) { identical(@journal.ledger, before) }
  claim every other: Job { other == job or is_unchanged(other, before, @journal.ledger) }

  @check_submitted(job)
  if @config.needs(job).is_empty() { fail Refused { reason: "{job} is no longer scheduled" } }
  if @journal.ledger.is_restating(job) { return "{job} is already being restated\n" }
  @restate_all([job], user)
}

// Restates the stale jobs in a span, apart from any that no longer exist.
pub fn Scheduler.restate_span(edit self, span: Span, user: Int?) -> Text {
  spec before = old @journal.ledger
  claim if fails { identical(@journal.ledger, before) }
  claim if succeeds {
    every job: Job {
      if span.has(job) and is_stale(job, @config, before) and @config.needs(job).size > 0 {
        @journal.ledger.is_restating(job)
      } else {
        is_unchanged(job, before, @journal.ledger)
      }
    }
  }

  jobs = @jobs_in(span).filter(job => @is_stale(job) and not @config.needs(job).is_empty())
  if jobs.is_empty() { return "there was no period to restate\n" }
  prove every job in jobs { @config.has_job(job) } by { jobs_with_needs_exist(job, @config) }
  @restate_all(jobs, user)
}

// It's one event, so a crash can't leave it half done.
fn Scheduler.restate_all(edit self, jobs: [Job], user: Int?) -> Text {
  proved require every job in jobs { @config.has_job(job) }
  claim if fails { identical(@journal.ledger, old @journal.ledger) }
  claim if succeeds {
    every job: Job {
      if jobs.has(job) {
        @journal.ledger.is_restating(job)
      } else {
        is_unchanged(job, old @journal.ledger, @journal.ledger)
      }
    }
  }

  record(edit @journal, @config, :restated(Set.of(jobs), user))
  consider(edit @candidates, jobs, @config)
  jobs.map(job => "restating {job}\n").join("")
}

// Records that a job's last submission stands as things are now, and closes any amendment.
pub fn Scheduler.keep(edit self, job: Job, reason: Str, user: Int?) -> Text {
  spec before = old @journal.ledger
  claim if succeeds {
    @journal.ledger.is_closed(job) and not is_stale(job, @config, @journal.ledger)
  }

  claim if fails or not (before.is_restating(job) or is_stale(job, @config, before)) {
    identical(@journal.ledger, before)
  }

  claim every other: Job { other == job or is_unchanged(other, before, @journal.ledger) }

  reasons.check(reason)
  @check_submitted(job)
  if not @awaits_decision(job) { return "{job} has nothing new to keep\n" }
  @keep_all([job], reason, user)
}

// Keeps the jobs in a span that are stale or being restated.
pub fn Scheduler.keep_span(edit self, span: Span, reason: Str, user: Int?) -> Text {
  spec before = old @journal.ledger
  claim if fails { identical(@journal.ledger, before) }
  claim if succeeds {
    every job: Job {
      if span.has(job) and (before.is_restating(job) or is_stale(job, @config, before)) {
        @journal.ledger.is_closed(job) and not is_stale(job, @config, @journal.ledger)
      } else {
        is_unchanged(job, before, @journal.ledger)
      }
    }
  }

  reasons.check(reason)
  jobs = @jobs_in(span).filter(job => @awaits_decision(job))
  if jobs.is_empty() { return "there was no period to keep\n" }
  @keep_all(jobs, reason, user)
}

// It's one event, so a crash can't leave it half done.
fn Scheduler.keep_all(edit self, jobs: [Job], reason: Str, user: Int?) -> Text {
  claim if fails { identical(@journal.ledger, old @journal.ledger) }
  claim if succeeds {
    every job: Job {
      if jobs.has(job) {
        @journal.ledger.is_closed(job) and not is_stale(job, @config, @journal.ledger)
      } else {
        is_unchanged(job, old @journal.ledger, @journal.ledger)
      }
    }
  }

  covered = Map.of(jobs, job => (job, @differences(job)))
  record(edit @journal, @config, :kept(covered, reason, user))
  jobs.map(job => status.decision(job, @journal.ledger)).join("")
}

fn Scheduler.differences(self, job: Job) -> Set<Difference> {
  run = @journal.ledger.histories.get(job)?.submitted_run() else panic("it has been submitted")
  @journal.ledger.revisions.differences(run.inputs, @config.needs(job))
}

// Lists the jobs in a span that have had a run, in order.
fn Scheduler.jobs_in(self, span: Span) -> List<Job> {
  claim if succeeds {
    every job: Job {
      result.has(job) == (span.has(job) and @journal.ledger.histories.has(job))
    }
  }

  (first, last) = (span.first, span.last)
  known.check_report(span.report, @config, @journal.ledger)
  if first.is_month() != last.is_month() {
    fail Refused { reason: "{first} and {last} have to be both dates or both months" }
  }

  if last.first_day() < first.first_day() { fail Refused { reason: "{last} is before {first}" } }
  @journal.ledger.histories.keys()
    .filter(job => span.has(job))
    .sorted_by(job => job.period.first_day())
}

fn Scheduler.awaits_decision(self, job: Job) -> Bool {
  @journal.ledger.is_restating(job) or @is_stale(job)
}

fn Scheduler.is_stale(self, job: Job) -> Bool {
  claim result == is_stale(job, @config, @journal.ledger)

  @standing(job) is :submitted_stale
}

fn Scheduler.check_submitted(self, job: Job) {
  known.check_job(job, @config, @journal.ledger)
  if not @journal.ledger.has_submission(job) {
    fail Refused { reason: "{job} has never been submitted" }
  }
}

fn Scheduler.standing(self, job: Job) -> Standing {
  @journal.ledger.standing(job, @config.needs(job))
}

// A job that's ready exists, and is among those up to the last date that anything has arrived for.
proof fn ready_jobs_have_begun(job: Job, config: Config, ledger: Ledger) {
  about is_ready(job, config, ledger)
  claim if is_ready(job, config, ledger) {
    config.has_job(job)
      and ledger.revisions.last_date is some(last)
      and config.has_begun(job, last)
      and job.period.first_day() <= last
  }

  if not is_ready(job, config, ledger) { return }

  // One of the days that have arrived is the period's own, and not just in its window.
  needs = config.needs(job)
  source = needs[0]
  own = match job.period {
    :day(date) => Source { ..source, date }
    :month(_) => source
  }

  prove needs.has(own)
}

// A job that needs anything exists.
proof fn jobs_with_needs_exist(job: Job, config: Config) {
  claim if config.needs(job) returns needs and needs.size > 0 { config.has_job(job) }

  if not (config.needs(job) returns _) { return }
  source = config.needs(job).first() else return
  own = match job.period {
    :day(date) => Source { ..source, date }
    :month(_) => source
  }

  prove config.needs(job).has(own)
}

// An event can only make a job ready if it's about that job, or something that the job needs.
proof fn other_jobs_stay_as_they_are(
  job: Job,
  config: Config,
  event: Event,
  before: Ledger,
  after: Ledger,
) {
  about changes_only_its_subject(event, before, after), is_ready(job, config, after)
  claim if changes_only_its_subject(event, before, after)
      and is_ready(job, config, after) != is_ready(job, config, before) {
    match event {
      :announced(input) => config.depends_on(job, input.source)
      :withdrawn(withdrawal) => config.depends_on(job, withdrawal.source)
      :started(subject, _)
        | :ended(subject, _)
        | :rerun_requested(subject)
        | :submitted(subject, _)
        | :recovered(subject) => subject == job
      :restated(jobs, _) => jobs.has(job)
      :kept(covered, _, _) => covered.has(job)
    }
  }
}

// A result that was current before one of its inputs got another revision is ready after it.
proof fn corrected_results_are_ready(
  job: Job,
  config: Config,
  input: Input,
  before: Ledger,
  after: Ledger,
) {
  require revises_only(input.source, before, after)
  require before.revisions.latest.get(input.source) != input.revision
  require after.revisions.latest.get(input.source) == input.revision
  claim if config.depends_on(job, input.source) and is_current(job, config, before) {
    is_ready(job, config, after)
  }
}
