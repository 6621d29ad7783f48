// Decides what each request does, and which job runs next. It saves to the journal, and knows
// nothing of sockets or processes.
import time { Date }
import ./config { Config }
import ./journal { Journal }
import ./known
import ./ledger {
  Event, Ledger, Outcome, RunId, Standing, changes_only_its_subject, has_effect, revises_only,
}
import ./periods { Job, Span }
import ./protocol { Refused }
import ./queue { Queue }
import ./reasons
import ./revisions { Difference, Input, Source, Withdrawal }
import ./staleness
import ./status

pub type Scheduler {
  pub readonly config: Config,
  pub readonly journal: Journal,
  candidates: Queue,
  running: List<RunId> = [],
}
  // No job that's ready is ever forgotten. Some that aren't ready are candidates too.
  claim every job: Job {
    if is_ready(job, @config, @journal.ledger) { @candidates.has(job) }
  }
  // A run that has ended doesn't go on taking up room, and one that hasn't is still watched.
  claim every run in @running { @journal.ledger.is_running(run.job) }
  claim every job: Job {
    if @journal.ledger.is_running(job) { @running.any(run => run.job == job) }
  }

spec fn is_ready(job: Job, config: Config, ledger: Ledger) -> Bool {
  opaque
  config.needs(job) returns _ and ledger.calls_for_a_run(job, config.needs(job))
}

spec fn is_current(job: Job, config: Config, ledger: Ledger) -> Bool {
  config.needs(job) returns _ and ledger.has_current_result(job, config.needs(job))
}

pub spec fn is_current_run(run: RunId, config: Config, ledger: Ledger) -> Bool {
  is_current(run.job, config, ledger) and ledger.histories.get(run.job)?.runs.size == run.number
}

// The job is "submitted, but stale".
spec fn is_stale(job: Job, config: Config, ledger: Ledger) -> Bool {
  config.needs(job) returns _
    and ledger.is_closed(job)
    and ledger.histories.get(job)?.submitted_run() is some(run)
    and not ledger.is_up_to_date(run.inputs, config.needs(job))
    and not ledger.is_kept(job, config.needs(job))
}

// The rules for an event that depend on the reports and the calendar. `Ledger.allows` can't have
// these, since it also judges old events as they're replayed, and those files may have changed.
pub spec fn suits(event: Event, config: Config, ledger: Ledger) -> Bool {
  match event {
    :started(job, inputs) =>
      is_ready(job, config, ledger) and ledger.is_up_to_date(inputs, config.needs(job))
    :ended(job, :succeeded) => {
      ledger.histories.get(job) is some(history)
        and ledger.is_up_to_date(history.last().inputs, config.needs(job))
    }
    :submitted(job, _) => is_current(job, config, ledger)
    // It was judged by the reports and the calendar of its day.
    :recovered(_) => true
    :kept(covered, _, _) => every job, differences in covered {
      ledger.are_its_differences(differences, job, config.needs(job))
    }
    :announced(_) | :withdrawn(_) | :ended(_, _) | :rerun_requested(_) | :restated(_, _) => true
  }
}

spec fn is_unchanged(job: Job, before: Ledger, after: Ledger) -> Bool {
  identical(after.histories.get(job), before.histories.get(job))
}

// Every event is saved through here, as main.stet claims.
pub fn record(edit journal: Journal, config: Config, take event: Event) {
  proved require suits(event, config, journal.ledger)
  claim if succeeds { has_effect(old event, old journal.ledger, journal.ledger) }
  claim if fails { identical(journal.ledger, old journal.ledger) }

  journal.commit(event)
}

// Takes up where the last daemon left off.
pub fn Scheduler.resume(take config: Config, take journal: Journal) -> Scheduler {
  claim if succeeds { identical(result.config, old config) }

  interrupted = journal.ledger.running_jobs()
  for index, job in interrupted {
    invariant every other: Job {
      if journal.ledger.is_running(other) { interrupted[index..].has(other) }
    }

    record(edit journal, config, :ended(job, :interrupted))
  }

  candidates = all_candidates(config, journal.ledger)
  Scheduler { config, journal, candidates }
}

// Takes up new reports or a new calendar. A result whose period now needs other inputs is stale.
pub fn Scheduler.reconfigure(edit self, take config: Config) {
  claim identical(@config, old config) and identical(@journal.ledger, old @journal.ledger)

  @candidates = all_candidates(config, @journal.ledger)
  @config = config
}

fn all_candidates(config: Config, ledger: Ledger) -> Queue {
  claim every job: Job {
    if is_ready(job, config, ledger) { result.has(job) }
  }

  var candidates = Queue.new()
  last_date = ledger.revisions.last_date else return candidates
  consider(edit candidates, config.jobs_through(last_date), config)
  candidates
}

fn consider(edit candidates: Queue, jobs: [Job], config: Config) {
  // A job of a report's old cadence could displace a real candidate.
  proved require every job in jobs { config.has_job(job) }
  claim every job in jobs { candidates.has(job) }
  claim every job: Job {
    if candidates.has(job) { jobs.has(job) or (old candidates).has(job) }
  }

  claim every job: Job {
    if config.has_job(job) and (old candidates).has(job) { candidates.has(job) }
  }

  for job in jobs { candidates.add(job) }
}

// `amends` is the number of the job's last submitted run, if it has one.
pub data NewRun { id: RunId, inputs: List<Input>, amends: Int? }

// Records the start of the next run, if there's one to start and room for it.
pub fn Scheduler.start_next(edit self, max_running: Int) -> NewRun? {
  // A run starts with the latest revision of all that its job needs, and that's what is recorded.
  claim if succeeds and result is some(run) {
    run.inputs.size > 0
      and @journal.ledger.is_up_to_date(run.inputs, @config.needs(run.id.job))
      and @journal.ledger.histories.get(run.id.job) is some(history)
      and history.runs.size == run.id.number
      and history.last().inputs == run.inputs
      and not history.is_closed()
      and history.submitted_number() == run.amends
  }

  // Only a job that's ready starts, and no older one is passed over.
  claim if succeeds and result is some(run) {
    is_ready(run.id.job, @config, old @journal.ledger)
      and @running.size <= max_running
      and every job: Job {
        if is_ready(job, @config, old @journal.ledger) {
          run.id.job.period.last_day() <= job.period.last_day()
        }
      }
  }

  // If there's room, a job that's ready does start.
  claim if succeeds and result is none and @running.size < max_running {
    every job: Job { not is_ready(job, @config, @journal.ledger) }
  }

  while @running.size < max_running and @candidates.first() is some(job) {
    needs = @config.needs(job)
    if @journal.ledger.standing(job, needs) is not :ready {
      @candidates.remove(job)
      continue
    }

    inputs = @journal.ledger.revisions.inputs_for(needs)
    record(edit @journal, @config, :started(job, inputs))
    @candidates.remove(job)
    history = @journal.ledger.histories[job]
    id = RunId { job, number: history.runs.size }
    @running.push(id)
    return NewRun { id, inputs, amends: history.submitted_number() }
  }

  none
}

// Records the end of a job's run, and returns the outcome that counts.
pub fn Scheduler.finish(edit self, job: Job, reported: Outcome) -> Outcome {
  // The job is then current just if its command succeeded, and its inputs are the right ones and
  // haven't changed since it began.
  claim if succeeds and (old @journal.ledger).histories.get(job) is some(earlier) {
    is_current(job, @config, @journal.ledger)
      == (reported is :succeeded
        and (old @journal.ledger).undisturbed.has(job)
        and earlier.last().inputs.size > 0
        and (old @journal.ledger).is_up_to_date(earlier.last().inputs, @config.needs(job)))
  }

  history = @journal.ledger.histories.get(job) else panic("the job has been started")
  outcome: Outcome = if not history.last_run_counts() {
    :abandoned
  } else if @will_be_discarded(job) {
    :superseded
  } else {
    reported
  }

  record(edit @journal, @config, :ended(job, outcome))
  @running.retain(run => run.job != job)

  // If a reload has changed the report's cadence, this job would displace a real candidate.
  if not @config.needs(job).is_empty() { consider(edit @candidates, [job], @config) }
  outcome
}

// Lists the runs that are still going, though their results can no longer count.
pub fn Scheduler.runs_to_stop(self) -> List<RunId> {
  claim every run in result {
    @journal.ledger.is_running(run.job) and @will_be_discarded(run.job)
  }

  claim every job: Job {
    if @journal.ledger.is_running(job) and @will_be_discarded(job) {
      result.any(run => run.job == job)
    }
  }

  @running.filter(run => @will_be_discarded(run.job))
}

// Returns whether a job's run can't count as things stand. It's abandoned if its amendment has been
// closed, and superseded if its inputs have changed midway or its period now needs other ones.
fn Scheduler.will_be_discarded(self, job: Job) -> Bool {
  claim @journal.ledger.histories.get(job) is some(history)
    and result
      == not (@journal.ledger.undisturbed.has(job)
        and @journal.ledger.is_up_to_date(history.last().inputs, @config.needs(job)))

  ledger = @journal.ledger
  history = ledger.histories.get(job) else panic("the job has been started")
  not ledger.undisturbed.has(job)
    or not ledger.revisions.are_latest_of(history.last().inputs, @config.needs(job))
}

// Returns what to tell the loader.
pub fn Scheduler.announce(edit self, input: Input, today: Date) -> Text {
  // A correction makes ready each current result that covers its feed and date.
  claim if succeeds
      and (old @journal.ledger).revisions.latest.get(input.source) is some(previous)
      and input.revision > previous {
    every job: Job {
      if @config.depends_on(job, input.source) and is_current(job, @config, old @journal.ledger) {
        is_ready(job, @config, @journal.ledger)
      }
    }
  }

  // It makes no other job ready, and a repeated or older revision changes nothing at all.
  claim every job: Job {
    @config.depends_on(job, input.source)
      or is_ready(job, @config, @journal.ledger) == is_ready(job, @config, old @journal.ledger)
  }

  claim if (old @journal.ledger).revisions.latest.get(input.source) is some(previous)
      and input.revision <= previous {
    identical(self, old self)
  }

  // It takes as long to look at a candidate as to list its inputs. So in whatever order figures
  // arrive, they only make a candidate of a job that has them all.
  claim every job: Job {
    if @candidates.has(job) and not (old @candidates).has(job) {
      @config.is_complete(job, @journal.ledger.revisions)
    }
  }

  // What's acknowledged has been recorded, unless a later revision has.
  claim if succeeds {
    @journal.ledger.revisions.latest.get(input.source) is some(latest) and latest >= input.revision
  }

  // A new revision is recorded just as it was announced, and nothing else is.
  claim if succeeds and (old @journal.ledger).revisions.is_new(input) {
    has_effect(:announced(input), old @journal.ledger, @journal.ledger)
  }

  // A withdrawn revision is always refused.
  spec is_withdrawn = (old @journal.ledger).revisions.withdrawn.has(input)
  claim if is_withdrawn { (fails Refused) and identical(self, old self) }

  // Otherwise figures that a report needs are never refused, once their day has come.
  claim every job: Job {
    if @config.depends_on(job, input.source) and input.source.date <= today and not is_withdrawn {
      never (fails Refused)
    }
  }

  // Nor is a correction, whatever the calendar, the reports and the clock now say.
  claim if (old @journal.ledger).revisions.latest.has(input.source) and not is_withdrawn {
    never (fails Refused)
  }

  revisions = @journal.ledger.revisions
  if not revisions.latest.has(input.source) { @check_first_arrival(input.source, today) }
  if revisions.withdrawn.has(input) { fail Refused { reason: "{input} was withdrawn" } }
  if not revisions.is_new(input) {
    return "ignored {input}: already have revision {revisions.latest[input.source]}\n"
  }

  "recorded {input}\n" + @revise(:announced(input), input)
}

// Returns what to tell the loader.
pub fn Scheduler.withdraw(edit self, withdrawal: Withdrawal) -> Text {
  spec before = old @journal.ledger
  spec is_repeat = before.revisions.withdrawn.get(withdrawal.wrong_input()) == withdrawal.right
  spec is_valid = before.revisions.latest.get(withdrawal.source) == withdrawal.wrong
    and withdrawal.right < withdrawal.wrong
    and not before.revisions.withdrawn.has(withdrawal.right_input())

  claim (fails Refused) == not (is_valid or is_repeat)
  claim if not is_valid { identical(self, old self) }
  claim if is_repeat { succeeds and identical(self, old self) }
  claim if is_valid and succeeds { has_effect(:withdrawn(withdrawal), before, @journal.ledger) }

  // Like a correction, it makes ready each current result that covers its feed and date.
  claim if is_valid and succeeds {
    every job: Job {
      if @config.depends_on(job, withdrawal.source) and is_current(job, @config, before) {
        is_ready(job, @config, @journal.ledger)
      }
    }
  }

  claim every job: Job {
    @config.depends_on(job, withdrawal.source)
      or is_ready(job, @config, @journal.ledger) == is_ready(job, @config, before)
  }

  (wrong, right) = (withdrawal.wrong_input(), withdrawal.right_input())
  revisions = @journal.ledger.revisions
  if revisions.withdrawn.get(wrong) == right.revision { return "{wrong} was already withdrawn\n" }
  if revisions.objection_to(withdrawal) is some(objection) {
    reason = match objection {
      :not_announced => "{wrong.source} hasn't been announced"
      :not_latest(latest) =>
        "the latest revision of {wrong.source} is {latest}, not {wrong.revision}"
      :not_lower => "revision {right.revision} isn't lower than {wrong.revision}"
      :right_was_withdrawn => "{right} was withdrawn"
    }

    fail Refused { reason }
  }

  "withdrew {wrong}: the latest is now revision {right.revision}\n"
    + @revise(:withdrawn(withdrawal), right)
}

// Records an event that makes `input` the latest revision, and lists the runs that it makes stale.
fn Scheduler.revise(edit self, event: Event, input: Input) -> Text {
  proved require event == :announced(input)
    or (event is :withdrawn(withdrawal) and withdrawal.right_input() == input)
  proved require @journal.ledger.revisions.latest.get(input.source) != input.revision

  // A submitted result may have used these figures, though its period no longer needs them.
  is_correction = @journal.ledger.revisions.latest.has(input.source)
  submitted = if is_correction { @journal.ledger.submissions_using(input.source) } else { [] }
  were_kept = Set.of(submitted.filter(job => staleness.is_kept(job, @config, @journal.ledger)))

  spec before = @journal.ledger
  record(edit @journal, @config, event)

  // Each current result that needs these figures used another revision of them.
  prove every job: Job {
    if @config.depends_on(job, input.source) and is_current(job, @config, before) {
      is_ready(job, @config, @journal.ledger)
    }
  } by {
    corrected_results_are_ready(job, @config, input, before, @journal.ledger)
  }

  last_date = @journal.ledger.revisions.last_date else panic("these figures have arrived")
  dependents = @config.dependents(input.source, last_date, @journal.ledger.revisions)

  // A job that still lacks something can't run, and queuing it would make a backfill slow. But it
  // may have a run from before its needs changed, so the reply looks at them all.
  consider(edit @candidates, dependents.complete, @config)
  affected = union(dependents.all, submitted)
  stale = staleness.made_stale(input, affected, were_kept, @config, @journal.ledger)
  status.stale_runs(stale, @journal.ledger)
}

// Only figures that have never arrived are checked. A result may have used any others, so their
// corrections matter even while no report needs them.
fn Scheduler.check_first_arrival(self, source: Source, today: Date) {
  (feed, date) = (source.feed, source.date)
  if not @config.has_feed(feed) { fail Refused { reason: "no report uses the feed {feed}" } }
  if not @config.calendar.is_business_day(date) {
    fail Refused { reason: "{date} isn't a business day" }
  }

  // If a mistyped date were kept, that day's real figures would be taken for a repeat. Tomorrow is
  // allowed, for a loader in a time zone to the east.
  if time.days_between(today, date) > 1 { fail Refused { reason: "{date} is in the future" } }
}

// Lists the unfinished jobs of one report or of all, leaving out periods that ended before `since`.
pub fn Scheduler.status(self, report: Text?, since: Date?, today: Date) -> Text {
  ledger = @journal.ledger
  if report is some(name) { known.check_report(name, @config, ledger) }

  horizon = if ledger.revisions.last_date is some(last) and last > today { last } else { today }

  // A submitted result that's known to be wrong, or is being restated, is listed even if its period
  // no longer exists.
  in_question = ledger.corrected_submissions() + ledger.restating_jobs()
  var jobs = union(@config.jobs_through(horizon), in_question)
  if report is some(name) { jobs.retain(job => job.report == name) }
  if since is some(date) { jobs.retain(job => job.period.last_day() >= date) }
  status.unfinished(jobs, @config, ledger)
}

// Lists each job once, in the order that they first appear.
fn union(jobs: [Job], more: [Job]) -> List<Job> { Set.of(jobs + more).keys() }

pub fn Scheduler.show(self, job: Job) -> Text {
  known.check_job(job, @config, @journal.ledger)
  status.history(job, @config, @journal.ledger)
}

// Gives a job another run with the same inputs, as after its command has been mended.
pub fn Scheduler.rerun(edit self, job: Job) -> Text {
  claim if succeeds { is_ready(job, @config, @journal.ledger) }

  known.check_job(job, @config, @journal.ledger)
  standing = @standing(job)
  if standing is not :failed | :current {
    fail Refused {
      reason: "{job} can't be rerun: it's {status.label(job, standing, @journal.ledger)}",
    }
  }

  record(edit @journal, @config, :rerun_requested(job))
  consider(edit @candidates, [job], @config)
  "{job} will run again\n"
}

pub type Submission = new | repeat

// Refuses a run that's neither current nor already submitted. The caller names the run that they
// looked at, so that a rerun that has finished since isn't submitted in its place.
pub fn Scheduler.check_submission(self, run: RunId) -> Submission {
  claim succeeds
    == (@journal.ledger.has_submitted(run) or is_current_run(run, @config, @journal.ledger))
  claim if succeeds { (result is :repeat) == @journal.ledger.has_submitted(run) }

  if @journal.ledger.has_submitted(run) { return :repeat }
  job = run.job
  known.check_job(job, @config, @journal.ledger)
  standing = @standing(job)
  if standing is not :current | :submitted | :submitted_kept | :submitted_stale {
    label = status.label(job, standing, @journal.ledger)
    fail Refused { reason: "{job} has no current result: it's {label}" }
  }

  number = @journal.ledger.histories[job].result_number() else panic("it has a result")
  if standing is not :current or run.number != number {
    fail Refused {
      reason: "the {standing.text} result of {job} is run {number}, not run {run.number}",
    }
  }

  :new
}

// Records a submission that `check_submission` has found to be new.
pub fn Scheduler.submit(edit self, run: RunId, user: Int?) {
  proved require is_current_run(run, @config, @journal.ledger)
  claim if succeeds { @journal.ledger.has_submitted(run) }

  record(edit @journal, @config, :submitted(run.job, user))
}

// Opens an amendment to a submitted job, which then runs as if it had never run.
pub fn Scheduler.restate(edit self, job: Job, user: Int?) -> Text {
  spec before = old @journal.ledger
  claim (fails Refused) == (not before.has_submission(job) or @config.needs(job).is_empty())
  claim if succeeds { @journal.ledger.is_restating(job) }
  claim if fails or before.is_restating(job) { identical(@journal.ledger, before) }
  claim every other: Job { other == job or is_unchanged(other, before, @journal.ledger) }

  @check_submitted(job)
  if @config.needs(job).is_empty() { fail Refused { reason: "{job} is no longer scheduled" } }
  if @journal.ledger.is_restating(job) { return "{job} is already being restated\n" }
  @restate_all([job], user)
}

// Restates the stale jobs in a span, apart from any that no longer exist.
pub fn Scheduler.restate_span(edit self, span: Span, user: Int?) -> Text {
  spec before = old @journal.ledger
  claim if fails { identical(@journal.ledger, before) }
  claim if succeeds {
    every job: Job {
      if span.has(job) and is_stale(job, @config, before) and @config.needs(job).size > 0 {
        @journal.ledger.is_restating(job)
      } else {
        is_unchanged(job, before, @journal.ledger)
      }
    }
  }

  jobs = @jobs_in(span).filter(job => @is_stale(job) and not @config.needs(job).is_empty())
  if jobs.is_empty() { return "there was no period to restate\n" }
  prove every job in jobs { @config.has_job(job) } by { jobs_with_needs_exist(job, @config) }
  @restate_all(jobs, user)
}

// It's one event, so a crash can't leave it half done.
fn Scheduler.restate_all(edit self, jobs: [Job], user: Int?) -> Text {
  proved require every job in jobs { @config.has_job(job) }
  claim if fails { identical(@journal.ledger, old @journal.ledger) }
  claim if succeeds {
    every job: Job {
      if jobs.has(job) {
        @journal.ledger.is_restating(job)
      } else {
        is_unchanged(job, old @journal.ledger, @journal.ledger)
      }
    }
  }

  record(edit @journal, @config, :restated(Set.of(jobs), user))
  consider(edit @candidates, jobs, @config)
  jobs.map(job => "restating {job}\n").join("")
}

// Records that a job's last submission stands as things are now, and closes any amendment.
pub fn Scheduler.keep(edit self, job: Job, reason: Str, user: Int?) -> Text {
  spec before = old @journal.ledger
  claim if succeeds {
    @journal.ledger.is_closed(job) and not is_stale(job, @config, @journal.ledger)
  }

  claim if fails or not (before.is_restating(job) or is_stale(job, @config, before)) {
    identical(@journal.ledger, before)
  }

  claim every other: Job { other == job or is_unchanged(other, before, @journal.ledger) }

  reasons.check(reason)
  @check_submitted(job)
  if not @awaits_decision(job) { return "{job} has nothing new to keep\n" }
  @keep_all([job], reason, user)
}

// Keeps the jobs in a span that are stale or being restated.
pub fn Scheduler.keep_span(edit self, span: Span, reason: Str, user: Int?) -> Text {
  spec before = old @journal.ledger
  claim if fails { identical(@journal.ledger, before) }
  claim if succeeds {
    every job: Job {
      if span.has(job) and (before.is_restating(job) or is_stale(job, @config, before)) {
        @journal.ledger.is_closed(job) and not is_stale(job, @config, @journal.ledger)
      } else {
        is_unchanged(job, before, @journal.ledger)
      }
    }
  }

  reasons.check(reason)
  jobs = @jobs_in(span).filter(job => @awaits_decision(job))
  if jobs.is_empty() { return "there was no period to keep\n" }
  @keep_all(jobs, reason, user)
}

// It's one event, so a crash can't leave it half done.
fn Scheduler.keep_all(edit self, jobs: [Job], reason: Str, user: Int?) -> Text {
  claim if fails { identical(@journal.ledger, old @journal.ledger) }
  claim if succeeds {
    every job: Job {
      if jobs.has(job) {
        @journal.ledger.is_closed(job) and not is_stale(job, @config, @journal.ledger)
      } else {
        is_unchanged(job, old @journal.ledger, @journal.ledger)
      }
    }
  }

  covered = Map.of(jobs, job => (job, @differences(job)))
  record(edit @journal, @config, :kept(covered, reason, user))
  jobs.map(job => status.decision(job, @journal.ledger)).join("")
}

fn Scheduler.differences(self, job: Job) -> Set<Difference> {
  run = @journal.ledger.histories.get(job)?.submitted_run() else panic("it has been submitted")
  @journal.ledger.revisions.differences(run.inputs, @config.needs(job))
}

// Lists the jobs in a span that have had a run, in order.
fn Scheduler.jobs_in(self, span: Span) -> List<Job> {
  claim if succeeds {
    every job: Job {
      result.has(job) == (span.has(job) and @journal.ledger.histories.has(job))
    }
  }

  (first, last) = (span.first, span.last)
  known.check_report(span.report, @config, @journal.ledger)
  if first.is_month() != last.is_month() {
    fail Refused { reason: "{first} and {last} have to be both dates or both months" }
  }

  if last.first_day() < first.first_day() { fail Refused { reason: "{last} is before {first}" } }
  @journal.ledger.histories.keys()
    .filter(job => span.has(job))
    .sorted_by(job => job.period.first_day())
}

fn Scheduler.awaits_decision(self, job: Job) -> Bool {
  @journal.ledger.is_restating(job) or @is_stale(job)
}

fn Scheduler.is_stale(self, job: Job) -> Bool {
  claim result == is_stale(job, @config, @journal.ledger)

  @standing(job) is :submitted_stale
}

fn Scheduler.check_submitted(self, job: Job) {
  known.check_job(job, @config, @journal.ledger)
  if not @journal.ledger.has_submission(job) {
    fail Refused { reason: "{job} has never been submitted" }
  }
}

fn Scheduler.standing(self, job: Job) -> Standing {
  @journal.ledger.standing(job, @config.needs(job))
}

// A job that's ready exists, and is among those up to the last date that anything has arrived for.
proof fn ready_jobs_have_begun(job: Job, config: Config, ledger: Ledger) {
  about is_ready(job, config, ledger)
  claim if is_ready(job, config, ledger) {
    config.has_job(job)
      and ledger.revisions.last_date is some(last)
      and config.has_begun(job, last)
      and job.period.first_day() <= last
  }

  if not is_ready(job, config, ledger) { return }

  // One of the days that have arrived is the period's own, and not just in its window.
  needs = config.needs(job)
  source = needs[0]
  own = match job.period {
    :day(date) => Source { ..source, date }
    :month(_) => source
  }

  prove needs.has(own)
}

// A job that needs anything exists.
proof fn jobs_with_needs_exist(job: Job, config: Config) {
  claim if config.needs(job) returns needs and needs.size > 0 { config.has_job(job) }

  if not (config.needs(job) returns _) { return }
  source = config.needs(job).first() else return
  own = match job.period {
    :day(date) => Source { ..source, date }
    :month(_) => source
  }

  prove config.needs(job).has(own)
}

// An event can only make a job ready if it's about that job, or something that the job needs.
proof fn other_jobs_stay_as_they_are(
  job: Job,
  config: Config,
  event: Event,
  before: Ledger,
  after: Ledger,
) {
  about changes_only_its_subject(event, before, after), is_ready(job, config, after)
  claim if changes_only_its_subject(event, before, after)
      and is_ready(job, config, after) != is_ready(job, config, before) {
    match event {
      :announced(input) => config.depends_on(job, input.source)
      :withdrawn(withdrawal) => config.depends_on(job, withdrawal.source)
      :started(subject, _)
        | :ended(subject, _)
        | :rerun_requested(subject)
        | :submitted(subject, _)
        | :recovered(subject) => subject == job
      :restated(jobs, _) => jobs.has(job)
      :kept(covered, _, _) => covered.has(job)
    }
  }
}

// A result that was current before one of its inputs got another revision is ready after it.
proof fn corrected_results_are_ready(
  job: Job,
  config: Config,
  input: Input,
  before: Ledger,
  after: Ledger,
) {
  require revises_only(input.source, before, after)
  require before.revisions.latest.get(input.source) != input.revision
  require after.revisions.latest.get(input.source) == input.revision
  claim if config.depends_on(job, input.source) and is_current(job, config, before) {
    is_ready(job, config, after)
  }
}
