// Submitting a result, and then restating or keeping it.
part of scheduler

pub type Submission = new | repeat

// Refuses a run that's neither current nor already submitted. The caller names the run that they
// looked at, so that a rerun that has finished since isn't submitted in its place.
pub fn Scheduler.check_submission(self, run: RunId) -> Submission {
  claim succeeds
    == (@journal.ledger.has_submitted(run) or is_current_run(run, @config, @journal.ledger))
  claim if succeeds { (result is :repeat) == @journal.ledger.has_submitted(run) }

  if @journal.ledger.has_submitted(run) { return :repeat }
  job = run.job
  known.check_job(job, @config, @journal.ledger)
  standing = @standing(job)
  if standing is not :current | :submitted | :submitted_kept | :submitted_stale {
    label = status.label(job, standing, @journal.ledger)
    fail Refused { reason: "{job} has no current result: it's {label}" }
  }

  number = @journal.ledger.histories[job].result_number() else panic("it has a result")
  if standing is not :current or run.number != number {
    fail Refused {
      reason: "the {standing.text} result of {job} is run {number}, not run {run.number}",
    }
  }

  :new
}

// Records a submission that `check_submission` has found to be new.
pub fn Scheduler.submit(edit self, run: RunId, user: Int?) {
  proved require is_current_run(run, @config, @journal.ledger)
  claim if succeeds { @journal.ledger.has_submitted(run) }

  record(edit @journal, @config, :submitted(run.job, user))
}

// Opens an amendment to a submitted job, which then runs as if it had never run.
pub fn Scheduler.restate(edit self, job: Job, user: Int?) -> Text {
  spec before = old @journal.ledger
  claim (fails Refused) == (not before.has_submission(job) or @config.needs(job).is_empty())
  claim if succeeds { @journal.ledger.is_restating(job) }
  claim if fails or before.is_restating(job) { identical(@journal.ledger, before) }
  claim every other: Job { other == job or is_unchanged(other, before, @journal.ledger) }

  @check_submitted(job)
  if @config.needs(job).is_empty() { fail Refused { reason: "{job} is no longer scheduled" } }
  if @journal.ledger.is_restating(job) { return "{job} is already being restated\n" }
  @restate_all([job], user)
}

// Restates the stale jobs in a span, apart from any that no longer exist.
pub fn Scheduler.restate_span(edit self, span: Span, user: Int?) -> Text {
  spec before = old @journal.ledger
  claim if fails { identical(@journal.ledger, before) }
  claim if succeeds {
    every job: Job {
      if span.has(job) and is_stale(job, @config, before) and @config.needs(job).size > 0 {
        @journal.ledger.is_restating(job)
      } else {
        is_unchanged(job, before, @journal.ledger)
      }
    }
  }

  jobs = @jobs_in(span).filter(job => @is_stale(job) and not @config.needs(job).is_empty())
  if jobs.is_empty() { return "there was no period to restate\n" }
  prove every job in jobs { @config.has_job(job) } by { jobs_with_needs_exist(job, @config) }
  @restate_all(jobs, user)
}

// It's one event, so a crash can't leave it half done.
fn Scheduler.restate_all(edit self, jobs: [Job], user: Int?) -> Text {
  proved require every job in jobs { @config.has_job(job) }
  claim if fails { identical(@journal.ledger, old @journal.ledger) }
  claim if succeeds {
    every job: Job {
      if jobs.has(job) {
        @journal.ledger.is_restating(job)
      } else {
        is_unchanged(job, old @journal.ledger, @journal.ledger)
      }
    }
  }

  record(edit @journal, @config, :restated(Set.of(jobs), user))
  consider(edit @candidates, jobs, @config)
  jobs.map(job => "restating {job}\n").join("")
}

// Records that a job's last submission stands as things are now, and closes any amendment.
pub fn Scheduler.keep(edit self, job: Job, reason: Str, user: Int?) -> Text {
  spec before = old @journal.ledger
  claim if succeeds {
    @journal.ledger.is_closed(job) and not is_stale(job, @config, @journal.ledger)
  }

  claim if fails or not (before.is_restating(job) or is_stale(job, @config, before)) {
    identical(@journal.ledger, before)
  }

  claim every other: Job { other == job or is_unchanged(other, before, @journal.ledger) }

  reasons.check(reason)
  @check_submitted(job)
  if not @awaits_decision(job) { return "{job} has nothing new to keep\n" }
  @keep_all([job], reason, user)
}

// Keeps the jobs in a span that are stale or being restated.
pub fn Scheduler.keep_span(edit self, span: Span, reason: Str, user: Int?) -> Text {
  spec before = old @journal.ledger
  claim if fails { identical(@journal.ledger, before) }
  claim if succeeds {
    every job: Job {
      if span.has(job) and (before.is_restating(job) or is_stale(job, @config, before)) {
        @journal.ledger.is_closed(job) and not is_stale(job, @config, @journal.ledger)
      } else {
        is_unchanged(job, before, @journal.ledger)
      }
    }
  }

  reasons.check(reason)
  jobs = @jobs_in(span).filter(job => @awaits_decision(job))
  if jobs.is_empty() { return "there was no period to keep\n" }
  @keep_all(jobs, reason, user)
}

// It's one event, so a crash can't leave it half done.
fn Scheduler.keep_all(edit self, jobs: [Job], reason: Str, user: Int?) -> Text {
  claim if fails { identical(@journal.ledger, old @journal.ledger) }
  claim if succeeds {
    every job: Job {
      if jobs.has(job) {
        @journal.ledger.is_closed(job) and not is_stale(job, @config, @journal.ledger)
      } else {
        is_unchanged(job, old @journal.ledger, @journal.ledger)
      }
    }
  }

  covered = Map.of(jobs, job => (job, @differences(job)))
  record(edit @journal, @config, :kept(covered, reason, user))
  jobs.map(job => status.decision(job, @journal.ledger)).join("")
}

fn Scheduler.differences(self, job: Job) -> Set<Difference> {
  run = @journal.ledger.histories.get(job)?.submitted_run() else panic("it has been submitted")
  @journal.ledger.revisions.differences(run.inputs, @config.needs(job))
}

fn Scheduler.check_submitted(self, job: Job) {
  known.check_job(job, @config, @journal.ledger)
  if not @journal.ledger.has_submission(job) {
    fail Refused { reason: "{job} has never been submitted" }
  }
}

// Lists the jobs in a span that have had a run, in order.
fn Scheduler.jobs_in(self, span: Span) -> List<Job> {
  claim if succeeds {
    every job: Job {
      result.has(job) == (span.has(job) and @journal.ledger.histories.has(job))
    }
  }

  (first, last) = (span.first, span.last)
  known.check_report(span.report, @config, @journal.ledger)
  if first.is_month() != last.is_month() {
    fail Refused { reason: "{first} and {last} have to be both dates or both months" }
  }

  if last.first_day() < first.first_day() { fail Refused { reason: "{last} is before {first}" } }
  @journal.ledger.histories.keys()
    .filter(job => span.has(job))
    .sorted_by(job => job.period.first_day())
}

fn Scheduler.awaits_decision(self, job: Job) -> Bool {
  @journal.ledger.is_restating(job) or @is_stale(job)
}

fn Scheduler.is_stale(self, job: Job) -> Bool {
  claim result == is_stale(job, @config, @journal.ledger)

  @standing(job) is :submitted_stale
}

// The job is "submitted, but stale".
spec fn is_stale(job: Job, config: Config, ledger: Ledger) -> Bool {
  config.needs(job) returns _
    and ledger.is_closed(job)
    and ledger.histories.get(job)?.submitted_run() is some(run)
    and not ledger.is_up_to_date(run.inputs, config.needs(job))
    and not ledger.is_kept(job, config.needs(job))
}

spec fn is_unchanged(job: Job, before: Ledger, after: Ledger) -> Bool {
  identical(after.histories.get(job), before.histories.get(job))
}
