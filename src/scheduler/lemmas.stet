// Facts about which jobs are ready, for the scheduler's proofs. None of this runs.
part of scheduler

// A job that's ready exists, and is among those up to the last date that anything has arrived for.
proof fn ready_jobs_have_begun(job: Job, config: Config, ledger: Ledger) {
  about is_ready(job, config, ledger)
  claim if is_ready(job, config, ledger) {
    config.has_job(job)
      and ledger.revisions.last_date is some(last)
      and config.has_begun(job, last)
      and job.period.first_day() <= last
  }

  if not is_ready(job, config, ledger) { return }

  // One of the days that have arrived is the period's own, and not just in its window.
  needs = config.needs(job)
  source = needs[0]
  own = match job.period {
    :day(date) => Source { ..source, date }
    :month(_) => source
  }

  prove needs.has(own)
}

// A job that needs anything exists.
proof fn jobs_with_needs_exist(job: Job, config: Config) {
  claim if config.needs(job) returns needs and needs.size > 0 { config.has_job(job) }

  if not (config.needs(job) returns _) { return }
  source = config.needs(job).first() else return
  own = match job.period {
    :day(date) => Source { ..source, date }
    :month(_) => source
  }

  prove config.needs(job).has(own)
}

// An event can only make a job ready if it's about that job, or something that the job needs.
proof fn other_jobs_stay_as_they_are(
  job: Job,
  config: Config,
  event: Event,
  before: Ledger,
  after: Ledger,
) {
  about changes_only_its_subject(event, before, after), is_ready(job, config, after)
  claim if changes_only_its_subject(event, before, after)
      and is_ready(job, config, after) != is_ready(job, config, before) {
    match event {
      :announced(input) => config.depends_on(job, input.source)
      :withdrawn(withdrawal) => config.depends_on(job, withdrawal.source)
      :started(subject, _)
        | :ended(subject, _)
        | :rerun_requested(subject)
        | :submitted(subject, _)
        | :recovered(subject) => subject == job
      :restated(jobs, _) => jobs.has(job)
      :kept(covered, _, _) => covered.has(job)
    }
  }
}

// A result that was current before one of its inputs got another revision is ready after it.
proof fn corrected_results_are_ready(
  job: Job,
  config: Config,
  input: Input,
  before: Ledger,
  after: Ledger,
) {
  require revises_only(input.source, before, after)
  require before.revisions.latest.get(input.source) != input.revision
  require after.revisions.latest.get(input.source) == input.revision
  claim if config.depends_on(job, input.source) and is_current(job, config, before) {
    is_ready(job, config, after)
  }
}
