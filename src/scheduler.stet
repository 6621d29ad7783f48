// Decides what each request does, and which job runs next. It saves to the journal, and knows
// nothing of sockets or processes.
part scheduler/runs, scheduler/announcements, scheduler/submissions, scheduler/lemmas

import time { Date }
import ./config { Config }
import ./journal { Journal }
import ./known
import ./ledger {
  Event, Ledger, Outcome, RunId, Standing, changes_only_its_subject, has_effect, revises_only,
}
import ./periods { Job, Span }
import ./protocol { Refused }
import ./queue { Queue }
import ./reasons
import ./revisions { Difference, Input, Source, Withdrawal }
import ./staleness
import ./status

pub type Scheduler {
  pub readonly config: Config,
  pub readonly journal: Journal,
  candidates: Queue,
  running: List<RunId> = [],
}
  // No job that's ready is ever forgotten. Some that aren't ready are candidates too.
  claim every job: Job {
    if is_ready(job, @config, @journal.ledger) { @candidates.has(job) }
  }
  // A run that has ended doesn't go on taking up room, and one that hasn't is still watched.
  claim every run in @running { @journal.ledger.is_running(run.job) }
  claim every job: Job {
    if @journal.ledger.is_running(job) { @running.any(run => run.job == job) }
  }

spec fn is_ready(job: Job, config: Config, ledger: Ledger) -> Bool {
  opaque
  config.needs(job) returns _ and ledger.calls_for_a_run(job, config.needs(job))
}

spec fn is_current(job: Job, config: Config, ledger: Ledger) -> Bool {
  config.needs(job) returns _ and ledger.has_current_result(job, config.needs(job))
}

pub spec fn is_current_run(run: RunId, config: Config, ledger: Ledger) -> Bool {
  is_current(run.job, config, ledger) and ledger.histories.get(run.job)?.runs.size == run.number
}

// The rules for an event that depend on the reports and the calendar. `Ledger.allows` can't have
// these, since it also judges old events as they're replayed, and those files may have changed.
pub spec fn suits(event: Event, config: Config, ledger: Ledger) -> Bool {
  match event {
    :started(job, inputs) =>
      is_ready(job, config, ledger) and ledger.is_up_to_date(inputs, config.needs(job))
    :ended(job, :succeeded) => {
      ledger.histories.get(job) is some(history)
        and ledger.is_up_to_date(history.last().inputs, config.needs(job))
    }
    :submitted(job, _) => is_current(job, config, ledger)
    // It was judged by the reports and the calendar of its day.
    :recovered(_) => true
    :kept(covered, _, _) => every job, differences in covered {
      ledger.are_its_differences(differences, job, config.needs(job))
    }
    :announced(_) | :withdrawn(_) | :ended(_, _) | :rerun_requested(_) | :restated(_, _) => true
  }
}

// Every event is saved through here, as main.stet claims.
pub fn record(edit journal: Journal, config: Config, take event: Event) {
  proved require suits(event, config, journal.ledger)
  claim if succeeds { has_effect(old event, old journal.ledger, journal.ledger) }
  claim if fails { identical(journal.ledger, old journal.ledger) }

  journal.commit(event)
}

// Takes up where the last daemon left off.
pub fn Scheduler.resume(take config: Config, take journal: Journal) -> Scheduler {
  claim if succeeds { identical(result.config, old config) }

  interrupted = journal.ledger.running_jobs()
  for index, job in interrupted {
    invariant every other: Job {
      if journal.ledger.is_running(other) { interrupted[index..].has(other) }
    }

    record(edit journal, config, :ended(job, :interrupted))
  }

  candidates = all_candidates(config, journal.ledger)
  Scheduler { config, journal, candidates }
}

// Takes up new reports or a new calendar. A result whose period now needs other inputs is stale.
pub fn Scheduler.reconfigure(edit self, take config: Config) {
  claim identical(@config, old config) and identical(@journal.ledger, old @journal.ledger)

  @candidates = all_candidates(config, @journal.ledger)
  @config = config
}

fn all_candidates(config: Config, ledger: Ledger) -> Queue {
  claim every job: Job {
    if is_ready(job, config, ledger) { result.has(job) }
  }

  var candidates = Queue.new()
  last_date = ledger.revisions.last_date else return candidates
  consider(edit candidates, config.jobs_through(last_date), config)
  candidates
}

fn consider(edit candidates: Queue, jobs: [Job], config: Config) {
  // A job of a report's old cadence could displace a real candidate.
  proved require every job in jobs { config.has_job(job) }
  claim every job in jobs { candidates.has(job) }
  claim every job: Job {
    if candidates.has(job) { jobs.has(job) or (old candidates).has(job) }
  }

  claim every job: Job {
    if config.has_job(job) and (old candidates).has(job) { candidates.has(job) }
  }

  for job in jobs { candidates.add(job) }
}

// Lists the unfinished jobs of one report or of all, leaving out periods that ended before `since`.
pub fn Scheduler.status(self, report: Text?, since: Date?, today: Date) -> Text {
  ledger = @journal.ledger
  if report is some(name) { known.check_report(name, @config, ledger) }

  horizon = if ledger.revisions.last_date is some(last) and last > today { last } else { today }

  // A submitted result that's known to be wrong, or is being restated, is listed even if its period
  // no longer exists.
  in_question = ledger.corrected_submissions() + ledger.restating_jobs()
  var jobs = union(@config.jobs_through(horizon), in_question)
  if report is some(name) { jobs.retain(job => job.report == name) }
  if since is some(date) { jobs.retain(job => job.period.last_day() >= date) }
  status.unfinished(jobs, @config, ledger)
}

// Lists each job once, in the order that they first appear.
fn union(jobs: [Job], more: [Job]) -> List<Job> { Set.of(jobs + more).keys() }

pub fn Scheduler.show(self, job: Job) -> Text {
  known.check_job(job, @config, @journal.ledger)
  status.history(job, @config, @journal.ledger)
}

fn Scheduler.standing(self, job: Job) -> Standing {
  @journal.ledger.standing(job, @config.needs(job))
}
