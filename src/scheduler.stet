// Decides what each request does. It does no I/O of its own, apart from saving to the journal.
import time { Date }
import ./config { Config }
import ./journal { Journal }
import ./revisions { Input }
import ./status

// A request that wasn't carried out, and changed nothing.
pub data Refused { reason: Text }

pub type Scheduler { pub readonly config: Config, pub readonly journal: Journal }

pub fn Scheduler.new(take config: Config, take journal: Journal) -> Scheduler {
  Scheduler { config, journal }
}

// Returns what to tell the loader.
pub fn Scheduler.announce(edit self, input: Input, today: Date) -> Text {
  (feed, date) = (input.source.feed, input.source.date)
  if not @config.has_feed(feed) { fail Refused { reason: "no report uses the feed {feed}" } }
  if not @config.calendar.is_business_day(date) {
    fail Refused { reason: "{date} isn't a business day" }
  }

  // If a mistyped date were kept, that day's real figures would be taken for a repeat. Tomorrow is
  // allowed, for a loader in a time zone to the east.
  if time.days_between(today, date) > 1 { fail Refused { reason: "{date} is in the future" } }

  revisions = @journal.ledger.revisions
  if not revisions.is_new(input) {
    return "ignored {input}: already have revision {revisions.latest[input.source]}\n"
  }

  @journal.commit(:announced(input))
  "recorded {input}\n"
}

// Lists the unfinished jobs of one report or of all, leaving out periods that ended before `since`.
pub fn Scheduler.status(self, report: Text?, since: Date?, today: Date) -> Text {
  if report is some(name) and not @config.reports.has(name) {
    fail Refused { reason: "there's no report named {name}" }
  }

  ledger = @journal.ledger
  horizon = if ledger.revisions.last_date is some(last) and last > today { last } else { today }
  var jobs = @config.jobs_through(horizon)
  if report is some(name) { jobs.retain(job => job.report == name) }
  if since is some(date) { jobs.retain(job => job.period.last_day() >= date) }
  status.unfinished(jobs, @config, ledger)
}
