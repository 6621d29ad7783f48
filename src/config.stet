// The team's two files: reports.json and holidays.txt.
import io
import json { Json }
import system
import time { Date }
import ./calendar { BadHoliday, Calendar, Weekday, parse_holidays }
import ./home { Home }
import ./periods { Cadence, Job, Period }
import ./revisions { Revisions, Source }

// A name has to be safe as a folder's name, as a word on a command line and as a cell of a CSV.
pub type Name = Text
  where is_name(it), "has to begin with a letter or a digit, and have only those and - _ ."

fn is_name(text: Str) -> Bool {
  first = text.get(0) else return false
  (first.is_letter() or first.is_digit())
    and text.bytes.all(byte => byte.is_letter() or byte.is_digit() or byte is '-' | '_' | '.')
}

pub type CommandLine = List<Text> where it.size > 0, "needs a program"
pub type Timeout = time.NanoDuration where it.ns > 0, "has to be longer than 0s"

pub data Report {
  name: Name,
  cadence: Cadence,
  feeds: List<Name>,
  first_date: Date,  // The report has no periods before this date's.
  command: CommandLine,
  timeout: Timeout? = none,
}

// The text comes from a client, and may not be a valid Name.
fn Report.has_feed(self, feed: Str) -> Bool { Name.of(feed) is some(name) and @feeds.has(name) }

data ReportsFile { weekend: List<Weekday> = [:saturday, :sunday], reports: List<Report> }
ReportsFile is Json

pub type Config { pub readonly calendar: Calendar, pub readonly reports: Map<Text, Report> }
  claim every _, report in @reports {
    report.feeds.size > 0 and report.cadence.has_room(report.first_date, @calendar)
  }

// Whether there's such a report, and it has this period.
pub spec fn Config.has_job(self, job: Job) -> Bool { @has_begun(job, job.period.last_day()) }

// Whether there's such a job, and it's for this feed and covers this date.
pub spec fn Config.depends_on(self, job: Job, source: Source) -> Bool {
  @reports.get(job.report) is some(report)
    and job.period.last_day() >= report.first_date
    and report.feeds.any(feed => feed == source.feed)
    and report.cadence.covers(job.period, source.date, @calendar)
}

// Whether all that a job depends on has arrived.
pub spec fn Config.is_complete(self, job: Job, revisions: Revisions) -> Bool {
  every source: Source {
    if @depends_on(job, source) { revisions.latest.has(source) }
  }
}

// Whether there's such a job, and its day has come.
pub spec fn Config.has_begun(self, job: Job, today: Date) -> Bool {
  @reports.get(job.report) is some(report)
    and job.period.last_day() >= report.first_date
    and report.cadence.has_begun(job.period, today, @calendar)
}

pub data BadConfig { problem: Text }

BadConfig is Shown {
  fn text(self) -> LogLine { system.unquoted_line(@problem) }
}

pub fn Config.load(home: Home) -> Config {
  Config.parse(
    io.read_text(home.reports_file()),
    io.read_text(home.holidays_file()),
  ) catch io.Error(e) {
    fail BadConfig { problem: e.unquoted() }
  }
}

pub fn Config.parse(reports_json: Str, holidays_text: Str) -> Config {
  holidays = parse_holidays(holidays_text) catch BadHoliday { line_number } {
    fail BadConfig { problem: "holidays.txt: line {line_number} doesn't begin with a date" }
  }

  file = json.decode_strict<ReportsFile>(reports_json) catch e { fail bad_reports("{e}") }
  if Weekday.all.all(day => file.weekend.has(day)) {
    fail bad_reports("every day is in the weekend")
  }

  var config = Config { calendar: Calendar { weekend: file.weekend, holidays }, reports: Map() }
  for report in file.reports { config.add(report) }
  config
}

fn Config.add(edit self, take report: Report) {
  if @reports.has(report.name) { fail bad_reports("two reports are named {report.name}") }
  if report.feeds.is_empty() { fail bad_reports("{report.name} has no feeds") }
  if report.cadence is :rolling(size)
      and @calendar.business_days_before(report.first_date, size) is none {
    fail bad_reports("the window of {report.name} begins before the year 0")
  }

  // A run's inputs are in this order, so rearranging the list mustn't make it look stale.
  report.feeds.sort()
  report.feeds.dedup()
  @reports[report.name] = report
}

fn bad_reports(problem: Str) -> BadConfig { BadConfig { problem: "reports.json: {problem}" } }

pub fn Config.has_feed(self, feed: Str) -> Bool {
  @reports.any((_, report) => report.has_feed(feed))
}

// Lists what a job needs, by feed and then by date. It's empty if there's no such job.
pub fn Config.needs(self, job: Job) -> List<Source> {
  // A job needs each of its report's feeds for each day of its period, and nothing else.
  claim every source: Source { result.has(source) == @depends_on(job, source) }

  report = @reports.get(job.report) else return []
  if job.period.last_day() < report.first_date { return [] }
  dates = report.cadence.dates(job.period, @calendar)
  report.feeds.flat_map(feed => dates.map(date => Source { feed, date }))
}

// Lists the jobs whose periods have begun by this date, by report and then by period.
pub fn Config.jobs_through(self, last: Date) -> List<Job> {
  claim every job: Job { result.has(job) == @has_begun(job, last) }

  var jobs = List<Job>()
  for name, report in @reports {
    invariant every job: Job {
      jobs.has(job) == (@has_begun(job, last) and not _rest.has(job.report))
    }

    first = report.cadence.period_of(report.first_date).first_day()
    periods = report.cadence.periods(first, last, @calendar)
    jobs.append(jobs_of(name, periods))
  }

  jobs
}

// The jobs that need one feed's figures for one date, by report and then by period.
pub data Dependents {
  all: List<Job> = [],
  complete: List<Job> = [],  // These are the ones that have everything that they need.
}

// Finds the jobs that need a source, leaving out any that are named for a day after `horizon`.
pub fn Config.dependents(self, source: Source, horizon: Date, revisions: Revisions) -> Dependents {
  claim if source.date <= horizon {
    every job: Job {
      result.all.has(job) == (@depends_on(job, source) and job.period.first_day() <= horizon)
    }
  }

  claim if source.date <= horizon {
    every job: Job {
      result.complete.has(job) == (result.all.has(job) and @is_complete(job, revisions))
    }
  }

  var found = Dependents {}
  if not @calendar.is_business_day(source.date) { return found }
  for name, report in @reports {
    invariant if source.date <= horizon {
      every job: Job {
        found.all.has(job)
          == (@depends_on(job, source)
            and job.period.first_day() <= horizon
            and not _rest.has(job.report))
      }
    }

    invariant if source.date <= horizon {
      every job: Job {
        found.complete.has(job) == (found.all.has(job) and @is_complete(job, revisions))
      }
    }

    if not report.has_feed(source.feed) { continue }
    all = report.cadence.periods_covering(source.date, horizon, @calendar)
    complete = report.cadence.complete_periods_covering(source.date, horizon, @calendar, date => {
      report.feeds.all(feed => revisions.latest.has(Source { feed, date }))
    })

    found.all.append(jobs_of(name, report.without_earlier(all)))
    found.complete.append(jobs_of(name, report.without_earlier(complete)))
  }

  found
}

// Leaves out the periods that come before the report's first.
fn Report.without_earlier(self, periods: [Period]) -> List<Period> {
  periods.filter(period => period.last_day() >= @first_date)
}

fn jobs_of(report: Str, periods: [Period]) -> List<Job> {
  claim every job: Job {
    result.has(job) == (job.report == report and periods.has(job.period))
  }

  periods.map(period => Job { report, period })
}
