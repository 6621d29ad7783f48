// The team's two files: reports.json and holidays.txt.
import io
import json { Json }
import system
import time { Date }
import ./calendar { BadHoliday, Calendar, Weekday, parse_holidays }
import ./home { Home }
import ./periods { Cadence, Job }
import ./revisions { Source }

// A name has to be safe as a folder's name, as a word on a command line and as a cell of a CSV.
pub type Name = Text
  where is_name(it), "has to begin with a letter or a digit, and have only those and - _ ."

fn is_name(text: Str) -> Bool {
  first = text.get(0) else return false
  (first.is_letter() or first.is_digit())
    and text.bytes.all(byte => byte.is_letter() or byte.is_digit() or byte is '-' | '_' | '.')
}

pub type CommandLine = List<Text> where it.size > 0, "needs a program"
pub type Timeout = time.NanoDuration where it.ns > 0, "has to be longer than 0s"

pub data Report {
  name: Name,
  cadence: Cadence,
  feeds: List<Name>,
  first_date: Date,  // The report has no periods before this date's.
  command: CommandLine,
  timeout: Timeout? = none,
}

// The text comes from a client, and may not be a valid Name.
fn Report.has_feed(self, feed: Str) -> Bool { Name.of(feed) is some(name) and @feeds.has(name) }

data ReportsFile { weekend: List<Weekday> = [:saturday, :sunday], reports: List<Report> }
ReportsFile is Json

pub data Config { calendar: Calendar, reports: Map<Text, Report> }

pub data BadConfig { problem: Text }

BadConfig is Shown {
  fn text(self) -> LogLine { system.unquoted_line(@problem) }
}

pub fn Config.load(home: Home) -> Config {
  Config.parse(
    io.read_text(home.reports_file()),
    io.read_text(home.holidays_file()),
  ) catch io.Error(e) {
    fail BadConfig { problem: e.unquoted() }
  }
}

pub fn Config.parse(reports_json: Str, holidays_text: Str) -> Config {
  holidays = parse_holidays(holidays_text) catch BadHoliday { line_number } {
    fail BadConfig { problem: "holidays.txt: line {line_number} doesn't begin with a date" }
  }

  file = json.decode_strict<ReportsFile>(reports_json) catch e { fail bad_reports("{e}") }
  if Weekday.all.all(day => file.weekend.has(day)) {
    fail bad_reports("every day is in the weekend")
  }

  var config = Config { calendar: Calendar { weekend: file.weekend, holidays }, reports: Map() }
  for report in file.reports { config.add(report) }
  config
}

fn Config.add(edit self, take report: Report) {
  if @reports.has(report.name) { fail bad_reports("two reports are named {report.name}") }
  if report.feeds.is_empty() { fail bad_reports("{report.name} has no feeds") }
  if report.cadence is :rolling(size)
      and @calendar.business_days_before(report.first_date, size) is none {
    fail bad_reports("the window of {report.name} begins before the year 0")
  }

  // A run's inputs are in this order, so rearranging the list mustn't make it look stale.
  report.feeds.sort()
  report.feeds.dedup()
  @reports[report.name] = report
}

fn bad_reports(problem: Str) -> BadConfig { BadConfig { problem: "reports.json: {problem}" } }

pub fn Config.has_feed(self, feed: Str) -> Bool {
  @reports.any((_, report) => report.has_feed(feed))
}

// Lists what a job needs, by feed and then by date. It's empty if there's no such job.
pub fn Config.needs(self, job: Job) -> List<Source> {
  // A job needs each of its report's feeds for each day of its period, and nothing else.
  claim if @reports.get(job.report) is some(report) and job.period.last_day() >= report.first_date {
    every source: Source {
      result.has(source)
        == (report.feeds.any(feed => feed == source.feed)
          and report.cadence.dates(job.period, @calendar).has(source.date))
    }
  }

  report = @reports.get(job.report) else return []
  if job.period.last_day() < report.first_date { return [] }
  dates = report.cadence.dates(job.period, @calendar)
  report.feeds.flat_map(feed => dates.map(date => Source { feed, date }))
}

// Lists the jobs whose periods have begun by this date, by report and then by period.
pub fn Config.jobs_through(self, last: Date) -> List<Job> {
  var jobs = List<Job>()
  for name, report in @reports {
    first = report.cadence.period_of(report.first_date).first_day()
    for period in report.cadence.periods(first, last, @calendar) {
      jobs.push(Job { report: name, period })
    }
  }

  jobs
}

// Lists the jobs that need a source, leaving out any that are named for a day after `horizon`.
pub fn Config.jobs_needing(self, source: Source, horizon: Date) -> List<Job> {
  var jobs = List<Job>()
  for name, report in @reports {
    if not report.has_feed(source.feed) { continue }
    for period in report.cadence.periods_covering(source.date, horizon, @calendar) {
      if period.last_day() >= report.first_date { jobs.push(Job { report: name, period }) }
    }
  }

  jobs
}
