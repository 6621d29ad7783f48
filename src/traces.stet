// What runs/ shows of each run and submission, so that a journal which has forgotten one is
// noticed. A trace is only left once its event is in the journal, so no crash puts runs/ ahead.
import error
import io
import system
import ./config { Config, Name }
import ./home { Home, submission_prefix }
import ./known
import ./ledger { Ledger, RunId }
import ./periods { Job, Period }

// A run's folder, or the empty file beside it that marks it as submitted.
pub type Trace = run(RunId) | submission(RunId)

pub Trace is Shown {
  fn text(self) -> Text {
    match self {
      :run(run) => "{run}"
      :submission(run) => "the submission of {run}"
    }
  }
}

fn is_recorded(trace: Trace, ledger: Ledger) -> Bool {
  match trace {
    :run(run) => ledger.histories.get(run.job) is some(history) and run.number <= history.runs.size
    :submission(run) => ledger.has_submitted(run)
  }
}

// Fails if the journal lacks any of these, and logs each one that it lacks.
pub fn check_recorded(traces: Set<Trace>, ledger: Ledger) {
  claim succeeds == every trace in traces { is_recorded(trace, ledger) }

  lacking = traces.filter(trace => not is_recorded(trace, ledger))
  if lacking.is_empty() { return }
  for trace in lacking { Log.line(system.unquoted_line("the journal lacks {trace}")) }
  fail error.other("the journal is behind runs/, so put the newest one back, or see README.md")
}

// Each of the marks is on the disk when this returns.
pub fn mark_submitted(home: Home, runs: [RunId], ledger: Ledger) {
  proved require every run in runs { ledger.has_submitted(run) }

  for run in runs {
    if io.exists(home.submission_mark(run)) { continue }
    io.make_folders(home.job_folder(run.job))  // An old period's may have been cleared away.
    io.save(home.submission_mark(run), "")
  }

  // Whoever made the others may have been stopped before syncing them.
  io.sync_all(runs.map(run => home.job_folder(run.job)))
}

// Lists what runs/ shows. It passes over whatever the daemon couldn't have made, such as lost+found
// or someone's notes.
pub fn find(home: Home, config: Config, ledger: Ledger) -> Set<Trace> {
  var traces = Set<Trace>()
  for report in entries_of(home.runs()) {
    if Name.of(report.name) is none { continue }

    // A real folder may be all that's left of a report, but the daemon makes no links.
    if report.stat.kind is :link and not known.is_report(report.name, config, ledger) { continue }

    for period in entries_of(home.report_folder(report.name)) {
      job = Job { report: report.name, period: Period.read(period.name) else continue }
      for entry in entries_of(home.job_folder(job)) {
        if trace_of(job, entry) is some(trace) { traces.add(trace) }
      }
    }
  }

  traces
}

fn entries_of(folder: Path) -> List<io.Entry> {
  io.list(folder) catch io.Error { reason: :missing | :not_folder, .. } { [] }
}

fn trace_of(job: Job, entry: io.Entry) -> Trace? {
  if entry.name.strip_prefix(submission_prefix) is some(digits) {
    return :submission(RunId { job, number: try parse_run_number(digits) })
  }

  if entry.stat.kind is :file { return none }
  :run(RunId { job, number: try parse_run_number(entry.name) })
}

fn parse_run_number(digits: Str) -> Int? {
  if digits.starts_with("0") { none } else { digits.parse_digits(10) }
}
