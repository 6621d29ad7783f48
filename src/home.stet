// Where everything is in the daemon's folder.
import ./ledger { RunId }
import ./periods { Job }

pub type Home { pub readonly folder: Path }

pub fn Home.new(folder: Path) -> Home { Home { folder } }

pub fn Home.reports_file(self) -> Path { "{@folder}/reports.json" }
pub fn Home.holidays_file(self) -> Path { "{@folder}/holidays.txt" }
pub fn Home.journal(self) -> Path { "{@folder}/journal" }
pub fn Home.lock(self) -> Path { "{@folder}/lock" }
pub fn Home.socket(self) -> Path { "{@folder}/socket" }
pub fn Home.runs(self) -> Path { "{@folder}/runs" }
pub fn Home.report_folder(self, report: Str) -> Path { "{@runs()}/{report}" }

pub fn Home.job_folder(self, job: Job) -> Path {
  period = "{job.period}"
  "{@report_folder(job.report)}/{period}"
}

pub const output_name = "output"

pub fn Home.run_folder(self, run: RunId) -> Path { "{@job_folder(run.job)}/{run.number}" }
pub fn Home.output_folder(self, run: RunId) -> Path { "{@run_folder(run)}/{output_name}" }

// Where a run's folder is, within runs/.
pub fn run_path(run: RunId) -> Text { "{run.job.report}/{run.job.period}/{run.number}" }

pub const submission_prefix = "submitted-"

pub fn Home.submission_mark(self, run: RunId) -> Path {
  name = "{submission_prefix}{run.number}"
  "{@job_folder(run.job)}/{name}"
}
