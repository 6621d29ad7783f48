// Which reports and jobs the daemon knows of. One that no longer exists is known if it has runs.
import ./config { Config }
import ./ledger { Ledger }
import ./periods { Job }
import ./protocol { Refused }

pub fn is_report(name: Str, config: Config, ledger: Ledger) -> Bool {
  config.reports.has(name) or ledger.has_runs_of(name)
}

// Refuses a report that isn't known.
pub fn check_report(name: Str, config: Config, ledger: Ledger) {
  if not is_report(name, config, ledger) { fail no_such_report(name) }
}

// Refuses a job that isn't known.
pub fn check_job(job: Job, config: Config, ledger: Ledger) {
  if ledger.histories.has(job) or not config.needs(job).is_empty() { return }
  if not config.reports.has(job.report) { fail no_such_report(job.report) }
  fail Refused { reason: "{job.report} has no period {job.period}" }
}

fn no_such_report(name: Str) -> Refused { Refused { reason: "there's no report named {name}" } }
