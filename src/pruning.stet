// Deletes the folders of old runs. The journal keeps their records, and isn't told.
import io
import time { Date }
import ./config { Config }
import ./home { Home, run_path }
import ./journal { Journal }
import ./known
import ./ledger { Ledger, RunId }
import ./periods { Job }
import ./protocol { Refused }
import ./scheduler { Scheduler }

// Returns what to tell the client.
pub fn prune(home: Home, scheduler: Scheduler, report: Str, date: Date) -> Text {
  // No other report or later period loses a folder.
  claim before delete_folder(_, run) {
    run.job.report == report and run.job.period.last_day() < date
  }

  // Nor does a run that's going, that its period is judged by, or that was ever submitted.
  claim before delete_folder(_, run) {
    scheduler.journal.ledger.histories.get(run.job) is some(history)
      and history.runs.get(run.number - 1)?.outcome is not none
      and history.result_number() != run.number
      and every act in history.acts { act.run != run.number }
  }

  // It records nothing, and starts nothing.
  claim never uses Journal.commit
  claim never uses programs

  delete_folders(home, prunable_runs(report, date, scheduler.config, scheduler.journal.ledger))
}

// Lists a report's obsolete runs for the periods that end before a date, in order.
fn prunable_runs(report: Str, date: Date, config: Config, ledger: Ledger) -> List<RunId> {
  claim fails == not (config.reports.has(report) or ledger.has_runs_of(report))
  claim if succeeds {
    every run: RunId { result.has(run) == is_prunable(run, report, date, ledger) }
  }

  known.check_report(report, config, ledger)
  var runs = List<RunId>()
  for job, _ in ledger.histories {
    invariant every run: RunId {
      runs.has(run) == (is_prunable(run, report, date, ledger) and not _rest.has(run.job))
    }

    if job.report == report and job.period.last_day() < date { runs += ledger.obsolete_runs(job) }
  }

  runs.sorted_by(run => (run.job.period.last_day(), run.number))
}

spec fn is_prunable(run: RunId, report: Str, date: Date, ledger: Ledger) -> Bool {
  run.job.report == report
    and run.job.period.last_day() < date
    and 1 <= run.number < (ledger.histories.get(run.job)?.runs.size else 0)
    and not ledger.has_submitted(run)
}

// Goes on past a folder that can't be deleted, and then fails
// with a reason that has a line for each folder, including those that were deleted.
fn delete_folders(home: Home, runs: [RunId]) -> Text {
  var reply = "", problems = "", jobs = Set<Job>()
  for run in runs {
    was_there = delete_folder(home, run) catch e {
      problems += "couldn't delete {run}: {e.unquoted()}\n"
      continue
    }

    if was_there { reply += "pruned {run}\n" }

    // Even if it had gone, whoever deleted it may have been stopped before syncing that.
    jobs.add(run.job)
  }

  sync_folders(home, jobs) catch e { problems += "couldn't sync the deletions: {e.unquoted()}\n" }
  if not problems.is_empty() { fail Refused { reason: reply + problems } }
  if reply.is_empty() { "there was nothing to prune\n" } else { reply }
}

// Returns false if the run has no folder. An io.Folder follows no link on the way there, which
// could lead to another period's runs.
fn delete_folder(home: Home, run: RunId) -> Bool {
  claim before io.Folder.remove_tree(_, removed, _) { removed == run_path(run) }

  runs = io.Folder.open_to_edit(home.runs()) catch io.Error { reason: :missing, .. } {
    return false
  }

  path = run_path(run)
  if runs.stat(path)?.kind is not some(:folder) { return false }
  runs.remove_tree(path, durable: false)
  true
}

fn sync_folders(home: Home, jobs: Set<Job>) {
  io.sync_all(jobs.map(job => home.job_folder(job)).filter(folder => io.exists(folder)))
}
