// Deletes the folders of old runs. The journal keeps their records, and isn't told.
import io
import ./home { Home, run_path }
import ./ledger { RunId }
import ./periods { Job }
import ./protocol { Refused }

// Returns what to tell the client. It goes on past a folder that can't be deleted, and then fails
// with a reason that has a line for each folder, including those that were deleted.
pub fn delete_folders(home: Home, runs: [RunId]) -> Text {
  var reply = "", problems = "", jobs = Set<Job>()
  for run in runs {
    was_there = delete_folder(home, run) catch e {
      problems += "couldn't delete {run}: {e.unquoted()}\n"
      continue
    }

    if was_there { reply += "pruned {run}\n" }

    // Even if it had gone, whoever deleted it may have been stopped before syncing that.
    jobs.add(run.job)
  }

  sync_folders(home, jobs) catch e { problems += "couldn't sync the deletions: {e.unquoted()}\n" }
  if not problems.is_empty() { fail Refused { reason: reply + problems } }
  if reply.is_empty() { "there was nothing to prune\n" } else { reply }
}

// Returns false if the run has no folder. An io.Folder follows no link on the way there, which
// could lead to another period's runs.
fn delete_folder(home: Home, run: RunId) -> Bool {
  claim before io.Folder.remove_tree(_, removed, _) { removed == run_path(run) }

  runs = io.Folder.open_to_edit(home.runs()) catch io.Error { reason: :missing, .. } {
    return false
  }

  path = run_path(run)
  if runs.stat(path)?.kind is not some(:folder) { return false }
  runs.remove_tree(path, durable: false)
  true
}

fn sync_folders(home: Home, jobs: Set<Job>) {
  io.sync_all(jobs.map(job => home.job_folder(job)).filter(folder => io.exists(folder)))
}
