// The submit command, which checks a run's files, records its submission and marks that in runs/.
import io
import ./home { Home }
import ./journal { Journal }
import ./ledger { RunId }
import ./protocol { Refused }
import ./scheduler { Scheduler, is_current_run }
import ./traces

// Returns what to tell the client. If the disk fails before the mark is made, the daemon stops, and
// the next one makes it.
pub fn submit(home: Home, edit scheduler: Scheduler, run: RunId, user: Int?) -> Text {
  spec before = old scheduler.journal.ledger
  spec was_current = is_current_run(run, old scheduler.config, before)

  // What's acknowledged as submitted is the run that was named, and that was current at the time.
  claim if succeeds {
    scheduler.journal.ledger.has_submitted(run) and (before.has_submitted(run) or was_current)
  }

  claim if succeeds {
    any traces.mark_submitted(_, marked, _) returned _ { marked.has(run) }
  }

  // Whatever becomes submitted has just been seen to have a result to send.
  claim if scheduler.journal.ledger.has_submitted(run) and not before.has_submitted(run) {
    any io.stat(path) returned some(found) {
      path.display() == home.output_folder(run).display() and found.kind is :folder
    }
  }

  // A current run is only refused for its files.
  claim if was_current and (fails Refused(_)) { check_files failed }

  // A refusal records nothing, and marks nothing.
  claim if fails Refused(_) {
    identical(scheduler.journal.ledger, before)
      and Journal.commit never called
      and traces.mark_submitted never called
  }

  is_new = scheduler.check_submission(run) is :new
  if is_new {
    check_files(home, run)
    scheduler.submit(run, user)
  }

  traces.mark_submitted(home, [run], scheduler.journal.ledger)
  if is_new { "submitted {run}\n" } else { "{run} was already submitted\n" }
}

// Refuses a new submission for the state of runs/.
fn check_files(home: Home, run: RunId) {
  var problems = List<Text>()
  if is_forbidden_to_mark(home, run) {
    problems.push("the daemon may not write to {home.job_folder(run.job).display()}")
  }

  if output_problem(home, run) is some(problem) { problems.push(problem) }
  if problems.is_empty() { return }
  fail Refused { reason: "{run} can't be submitted: {problems.join(", and ")}" }
}

fn output_problem(home: Home, run: RunId) -> Text? {
  output = home.output_folder(run)
  found = io.stat(output) catch e { return e.unquoted() }
  if found?.kind is some(:folder) { return none }
  "{output.display()} is gone, so `rerun` the period"
}

// Finds out by beginning to save the mark. A disk that's full or failing doesn't count.
fn is_forbidden_to_mark(home: Home, run: RunId) -> Bool {
  {
    _ = io.list_names(home.job_folder(run.job))  // A folder has to be readable to be synced.
    io.save_with(home.submission_mark(run), _ => fail CancelSave {}) catch CancelSave(_) {}
  } catch e {
    return e.reason is :denied | :read_only
  }

  false
}

// Failing with this ends a save once its temporary file has been made, and leaves nothing behind.
data CancelSave {}
