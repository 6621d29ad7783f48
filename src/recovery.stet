// The recover command, which mends an older journal while the daemon is stopped.
import ./config { Config }
import ./home { Home }
import ./journal { Journal }
import ./ledger { RunId, has_effect }
import ./scheduler
import ./startup
import ./traces

// Gives an older journal the submissions that are marked in runs/, where it can, and prints those.
// Then it fails if the journal still lacks anything.
pub fn recover(home: Home) {
  // Only a run that's marked as submitted becomes so.
  claim before restore_submission(_, _, run) {
    any traces.find(_, _, _) returned seen { seen.has(:submission(run)) }
  }

  claim never uses Journal.commit except [restore_submission]
  claim never uses programs

  config = Config.load(home)
  _lock = startup.lock(home)  // A daemon that was serving would run those periods again first.
  var journal = startup.replay_journal(home, config)
  found = traces.find(home, config, journal.ledger)
  for trace in found {
    :submission(run) = trace else continue
    if restore_submission(edit journal, config, run) { Console.print("recovered {trace}") }
  }

  traces.check_recorded(found, journal.ledger)
  Console.print("the journal has all that runs/ shows")
}

// Records a submission that the journal has lost, however stale it now is. Returns false if it
// isn't lost, or can't be recovered.
fn restore_submission(edit journal: Journal, config: Config, run: RunId) -> Bool {
  spec before = old journal.ledger
  claim if succeeds {
    result
      == (before.histories.get(run.job) is some(history)
        and history.runs.size == run.number
        and history.last().outcome is some(:succeeded)
        and history.last_run_counts())
  }

  // The job then has no more runs, whatever the reports and the calendar say, and prune spares it.
  claim if succeeds and result {
    journal.ledger.has_submitted(run)
      and journal.ledger.is_closed(run.job)
      and has_effect(:recovered(run.job), before, journal.ledger)
  } else {
    identical(journal.ledger, before)
  }

  is_last = journal.ledger.histories.get(run.job)?.runs.size == run.number
  if not (is_last and journal.ledger.allows(:recovered(run.job))) { return false }
  scheduler.record(edit journal, config, :recovered(run.job))
  true
}
