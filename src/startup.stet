// Takes over the folder: locks it, opens its journal, and compares that with runs/.
import error
import io
import ./config { Config }
import ./home { Home }
import ./journal { Journal }
import ./ledger { Ledger }
import ./traces

// The system releases the lock however this process ends, so it's never left stale. The wait is for
// a daemon that has just been killed, and hasn't finished exiting.
pub fn lock(home: Home) -> io.Lock {
  io.lock(home.lock(), 3s) catch io.Error { reason: :busy, .. } {
    fail error.other("another daemon is using {home.folder.display()}")
  }
}

// Fails, leaving runs/ as it was, if that shows anything which the journal lacks. Otherwise it
// marks the submissions that a crash or an earlier version left unmarked.
pub fn open_journal(home: Home, config: Config) -> Journal {
  claim if succeeds {
    any traces.find(_, _, _) returned found {
      every trace in found {
        match trace {
          :run(run) => (result.ledger.histories.get(run.job)?.runs.size else 0) >= run.number
          :submission(run) => {
            result.ledger.histories.get(run.job) is some(history) and any act in history.acts {
              act.kind is :submitted | :recovered and act.run == run.number
            }
          }
        }
      }
    }
  }

  claim before traces.mark_submitted(_, _, _) { traces.check_recorded never failed }

  journal = replay_journal(home, config)
  traces.check_recorded(traces.find(home, config, journal.ledger), journal.ledger)
  traces.mark_submitted(home, journal.ledger.submitted_runs(), journal.ledger)
  journal
}

// The journal that this returns may be behind runs/.
pub fn replay_journal(home: Home, config: Config) -> Journal {
  // Opening would make an empty journal, which would be in the way of putting the real one back.
  if not io.exists(home.journal()) {
    traces.check_recorded(traces.find(home, config, Ledger.new()), Ledger.new())
  }

  Journal.open(home.journal())
}
