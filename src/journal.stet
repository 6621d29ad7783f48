// Keeps the ledger on disk, as a log of every event. It's also the audit trail, so it's never
// compacted.
import bytes { Bytes }
import error
import server/wal
import ./ledger { Event, Ledger, has_effect }

data Entry { at: Moment, event: Event }
Entry is Bytes { is_saved = true }

pub type Journal { log: wal.BlockingLog, pub readonly ledger: Ledger }

pub fn Journal.open(folder: Path) -> Journal {
  var ledger = Ledger.new()
  log = wal.open_blocking(folder, "events", record => {
    entry = bytes.try_decode<Entry>(record) else return false
    if not ledger.allows(entry.event) { return false }
    ledger.apply(entry.event, entry.at)
    true
  })

  // After a crash, what was replayed isn't known to be durable until the log has been copied.
  if not log.is_ok() {
    fail error.other("the disk has no room to recover the journal")
  }

  Journal { log, ledger }
}

// Saves the event, and only then applies it. After a failure it isn't known whether a restart would
// replay the event, so the daemon has to stop.
pub fn Journal.commit(edit self, take event: Event) {
  claim before Ledger.apply(_, _, _) { wal.BlockingLog.append returned _ }
  claim if succeeds {
    any wal.BlockingLog.append(_, saved) returned _ {
      any at: Moment { bytes.spells(saved, Entry { at, event: old event }) }
    }
  }

  claim if succeeds { has_effect(old event, old @ledger, @ledger) }
  claim if fails { identical(@ledger, old @ledger) }

  // This keeps a bug from writing an event that the next start would refuse to replay.
  if not @ledger.allows(event) { panic("the scheduler only commits what the ledger allows") }

  entry = Entry { at: Clock.now(), event }
  @log.append(bytes.encode(entry))
  @ledger.apply(entry.event, entry.at)
}
