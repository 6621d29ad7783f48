import system { FakeDisk }
import ./periods { Job }
import ./revisions { Input, Source }
import ./samples { date }

with Fs, Disk, FileInfo, FileControl = FakeDisk.new()

const job = Job { report: "liquidity", period: :day(date("2027-01-04")) }
const input = Input { source: Source { feed: "cash", date: date("2027-01-04") }, revision: 1 }

fn can_open() -> Bool {
  _ = Journal.open("journal") catch _ { return false }
  true
}

test "a journal that holds a forbidden or unreadable event is refused, and not skipped over" {
  var journal = Journal.open("journal")
  journal.commit(:announced(input))
  journal.commit(:started(job, [input]))
  journal.commit(:ended(job, :succeeded))
  journal.commit(:rerun_requested(job))

  at = Moment.epoch()
  (record, is_sound) = each(
    (bytes.encode(Entry { at, event: :started(job, [input]) }), true),
    (bytes.encode(Entry { at, event: :submitted(job, none) }), false),
    (copy "not an event".bytes, false),
  )
  journal.log.append(record)
  _ = take journal
  expect can_open() == is_sound
}
