// What's said on the daemon's socket. A client sends one request, and gets one reply. Each is a
// line of JSON, so a message that was cut short can't pass for a whole one.
import json { Json }
import time { Date }
import ./periods { Job, Period }
import ./revisions { Revision }

pub type Request =
  | announce(Announce)
  | withdraw(Withdraw)
  | status(Status)
  | show(Job)
  | rerun(Job)
  | submit(Submit)
  | restate(Restate)
  | keep(Keep)
  | prune(Prune)
  | reload

pub data Announce { feed: Text, date: Date, revision: Revision }
pub data Withdraw { feed: Text, date: Date, wrong: Revision, right: Revision }
pub data Status { report: Text?, since: Date? }
pub data Submit { report: Text, period: Period, run: Int }
pub data Restate { report: Text, period: Period, through: Period? }
pub data Keep { report: Text, period: Period, reason: Text, through: Period? }
pub data Prune { report: Text, before: Date }
pub Request is Json { tag = :member("command") }

// Both hold text for a person to read.
pub type Reply = done(Text) | refused(Text)
pub Reply is Json

// What a request fails with, to get a `refused` reply. It has recorded nothing in the journal.
pub data Refused { reason: Text }
