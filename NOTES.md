# Notes

## Rules that must always hold
1. In whatever order its figures arrive, a period runs once every feed that it needs has come for every one
   of its business days, and not before.
2. Every result records the exact input revisions that it used, and that record never changes.
3. A run whose input changed midway is never marked current. Nor, even after a restart, is one that used a
   withdrawn revision.
4. No submitted run's files or record ever change, and a submitted period only runs again after someone has
   asked to restate it. While runs/ is intact, that holds whichever journal the daemon is given. Following
   README.md's steps for an older journal, and then pruning, never loses a submitted result.
5. A correction reruns the reports that are unsubmitted or being restated, and whose periods include the
   corrected date, and no others. Hearing a revision twice, or an older one late, reruns nothing.
6. A correction to figures that have arrived before is never turned away because of the calendar or the
   reports.
7. Whatever the daemon has acknowledged survives a crash or a power cut. Neither of those alone makes it
   refuse its journal for being behind runs/.
8. `status` shows exactly what each unfinished report lacks.
9. A refused `submit` records nothing and leaves no mark, and the daemon goes on serving.
10. A decision to keep never hides a later correction.
11. An amendment is only submitted from a run that began after it was opened, and that used the latest
    revisions.
12. A request with `--through` takes effect for all of its periods or none, even in a crash.
13. Pruning changes where no period stands, and starts no run. It touches nothing of another report, or of a
    period that ends on or after its DATE.

## Other rules

### Announcing and withdrawing
- A day's pieces are its feeds. A loader that gets one feed in several files announces it after the last.
- The first announcement of a feed for a date is refused if no report uses that feed, if the date isn't a
  business day, or if it's after tomorrow in the daemon's time zone.
- Repeating a withdrawal changes nothing, whatever has happened since.
- If a period's last run had already ended, and used a withdrawal's RIGHT, the period is current, failed or
  submitted again without another run.
- A loader's reply doesn't list a run that used the revision which is now the latest, unless that takes its
  period from "submitted, and kept" back into `status`.
- For a period that's being restated, a loader's reply lists only the amendment's own last run. `status`
  shows the submitted run too.
- Loading history in any order takes no more than three times as long as date by date.

### Periods and reloading
- A month with no business days has no period.
- `status` lists a period once its day has come (for a month, its first business day), or once any feed has
  arrived for that day or a later one. Starting a report never depends on the clock.
- Changing the calendar, or a report's feeds or window, makes stale every result whose period now needs
  other inputs, however old it is. Changing its command reruns nothing.
- A period that no longer exists leaves `status`, and `show` still lists its runs. But it's listed, after
  the others, while it's being restated, or if its last submission used figures that have been corrected
  and it isn't kept. A loader's reply only lists such a period's run if it was submitted, and has no
  amendment open.
- A reload that finds a mistake changes nothing. SIGHUP reloads under nohup too, and before any request
  that's sent after it.

### Runs
- Periods that end on the same day start in the order of their reports' names. A period has one run at a time.
- A run that's superseded, past its timeout or still going when the daemon stops gets SIGTERM, and SIGKILL
  five seconds later. A superseded or interrupted run is repeated by itself. One that was asked to stop never
  counts, even if a second reload makes its inputs the right ones again.
- Once the daemon has been sent SIGTERM or SIGINT, a run whose end it hadn't yet seen is interrupted, however
  its command exits.
- A run lasts until every process that its command started has ended. If one is still going five seconds
  after the command's exit, it's killed and the run has failed. Only the command's own exit code counts.
- A run whose folder can't be made, or whose result can't be synced to the disk, has failed.
- A failed run is only repeated by `rerun`, or when its inputs change.
- A result stops being current as soon as `rerun` is asked for.

### Submitting, restating and keeping
- A run whose output/ is gone is still current. `submit` also refuses it if output/ is a file, if the daemon
  can't look at it, as when a link on the way leads out of runs/, or if it may not read the period's folder.
- `restate` is refused for a period that no longer exists, even if its amendment is open.
- Only a period's latest decision to keep counts, and only until it's restated. If its inputs change and then
  change back, it's kept again.
- `keep` covers every difference that there is when it arrives, even one that its caller hasn't seen. It
  records a decision whenever it closes an amendment, even if nothing is stale.
- A REASON is refused if it's blank or has any kind of line break, even one at its end. `show` replaces its
  other control characters.
- A run that `keep` stops is recorded as discarded. If the period is restated before that run has ended, it's
  "restating, running", and its own run starts afterwards.
- With `--through`, PERIOD and LAST needn't be periods that exist, and the report may be a retired one that
  has runs. A range of dates has no monthly periods in it, and a range of months has no others.
- `keep --through` acts on a submitted period that no longer exists, even if none of its figures has been
  corrected, since `show` calls it "submitted, but stale".

### Pruning
- A period's last run is the last to have started, even if it's still going, has failed or has no folder.
- `prune` leaves alone a file or a link that's in place of a run's folder, and doesn't mention the submitted
  runs that it leaves.
- It follows no link that's in place of a report's or a period's folder, and names those runs as ones that it
  couldn't delete. Nor does it change a mode, so it can't delete a result that's read-only.
- No timeout is enforced while it's deleting. A run that passes its timeout and ends meanwhile counts as if it
  had been in time.
- If it can't sync its deletions to the disk, it says so and exits with 1.

### The journal and runs/
- If the journal can't be written, or a submission that it holds can't be marked in runs/, the daemon exits
  with 1, and doesn't acknowledge that request.
- Each start marks any submission that runs/ doesn't show, and makes its period's folder again if that has
  been cleared away. The daemon doesn't serve while a recorded submission can't be marked, as when the mark
  was removed and its folder made read-only.
- The daemon doesn't start if it can't list runs/, as when a report's or a period's folder is a link that
  leads out of it.
- Nor does it start if the journal holds an event that it can't read or that breaks a rule, or if the disk has
  no room to recover the journal after a crash. An incomplete last event is dropped and logged, since that's
  what a crash leaves.
- The journal and runs/ are compared by each run's report, period and number, and not by what its folder
  holds. Other names in runs/ are ignored, and so is a run that only the journal has.
- A link directly in runs/ is ignored, wherever it leads, unless it has the name of a report that's in force
  or has runs in the journal. A real folder is compared even if no such report is known.
- `recover` trusts the marks in runs/, and keeps what it has restored even if it then exits with 1. It doesn't
  restore a run whose amendment the journal has as closed by `keep`. `show` says when a submission was
  recovered, and that who made it, and when, is unknown.
