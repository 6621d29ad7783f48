# Notes

## Open questions
None.

## Rules that must always hold
1. No report starts until every feed that it needs has arrived for every business day of its period.
2. Every result records the exact input revisions that it used, and that record never changes.
3. A run whose input changed midway is never marked current.
4. A report that's marked as submitted is never overwritten.
5. A correction reruns the unsubmitted reports whose periods include the corrected date, and no
   others. Hearing a revision twice, or hearing an older one late, reruns nothing.
6. Whatever the daemon has acknowledged survives a crash or a power cut.
7. `status` shows exactly what each unfinished report lacks.
8. A correction to figures that have arrived before is never turned away because of the calendar or
   the reports.
9. While runs/ is intact, a submitted period never runs again, whichever journal the daemon is given.
   A crash or a power cut alone never makes the daemon refuse its journal for being behind runs/.
10. A result that used a withdrawn revision is never current again, even after a restart.

## Other rules
- A day's pieces are its feeds. A loader that gets one feed in several files announces it after the
  last.
- The first announcement of a feed for a date is refused if no report uses that feed, if the date
  isn't a business day, or if it's after tomorrow in the daemon's time zone. Later ones aren't.
- Only `withdraw` lowers a revision. The withdrawn one is refused for that feed and date for good, even
  once a higher one has arrived. Repeating a withdrawal changes nothing, whatever has happened since.
- A withdrawal doesn't save a run that was going when its input changed. But if a period's last run had
  already ended, and used RIGHT, the period is current, failed or submitted again without another run.
  The reply doesn't list a run that used the revision which is now the latest.
- A report's first period is the day or the month of its `first_date`. That month, or a rolling
  window, may need days before that date. A month with no business days has no period.
- `status` lists a period once its day has come (for a month, its first business day), or once any
  feed has arrived for that day or a later one. Starting a report never depends on the clock.
- Ready periods start in the order of their last days, and then of their reports' names. A period has
  one run at a time.
- A run that's superseded, past its timeout or still going when the daemon stops gets SIGTERM, and
  SIGKILL five seconds later. A superseded or interrupted run is repeated by itself. One that was
  asked to stop never counts, even if a second reload makes its inputs the right ones again.
- Once the daemon has been sent SIGTERM or SIGINT, a run whose end it hadn't yet seen is interrupted,
  however its command exits.
- A run whose folder can't be made, or whose result can't be synced to the disk, has failed.
- A failed run is only repeated by `rerun`, or when its inputs change.
- A run lasts until every process that its command started has ended. If one is still going five
  seconds after the command's exit, it's killed and the run has failed.
- Only a period's last run can be current, so an earlier result stops counting as soon as `rerun` is
  asked for.
- Mark a result as submitted before sending it, since `submit` refuses one that has gone stale. A
  submission can't be undone, and restating a submitted period is separate work.
- Changing the calendar, or a report's feeds or window, makes stale every result whose period now
  needs other inputs, however old it is. Changing its command reruns nothing.
- A period that no longer exists leaves `status`, and `show` still lists its runs. But one that was
  submitted is listed, after the others, if any figures that it used have been corrected. Likewise,
  a loader's reply only lists such a period's run as stale if it was submitted.
- A reload that finds a mistake changes nothing. SIGHUP reloads under nohup too, and before any
  request that's sent after it.
- If the journal can't be written, or a submission can't be marked in runs/, the daemon exits with 1,
  and doesn't acknowledge that request.
- Each start marks any submission that runs/ doesn't show, and makes its period's folder again if
  that has been cleared away. The daemon doesn't start if it can't do that, or can't list runs/, as
  when a report's or a period's folder is a link that leads out of it.
- The journal and runs/ are compared by each run's report, period and number, and not by what its
  folder holds. Other names in runs/ are ignored, and so is a run that only the journal has.
- The daemon doesn't start if the journal holds an event that it can't read or that breaks a rule, or
  if the disk has no room to recover the journal after a crash. An incomplete last event is dropped
  and logged, since that's what a crash leaves.
