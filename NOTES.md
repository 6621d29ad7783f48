# Notes

## Open questions
- **Should a correction to a submitted period produce an amendment?** The spec says both that
  corrections schedule reruns and that a submitted report is never overwritten. A report's command
  may write outside the folder that it's given, so the safer reading is taken: a submitted period
  never runs again, and `status` keeps listing what has changed since it was submitted.
- **What are a day's "pieces"?** They're taken to be its feeds, since a loader announces only a feed,
  a date and a revision. A loader that gets one feed in several files announces it after the last.

## Rules that must always hold
1. No report starts until every feed that it needs has arrived for every business day of its period.
2. Every result records the exact input revisions that it used, and that record never changes.
3. A run whose input changed midway is never marked current.
4. A report that's marked as submitted is never overwritten.
5. A correction reruns the unsubmitted reports whose periods include the corrected date, and no
   others. Hearing a revision twice, or hearing an older one late, reruns nothing.
6. Whatever the daemon has acknowledged survives a crash or a power cut.
7. `status` shows exactly what each unfinished report lacks.
