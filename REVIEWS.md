# Reviews

## 2027-01-07, at 1d2f7a8
I read all of the program's code, and tried the built program on:
- **Pruning:** links at each level of runs/, results with pipes, sockets, odd names, 500,000 files or
  3,000 levels, and a retired report. Also 3,101 folders of a 60-day window with amendments, through two
  kills and a SIGTERM. That left the right number of folders, and `status` as it was.
- **Callers:** 600 at once, malformed requests, extreme dates and revisions, a report that calls the
  daemon, and a second daemon once the lock was deleted.
- **Files:** a journal that's cut short, damaged, older or replaced while in use, runs/ moved or deleted
  while in use, links to the reports and the calendar that change, odd holiday files and time zones.
- **Load:** 391 runs with `--jobs 400`, and a 25 MB `status`.

I ran as root, so I didn't try another user at the socket, or a folder that the daemon may not change.

### Bugs, worst first
Each starts in a new folder, with no holidays.

**1. README's steps for an older journal can't restore a submission if the calendar or the reports have
changed since. The period runs again, and `prune` then deletes the result that was sent.**
- Input: risk is `{"rolling": 2}` on cash from 2027-01-06. Announce cash revision 1 for 2027-01-04, 05
  and 06, and let run 1 succeed. Stop the daemon, back up journal/, start it, and
  `submit risk 2027-01-06 1`. Make 2027-01-05 a holiday, and reload. Stop the daemon, and restore the
  backup. `serve` rightly refuses it. Follow "If the journal is behind runs/": move `submitted-1` out,
  keep the loaders off, start the daemon, and submit run 1 again. Step 4 has nothing to repeat. Then
  `prune risk 2027-01-07`.
- Right answer: run 1 is submitted again, nothing runs, and its folder stays. Step 3's only exception is
  a journal that lacks the run, and this one has it. README says that `prune` "never deletes a run that
  was submitted", and may be used after those steps.
- What it did: run 2 started as soon as the daemon did. `submit` exited with 1, saying "the current
  result of risk 2027-01-06 is run 2, not run 1". `prune` said "pruned risk 2027-01-06 run 1", and the
  submitted files were gone. Adding a feed to a daily report after its submission ends the same way:
  `submit` says "it's waiting", and step 4 starts run 2.

**2. A link in runs/ that isn't a report's folder keeps the daemon from starting.**
- Input: liq is daily on cash. Run `echo x > notes.txt; ln -s ../../notes.txt bank/runs/notes.txt`, and
  restart the daemon. A link named `archive` to a folder outside runs/ does the same, and so does a
  broken link that points outside it.
- Right answer: it starts. NOTES.md says "Other names in runs/ are ignored", and only warns of a link
  that's a report's or a period's folder. No report has had these names, and notes.txt isn't a folder.
- What it did: `serve` exited with 1, saying `"bank/runs/notes.txt": access is denied`, with advice to
  edit package.stet. A daemon that's running goes on working, so this only shows at the next restart.

**3. A run that passes its timeout during a long `prune` isn't stopped, and becomes current.**
- Input: liq 2027-01-04 has two runs, and the first left 500,000 empty files. late is daily on fx, with
  `"command": ["sleep", "3"], "timeout": "1s"`. Run `announce fx 2027-01-04 1`, and at once
  `prune liq 2027-01-05`, which takes 5 s.
- Right answer: "failed: it ran past its timeout", as it is without the prune. NOTES.md says that a run
  past its timeout gets SIGTERM, and README only says that other *requests* wait for a prune.
- What it did: `show late 2027-01-04` said "current", and that run 1 succeeded. The command did finish,
  so the harm is small unless the timeout is a deadline.

### For the owner to decide
I saw each of these. README.md or NOTES.md already names the first seven.
1. **`submit` takes a run whose folder has gone.** After `rerun`, `prune` and an older journal, run 1 was
   "current" with no folder, and `submit` exited with 0. It did after runs/ was deleted, too. A
   submission can't be undone. Should it be refused?
2. **`prune` deletes a folder that has a `submitted-RUN` mark beside it,** if the journal lacks that
   submission. After a restore, I moved run 2 and its mark back while the daemon was serving. The new run
   2 failed because its folder "already exists", and after `rerun`, `prune` deleted that folder. Should it
   spare a marked folder, or one that its run didn't make?
3. **An older journal can hide a correction to a submitted period.** The daemon started without a word,
   and the period went from stale back to "submitted".
4. **`prune` deletes a period's only good result** if a `rerun` on the same inputs has failed.
5. **A command that someone else signals, and that then exits with 0, is current** with half a result.
6. **A period whose folder was moved, with a link left in its place,** makes every `prune` that covers it
   exit with 1, even if its old runs had already gone. If the link leads out of runs/, one `submit` of
   that period ends the daemon.
7. **A log pipe that nobody reads** stops the daemon from answering.
8. **Holidays can be dropped without a word.** If holidays.txt ends its lines with CR alone, only the
   first line is read. A second date on a line is taken for the holiday's name. Should those be refused?
9. **If runs/ is a link to a disk that's missing,** a daemon with no submissions starts. Each new run
   fails, and `prune` says "there was nothing to prune". Should it refuse to start?
