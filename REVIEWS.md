# Reviews
Every finding below is closed. The first review's bugs 1 and 2 and its gap 1, and the second's bug and its
gap 6, have been mended. A new `submit` of a period whose folder links out of runs/ is now refused too. The
owner settled the rest as the program behaves.

## 2027-01-07, at 1d2f7a8
I read all of the program's code, and tried the built program on:
- **Pruning:** links at each level of runs/, results with pipes, sockets, odd names, 500,000 files or
  3,000 levels, and a retired report. Also 3,101 folders of a 60-day window with amendments, through two
  kills and a SIGTERM. That left the right number of folders, and `status` as it was.
- **Callers:** 600 at once, malformed requests, extreme dates and revisions, a report that calls the
  daemon, and a second daemon once the lock was deleted.
- **Files:** a journal that's cut short, damaged, older or replaced while in use, runs/ moved or deleted
  while in use, links to the reports and the calendar that change, odd holiday files and time zones.
- **Load:** 391 runs with `--jobs 400`, and a 25 MB `status`.

I ran as root, so I didn't try another user at the socket, or a folder that the daemon may not change.

### Bugs, worst first
Each starts in a new folder, with no holidays.

**1. README's steps for an older journal can't restore a submission if the calendar or the reports have
changed since. The period runs again, and `prune` then deletes the result that was sent.**
- Input: risk is `{"rolling": 2}` on cash from 2027-01-06. Announce cash revision 1 for 2027-01-04, 05
  and 06, and let run 1 succeed. Stop the daemon, back up journal/, start it, and
  `submit risk 2027-01-06 1`. Make 2027-01-05 a holiday, and reload. Stop the daemon, and restore the
  backup. `serve` rightly refuses it. Follow "If the journal is behind runs/": move `submitted-1` out,
  keep the loaders off, start the daemon, and submit run 1 again. Step 4 has nothing to repeat. Then
  `prune risk 2027-01-07`.
- Right answer: run 1 is submitted again, nothing runs, and its folder stays. Step 3's only exception is
  a journal that lacks the run, and this one has it. README says that `prune` "never deletes a run that
  was submitted", and may be used after those steps.
- What it did: run 2 started as soon as the daemon did. `submit` exited with 1, saying "the current
  result of risk 2027-01-06 is run 2, not run 1". `prune` said "pruned risk 2027-01-06 run 1", and the
  submitted files were gone. Adding a feed to a daily report after its submission ends the same way:
  `submit` says "it's waiting", and step 4 starts run 2.

**2. A link in runs/ that isn't a report's folder keeps the daemon from starting.**
- Input: liq is daily on cash. Run `echo x > notes.txt; ln -s ../../notes.txt bank/runs/notes.txt`, and
  restart the daemon. A link named `archive` to a folder outside runs/ does the same, and so does a
  broken link that points outside it.
- Right answer: it starts. NOTES.md says "Other names in runs/ are ignored", and only warns of a link
  that's a report's or a period's folder. No report has had these names, and notes.txt isn't a folder.
- What it did: `serve` exited with 1, saying `"bank/runs/notes.txt": access is denied`, with advice to
  edit package.stet. A daemon that's running goes on working, so this only shows at the next restart.

**3. A run that passes its timeout during a long `prune` isn't stopped, and becomes current.**
- Input: liq 2027-01-04 has two runs, and the first left 500,000 empty files. late is daily on fx, with
  `"command": ["sleep", "3"], "timeout": "1s"`. Run `announce fx 2027-01-04 1`, and at once
  `prune liq 2027-01-05`, which takes 5 s.
- Right answer: "failed: it ran past its timeout", as it is without the prune. NOTES.md says that a run
  past its timeout gets SIGTERM, and README only says that other *requests* wait for a prune.
- What it did: `show late 2027-01-04` said "current", and that run 1 succeeded. The command did finish,
  so the harm is small unless the timeout is a deadline.

### For the owner to decide
I saw each of these. README.md or NOTES.md already names the first seven.
1. **`submit` takes a run whose folder has gone.** After `rerun`, `prune` and an older journal, run 1 was
   "current" with no folder, and `submit` exited with 0. It did after runs/ was deleted, too. A
   submission can't be undone. Should it be refused?
2. **`prune` deletes a folder that has a `submitted-RUN` mark beside it,** if the journal lacks that
   submission. After a restore, I moved run 2 and its mark back while the daemon was serving. The new run
   2 failed because its folder "already exists", and after `rerun`, `prune` deleted that folder. Should it
   spare a marked folder, or one that its run didn't make?
3. **An older journal can hide a correction to a submitted period.** The daemon started without a word,
   and the period went from stale back to "submitted".
4. **`prune` deletes a period's only good result** if a `rerun` on the same inputs has failed.
5. **A command that someone else signals, and that then exits with 0, is current** with half a result.
6. **A period whose folder was moved, with a link left in its place,** makes every `prune` that covers it
   exit with 1, even if its old runs had already gone. If the link leads out of runs/, one `submit` of
   that period ends the daemon.
7. **A log pipe that nobody reads** stops the daemon from answering.
8. **Holidays can be dropped without a word.** If holidays.txt ends its lines with CR alone, only the
   first line is read. A second date on a line is taken for the holiday's name. Should those be refused?
9. **If runs/ is a link to a disk that's missing,** a daemon with no submissions starts. Each new run
   fails, and `prune` says "there was nothing to prune". Should it refuse to start?

## 2027-01-07, at b7e263f
The code is the same as above. I read all of it, and tried the release build where that review didn't:
- **Commands:** ones that are missing, stop themselves, signal their group, delete their folder or leave
  helpers, timeouts while the socket is busy, and the daemon's own file deleted while it serves.
- **Restarts while busy:** two loaders and three people correcting, withdrawing, submitting, restating,
  keeping and pruning at once, through 74 kills and SIGTERMs. After 3,303 runs and 1,142 submissions, no
  submitted result had changed, and `show`, `status` and each result agreed with what the loaders had sent.
- **Permissions and limits:** read-only folders, a journal that can't grow, a full or closed log, and
  `--jobs 400` with 1,024 descriptors. I was root without its right to override file modes, so another
  user at the socket is still untried.
- **Text:** odd and long names for FOLDER and for reports, mistakes in reports.json, and odd revisions.
- **Size:** the same history loaded in three orders, and a `keep` of 1,000 long windows that were retired.

### Bug
**1. Loading a long window's history takes minutes in place of seconds, once a later date has arrived.**
- Input: in a new folder with no holidays, risk is `{"rolling": 250}` on 20 feeds from 2023-03-03, with
  the command `true`. That's the size of window that README measures. Over the socket, announce revision 1
  of each feed for each weekday from 2022-03-21 to 2026-12-31, which is 24,980 announcements. Do so
  (a) date by date, (b) the same, after first announcing one feed for 2027-01-06, and (c) feed by feed.
- Right answer: about the same time for each, since they record the same history and start the same 1,000
  runs. (b) is any backfill while the daily loaders are already on, and (c) is one loader for each feed.
- What it did: (a) took 19 s, (b) 430 s and (c) 490 s, run side by side. The daemon used 12 s, 417 s and
  478 s of processor time. All 1,000 runs succeeded each time. For a quicker case, begin the report at
  2026-01-01 and the figures at 2025-01-16. Run alone, (a) then took 3 s, and (c) 102 s.

### For the owner to decide
I saw each of these. None breaks a written rule for certain.
1. **A first announcement for the wrong day can't be taken back.** On 2027-01-07,
   `announce cash 2027-01-08 1` ran tomorrow's report, which became current. The real revision 1 is then
   ignored, with exit code 0. `withdraw cash 2027-01-08 1 0` made a result current from a revision 0 that
   never existed, and barred the real one. Should there be a way to say that nothing has arrived?
2. **Corrections that were ignored behind a mistyped revision are forgotten.** I announced 1, 20270107, 2
   and 3, each with exit code 0, and withdrew 20270107 for 2. The result from 2 was current, and `submit`
   took it. Neither `show`, the withdrawal's reply nor the log mentioned 3. Should `withdraw` warn, or
   README say to have the loader repeat them?
3. **`keep` covers a correction that its caller hasn't seen.** `status` said that cash went from revision 2
   to 4. Then 5 arrived, and `keep` kept that, so the period left `status`. Its reply does say 5. Should
   `keep` name what was looked at, as `submit` does?
4. **A restart while busy can leave no daemon.** With the command
   `sh -c "trap 'sleep 4; exit 1' TERM; sleep 60 & wait"` running, I sent SIGTERM and ran `serve` at once.
   It exited with 1 after 3 s, saying "another daemon is using", and the old one ended a second later.
   With `sleep 2` it started. Should it wait out the five seconds that a run is given?
5. **A helper that fails after its command has exited with 0 goes unnoticed.** The command
   `(sleep 1; echo half > $PERIODS_OUTPUT/r; exit 1) &` was waited for, and its run succeeded.
6. **One read-only period's folder stops every report.** After `chmod -R a-w` of it, `submit` got no answer,
   the daemon exited with 1, and it wouldn't start again. NOTES.md says so. Should `submit` be refused?
7. **`prune` can't delete a run whose command made its output/ read-only,** unless the daemon is root. It
   deleted that run's inputs.csv and log, left the result, and exited with 1.
8. **A decision doesn't show the revision of a feed that was added after the submission.** I kept a period
   at fx revision 1, and announced 2. It was rightly stale again, but `show` gave the same line for the
   decision and for what's stale now, "fx 2027-01-07 is now needed too", so nothing says what changed.
9. **A run's log has mode 0600 even with a umask of 002,** which gave inputs.csv 0664. So a colleague who
   sees "it exited with 1" can't read why.
10. **If a run's `stet-exec` process is killed along with the daemon, the command's helpers go on.** After a
    restart, run 1's was still writing to its folder while run 2 ran. Killing the daemon alone stopped it.
11. **`keep --through` on a retired report can be very large.** For the 1,000 windows above, all submitted and
    none corrected, it printed 200 MB, and left a 172 MB journal and a daemon of about 1 GB. None of them
    had been in `status`.
