#!/bin/sh
# Tests the built program with real sockets, processes and signals.
set -eu
. "$(dirname "$0")/helpers.sh"

# It has ended, and its parent hasn't yet noticed.
has_exited() { grep -q '^State:.Z' "/proc/$1/status"; }

mkdir bank
echo '2026-12-25 Christmas' > bank/holidays.txt
cat > bank/reports.json <<'END'
{"reports": [{"name": "daily", "cadence": "daily", "feeds": ["cash"],
              "first_date": "2026-12-01", "command": ["./report", "two words"]}]}
END

# The file `mode` says how the report behaves.
cat > bank/report <<'END'
#!/bin/sh
case $(cat mode) in
  quick) echo "$PERIODS_REPORT $PERIODS_PERIOD $1 $(tail -n 1 "$PERIODS_INPUTS")" > "$PERIODS_OUTPUT/total" ;;
  broken) echo unbalanced >&2; exit 3 ;;
  killed) kill -KILL $$ ;;
  slow) trap 'exit 0' TERM; echo $PPID > "$PERIODS_OUTPUT/watcher"; sleep 60 & echo $! > "$PERIODS_OUTPUT/pid"; wait ;;
  stubborn) trap '' TERM; sleep 60 & echo $! > "$PERIODS_OUTPUT/pid"; wait ;;
  teed) exec bash -c 'exec > >(sleep 0.2; tee "$PERIODS_OUTPUT/total"); echo balanced' ;;
  untidy) setsid sleep 60 & ;;
esac
END
chmod +x bank/report
runs=bank/runs/daily
start_daemon

echo "Loaders that announce the same figures at once cause one run"
echo quick > bank/mode
seq 20 | xargs -P 20 -I N "$PROGRAM" bank announce cash 2026-12-01 1 > replies
expect_equal "$(grep -c recorded replies)" 1
wait_for was_logged 'daily 2026-12-01 run 1 succeeded'
expect_equal "$(cat $runs/2026-12-01/1/output/total)" 'daily 2026-12-01 two words cash,2026-12-01,1'
expect_equal "$(ls $runs/2026-12-01)" 1

echo "A failed run keeps what it printed"
echo broken > bank/mode
periods announce cash 2026-12-02 1
wait_for was_logged 'daily 2026-12-02 run 1 failed: it exited with 3'
expect_equal "$(cat $runs/2026-12-02/1/log)" unbalanced

echo "A run that the system kills has failed"
echo killed > bank/mode
periods announce cash 2026-12-09 1
wait_for was_logged 'daily 2026-12-09 run 1 failed: it was killed by signal 9'

echo "A run that leaves a process behind isn't finished"
echo untidy > bank/mode
periods announce cash 2026-12-03 1
wait_for was_logged 'daily 2026-12-03 run 1 failed: it left a process running'

echo "But one whose output goes through tee is, once tee has written it"
echo teed > bank/mode
periods announce cash 2026-12-14 1
wait_for grep -qE 'daily 2026-12-14 run 1 (succeeded|failed)' daemon.log
expect_equal "$(tail -n 1 daemon.log)" 'daily 2026-12-14 run 1 succeeded'
expect_equal "$(cat $runs/2026-12-14/1/output/total)" balanced

echo "A killed daemon takes its runs with it, and the next one repeats them"
echo slow > bank/mode
periods announce cash 2026-12-04 1
wait_for test -s $runs/2026-12-04/1/output/pid
kill -KILL "$daemon"
wait_for is_gone "$(cat $runs/2026-12-04/1/output/pid)"
start_daemon
wait_for test -s $runs/2026-12-04/2/output/pid

echo "A run that exits with 0 because the daemon is stopping isn't a result"
stop_daemon
is_gone "$(cat $runs/2026-12-04/2/output/pid)"
echo quick > bank/mode
start_daemon
wait_for was_logged 'daily 2026-12-04 run 3 succeeded'

echo "Nor is one that's signaled along with the daemon, while a reload is pending"
echo slow > bank/mode
periods announce cash 2026-12-10 1
wait_for test -s $runs/2026-12-10/1/output/pid
kill -STOP "$daemon"
kill -TERM "$daemon"
kill -HUP "$daemon"
watcher=$(cat $runs/2026-12-10/1/output/watcher)
kill -TERM "$(cat $runs/2026-12-10/1/output/pid)"
wait_for has_exited "$watcher"
kill -CONT "$daemon"
wait "$daemon"
echo quick > bank/mode
start_daemon
expect_equal "$(periods show daily 2026-12-10 | grep -c '^run 1, .* was interrupted$')" 1
wait_for was_logged 'daily 2026-12-10 run 2 succeeded'

echo "A correction stops the run that it supersedes"
echo slow > bank/mode
periods announce cash 2026-12-07 1
wait_for test -s $runs/2026-12-07/1/output/pid
echo quick > bank/mode
periods announce cash 2026-12-07 2
wait_for was_logged 'daily 2026-12-07 run 2 succeeded'
was_logged 'daily 2026-12-07 run 1 was discarded'
is_gone "$(cat $runs/2026-12-07/1/output/pid)"

echo "And kills it if it ignores SIGTERM"
echo stubborn > bank/mode
periods announce cash 2026-12-08 1
wait_for test -s $runs/2026-12-08/1/output/pid
echo quick > bank/mode
periods announce cash 2026-12-08 2
wait_for was_logged 'daily 2026-12-08 run 2 succeeded'
is_gone "$(cat $runs/2026-12-08/1/output/pid)"

echo "A submitted result is left alone by a correction"
cp -a bank/journal older-journal
periods submit daily 2026-12-01 1
periods show daily 2026-12-01 | grep -q "was submitted at .* by user $(id -u)$"
cp -a $runs/2026-12-01 submitted
periods announce cash 2026-12-01 2
periods status | grep -qx 'daily 2026-12-01: submitted, but stale'
diff -r submitted $runs/2026-12-01

echo "A daemon that has lost its journal doesn't start, and changes nothing"
stop_daemon
mv bank/journal journal
cp -a bank/runs runs-before
lacking='the journal lacks the submission of daily 2026-12-01 run 1'
expect_refusal "$lacking" serve
grep -qx "$lacking" refusal  # It has a line to itself.
diff -r runs-before bank/runs
mv journal bank/journal
start_daemon
periods status | grep -qx 'daily 2026-12-01: submitted, but stale'

echo "An older journal gets its submission back from recover"
stop_daemon
rm -r bank/journal
mv older-journal bank/journal
expect_refusal "$lacking" serve
periods recover
start_daemon
periods announce cash 2026-12-01 2
periods status | grep -qx 'daily 2026-12-01: submitted, but stale'
diff -r runs-before bank/runs

echo "A result that's put into runs/ while the daemon is going isn't overwritten"
cp -a submitted/1 $runs/2026-12-14/2
periods announce cash 2026-12-14 2
wait_for was_logged "daily 2026-12-14 run 2 failed: its folder couldn't be made"
diff -r submitted/1 $runs/2026-12-14/2

echo "SIGHUP reloads a daemon that was started by nohup, before it answers the next request"
stop_daemon
: > daemon.log
nohup "$PROGRAM" bank serve > /dev/null 2>> daemon.log &
daemon=$!
wait_for was_logged listening
echo '2026-12-11 Founding Day' >> bank/holidays.txt
kill -HUP "$daemon"
expect_equal "$(periods announce cash 2026-12-11 1 2>&1)" "periods: 2026-12-11 isn't a business day"

echo "The reports and the calendar can be links to files that the team keeps elsewhere"
mkdir team
for file in reports.json holidays.txt; do
  mv bank/$file team/
  ln -s ../team/$file bank/
done
echo '2026-12-15 Closing Day' >> team/holidays.txt
periods reload
expect_equal "$(periods announce cash 2026-12-15 1 2>&1)" "periods: 2026-12-15 isn't a business day"
