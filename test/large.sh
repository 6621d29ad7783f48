#!/bin/sh
# Loads two years of four feeds from eight loaders at once, out of order, and then corrects a day.
set -eu
. "$(dirname "$0")/helpers.sh"

mkdir bank
: > bank/holidays.txt
cat > bank/reports.json <<'END'
{"reports": [
  {"name": "daily", "cadence": "daily", "feeds": ["a", "b", "c", "d"],
   "first_date": "2025-01-01", "command": ["true"]},
  {"name": "monthly", "cadence": "monthly", "feeds": ["a", "b", "c", "d"],
   "first_date": "2025-01-01", "command": ["true"]},
  {"name": "yearly", "cadence": {"rolling": 250}, "feeds": ["a", "b"],
   "first_date": "2025-01-01", "command": ["true"]}
]}
END

# The weekdays of 2024 and 2025, of which 2025 has 261.
seq 0 730 | sed 's/.*/2024-01-01 + & days/' | date -u -f - '+%u %F' | sed -n 's/^[1-5] //p' > days

has_succeeded() { [ "$(grep -c succeeded daemon.log)" -ge "$1" ]; }

start_daemon --jobs 4
for feed in a b c d; do sort -r days | sed "s/.*/$feed & 1/"; done \
  | xargs -P 8 -L 1 "$PROGRAM" bank announce > /dev/null
wait_for has_succeeded $((261 + 12 + 261))
expect_equal "$(grep -c started daemon.log)" $((261 + 12 + 261))

kill -KILL "$daemon"
start_daemon --jobs 4
periods status > status
expect_equal "$(grep -c '^[a-z]* 2025' status)" 0

# It's in one day, one month and the windows that end on 2025-01-02 and the next 249 weekdays.
periods announce a 2025-01-02 2 > reply
expect_equal "$(grep -c stale reply)" $((1 + 1 + 250))
wait_for has_succeeded $((1 + 1 + 250))
expect_equal "$(grep -c started daemon.log)" $((1 + 1 + 250))
expect_equal "$(periods show yearly 2025-06-02 | grep -c used)" $((2 * 2 * 250))

# The command of a long window is told all 500 of the inputs that the journal records.
recorded=$(periods show yearly 2025-06-02 | sed -n '/^run 2/,$ s/  used \(.*\) \(.*\) revision /\1,\2,/p')
expect_equal "$(tail -n +2 bank/runs/yearly/2025-06-02/2/inputs.csv)" "$recorded"

# Withdrawing that correction reruns the same periods, apart from one that has been submitted.
periods submit monthly 2025-01 2
periods withdraw a 2025-01-02 2 1 > reply
expect_equal "$(grep -c stale reply)" $((1 + 1 + 250))
wait_for has_succeeded $((2 * (1 + 1 + 250) - 1))
expect_equal "$(grep -c started daemon.log)" $((2 * (1 + 1 + 250) - 1))

# A year's windows are submitted, and an older journal gets them all back.
cp -a bank/journal older-journal
for day in $(grep ^2025 days); do
  # The window that ends on 2025-01-01, and the ten latest, don't have the corrected day.
  periods submit yearly "$day" 3 > /dev/null 2>&1 || periods submit yearly "$day" 1 > /dev/null
done
stop_daemon
rm -r bank/journal
mv older-journal bank/journal
periods recover > reply
expect_equal "$(grep -c '^recovered the submission of yearly' reply)" 261
start_daemon --jobs 4

# One request restates or keeps all of them that a correction makes stale.
periods announce b 2025-01-02 2 > reply
expect_equal "$(grep -c 'yearly.*restate or keep it' reply)" 250
periods restate yearly 2025-01-01 --through 2025-12-31 > reply
expect_equal "$(grep -c '^restating' reply)" 250
periods keep yearly 2025-01-01 Immaterial --through 2025-12-31 > reply
expect_equal "$(grep -c '^  b 2025-01-02 went from revision 1 to 2$' reply)" 250
kill -KILL "$daemon"
start_daemon --jobs 4
expect_equal "$(periods status yearly | grep -c '^yearly 2025')" 0
periods announce b 2025-01-02 3 > reply
expect_equal "$(grep -c 'yearly.*restate or keep it' reply)" 250

# Without its journal, the daemon names every period, however many there are.
kill -KILL "$daemon"
mv bank/journal journal
expect_refusal 'the journal is behind runs/' serve
expect_equal "$(grep -c '^the journal lacks [a-z]* 2025[-0-9]* run 1$' refusal)" $((261 + 12 + 261))
mv journal bank/journal
start_daemon

# One request prunes the two runs before each corrected window's submission, oldest first.
periods prune yearly 2026-01-01 > reply
expect_equal "$(grep -c '^pruned yearly 2025[-0-9]* run [12]$' reply)" $((2 * 250))
sort -c reply
expect_equal "$(ls -d bank/runs/yearly/*/[123] | wc -l)" 261

# A status of over a megabyte arrives whole. There are 26,089 weekdays from 1926 to 2025.
cat > bank/reports.json <<'END'
{"reports": [{"name": "old", "cadence": "daily", "feeds": ["z"],
              "first_date": "1926-01-01", "command": ["true"]}]}
END
periods reload
periods status > status
expect_equal "$(grep -cE '^  lacks z: (19|20[01]|202[0-5])' status)" 26089
