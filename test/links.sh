#!/bin/sh
# Starts the built program with links in runs/, since only there do package.stet's limits apply.
set -eu
. "$(dirname "$0")/helpers.sh"

mkdir bank archive
: > bank/holidays.txt
: > notes.txt
cat > bank/reports.json <<'END'
{"reports": [{"name": "liq", "cadence": "daily", "feeds": ["cash"],
              "first_date": "2027-01-04", "command": ["true"]}]}
END

start_daemon
periods announce cash 2027-01-04 1
wait_for was_logged 'run 1 succeeded'
stop_daemon

echo "Stray links are ignored, and left as they were"
ln -s ../../notes.txt bank/runs/notes.txt
ln -s ../../archive bank/runs/archive
ln -s ../../nowhere bank/runs/broken
ln -s liq bank/runs/latest
cp -a bank/runs expected
start_daemon
expect_equal "$(periods show liq 2027-01-04 | head -n 1)" 'liq 2027-01-04: current'
stop_daemon
diff -r --no-dereference expected bank/runs

echo "A link in place of a report's folder isn't"
mv bank/runs/liq liq
ln -s ../../liq bank/runs/liq
expect_refusal 'runs/liq' serve
rm bank/runs/liq
mv liq bank/runs/liq

echo "Nor is the real folder of a report that nothing else knows of"
sed -i s/liq/other/ bank/reports.json
rm -r bank/journal
expect_refusal 'the journal lacks liq 2027-01-04 run 1' serve
