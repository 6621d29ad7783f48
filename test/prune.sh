#!/bin/sh
# Prunes with the built program, whose command leaves links and odd names in its results.
set -eu
. "$(dirname "$0")/helpers.sh"

mkdir bank outside other-disk
ln -s ../other-disk bank/runs
echo kept > outside/figures
: > bank/holidays.txt
cat > bank/reports.json <<'END'
{"reports": [{"name": "daily", "cadence": "daily", "feeds": ["cash"],
              "first_date": "2026-12-01", "command": ["./report"]}]}
END

cat > bank/report <<'END'
#!/bin/sh
set -e
ln -s "$PWD/../outside" "$PERIODS_OUTPUT/outside"
cd "$PERIODS_OUTPUT"
ln -s ../../1 first
ln -s nowhere broken
mkdir -p a/b/.c
echo total > "a/b/.c/$(printf 'not\nUTF-8 \377')"
END
chmod +x bank/report
day=bank/runs/daily/2026-12-01
start_daemon

periods announce cash 2026-12-01 1
wait_for was_logged 'run 1 succeeded'
periods submit daily 2026-12-01 1
periods restate daily 2026-12-01
wait_for was_logged 'run 2 succeeded'
periods announce cash 2026-12-01 2
wait_for was_logged 'run 3 succeeded'
echo kept > "$day/notes.txt"

echo "Only the run that's neither submitted nor last goes, and nothing that its links lead to"
cp -a "$day" expected
rm -r expected/2
expect_equal "$(periods prune daily 2026-12-02)" "pruned daily 2026-12-01 run 2"
diff -r --no-dereference expected "$day"
expect_equal "$(cat outside/figures)" kept
