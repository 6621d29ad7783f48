#!/bin/sh
# Restates a report with the built program, whose command compares its result with the submitted one.
set -eu
. "$(dirname "$0")/helpers.sh"

mkdir bank
: > bank/holidays.txt
cat > bank/reports.json <<'END'
{"reports": [{"name": "daily", "cadence": "daily", "feeds": ["cash"],
              "first_date": "2026-12-01", "command": ["./report"]}]}
END

cat > bank/report <<'END'
#!/bin/sh
tail -n 1 "$PERIODS_INPUTS" > "$PERIODS_OUTPUT/total"
echo "${PERIODS_AMENDS-nothing}" > "$PERIODS_OUTPUT/amends"
if [ -d "${PERIODS_AMENDS-}" ]; then cp "$PERIODS_AMENDS/total" "$PERIODS_OUTPUT/before"; fi
END
chmod +x bank/report
day=$(pwd -P)/bank/runs/daily/2026-12-01
export PERIODS_AMENDS=inherited
start_daemon

echo "An ordinary run has no PERIODS_AMENDS, even if the daemon has"
periods announce cash 2026-12-01 1
wait_for was_logged 'run 1 succeeded'
expect_equal "$(cat "$day/1/output/amends")" nothing

echo "An amendment's run can read the submitted result, which is left as it was"
periods submit daily 2026-12-01 1
cp -a "$day/1" submitted
periods announce cash 2026-12-01 2
periods restate daily 2026-12-01
wait_for was_logged 'run 2 succeeded'
expect_equal "$(cat "$day/2/output/amends")" "$day/1/output"
expect_equal "$(cat "$day/2/output/before")" cash,2026-12-01,1
periods submit daily 2026-12-01 2
diff -r submitted "$day/1"

echo "A period can be restated after its submitted result has been archived"
mv "$day/2" archived
periods restate daily 2026-12-01
wait_for was_logged 'run 3 succeeded'
expect_equal "$(cat "$day/3/output/amends")" "$day/2/output"
