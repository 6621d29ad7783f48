#!/bin/sh
# Tries each way for a command to leave a process behind, with one that finishes and one that
# doesn't. A result is current just if all of its processes finished, and none outlives its run.
set -eu
. "$(dirname "$0")/helpers.sh"

mkdir bank
: > bank/holidays.txt

cat > bank/helper <<'END'
#!/bin/sh
trap '' TERM
echo $$ > "$PERIODS_OUTPUT/pid"
cat > /dev/null
sleep "$1"
echo done > "$PERIODS_OUTPUT/total"
END

# A report's name says how it starts its helper, and how many seconds that then takes.
cat > bank/report <<'END'
#!/bin/bash
seconds=${PERIODS_REPORT#*-}
case ${PERIODS_REPORT%-*} in
  background) ./helper "$seconds" & ;;
  orphan) (./helper "$seconds" &) ;;
  session) setsid ./helper "$seconds" > /dev/null 2>&1 & ;;
  reader) exec > >(./helper "$seconds") ;;
esac
END
chmod +x bank/helper bank/report

names=$(for way in background orphan session reader; do echo $way-0 $way-1 $way-60; done)
reports=$(for name in $names; do
  printf '{"name": "%s", "cadence": "daily", "feeds": ["cash"], ' "$name"
  echo '"first_date": "2026-12-01", "command": ["./report"]}'
done | paste -sd ,)
echo "{\"reports\": [$reports]}" > bank/reports.json

start_daemon --jobs 12
periods announce cash 2026-12-01 1

standing() { periods show "$1" 2026-12-01 | head -n 1; }
has_ended() { grep -qE "^$1 2026-12-01 run 1 (succeeded|failed)" daemon.log; }

for name in $names; do
  wait_for has_ended "$name"
  output=bank/runs/$name/2026-12-01/1/output
  case $name in
    *-60) expect_equal "$(standing "$name")" "$name 2026-12-01: failed" ;;
    *)
      expect_equal "$(standing "$name")" "$name 2026-12-01: current"
      expect_equal "$(cat "$output/total")" done
      ;;
  esac
  is_gone "$(cat "$output/pid")"
done
