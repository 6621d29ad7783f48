#!/bin/sh
# Submits a period whose folder is read-only, with the built program and the system's own modes.
set -eu
. "$(dirname "$0")/helpers.sh"

# Root has to give up its right to override file modes.
mkdir -p -m 555 locked
if [ -w locked ]; then
  rights=-dac_override,-dac_read_search
  without_rights="setpriv --bounding-set $rights --inh-caps $rights"
  if $without_rights test ! -w locked; then exec $without_rights "$0"; fi
  echo "this user can't give up overriding file modes" > "$SKIP_FILE"
  exit 0
fi

mkdir bank
: > bank/holidays.txt
cat > bank/reports.json <<'END'
{"reports": [{"name": "liq", "cadence": "daily", "feeds": ["cash"],
              "first_date": "2027-01-04", "command": ["true"]}]}
END

day=bank/runs/liq/2027-01-04
start_daemon
periods announce cash 2027-01-04 1
wait_for was_logged 'liq 2027-01-04 run 1 succeeded'

echo "It's refused, and the daemon goes on"
chmod -R a-w $day
expect_refusal $day submit liq 2027-01-04 1
periods announce cash 2027-01-05 1
wait_for was_logged 'liq 2027-01-05 run 1 succeeded'
stop_daemon
start_daemon
expect_equal "$(periods show liq 2027-01-04 | head -n 1)" 'liq 2027-01-04: current'

echo "Once it has been submitted, the folder can be read-only again"
chmod -R u+w $day
periods submit liq 2027-01-04 1
chmod -R a-w $day
periods submit liq 2027-01-04 1
stop_daemon
start_daemon
expect_equal "$(ls -A $day | paste -sd ' ')" '1 submitted-1'
chmod -R u+w $day
