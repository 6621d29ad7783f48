# Shared by the scripts beside it. They start in an empty folder, with the built program in $PROGRAM.

periods() { "$PROGRAM" bank "$@"; }

# wait_for TEST...: waits up to thirty seconds for the test to pass.
wait_for() {
  for _ in $(seq 300); do
    if "$@"; then return; fi
    sleep 0.1
  done
  echo "still not true: $*"
  cat daemon.log
  exit 1
}

expect_equal() {
  [ "$1" = "$2" ] || { printf 'expected:\n%s\nbut got:\n%s\n' "$2" "$1"; exit 1; }
}

start_daemon() {
  : > daemon.log
  "$PROGRAM" bank serve "$@" 2>> daemon.log &
  daemon=$!
  trap 'kill $daemon 2> /dev/null || true' EXIT
  wait_for was_logged listening
}

stop_daemon() {
  kill -TERM "$daemon"
  wait "$daemon"
}

# expect_refusal TEXT COMMAND...: the command has to exit with 1, and say this among other things.
expect_refusal() {
  text=$1
  shift
  code=0
  timeout 30 "$PROGRAM" bank "$@" 2> refusal || code=$?
  expect_equal "$code" 1
  grep -qF -- "$text" refusal || expect_equal "$(cat refusal)" "$text"
}

was_logged() { grep -qF -- "$1" daemon.log; }

is_gone() { ! kill -0 "$1" 2> /dev/null; }
