# Shared by the scripts that run the built program, $PROGRAM. Each starts in an empty folder.
export KEEPER="$PROGRAM"
demo="$(cd "$(dirname "$0")/../demo" && pwd)"
keeper_pid=
trap '[ -z "$keeper_pid" ] || kill "$keeper_pid" 2> /dev/null' EXIT

fail() {
  echo "$1"
  cat keeper.log
  exit 1
}

# Waits up to $1 seconds for the command after it to succeed.
within() {
  tries=$(($1 * 10))
  shift
  until "$@" > /dev/null 2>&1; do
    tries=$((tries - 1))
    [ "$tries" -gt 0 ] || fail "gave up waiting for: $*"
    sleep 0.1
  done
}

# Succeeds if the output of the keeper's command $1 matches the pattern $2.
shows() {
  "$KEEPER" field "$1" > shown
  grep -Eq -- "$2" shown
}

start_keeper() {
  "$KEEPER" field run --dialer "$1" >> keeper.log &
  keeper_pid=$!
}

stop_keeper() {
  kill "-${1:-TERM}" "$keeper_pid"
  wait "$keeper_pid" || fail "the keeper exited with $?"
  keeper_pid=
}
