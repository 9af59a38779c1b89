#!/bin/sh
# Checks, with real processes and signals, that nothing keeps a paid call open.
set -e
. "$(dirname "$0")/helpers.sh"

mkdir field
cat > field/keeper.json <<'END'
{
  "budget": 100, "check_in_reserve": 10, "check_in_every": "6h", "cheap_price_per_mb": 0,
  "hang_up_time": "6s",
  "links": [{"name": "satellite", "dial_delay": "0s", "unit": "10s", "unit_price": 1,
             "bytes_per_second": 1000}]
}
END

# The line is up for as long as the modem holds its lock. It ignores SIGTERM, and so outlives the
# script that started it.
cat > dial <<'END'
#!/bin/sh
[ "$1" = call ] || exit 0
(trap '' TERM; exec flock modem sleep 100) &
echo CONNECT
"$KEEPER" newsroom desk
END
chmod +x dial

is_down() { flock -n modem true; }
is_up() { ! is_down; }

deliver() {
  echo "$1" > "$1"
  "$KEEPER" field draft "$1" --within 0s > /dev/null
  within 20 shows ledger " $1 "
  within 5 is_up
}

# It hangs up by itself within the unit, even though its output is a full pipe that nobody reads.
mkfifo unread
exec 3<> unread
head -c 65536 /dev/zero >&3
: > keeper.log
"$KEEPER" field run --dialer ./dial > unread &
keeper_pid=$!
deliver idle
within 20 shows ledger 'satellite +[0-9]s +1 +1.00 .* hung up'
is_down || fail "the ledger closed a call that's still up"
stop_keeper

start_keeper ./dial
deliver suspended
stop_keeper TSTP
is_down || fail "Ctrl-Z left the line up"

start_keeper ./dial
deliver killed
kill -KILL "$keeper_pid"
keeper_pid=
within 15 is_down
start_keeper ./dial
within 20 shows ledger 'cut off'
stop_keeper
shows ledger 'Spent on drafts and photos +3.00' || fail "three calls didn't cost three units"
