#!/bin/sh
# Checks, with real pipes and signals, that a dialer with a backlog gets to put the line down.
set -e
. "$(dirname "$0")/helpers.sh"

# It stops reading in mid-photograph. At SIGTERM the script exits at once, and its modem takes a
# second to put the line down.
cat > dial <<'END'
#!/bin/sh
[ "$1" = call ] || exit 0
(trap 'sleep 1; touch down; exit' TERM; sleep 100 & wait) &
echo $! > modem
echo CONNECT
dd bs=65536 count=200 status=none | "$KEEPER" newsroom desk
touch busy
sleep 100
END
chmod +x dial
head -c 20000000 /dev/urandom > a.jpg

start_busy_call() {
  rm -rf field newsroom busy down
  mkdir field
  cat > field/keeper.json <<'END'
{
  "budget": 15, "check_in_reserve": 15, "check_in_every": "6h", "cheap_price_per_mb": 0,
  "links": [{"name": "satellite", "dial_delay": "0s", "unit": "15s", "unit_price": 2,
             "bytes_per_second": 30000}]
}
END
  "$KEEPER" field photo a.jpg > /dev/null
  "$KEEPER" field check-in "All well" --within 0s > /dev/null
  start_keeper ./dial
  within 20 test -e busy
}

start_busy_call
within 20 shows ledger 'satellite +[0-9]+s +1 +2.00 .* hung up'
test -e down || fail "the end of the unit left the line up"
stop_keeper

start_busy_call
stop_keeper
test -e down || fail "SIGTERM left the line up"

start_busy_call
kill -STOP "$(cat modem)"
stop_keeper
test -e down || fail "a suspended modem was left up"

start_busy_call
rm -r field/outbox
if wait "$keeper_pid"; then fail "the keeper didn't miss its outbox"; fi
keeper_pid=
test -e down || fail "a failure left the line up"

start_busy_call
kill -KILL "$keeper_pid"
keeper_pid=
within 5 test -e down
