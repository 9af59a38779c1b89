#!/bin/sh
# Fetches a long video and a thousand notes, with a kill in the middle of the video.
set -e
. "$(dirname "$0")/helpers.sh"

mkdir field newsroom sent
sed 's/500000000/5000000000/' "$demo/keeper.json" > field/keeper.json
head -c 10000000 /dev/urandom | split -b 10000 -a 3 - sent/note-
"$KEEPER" newsroom reply sent/* > /dev/null
head -c 200000000 /dev/urandom > sent/video.mp4
"$KEEPER" newsroom reply sent/video.mp4 --urgent > /dev/null
sed -i 's/"links"/"reply_budget": 5, "links"/' field/keeper.json
touch signal-mobile
"$KEEPER" field check-in "All well" > /dev/null

has_begun() { [ "$(cat field/partial/* | head -c 1000000 | wc -c)" = 1000000 ]; }
is_all_confirmed() { "$KEEPER" newsroom replies > listed && ! grep -q 'not yet' listed; }

start_keeper "$demo/dial"
within 60 has_begun
kill -KILL "$keeper_pid"
wait "$keeper_pid" || true
start_keeper "$demo/dial"
within 240 is_all_confirmed
stop_keeper

diff -r sent field/inbox
shows inbox 'video.mp4 +200,000,000 +200,000,000 +urgent +2' || fail "the video isn't in the inbox"
