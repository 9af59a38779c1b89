#!/bin/sh
# Sends a long video and a full memory card, with a kill in the middle of the video.
set -e
. "$(dirname "$0")/helpers.sh"

mkdir field card
sed 's/500000000/5000000000/' "$demo/keeper.json" > field/keeper.json
head -c 200000000 /dev/urandom > video.mp4
head -c 10000000 /dev/urandom | split -b 10000 -a 3 - card/photo-
touch signal-mobile
"$KEEPER" field draft video.mp4 > /dev/null
"$KEEPER" field photo card/* > /dev/null

has_begun() { [ "$(cat newsroom/partial/* | head -c 1000000 | wc -c)" = 1000000 ]; }

start_keeper "$demo/dial"
within 60 has_begun
kill -KILL "$keeper_pid"
wait "$keeper_pid" || true
start_keeper "$demo/dial"
within 240 shows outbox 'Nothing is waiting'
stop_keeper

mv video.mp4 card
diff -r card newsroom/inbox
