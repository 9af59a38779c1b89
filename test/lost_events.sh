#!/bin/sh
# Queues a draft while the system has stopped reporting changes to the outbox, as it does once more
# are waiting than it will hold. That's 16,384 by default on Linux.
set -e
. "$(dirname "$0")/helpers.sh"

mkdir field
cp "$demo/keeper.json" field
echo "The bridge is open again." > story.txt
touch signal-mobile
start_keeper "$demo/dial"
within 30 grep -q "mobile: has a signal" keeper.log

kill -STOP "$keeper_pid"
queued=yes
(cd field/outbox && touch $(seq 20000)) && "$KEEPER" field draft story.txt > /dev/null || queued=no
kill -CONT "$keeper_pid"
[ "$queued" = yes ] || fail "the draft couldn't be queued"

within 60 shows ledger story.txt
stop_keeper
cmp story.txt newsroom/inbox/story.txt
