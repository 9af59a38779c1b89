#!/bin/sh
# Follows the demo in README.md.
set -e
. "$(dirname "$0")/helpers.sh"

mkdir field newsroom
cp "$demo/keeper.json" field
echo "The bridge is open again." > story.txt
head -c 300000 /dev/urandom > bridge.jpg
echo "Who says so?" > query.txt && "$KEEPER" newsroom reply query.txt
touch signal-satellite
start_keeper "$demo/dial"

"$KEEPER" field photo bridge.jpg
sleep 5
shows ledger 'No calls have been answered' || fail "a routine photograph dialed the satellite"

"$KEEPER" field draft story.txt --within 2m
within 60 shows outbox 'Nothing is waiting'
within 10 cmp query.txt field/inbox/query.txt
stop_keeper
cmp story.txt newsroom/inbox/story.txt
cmp bridge.jpg newsroom/inbox/bridge.jpg
shows ledger 'satellite +story.txt +draft +26 +met' || fail "the story isn't in the ledger"
shows ledger 'Spent on drafts and photos +1.50' || fail "the call didn't cost its minimum"

if "$KEEPER" field run --dialer ./missing > /dev/null 2> err; then fail "it ran with no dialer"; fi
grep -q "the dialer can't be run" err
