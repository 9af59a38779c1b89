#!/bin/sh
# Fetches a warning with nothing to send, on the second dial to ask.
set -e
. "$(dirname "$0")/helpers.sh"

mkdir field newsroom
settings='"reply_budget": 6, "ask_every": "15s"'
sed "s/0\.10/1/; s/\"1m\"/\"10s\"/; s/\"links\"/$settings, &/" "$demo/keeper.json" \
  > field/keeper.json
touch signal-mobile signal-satellite
start_keeper "$demo/dial"

within 30 grep -q 'mobile: hung up' keeper.log
echo "Stay off the bridge." > warning.txt
"$KEEPER" newsroom reply warning.txt --urgent > /dev/null
within 60 cmp warning.txt field/inbox/warning.txt
stop_keeper

[ "$(grep -c 'mobile: dialing to ask for replies$' keeper.log)" = 2 ] || fail "it didn't ask twice"
shows ledger 'Spent on replies +0.10' || fail "the two calls didn't cost a unit each"
