#!/bin/sh
# A pretend dialer. A link has a signal while there's a file named signal-LINK in the working folder,
# and its calls lead to a desk in ./newsroom. KEEPER is the path of the built program.
set -e
verb=$1
link=$2

test -e "signal-$link"
if [ "$verb" = probe ]; then exit 0; fi

if [ "$link" = satellite ]; then sleep 3; else sleep 1; fi
echo CONNECT
exec "$KEEPER" newsroom desk
