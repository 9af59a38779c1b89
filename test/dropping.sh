#!/bin/sh
# Sends a photograph on calls that lose their way to the desk in mid-chunk, while its last response
# still gets back.
set -e
. "$(dirname "$0")/helpers.sh"

mkdir field
cp "$demo/keeper.json" field
cat > dial <<'END'
#!/bin/sh
[ "$2" = satellite ] || exit 1
[ "$1" = call ] || exit 0
echo CONNECT
dd bs=1 count=15000 2> /dev/null | "$KEEPER" newsroom desk
END
chmod +x dial

head -c 40000 /dev/urandom > a.jpg
"$KEEPER" field photo a.jpg --within 1m > /dev/null
start_keeper ./dial
within 60 shows ledger ' a.jpg '
stop_keeper

cmp a.jpg newsroom/inbox/a.jpg
shows ledger 'Spent on drafts and photos +4.50' || fail "it didn't take three calls"
