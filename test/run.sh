#!/bin/sh
# Tries the built program, $PROGRAM, on real files and pipes. It runs in an empty folder.
set -eu
. "$(dirname "$0")/helpers.sh"

cat > log <<'END'
login alice@acme.com from 81.2.69.142
open /home/alice/notes.txt for bob@acme.com at [2a00:1450:4009:81f::200e]:443
END

umask 000
"$PROGRAM" hide --map map log > hidden
if grep -E 'alice|bob|acme|81\.2\.69\.142|2a00:1450' hidden; then fail "an original was printed"; fi
[ "$(ls -l map | cut -c 1-10)" = "-rw-------" ] || fail "others can read the mapping file"

cat log | "$PROGRAM" hide --map map | cmp - hidden
"$PROGRAM" restore --map map hidden | cmp - log
"$PROGRAM" hide --map new-map log | "$PROGRAM" restore --map new-map | cmp - log

cp map open-map
chmod 644 open-map
code=0
echo eve@globex.com | "$PROGRAM" hide --map open-map > refused || code=$?
[ "$code" = 1 ] && [ ! -s refused ] || fail "a mapping file that others can read was used"
cmp map open-map

if [ -c /dev/full ]; then
  code=0
  "$PROGRAM" hide --map map log > /dev/full || code=$?
  [ "$code" = 3 ] || fail "lost output gave the exit code $code"
fi
