#!/bin/sh
# Runs a large log through the built program and back.
set -eu
. "$(dirname "$0")/helpers.sh"

crowded_log > log

# Two runs share a new mapping file, and meet the names in opposite orders.
sort -r log > reordered
"$PROGRAM" hide --map map reordered > other &
other_run=$!
cat log | "$PROGRAM" hide --map map > hidden
wait "$other_run"

sort hidden > sorted
sort other | cmp - sorted
"$PROGRAM" restore --map map hidden | cmp - log

if grep -qE 'user[0-9]|corp[0-9]|2001:db8:' hidden; then fail "an original was printed"; fi

# Each field has as many different stand-ins as it had different originals.
for field in 1 4 5 6; do
  [ "$(cut -d ' ' -f "$field" hidden | sort -u | wc -l)" = "$(cut -d ' ' -f "$field" log | sort -u | wc -l)" ]
done
