#!/bin/sh
# Runs large logs and large lists through `keep` entries.
set -eu
. "$(dirname "$0")/helpers.sh"

awk 'BEGIN {
  for (i = 0; i < 100000; i++) {
    printf "getty@tty%d.service: user%d opened /home/user%d, as tty%d\n", i % 50000, i % 9, i % 9, i % 9
  }
}' > log

# Each unit has an entry, and each of the other entries covers only part of one.
awk 'BEGIN { for (i = 0; i < 50000; i++) printf "keep getty@tty%d.service\nkeep getty@tty%d\n", i, i }' > long

"$PROGRAM" suggest --map map --names long log > suggested 2> /dev/null
[ "$(grep -c '^user user' suggested)" -eq 9 ] || fail "suggest missed a name"
[ "$(wc -l < suggested)" -eq 9 ] || fail "suggest learned from what's kept"

cat suggested >> long
"$PROGRAM" hide --map map --names long log > hidden 2> /dev/null
[ "$(grep -c '^getty@tty[0-9]*\.service: ' hidden)" -eq 100000 ] || fail "a unit wasn't kept"
if grep -q 'user[0-9]' hidden; then fail "a name was printed"; fi
if grep -q getty map; then fail "a kept name was saved"; fi
"$PROGRAM" restore --map map hidden | cmp - log

# Each stand-in that's kept gets one warning, among all the entries that get none.
{ cat long; awk '$1 == "user" { print "keep " $3 "@vendor.com" }' map; } > clashing
"$PROGRAM" hide --map map --names clashing log 2> warnings | cmp - hidden
[ "$(grep -c ' line 1000[01][0-9] of the list ' warnings)" -eq 9 ] || fail "a warning is missing"
[ "$(wc -l < warnings)" -eq 9 ] || fail "a harmless entry got a warning"
