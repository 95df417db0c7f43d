#!/bin/sh
# Runs large logs and large lists through `hide --names` and `suggest`.
set -eu
. "$(dirname "$0")/helpers.sh"

# Each name stands alone long before an email address shows what it is, batches later.
awk 'BEGIN {
  for (i = 0; i < 150000; i++) {
    printf "sshd: Accepted key for user%d on db.corp%d.com, as CORP\\user%d\n", i % 50000, i % 5000, i % 7
  }
  for (i = 0; i < 50000; i++) printf "to=<user%d@corp%d.com>\n", i, i % 5000
}' > log

"$PROGRAM" suggest --map map log > list 2> /dev/null
[ ! -e map ] || fail "suggest made a mapping file"
[ "$(wc -l < list)" -eq 55000 ] || fail "suggest missed a name"
cat log | "$PROGRAM" suggest --map map 2> /dev/null | cmp - list
"$PROGRAM" suggest --map map < log 2> /dev/null | cmp - list

"$PROGRAM" hide --map map --names list log > hidden
if grep -qE 'user[0-9]|corp[0-9]|db\.' hidden; then fail "a listed name was printed"; fi
"$PROGRAM" restore --map map hidden | cmp - log
[ -z "$("$PROGRAM" suggest --map map --names list log)" ] || fail "a listed name was suggested"

# The extra entries begin as the log's words do, but replace nothing.
head -n 10 list > short
awk 'BEGIN { for (i = 0; i < 50000; i++) printf "user key for %d\ndomain corp%d.org\n", i, i }' |
  cat short - > long

milliseconds() {
  start=$(date +%s%N)
  "$PROGRAM" hide --map map --names "$1" log > "$1.out"
  echo $((($(date +%s%N) - start) / 1000000))
}

short=$(milliseconds short)
long=$(milliseconds long)
cmp short.out long.out
[ "$long" -le $((short * 2 + 2000)) ] || fail "a long list took $long ms, and a short one $short ms"
