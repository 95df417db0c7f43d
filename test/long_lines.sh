#!/bin/sh
# The time that a line takes grows only with its length, whatever it repeats.
set -eu
. "$(dirname "$0")/helpers.sh"

cat > pieces <<'END'
a
A
1
张
.
:
@
+
=
-
_
'
"
 
~
/
\
%
$
/home/
C:\Users\
home/
<
AzureAD\xc3
END

# For each pair of pieces, the same bytes are given as one line, and as many short ones.
mkdir long short
awk '{ piece[NR] = $0 } END {
  for (i = 1; i <= NR; i++) for (j = i; j <= NR; j++) {
    unit = piece[i] piece[j]
    run = ""
    while (length(run) < 200) run = run unit
    for (n = 0; n < 400; n++) { printf "%s", run > ("long/" i); print run > ("short/" i) }
    print "" > ("long/" i)
  }
}' pieces

milliseconds() {
  start=$(date +%s%N)
  timeout 60 "$PROGRAM" hide --map map "$1" > hidden
  timeout 60 "$PROGRAM" restore --map map hidden > restored
  echo $((($(date +%s%N) - start) / 1000000))
}

for i in $(ls long); do
  short=$(milliseconds "short/$i")
  long=$(milliseconds "long/$i")
  if [ "$long" -gt $((short * 5 + 2000)) ]; then
    fail "long lines with $(sed -n "${i}p" pieces) took $long ms, and short ones $short ms"
  fi
done

# The lines below are so long that a search which took more than linear time would never finish.
standin() {
  timeout 60 "$PROGRAM" "$@"
}

crowded_log | standin hide --map crowded-map > /dev/null

expect_round_trip() {
  standin hide --map crowded-map line | standin restore --map crowded-map | cmp - line
}

# With no list, a search might go back over the line from each byte.
for unit in 'a.' '1.' '1:' 'a@' '@a.' '"a ' 'a+=' '/home/' '%25' '~a' '~1' '.a.a@' 'a' '<a=' '<a/' '.home/a' \
  '\0' '\01' 'a1.' '2027-01-06.' 'nas:/home/a ' '/u/home/A'; do
  repeat "$unit" 500000 > line
  expect_round_trip
done

# It might do so from each byte of a long escape.
for start in '%' '\033['; do
  { printf '%s' "$start"; repeat 25 2000000; echo m; } > line
  expect_round_trip
done

# It might do so from each listed name.
printf 'user a\nuser _a\nuser 张\nuser -\ndomain 例\ndomain a.com\nuser a a b\n' > list
for unit in 'a.' 'a.com.' '_a.' 'a ' '张' '例' '-' '-.' 'a\' '\x61 ' '%a' 'a@a.com a '; do
  { repeat "$unit" 200000; echo .a.com; } > line
  standin suggest --map list-map line > /dev/null 2>&1
  standin hide --map list-map --names list line > hidden
  standin restore --map list-map hidden > restored
  sed 's/\\x61/a/g' line | cmp - restored
done

# It might try each match of a `keep` entry on each thing that's found.
printf 'user a\nuser 张\nkeep a a\nkeep 张张\nkeep a@a.com\nkeep 1.2.3.4\nkeep home/a\n' > list
for unit in 'a ' '张' 'a@a.com ' '1.2.3.4,' '/home/a/ ' 'a%40a.com\t'; do
  { repeat "$unit" 200000; echo; } > line
  standin suggest --map keep-map --names list line > suggested 2> /dev/null
  [ ! -s suggested ] || fail "suggest counted what's kept"
  standin hide --map keep-map --names list line | cmp - line
done
