#!/bin/sh
# The time that a line takes grows only with its length, whatever it repeats.
set -eu

cat > pieces <<'END'
a
A
1
张
.
:
@
+
=
-
_
'
"
 
~
/
\
%
$
/home/
C:\Users\
home/
<
AzureAD\xc3
END

# For each pair of pieces, the same bytes are given as one line, and as many short ones.
mkdir long short
awk '{ piece[NR] = $0 } END {
  for (i = 1; i <= NR; i++) for (j = i; j <= NR; j++) {
    unit = piece[i] piece[j]
    run = ""
    while (length(run) < 200) run = run unit
    for (n = 0; n < 400; n++) { printf "%s", run > ("long/" i); print run > ("short/" i) }
    print "" > ("long/" i)
  }
}' pieces

milliseconds() {
  start=$(date +%s%N)
  timeout 60 "$PROGRAM" hide --map map "$1" > hidden
  timeout 60 "$PROGRAM" restore --map map hidden > restored
  echo $((($(date +%s%N) - start) / 1000000))
}

for i in $(ls long); do
  short=$(milliseconds "short/$i")
  long=$(milliseconds "long/$i")
  if [ "$long" -gt $((short * 5 + 2000)) ]; then
    echo "long lines with $(sed -n "${i}p" pieces) took $long ms, and short ones $short ms"
    exit 1
  fi
done
