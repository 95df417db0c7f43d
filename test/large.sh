#!/bin/sh
# Runs a large log, and some very long lines, through the built program and back.
set -eu

# With this many people, the plain names run out and stand-ins collide.
awk 'BEGIN {
  for (i = 0; i < 200000; i++) {
    user = i % 50000
    printf "81.%d.%d.%d GET /a%%20b user%d@corp%d.com /home/user%d/x 2001:db8::%x\n",
      i % 251, i % 241, i % 239, user, user % 5000, user, 1 + i % 9000
  }
}' > log

# Two runs share a new mapping file, and meet the names in opposite orders.
sort -r log > reordered
"$PROGRAM" hide --map map reordered > other &
other_run=$!
cat log | "$PROGRAM" hide --map map > hidden
wait "$other_run"

sort hidden > sorted
sort other | cmp - sorted
"$PROGRAM" restore --map map hidden | cmp - log

if grep -qE 'user[0-9]|corp[0-9]|2001:db8:' hidden; then
  echo "an original was printed"
  exit 1
fi

# Each field has as many different stand-ins as it had different originals.
for field in 1 4 5 6; do
  [ "$(cut -d ' ' -f "$field" hidden | sort -u | wc -l)" = "$(cut -d ' ' -f "$field" log | sort -u | wc -l)" ]
done

# A search that went back over the line from each byte would never finish these.
for unit in 'a.' '1.' '1:' 'a@' '@a.' '"a ' 'a+=' '/home/' '%25' '~a' '~1' '.a.a@' 'a' '<a=' '<a/' '.home/a' \
  '\0' '\01' 'a1.' '2027-01-06.' 'nas:/home/a ' '/u/home/A'; do
  yes "$unit" | head -n 500000 | tr -d '\n' > line
  timeout 60 "$PROGRAM" hide --map map line | "$PROGRAM" restore --map map | cmp - line
done

# Nor would one that did so from each byte of a long escape.
for start in '%' '\033['; do
  { printf '%s' "$start"; yes 25 | head -n 2000000 | tr -d '\n'; echo m; } > line
  timeout 60 "$PROGRAM" hide --map map line | timeout 60 "$PROGRAM" restore --map map | cmp - line
done
