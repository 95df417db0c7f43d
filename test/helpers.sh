# What the scripts share. This has no #! line, so it isn't run as a test.

fail() {
  echo "$1"
  exit 1
}

# Prints a log with so many people that the plain names run out and stand-ins collide.
crowded_log() {
  awk 'BEGIN {
    for (i = 0; i < 200000; i++) {
      user = i % 50000
      printf "81.%d.%d.%d GET /a%%20b user%d@corp%d.com /home/user%d/x 2001:db8::%x\n",
        i % 251, i % 241, i % 239, user, user % 5000, user, 1 + i % 9000
    }
  }'
}

# Prints $1, $2 times over, with no newline.
repeat() {
  yes -- "$1" | head -n "$2" | tr -d '\n'
}
