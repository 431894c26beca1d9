#!/bin/sh
# Changes the input file while the built program is reading it.
set -eu

# These events' answers are far more than a pipe holds.
{
  printf 'treasurer office\nissue v 5\nissue w 7\naccept s1 v\naccept s12 w\n'
  printf 'send m1 s1 office\nsend m2 s12 office\ndeliver m1\ndeliver m2\n'
  yes 'report office' | head -n 20000
} > opening

# Runs the program on the opening and $1, and the rest of the arguments as a command meanwhile. The
# first answer shows that the program has started, and it can't get to $1 until more are read.
run_while() {
  { cat opening; printf '%s' "$1"; } > events
  shift
  {
    code=0
    "$PROGRAM" office s1 s12 < events 2> err || code=$?
    echo "$code" > code
  } | { read -r first; "$@"; echo "$first"; cat; } > out
}

append() { printf '%s' "$1" >> events; }

# Expects exit code 1, a reason, and only the answers to the opening and $1.
expect_unreadable() {
  { cat opening; printf '%s' "$1"; } | "$PROGRAM" office s1 s12 > expected_out
  [ "$(cat code)" = 1 ] && grep -q "^can't read the events: " err && cmp -s expected_out out || fail
}

fail() {
  echo "exit code $(cat code) and last answer '$(tail -n 1 out)', for a file that came to end in:"
  tail -n 2 events
  exit 1
}

lf='
'

# The start of this line would pay another stall.
run_while 'pay office s1' append "2${lf}report office"
expect_unreadable ''
