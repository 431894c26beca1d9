#!/bin/sh
# Changes the input file while the built program is reading it.
set -eu

# These events' answers are far more than a pipe holds.
{
  printf 'treasurer office\nissue v 5\nissue w 7\naccept s1 v\naccept s12 w\n'
  printf 'send m1 s1 office\nsend m2 s12 office\ndeliver m1\ndeliver m2\n'
  yes 'report office' | head -n 20000
} > opening

# Runs the program on the opening and $1, and the rest of the arguments as a command meanwhile. The
# first answer shows that the program has started, and it can't get to $1 until more are read.
run_while() {
  { cat opening; printf '%s' "$1"; } > events
  shift
  {
    code=0
    "$PROGRAM" office s1 s12 < events 2> err || code=$?
    echo "$code" > code
  } | { read -r first; "$@"; echo "$first"; cat; } > out
}

append() { printf '%s' "$1" >> events; }

# Expects exit code 1, a reason, and only the answers to the opening and $1.
expect_unreadable() {
  { cat opening; printf '%s' "$1"; } | "$PROGRAM" office s1 s12 > expected_out
  [ "$(cat code)" = 1 ] && grep -q "^can't read the events: " err && cmp -s expected_out out || fail
}

# Expects just what the opening and $1 give in a pipe.
expect_as_from_pipe() {
  expected_code=0
  { cat opening; printf '%s' "$1"; } | "$PROGRAM" office s1 s12 > expected_out 2> expected_err ||
    expected_code=$?
  [ "$(cat code)" = "$expected_code" ] && cmp -s expected_err err && cmp -s expected_out out || fail
}

fail() {
  echo "exit code $(cat code) and last answer '$(tail -n 1 out)', for a file that came to end in:"
  tail -n 2 events
  exit 1
}

lf='
'

# The start of this line would pay another stall.
run_while 'pay office s1' append "2${lf}report office"
expect_unreadable ''

# The writer may have stopped at any byte: in a line that would do something else, fail or be blank,
# or just before or after an LF. It may then add one byte, or all the rest.
written=''
rest="pay office s12${lf} ${lf}issue x 50${lf}crash s12${lf}"
while [ -n "$rest" ]; do
  next=${rest%"${rest#?}"}
  whole_lines=${written%"${written##*"$lf"}"}
  for more in "$next" "$rest"; do
    run_while "$written" append "$more"
    expect_unreadable "$whole_lines"
  done

  run_while "$written" true
  expect_as_from_pipe "$written"

  written=$written$next
  rest=${rest#?}
done

# A whole line that fails ends the run before it reaches the starting size.
run_while "report nobody${lf}" append 'report office'
expect_as_from_pipe "report nobody${lf}"

# A file that shrinks is unreadable too.
run_while "pay office s12${lf}" truncate -s -2 events
expect_unreadable ''
