#!/bin/sh
# Checks the built program's streams and exit codes.
set -eu

# Takes the exit code, output and error that are expected, and then the program's arguments.
expect_run() {
  expected_code=$1
  printf '%b' "$2" > expected_out
  printf '%b' "$3" > expected_err
  shift 3
  code=0
  "$PROGRAM" "$@" > out 2> err || code=$?
  diff expected_out out
  diff expected_err err
  [ "$code" = "$expected_code" ] || { echo "exit code $code, not $expected_code"; exit 1; }
}

printf 'issue v 5\naccept -- v\nreport --help' | expect_run 0 'ok\naccepted --:1\ntotal 0\n' '' --help --
printf 'crash a\n\nreport b\nreport a\n' | expect_run 2 'ok\n' 'line 3: unknown\n' a
expect_run 2 '' 'line 0: missing\n' < /dev/null
expect_run 2 '' 'line 0: malformed\n' "$(printf 'a\377')" < /dev/null

# A folder can be opened, but not read.
code=0
"$PROGRAM" a < . 2> err || code=$?
[ "$code" = 1 ]
grep -q "can't read the events" err

# The output fills up partway through the answers, and then a line fails. Exit code 2 would say that
# the earlier answers stand.
{ yes 'report a' | head -n 2000; echo 'report b'; } > events
code=0
(ulimit -f 1; "$PROGRAM" a < events > out 2> err) || code=$?
[ "$code" = 101 ] || { echo "exit code $code, though answers were lost"; exit 1; }
grep -q '^line 2001: unknown$' err
grep -q "can't write the answers" err
