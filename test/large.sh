#!/bin/sh
# Runs long inputs through the built program. Each would take many minutes if the work for an event
# grew with the number of records held.
set -eu

sales=200000
stalls=20000

# Each run below sets $name first.
fail() { echo "$name: $1" >&2; exit 1; }

# Runs these awk statements, which can use `sales` and `stalls`.
generate() { awk -v sales="$sales" -v stalls="$stalls" "BEGIN { $1 }"; }

# Takes the nodes, and awk statements that print the events. Leaves the answers in `out`.
run() {
  generate "$2" | tee events | timeout 60 "$PROGRAM" $1 > out ||
    fail "exit code $?, where 124 means too slow"
}

expect_count() {
  found=$(grep -c "$2" out) || true
  [ "$found" = "$1" ] || fail "$found answers match '$2', not $1"
}

# Expects the run's `payment` answers, after the first $1 of them, to be standard input.
expect_payments_after() {
  grep '^payment' out | tail -n "+$(($1 + 1))" > found
  cmp - found || fail "wrong payments"
}

# Expects all the answers from that to the event $1 onward to be standard input. No report or
# statement may come earlier, so that the event and its answer have the same line number.
expect_answers_from() {
  match=$(grep -n -x -m 1 "$1" events) || fail "there's no event '$1'"
  tail -n "+${match%%:*}" out > found
  cmp - found || fail "wrong answers from '$1' onward"
}

expect_last() {
  [ "$(tail -n 1 out)" = "$1" ] || fail "the last answer isn't '$1'"
}

# Prints what `seq` does, in the order that names sort.
seq_by_name() { seq "$@" | LC_ALL=C sort; }

name='a stall uploads after each sale, and the total is more than 32 bits can hold'
run 'a office' '
  for (i = 1; i <= sales; i++) {
    print "issue v" i " 1000000\naccept a v" i "\nsend m" i " a office\ndeliver m" i
  }
  for (i = 1; i <= sales; i++) print "deliver m" i "\naccept office v" i
  print "report office"'
expect_count "$sales" '^merged 1$'
expect_count "$sales" '^merged 0$'
expect_count "$sales" '^refused spent a:'
cents=$((sales * 1000000))
printf '%s\n' "owed a $cents" "total $cents" > expected
tail -n 2 out | cmp expected - || fail 'wrong totals'

name="one upload carries all of a stall's sales, and the report has a line for every one"
run 'a office' '
  for (i = 1; i <= sales; i++) print "issue v" i " " i "\naccept a v" i
  print "send m a office\ndeliver m\nreport office"'
cents=$((sales * (sales + 1) / 2))
{
  printf '%s\n' "sent $sales" "merged $sales"
  seq_by_name "$sales" | sed 's/.*/v& & credit a:&/'
  printf '%s\n' "owed a $cents" "total $cents"
} | expect_answers_from 'send m a office'

name='many stalls all take the same voucher'
run "office $(seq "$stalls")" '
  print "issue v 500"
  for (s = 1; s <= stalls; s++) print "accept " s " v\nsend " s " " s " office\ndeliver " s
  print "report office"'
flagged=$(seq_by_name 2 "$stalls" | sed 's/$/:1/' | paste -sd, -)
printf '%s\n' "v 500 credit 1:1 flagged $flagged" 'owed 1 500' 'total 500' |
  expect_answers_from 'report office'

name='many stalls are each paid for ten sales, and each checks its money'
run "office $(seq "$stalls")" '
  print "treasurer office"
  for (s = 1; s <= stalls; s++) {
    for (i = 0; i < 10; i++) print "issue v" s "-" i " 5\naccept " s " v" s "-" i
    print "send m" s " " s " office\ndeliver m" s
  }
  for (s = 1; s <= stalls; s++) print "pay office " s "\nstatement office " s'
generate '
  for (s = 1; s <= stalls; s++) {
    printf "payment %d 50 v%d-0", s, s
    for (i = 1; i < 10; i++) printf ",v%d-%d", s, i
    print ""
    for (i = 0; i < 10; i++) print s ":" (i + 1) " v" s "-" i " 5 paid " s
    print "balance 0"
  }' | expect_answers_from 'pay office 1'

name='a stall is paid after each sale, and another that takes each voucher too is refused'
run 'a b office' '
  print "treasurer office"
  for (i = 1; i <= sales; i++) {
    print "issue v" i " 7\naccept a v" i "\nsend a" i " a office\ndeliver a" i "\npay office a"
    print "accept b v" i "\nsend b" i " b office\ndeliver b" i "\npay office b"
  }
  print "send all office b\ndeliver all\nreport b"'
seq "$sales" | sed 's/.*/payment & 7 v&/' | expect_payments_after 0
expect_count "$sales" '^refused nothing$'
cents=$((sales * 7))
{
  printf '%s\n' "sent $((2 * sales)) payments $sales" "merged $sales payments $sales"
  seq_by_name "$sales" | sed 's/.*/v& 7 credit a:& paid & flagged b:&/'
  printf '%s\n' "paid a $cents" "total $cents"
} | expect_answers_from 'send all office b'

name="one payment covers all of a stall's sales, and is more than 32 bits can hold"
run a '
  for (i = 1; i <= sales; i++) print "issue v" i " 1000000\naccept a v" i
  print "treasurer a\nstatement a a\npay a a"'
cents=$((sales * 1000000))
{
  seq "$sales" | sed 's/.*/a:& v& 1000000 owed/'
  printf 'balance %s\npayment 1 %s ' "$cents" "$cents"
  seq_by_name "$sales" | sed 's/^/v/' | paste -sd, -
} | expect_answers_from 'statement a a'

name='the job passes back and forth after each sale, and each treasurer hears from the last'
run 'a x y' '
  print "treasurer y"
  for (i = 1; i <= sales; i++) {
    to = i % 2 ? "x" : "y"
    from = i % 2 ? "y" : "x"
    print "issue v" i " 7\naccept a v" i "\nsend a" i " a " to "\ndeliver a" i
    print "handover " to "\npay " to " a\npay " to " a"
    print "send m" i " " from " " to "\ndeliver m" i "\npay " to " a"
  }'
seq "$sales" | sed 's/.*/payment & 7 v&/' | expect_payments_after 0

# Each sale's second `pay` is stale, except the first sale's, which has no earlier payment to lack.
expect_count "$((sales - 1))" '^refused stale$'
expect_count "$((sales + 1))" '^refused nothing$'

name='a line may be any length'
run a 'printf "report"; for (i = 0; i < 1000000; i++) printf "          "; print "a"'
echo 'total 0' | cmp - out || fail 'wrong answer'

# In the rest, a new treasurer lacks the old one's payments. catching_up.sh tries many more mixes of
# that, but they're smaller, and it only counts the stale refusals. Each run here says what it adds.

# This checks each payment's number and voucher, and that refusals stop being stale in the end.
name="new sales are paid while the old treasurer's payments trickle in"
run 'a old new' '
  print "treasurer old"
  for (i = 1; i <= sales; i++) {
    print "issue v" i " 7\naccept a v" i "\nsend a" i " a old\ndeliver a" i
    print "pay old a\nsend m" i " old new"
  }
  print "handover new"
  for (i = 1; i <= sales; i++) {
    print "issue w" i " 7\naccept a w" i "\nsend b" i " a new\ndeliver b" i
    print "pay new a\npay new a\ndeliver m" i
  }
  print "pay new a"'
expect_count "$sales" '^refused stale$'
generate 'for (i = 1; i <= sales; i++) print "payment " (sales + i) " 7 w" i' |
  expect_payments_after "$sales"
expect_last 'refused nothing'

# This checks each payment too, and has no refusals between them that could help `pay` skip ahead.
name='new sales are paid while all the vouchers of a lost payment stay left out'
run 'a old new' '
  print "treasurer old"
  for (i = 1; i <= sales; i++) print "issue v" i " 7\naccept a v" i
  print "send all a old\ndeliver all\npay old a\ncrash old\nhandover new"
  for (i = 1; i <= sales; i++) {
    print "issue w" i " 7\naccept a w" i "\nsend b" i " a new\ndeliver b" i "\npay new a"
  }
  print "pay new a"'
generate 'for (i = 1; i <= sales; i++) print "payment " (1 + i) " 7 w" i' | expect_payments_after 1
expect_last 'refused stale'

# This has refusals at full size while late payments clear what's owed, one voucher at a time.
name='each sale reaches a new treasurer just ahead of its payment'
run 'a old new' '
  print "treasurer old"
  for (i = 1; i <= sales; i++) {
    print "issue v" i " 7\naccept a v" i "\nsend a" i " a old\nsend b" i " a new"
    print "deliver a" i "\npay old a\nsend m" i " old new"
  }
  print "handover new"
  for (i = 1; i <= sales; i++) print "deliver b" i "\npay new a\ndeliver m" i'
expect_count "$sales" '^refused stale$'

# This has refusals at full size while late records clear it, and the payment never arrives.
name="late records move a stall's left-out credits to another, one at a time"
run 'a b old new' '
  print "treasurer old"
  for (i = 1; i <= sales; i++) {
    v = 100000 + i  # The names have one length, so they sort in the order of the sales.
    print "issue " v " 7\naccept b " v "\naccept a " v "\nsend m" v " a new"
  }
  print "send x b old\nsend y b new\ndeliver x\ndeliver y\npay old b\nhandover new"
  for (i = 1; i <= sales; i++) print "pay new b\ndeliver m" (100000 + i)'
expect_count "$sales" '^refused stale$'
