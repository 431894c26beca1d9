#!/bin/sh
# Runs long inputs through the built program. Each would take many minutes if the work for an event
# grew with the number of records held.
set -eu

# One stall uploads after each sale, and the total is more than 32 bits can hold.
awk 'BEGIN {
  for (i = 1; i <= 200000; i++) {
    print "issue v" i " 1000000\naccept a v" i "\nsend m" i " a office\ndeliver m" i
  }
  for (i = 1; i <= 200000; i++) print "deliver m" i "\naccept office v" i
  print "report office"
}' | timeout 60 "$PROGRAM" a office > out
[ "$(grep -c '^merged 1$' out)" = 200000 ]
[ "$(grep -c '^merged 0$' out)" = 200000 ]
[ "$(grep -c '^refused spent a:' out)" = 200000 ]
[ "$(tail -n 2 out)" = "$(printf 'owed a 200000000000\ntotal 200000000000')" ]

# One upload carries all of a stall's sales, and the report has a line for every one.
awk 'BEGIN {
  for (i = 1; i <= 200000; i++) print "issue v" i " " i "\naccept a v" i
  print "send m a office\ndeliver m\nreport office"
}' | timeout 60 "$PROGRAM" a office > out
{
  printf 'sent 200000\nmerged 200000\n'
  seq 200000 | LC_ALL=C sort | sed 's/.*/v& & credit a:&/'
  printf 'owed a 20000100000\ntotal 20000100000\n'
} > expected
tail -n +400001 out | cmp expected -

# Many stalls all take the same voucher.
stalls=$(seq 20000)
{
  echo "issue v 500"
  for stall in $stalls; do
    printf 'accept %s v\nsend %s %s office\ndeliver %s\n' "$stall" "$stall" "$stall" "$stall"
  done
  echo "report office"
} | timeout 60 "$PROGRAM" office $stalls > out
flagged=$(seq 2 20000 | LC_ALL=C sort | sed 's/$/:1/' | paste -sd, -)
[ "$(tail -n 3 out)" = "$(printf 'v 500 credit 1:1 flagged %s\nowed 1 500\ntotal 500' "$flagged")" ]

# Many stalls are each paid for ten sales, and each checks its money.
awk 'BEGIN {
  print "treasurer office"
  for (s = 1; s <= 20000; s++) {
    for (i = 0; i < 10; i++) print "issue v" s "-" i " 5\naccept " s " v" s "-" i
    print "send m" s " " s " office\ndeliver m" s
  }
  for (s = 1; s <= 20000; s++) print "pay office " s "\nstatement office " s
}' | timeout 60 "$PROGRAM" office $stalls > out
awk 'BEGIN {
  for (s = 1; s <= 20000; s++) {
    printf "payment %d 50 v%d-0", s, s
    for (i = 1; i < 10; i++) printf ",v%d-%d", s, i
    print ""
    for (i = 0; i < 10; i++) print s ":" (i + 1) " v" s "-" i " 5 paid " s
    print "balance 0"
  }
}' > expected
tail -n +440002 out | cmp expected -

# One stall is paid after each sale. Another takes each voucher too, and keeps being refused.
awk 'BEGIN {
  print "treasurer office"
  for (i = 1; i <= 200000; i++) {
    print "issue v" i " 7\naccept a v" i "\nsend a" i " a office\ndeliver a" i "\npay office a"
    print "accept b v" i "\nsend b" i " b office\ndeliver b" i "\npay office b"
  }
  print "send all office b\ndeliver all\nreport b"
}' | timeout 60 "$PROGRAM" a b office > out
seq 200000 | sed 's/.*/payment & 7 v&/' > expected
grep '^payment' out | cmp expected -
[ "$(grep -c '^refused nothing$' out)" = 200000 ]
{
  printf 'sent 400000 payments 200000\nmerged 200000 payments 200000\n'
  seq 200000 | LC_ALL=C sort | sed 's/.*/v& 7 credit a:& paid & flagged b:&/'
  printf 'paid a 1400000\ntotal 1400000\n'
} > expected
tail -n +1800002 out | cmp expected -

# One payment covers all of a stall's sales, and is more than 32 bits can hold.
awk 'BEGIN {
  for (i = 1; i <= 200000; i++) print "issue v" i " 1000000\naccept a v" i
  print "treasurer a\nstatement a a\npay a a"
}' | timeout 60 "$PROGRAM" a > out
{
  seq 200000 | sed 's/.*/a:& v& 1000000 owed/'
  printf 'balance 200000000000\npayment 1 200000000000 '
  seq 200000 | LC_ALL=C sort | sed 's/^/v/' | paste -sd, -
} > expected
tail -n +400002 out | cmp expected -

# The job passes back and forth after each sale, and each treasurer hears from the last.
awk 'BEGIN {
  print "treasurer y"
  for (i = 1; i <= 200000; i++) {
    to = i % 2 ? "x" : "y"
    from = i % 2 ? "y" : "x"
    print "issue v" i " 7\naccept a v" i "\nsend a" i " a " to "\ndeliver a" i
    print "handover " to "\npay " to " a\npay " to " a"
    print "send m" i " " from " " to "\ndeliver m" i "\npay " to " a"
  }
}' | timeout 60 "$PROGRAM" a x y > out
seq 200000 | sed 's/.*/payment & 7 v&/' > expected
grep '^payment' out | cmp expected -
[ "$(grep -c '^refused stale$' out)" = 199999 ]
[ "$(grep -c '^refused nothing$' out)" = 200001 ]

# A stall is paid for each new sale and then refused, while the old treasurer's payments trickle in.
awk 'BEGIN {
  print "treasurer old"
  for (i = 1; i <= 200000; i++) {
    print "issue v" i " 7\naccept a v" i "\nsend a" i " a old\ndeliver a" i
    print "pay old a\nsend m" i " old new"
  }
  print "handover new"
  for (i = 1; i <= 200000; i++) {
    print "issue w" i " 7\naccept a w" i "\nsend b" i " a new\ndeliver b" i
    print "pay new a\npay new a\ndeliver m" i
  }
  print "pay new a"
}' | timeout 60 "$PROGRAM" a old new > out
[ "$(grep -c '^refused stale$' out)" = 200000 ]
seq 200000 | awk '{ print "payment " (200000 + $1) " 7 w" $1 }' > expected
grep '^payment' out | tail -n +200001 | cmp expected -
[ "$(tail -n 1 out)" = "refused nothing" ]

# A stall is paid for each new sale, while all the vouchers of a lost payment stay left out.
awk 'BEGIN {
  print "treasurer old"
  for (i = 1; i <= 200000; i++) print "issue v" i " 7\naccept a v" i
  print "send all a old\ndeliver all\npay old a\ncrash old\nhandover new"
  for (i = 1; i <= 200000; i++) {
    print "issue w" i " 7\naccept a w" i "\nsend b" i " a new\ndeliver b" i "\npay new a"
  }
  print "pay new a"
}' | timeout 60 "$PROGRAM" a old new > out
seq 200000 | awk '{ print "payment " (1 + $1) " 7 w" $1 }' > expected
grep '^payment' out | tail -n +2 | cmp expected -
[ "$(tail -n 1 out)" = "refused stale" ]

# A new treasurer catches up, and each sale reaches it just ahead of its payment.
awk 'BEGIN {
  print "treasurer old"
  for (i = 1; i <= 200000; i++) {
    print "issue v" i " 7\naccept a v" i "\nsend a" i " a old\nsend b" i " a new"
    print "deliver a" i "\npay old a\nsend m" i " old new"
  }
  print "handover new"
  for (i = 1; i <= 200000; i++) print "deliver b" i "\npay new a\ndeliver m" i
}' | timeout 60 "$PROGRAM" a old new > out
[ "$(grep -c '^refused stale$' out)" = 200000 ]

# Late records move a stall's paid credits to another, one at a time.
awk 'BEGIN {
  print "treasurer old"
  for (i = 100001; i <= 300000; i++) {
    print "issue " i " 7\naccept b " i "\naccept a " i "\nsend m" i " a new"
  }
  print "send x b old\nsend y b new\ndeliver x\ndeliver y\npay old b\nhandover new"
  for (i = 100001; i <= 300000; i++) print "pay new b\ndeliver m" i
}' | timeout 60 "$PROGRAM" a b old new > out
[ "$(grep -c '^refused stale$' out)" = 200000 ]

# A line may be any length.
awk 'BEGIN { printf "report"; for (i = 0; i < 1000000; i++) printf "          "; print "a" }' |
  timeout 60 "$PROGRAM" a > out
[ "$(cat out)" = "total 0" ]
