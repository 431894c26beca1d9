#!/bin/sh
# Has a new treasurer pay a stall again and again while it catches up, in every mix of the ways
# below. A run takes a fraction of a second, or about a minute if `pay` rereads the stall's records.
# This looks for a mix that's slow. large.sh runs four such stories at full size, and also checks
# what's paid in them.
set -eu

count=30000

# The old treasurer pays for `count` vouchers that `b` took, and that `a` took ahead of it.
# - names: how those vouchers' names sort, compared with the order of the sales.
# - paid: whom it pays. If that's itself, `b` also makes sales that nobody has paid for.
# - uploads: whether `b`'s sales reach the new treasurer together or singly.
# - late: what else reaches it, one at a time. That's the payments, or `a`'s records after many
#   payments or after one, or nothing.
events() {
  awk -v count="$count" -v names="$names" -v paid="$paid" -v uploads="$uploads" -v late="$late" '
  BEGIN {
    print "treasurer old"
    for (i = 1; i <= count; i++) {
      v = 1000000 + (names == "rising" ? i : names == "falling" ? count - i : i * 7919 % count)
      print "issue " v " 7\naccept a " v "\naccept b " v
      if (paid == "b") print "send up" i " b old\ndeliver up" i
      else print "accept old " v "\nissue w" v " 7\naccept b w" v
      if (late != "records-after-one" || i == count) print "pay old " paid
      if (uploads == "singly" || i == count) print "send sales" i " b new"
      if (late != "nothing") print "send late" i " " (late == "payments" ? "old" : "a") " new"
    }
    print "handover new"
    for (i = 1; i <= count; i++) {
      print "deliver sales" (uploads == "singly" ? i : count) "\npay new b\npay new b"
      if (late != "nothing") print "deliver late" i
    }
  }'
}

fail() { echo "$1, with names=$names paid=$paid uploads=$uploads late=$late"; exit 1; }

for names in rising falling scrambled; do
  for paid in b old; do
    for uploads in together singly; do
      for late in payments records-after-many records-after-one nothing; do
        events > events

        # This limits processor time, so that a busy machine doesn't fail it.
        (ulimit -t 5; "$PROGRAM" a b old new < events > out) || fail "too slow, or failed"

        case $paid-$uploads in
          b-*) payments=0 ;;
          old-together) payments=1 ;;
          old-singly) payments=$count ;;
        esac
        [ "$(grep -c '^refused stale$' out)" = $((2 * count - payments)) ] || fail "wrong answers"
      done
    done
  done
done
