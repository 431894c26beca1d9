// The treasurer's payments, and a stall's statement (R9, R10, R12, R13).
import server/scenarios
import ../main { expect_answers, expect_failure }

test "one treasurer is named, even if it's down, and never a second" with scenarios {
  (line, word) = each(
    ("treasurer o", "duplicate"),
    ("treasurer a", "duplicate"),
    ("treasurer nobody", "unknown"),
    ("treasurer o o", "malformed"),
    ("treasurer", "missing"),
  )
  input = "{each("crash", "restart")} o\ntreasurer o\n{line}\n"
  expect_failure("a o", input, "ok\nok\n", "line 3: {word}")
}

test "only the treasurer pays, and only when it's up" with scenarios {
  expect_answers("a x y", [
    ("issue v 500", "ok"),
    ("issue w 1000000", "ok"),
    ("accept a v", "accepted a:1"),
    ("send m a x", "sent 1"),
    ("send n a y", "sent 1"),
    ("deliver m", "merged 1"),
    ("deliver n", "merged 1"),
    ("pay x a", "refused unauthorized"),
    ("crash x", "ok"),
    ("treasurer x", "ok"),
    ("pay x a", "down"),
    ("statement x a", "down"),
    ("pay y a", "refused unauthorized"),
    ("pay y y", "refused unauthorized"),
    ("crash y", "ok"),
    ("pay y a", "down"),
    ("restart x", "ok"),
    ("crash a", "ok"),
    ("split a x", "ok"),
    ("pay x y", "refused nothing"),
    ("pay x a", "payment 1 500 v"),
    ("crash x", "ok"),
    ("restart x", "ok"),
    ("pay x a", "refused nothing"),
    ("statement x a", "a:1 v 500 paid 1\nbalance 0"),
    ("statement x y", "balance 0"),
    ("accept x w", "accepted x:2"),
    ("pay x x", "payment 2 1000000 w"),
  ])
}

test "each payment covers what is still owed" with scenarios {
  expect_answers("a b office", [
    ("treasurer office", "ok"),
    ("issue v9 500", "ok"),
    ("issue v10 200", "ok"),
    ("issue w 300", "ok"),
    ("issue x 50", "ok"),
    ("accept a v9", "accepted a:1"),
    ("accept a v10", "accepted a:2"),
    ("accept b w", "accepted b:1"),
    ("send m1 a office", "sent 2"),
    ("send m2 b office", "sent 1"),
    ("deliver m1", "merged 2"),
    ("deliver m2", "merged 1"),
    ("pay office a", "payment 1 700 v10,v9"),
    ("pay office a", "refused nothing"),
    ("accept a x", "accepted a:3"),
    ("send m3 a office", "sent 3"),
    ("deliver m3", "merged 1"),
    (
      "report office",
      """
        v10 200 credit a:2 paid 1
        v9 500 credit a:1 paid 1
        w 300 credit b:1
        x 50 credit a:3
        owed a 50
        owed b 300
        paid a 700
        total 1050
        """,
    ),
    ("statement office a", "a:1 v9 500 paid 1\na:2 v10 200 paid 1\na:3 x 50 owed\nbalance 50"),
    ("pay office b", "payment 2 300 w"),
    ("pay office a", "payment 3 50 x"),
    (
      "report office",
      """
        v10 200 credit a:2 paid 1
        v9 500 credit a:1 paid 1
        w 300 credit b:1 paid 2
        x 50 credit a:3 paid 3
        paid a 750
        paid b 300
        total 1050
        """,
    ),
  ])
}

test "an owed credit can move before it's paid" with scenarios {
  expect_answers("a b o", [
    ("treasurer o", "ok"),
    ("issue v 500", "ok"),
    ("issue w 200", "ok"),
    ("accept b w", "accepted b:1"),
    ("accept b v", "accepted b:2"),
    ("accept a v", "accepted a:1"),
    ("send m b o", "sent 2"),
    ("deliver m", "merged 2"),
    ("statement o b", "b:1 w 200 owed\nb:2 v 500 owed\nbalance 700"),
    ("send n a o", "sent 1"),
    ("deliver n", "merged 1"),
    ("pay o b", "payment 1 200 w"),
    ("statement o b", "b:1 w 200 paid 1\nb:2 v 500 flagged for a:1\nbalance 0"),
    (
      "report o",
      """
        v 500 credit a:1 flagged b:2
        w 200 credit b:1 paid 1
        owed a 500
        paid b 200
        total 700
        """,
    ),
    ("pay o a", "payment 2 500 v"),
    ("send p o b", "sent 3 payments 2"),
    ("deliver p", "merged 1 payments 2"),
  ])
}

test "a late record can't move a paid credit" with scenarios {
  expect_answers("a b c office", [
    ("issue v 500", "ok"),
    ("treasurer office", "ok"),
    ("accept b v", "accepted b:1"),
    ("accept a v", "accepted a:1"),
    ("accept c v", "accepted c:1"),
    ("send m1 b office", "sent 1"),
    ("deliver m1", "merged 1"),
    ("pay office b", "payment 1 500 v"),
    ("send m2 c office", "sent 1"),
    ("send m3 a office", "sent 1"),
    ("deliver m2", "merged 1"),
    ("deliver m3", "merged 1"),
    ("report office", "v 500 credit b:1 paid 1 flagged a:1,c:1\npaid b 500\ntotal 500"),
    ("pay office a", "refused nothing"),
    ("accept office v", "refused spent a:1"),
    ("statement office a", "a:1 v 500 flagged for b:1\nbalance 0"),
    ("statement a a", "a:1 v 500 owed\nbalance 500"),
    ("send m4 office a", "sent 3 payments 1"),
    ("deliver m4", "merged 2 payments 1"),
    ("statement a a", "a:1 v 500 flagged for b:1\nbalance 0"),
  ])
}

test "a payment covers what's owed so far, and a late record doesn't get it paid again"
    with scenarios {
  expect_answers("a b", [
    ("issue v9 500", "ok"),
    ("issue v10 200", "ok"),
    ("accept b v9", "accepted b:1"),
    ("accept b v10", "accepted b:2"),
    ("pay b b", "refused unauthorized"),
    ("treasurer b", "ok"),
    ("pay a b", "refused unauthorized"),
    ("pay b b", "payment 1 700 v10,v9"),
    ("pay b b", "refused nothing"),
    ("accept a v9", "accepted a:1"),
    ("send late a b", "sent 1"),
    ("deliver late", "merged 1"),
    ("pay b a", "refused nothing"),
    (
      "report b",
      "v10 200 credit b:2 paid 1\nv9 500 credit b:1 paid 1 flagged a:1\npaid b 700\ntotal 700",
    ),
    ("accept b v9", "refused spent a:1"),
  ])
}

test "a statement shows which of a stall's sales are paid, flagged and owed" with scenarios {
  expect_answers("a o", [
    ("treasurer o", "ok"),
    ("issue z 500", "ok"),
    ("issue y 200", "ok"),
    ("issue x 30", "ok"),
    ("accept o z", "accepted o:1"),
    ("pay o o", "payment 1 500 z"),
    ("accept o y", "accepted o:2"),
    ("accept o x", "accepted o:3"),
    ("accept a y", "accepted a:1"),
    ("send m a o", "sent 1"),
    ("deliver m", "merged 1"),
    ("statement o o", "o:1 z 500 paid 1\no:2 y 200 flagged for a:1\no:3 x 30 owed\nbalance 30"),
    ("statement a o", "balance 0"),
  ])
}
