// Cut links and crashed nodes (R6, R7).
import server/scenarios
import ../main { expect_answers, expect_failure }

test "splits and crashes hold up a delivery" with scenarios {
  expect_answers("a o", [
    ("issue v 300", "ok"),
    ("accept a v", "accepted a:1"),
    ("split o a", "ok"),
    ("send m a o", "sent 1"),
    ("deliver m", "blocked"),
    ("crash o", "ok"),
    ("deliver m", "down"),
    ("report o", "down"),
    ("restart o", "ok"),
    ("heal a o", "ok"),
    ("crash a", "ok"),
    ("deliver m", "merged 1"),
    ("restart a", "ok"),
    ("accept a v", "refused spent a:1"),
  ])
}

test "a split cuts only the link between two different nodes" with scenarios {
  expect_answers("a b c", [
    ("split a a", "ok"),
    ("split a b", "ok"),
    ("split b a", "ok"),
    ("send to-self a a", "sent 0"),
    ("send to-b a b", "sent 0"),
    ("send to-c a c", "sent 0"),
    ("deliver to-self", "merged 0"),
    ("deliver to-b", "blocked"),
    ("deliver to-c", "merged 0"),
    ("heal b a", "ok"),
    ("deliver to-b", "merged 0"),
    ("heal b a", "ok"),
  ])
}

test "a node that is down does nothing, but learns of new vouchers" with scenarios {
  expect_answers("a b", [
    ("crash a", "ok"),
    ("crash a", "ok"),
    ("accept a v", "down"),
    ("issue v 5", "ok"),
    ("accept a v", "down"),
    ("send m a b", "down"),
    ("send m b a", "sent 0"),
    ("restart a", "ok"),
    ("accept a v", "accepted a:1"),
  ])
}

test "a node that is down creates no message" with scenarios {
  expect_failure("a b", "crash a\nsend m a b\ndeliver m\n", "ok\ndown\n", "line 3: unknown")
}

test "a message's name stays free until a node that is up sends it" with scenarios {
  input = "crash a\nsend m a b\nsend m b a\nsend m a b\nreport b\n"
  expect_failure("a b", input, "ok\ndown\nsent 0\n", "line 4: duplicate")
}

test "a second crash or restart, or a split from itself, changes nothing at a node" with scenarios {
  expect_answers("a", [
    ("issue a 5", "ok"),
    ("accept a a", "accepted a:1"),
    ("split a a", "ok"),
    ("send a a a", "sent 1"),
    ("deliver a", "merged 0"),
    ("heal a a", "ok"),
    ("crash a", "ok"),
    ("crash a", "ok"),
    ("issue b 7", "ok"),
    ("accept a b", "down"),
    ("accept a z", "down"),
    ("restart a", "ok"),
    ("accept a b", "accepted a:2"),
    ("restart a", "ok"),
    ("report a", "a 5 credit a:1\nb 7 credit a:2\nowed a 12\ntotal 12"),
  ])
}

test "sales and payments get around a cut link through another node" with scenarios {
  expect_answers("a b office", [
    ("treasurer office", "ok"),
    ("issue v 500", "ok"),
    ("accept a v", "accepted a:1"),
    ("split a office", "ok"),
    ("split office a", "ok"),
    ("send direct a office", "sent 1"),
    ("deliver direct", "blocked"),
    ("send m1 a b", "sent 1"),
    ("deliver m1", "merged 1"),
    ("send m2 b office", "sent 1"),
    ("deliver m2", "merged 1"),
    ("pay office b", "refused nothing"),
    ("pay office a", "payment 1 500 v"),
    ("send m3 office b", "sent 1 payments 1"),
    ("deliver m3", "merged 0 payments 1"),
    ("send m4 b a", "sent 1 payments 1"),
    ("deliver m4", "merged 0 payments 1"),
    ("statement a a", "a:1 v 500 paid 1\nbalance 0"),
    ("heal office a", "ok"),
    ("deliver direct", "merged 0"),
    ("pay office a", "refused nothing"),
  ])
}
