// Cut links and crashed nodes (R6, R7).
import server/scenarios
import ../main { expect_answers, expect_failure }

test "splits and crashes hold up a delivery" with scenarios {
  expect_answers("a o", [
    ("issue v 300", "ok"),
    ("accept a v", "accepted a:1"),
    ("split o a", "ok"),
    ("send m a o", "sent 1"),
    ("deliver m", "blocked"),
    ("crash o", "ok"),
    ("deliver m", "down"),
    ("report o", "down"),
    ("restart o", "ok"),
    ("heal a o", "ok"),
    ("crash a", "ok"),
    ("deliver m", "merged 1"),
    ("restart a", "ok"),
    ("accept a v", "refused spent a:1"),
  ])
}

test "a split cuts only the link between two different nodes" with scenarios {
  expect_answers("a b c", [
    ("split a a", "ok"),
    ("split a b", "ok"),
    ("split b a", "ok"),
    ("send to-self a a", "sent 0"),
    ("send to-b a b", "sent 0"),
    ("send to-c a c", "sent 0"),
    ("deliver to-self", "merged 0"),
    ("deliver to-b", "blocked"),
    ("deliver to-c", "merged 0"),
    ("heal b a", "ok"),
    ("deliver to-b", "merged 0"),
    ("heal b a", "ok"),
  ])
}

test "a node that is down does nothing, but learns of new vouchers" with scenarios {
  expect_answers("a b", [
    ("crash a", "ok"),
    ("crash a", "ok"),
    ("accept a v", "down"),
    ("issue v 5", "ok"),
    ("accept a v", "down"),
    ("send m a b", "down"),
    ("send m b a", "sent 0"),
    ("restart a", "ok"),
    ("accept a v", "accepted a:1"),
  ])
}

test "a node that is down creates no message" with scenarios {
  expect_failure("a b", "crash a\nsend m a b\ndeliver m\n", "ok\ndown\n", "line 3: unknown")
}
