// Sending records and payments, and delivering them late or twice (R4, R5, R11).
import server/scenarios
import ../main { expect_answers }

test "an upload that arrives twice counts once" with scenarios {
  expect_answers("a office", [
    ("issue v 500", "ok"),
    ("accept a v", "accepted a:1"),
    ("send m a office", "sent 1"),
    ("deliver m", "merged 1"),
    ("deliver m", "merged 0"),
    ("report office", "v 500 credit a:1\nowed a 500\ntotal 500"),
  ])
}

test "records are passed on through other nodes" with scenarios {
  expect_answers("a b c", [
    ("issue v 500", "ok"),
    ("issue w 200", "ok"),
    ("accept a w", "accepted a:1"),
    ("accept a v", "accepted a:2"),
    ("accept b v", "accepted b:1"),
    ("accept c v", "accepted c:1"),
    ("send m c b", "sent 1"),
    ("deliver m", "merged 1"),
    ("send n b a", "sent 2"),
    ("deliver n", "merged 2"),
    ("accept a v", "refused spent b:1"),
    (
      "report a",
      "v 500 credit b:1 flagged c:1,a:2\nw 200 credit a:1\nowed a 200\nowed b 500\ntotal 700",
    ),
  ])
}

test "a message holds only what its sender had then" with scenarios {
  expect_answers("a b", [
    ("issue v 1", "ok"),
    ("issue w 1000000", "ok"),
    ("accept a z", "refused unissued"),
    ("send early a b", "sent 0"),
    ("accept a v", "accepted a:1"),
    ("deliver early", "merged 0"),
    ("report b", "total 0"),
    ("send m a b", "sent 1"),
    ("deliver m", "merged 1"),
    ("accept b v", "refused spent a:1"),
    ("accept b w", "accepted b:2"),
    ("report b", "v 1 credit a:1\nw 1000000 credit b:2\nowed a 1\nowed b 1000000\ntotal 1000001"),
  ])
}

test "a node, a voucher and a message may share a name, and a node may send to itself"
    with scenarios {
  expect_answers("a", [
    ("issue a 1", "ok"),
    ("accept a a", "accepted a:1"),
    ("send a a a", "sent 1"),
    ("deliver a", "merged 0"),
  ])
}

test "a message carries the payments known at send, even if it brings no new record"
    with scenarios {
  expect_answers("a o", [
    ("treasurer o", "ok"),
    ("issue v 500", "ok"),
    ("issue w 200", "ok"),
    ("accept o v", "accepted o:1"),
    ("pay o o", "payment 1 500 v"),
    ("accept o w", "accepted o:2"),
    ("send older o a", "sent 2 payments 1"),
    ("pay o o", "payment 2 200 w"),
    ("send newer o a", "sent 2 payments 2"),
    ("deliver older", "merged 2 payments 1"),
    ("report a", "v 500 credit o:1 paid 1\nw 200 credit o:2\nowed o 200\npaid o 500\ntotal 700"),
    ("deliver newer", "merged 0 payments 1"),
    ("deliver older", "merged 0"),
    ("crash a", "ok"),
    ("restart a", "ok"),
    ("report a", "v 500 credit o:1 paid 1\nw 200 credit o:2 paid 2\npaid o 700\ntotal 700"),
  ])
}

test "payments spread only by messages" with scenarios {
  expect_answers("a b o", [
    ("treasurer o", "ok"),
    ("issue v 500", "ok"),
    ("issue w 200", "ok"),
    ("accept a v", "accepted a:1"),
    ("send up a o", "sent 1"),
    ("deliver up", "merged 1"),
    ("send early o a", "sent 1"),
    ("pay o a", "payment 1 500 v"),
    ("send late o a", "sent 1 payments 1"),
    ("deliver early", "merged 0"),
    ("report a", "v 500 credit a:1\nowed a 500\ntotal 500"),
    ("split a o", "ok"),
    ("deliver late", "blocked"),
    ("statement a a", "a:1 v 500 owed\nbalance 500"),
    ("heal a o", "ok"),
    ("deliver late", "merged 0 payments 1"),
    ("deliver late", "merged 0"),
    ("deliver early", "merged 0"),
    ("send relay a b", "sent 1 payments 1"),
    ("deliver relay", "merged 1 payments 1"),
    ("report b", "v 500 credit a:1 paid 1\npaid a 500\ntotal 500"),
    ("accept b w", "accepted b:2"),
    ("send back b o", "sent 2 payments 1"),
    ("deliver back", "merged 1"),
  ])
}
