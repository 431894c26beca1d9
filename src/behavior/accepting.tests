// Taking vouchers, and which use of one earns its credit (R1 to R3, R8, R12).
import server/scenarios
import ../main { expect_answers }

test "each node decides and reports from its own records" with scenarios {
  expect_answers("a --help", [
    ("issue v 500", "ok"),
    ("accept a z", "refused unissued"),
    ("accept a v", "accepted a:1"),
    ("accept a v", "refused spent a:1"),
    ("report a", "v 500 credit a:1\nowed a 500\ntotal 500"),
    ("report --help", "total 0"),
    ("accept --help v", "accepted --help:1"),
  ])
}

test "a tie goes to the least name, in either upload order" with scenarios {
  expect_answers("a b x y", [
    ("issue v 500", "ok"),
    ("accept b v", "accepted b:1"),
    ("accept a v", "accepted a:1"),
    ("send m1 a x", "sent 1"),
    ("send m2 b x", "sent 1"),
    ("send m3 a y", "sent 1"),
    ("send m4 b y", "sent 1"),
    ("deliver m1", "merged 1"),
    ("deliver m2", "merged 1"),
    ("deliver m4", "merged 1"),
    ("deliver m3", "merged 1"),
    ("report x", "v 500 credit a:1 flagged b:1\nowed a 500\ntotal 500"),
    ("report y", "v 500 credit a:1 flagged b:1\nowed a 500\ntotal 500"),
  ])
}

test "a late record moves a credit, and an older message adds nothing" with scenarios {
  expect_answers("a b o", [
    ("issue v 500", "ok"),
    ("issue w 200", "ok"),
    ("accept b v", "accepted b:1"),
    ("send older b o", "sent 1"),
    ("accept b w", "accepted b:2"),
    ("send newer b o", "sent 2"),
    ("deliver newer", "merged 2"),
    ("deliver older", "merged 0"),
    ("report o", "v 500 credit b:1\nw 200 credit b:2\nowed b 700\ntotal 700"),
    ("accept a v", "accepted a:1"),
    ("send late a o", "sent 1"),
    ("deliver late", "merged 1"),
    (
      "report o",
      "v 500 credit a:1 flagged b:1\nw 200 credit b:2\nowed a 500\nowed b 200\ntotal 700",
    ),
  ])
}
