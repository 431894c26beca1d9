// Taking vouchers, and which use of one earns its credit (R1 to R3, R8, R12).
import server/scenarios
import ../main { expect_answers }

test "each node decides and reports from its own records" with scenarios {
  expect_answers("a --help", [
    ("issue v 500", "ok"),
    ("accept a z", "refused unissued"),
    ("accept a v", "accepted a:1"),
    ("accept a v", "refused spent a:1"),
    ("report a", "v 500 credit a:1\nowed a 500\ntotal 500"),
    ("report --help", "total 0"),
    ("accept --help v", "accepted --help:1"),
  ])
}

test "a tie goes to the least name, in either upload order" with scenarios {
  expect_answers("a b x y", [
    ("issue v 500", "ok"),
    ("accept b v", "accepted b:1"),
    ("accept a v", "accepted a:1"),
    ("send m1 a x", "sent 1"),
    ("send m2 b x", "sent 1"),
    ("send m3 a y", "sent 1"),
    ("send m4 b y", "sent 1"),
    ("deliver m1", "merged 1"),
    ("deliver m2", "merged 1"),
    ("deliver m4", "merged 1"),
    ("deliver m3", "merged 1"),
    ("report x", "v 500 credit a:1 flagged b:1\nowed a 500\ntotal 500"),
    ("report y", "v 500 credit a:1 flagged b:1\nowed a 500\ntotal 500"),
  ])
}

test "a late record moves a credit, and an older message adds nothing" with scenarios {
  expect_answers("a b o", [
    ("issue v 500", "ok"),
    ("issue w 200", "ok"),
    ("accept b v", "accepted b:1"),
    ("send older b o", "sent 1"),
    ("accept b w", "accepted b:2"),
    ("send newer b o", "sent 2"),
    ("deliver newer", "merged 2"),
    ("deliver older", "merged 0"),
    ("report o", "v 500 credit b:1\nw 200 credit b:2\nowed b 700\ntotal 700"),
    ("accept a v", "accepted a:1"),
    ("send late a o", "sent 1"),
    ("deliver late", "merged 1"),
    (
      "report o",
      "v 500 credit a:1 flagged b:1\nw 200 credit b:2\nowed a 500\nowed b 200\ntotal 700",
    ),
  ])
}

test "stamps rank as numbers, and names sort by bytes" with scenarios {
  expect_answers("s9 s10", [
    ("issue u1 1", "ok"),
    ("accept s9 u1", "accepted s9:1"),
    ("issue u2 1", "ok"),
    ("accept s9 u2", "accepted s9:2"),
    ("issue u3 1", "ok"),
    ("accept s9 u3", "accepted s9:3"),
    ("issue u4 1", "ok"),
    ("accept s9 u4", "accepted s9:4"),
    ("issue u5 1", "ok"),
    ("accept s9 u5", "accepted s9:5"),
    ("issue u6 1", "ok"),
    ("accept s9 u6", "accepted s9:6"),
    ("issue u7 1", "ok"),
    ("accept s9 u7", "accepted s9:7"),
    ("issue u8 1", "ok"),
    ("accept s9 u8", "accepted s9:8"),
    ("issue v 500", "ok"),
    ("issue w 200", "ok"),
    ("send m1 s9 s10", "sent 8"),
    ("deliver m1", "merged 8"),
    ("accept s10 w", "accepted s10:9"),
    ("accept s10 v", "accepted s10:10"),
    ("accept s9 v", "accepted s9:9"),
    ("send m2 s9 s10", "sent 9"),
    ("deliver m2", "merged 1"),
    ("accept s10 v", "refused spent s9:9"),
    ("statement s10 s10", "s10:9 w 200 owed\ns10:10 v 500 flagged for s9:9\nbalance 200"),
    (
      "report s10",
      """
        u1 1 credit s9:1
        u2 1 credit s9:2
        u3 1 credit s9:3
        u4 1 credit s9:4
        u5 1 credit s9:5
        u6 1 credit s9:6
        u7 1 credit s9:7
        u8 1 credit s9:8
        v 500 credit s9:9 flagged s10:10
        w 200 credit s10:9
        owed s10 200
        owed s9 508
        total 708
        """,
    ),
  ])
}
