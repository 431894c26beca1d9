// Vouchers that `pay` leaves out, since a payment that the treasurer doesn't know covered them
// (R10).
import server/scenarios
import ../main { expect_answers }

// In the opening, `old` pays `a` for `v`, and crashes before telling anyone. `new` takes over.
fn expect_after_lost_payment(v_cents: Int, steps: [(Str, Str)]) {
  issue = "issue v {v_cents}"
  payment = "payment 1 {v_cents} v"
  opening: List<(Str, Str)> = [
    ("treasurer old", "ok"),
    (issue[..], "ok"),
    ("accept a v", "accepted a:1"),
    ("send v-to-old a old", "sent 1"),
    ("send v-to-new a new", "sent 1"),
    ("deliver v-to-old", "merged 1"),
    ("pay old a", payment[..]),
    ("crash old", "ok"),
    ("handover new", "ok"),
  ]
  expect_answers("a old new", opening + steps)
}

test "a lost payment holds up only its own voucher, which still shows as owed" with scenarios {
  expect_after_lost_payment(v_cents: 1, steps: [
    ("issue w 1000000", "ok"),
    ("accept a w", "accepted a:2"),
    ("send m a new", "sent 2"),
    ("deliver m", "merged 2"),
    ("pay new a", "payment 2 1000000 w"),
    ("pay new a", "refused stale"),
    ("pay new a", "refused stale"),
    ("statement new a", "a:1 v 1 owed\na:2 w 1000000 paid 2\nbalance 1"),
    (
      "report new",
      "v 1 credit a:1\nw 1000000 credit a:2 paid 2\nowed a 1\npaid a 1000000\ntotal 1000001",
    ),
  ])
}

test "new sales are paid, and refusals are stale until the lost payment arrives" with scenarios {
  expect_after_lost_payment(v_cents: 500, steps: [
    ("pay new a", "refused nothing"),
    ("deliver v-to-new", "merged 1"),
    ("pay new a", "refused stale"),
    ("issue w 300", "ok"),
    ("accept a w", "accepted a:2"),
    ("send m1 a new", "sent 2"),
    ("deliver m1", "merged 1"),
    ("pay new a", "payment 2 300 w"),
    ("issue x 200", "ok"),
    ("accept a x", "accepted a:3"),
    ("send m2 a new", "sent 3"),
    ("deliver m2", "merged 1"),
    ("pay new a", "payment 3 200 x"),
    ("pay new a", "refused stale"),
    ("restart old", "ok"),
    ("send m3 old new", "sent 1 payments 1"),
    ("deliver m3", "merged 0 payments 1"),
    ("pay new a", "refused nothing"),
    ("statement new a", "a:1 v 500 paid 1\na:2 w 300 paid 2\na:3 x 200 paid 3\nbalance 0"),
  ])
}

test "a treasurer that lacks a payment still pays other stalls, and doesn't learn of it"
    with scenarios {
  expect_answers("a b c", [
    ("treasurer a", "ok"),
    ("issue v 500", "ok"),
    ("issue w 300", "ok"),
    ("accept a v", "accepted a:1"),
    ("send before a b", "sent 1"),
    ("deliver before", "merged 1"),
    ("pay a a", "payment 1 500 v"),
    ("handover b", "ok"),
    ("accept b w", "accepted b:2"),
    ("pay b a", "refused stale"),
    ("pay b b", "payment 2 300 w"),
    ("send m1 b c", "sent 2 payments 1"),
    ("deliver m1", "merged 2 payments 1"),
    ("report c", "v 500 credit a:1\nw 300 credit b:2 paid 2\nowed a 500\npaid b 300\ntotal 800"),
    ("send m2 a c", "sent 1 payments 1"),
    ("deliver m2", "merged 0 payments 1"),
    ("send m3 c b", "sent 2 payments 2"),
    ("deliver m3", "merged 0 payments 1"),
    ("pay b a", "refused nothing"),
  ])
}

test "a voucher that was paid to another stall is left out too" with scenarios {
  expect_answers("a b old new", [
    ("treasurer old", "ok"),
    ("issue v 500", "ok"),
    ("issue w 300", "ok"),
    ("accept b v", "accepted b:1"),
    ("accept a v", "accepted a:1"),
    ("accept a w", "accepted a:2"),
    ("send m1 b old", "sent 1"),
    ("deliver m1", "merged 1"),
    ("pay old b", "payment 1 500 v"),
    ("handover new", "ok"),
    ("send m2 a new", "sent 2"),
    ("deliver m2", "merged 2"),
    ("pay new a", "payment 2 300 w"),
    ("send m3 old new", "sent 1 payments 1"),
    ("deliver m3", "merged 1 payments 1"),
    ("pay new a", "refused nothing"),
    (
      "report new",
      "v 500 credit b:1 paid 1 flagged a:1\nw 300 credit a:2 paid 2\npaid a 300\npaid b 500\ntotal 800",
    ),
  ])
}

test "a voucher stays left out whichever stall has its credit" with scenarios {
  expect_answers("a b c", [
    ("treasurer c", "ok"),
    ("issue v 500", "ok"),
    ("accept a v", "accepted a:1"),
    ("accept b v", "accepted b:1"),
    ("accept c v", "accepted c:1"),
    ("pay c c", "payment 1 500 v"),
    ("handover b", "ok"),
    ("pay b b", "refused stale"),
    ("send m1 a b", "sent 1"),
    ("deliver m1", "merged 1"),
    ("pay b b", "refused nothing"),
    ("pay b a", "refused stale"),
    ("send m2 c b", "sent 1 payments 1"),
    ("deliver m2", "merged 1 payments 1"),
    ("pay b a", "refused nothing"),
    ("report b", "v 500 credit c:1 paid 1 flagged a:1,b:1\npaid c 500\ntotal 500"),
  ])
}

test "a left-out voucher is owed until its credit moves" with scenarios {
  expect_answers("a b old new", [
    ("treasurer old", "ok"),
    ("issue v 500", "ok"),
    ("issue w 300", "ok"),
    ("issue x 200", "ok"),
    ("accept b v", "accepted b:1"),
    ("accept b w", "accepted b:2"),
    ("accept a v", "accepted a:1"),
    ("send m1 a new", "sent 1"),
    ("accept a w", "accepted a:2"),
    ("accept a x", "accepted a:3"),
    ("send m2 a new", "sent 3"),
    ("send m3 b old", "sent 2"),
    ("send m4 b new", "sent 2"),
    ("deliver m3", "merged 2"),
    ("deliver m4", "merged 2"),
    ("pay old b", "payment 1 800 v,w"),
    ("handover new", "ok"),
    ("pay new b", "refused stale"),
    ("deliver m1", "merged 1"),
    ("pay new b", "refused stale"),
    ("pay new a", "refused stale"),
    ("deliver m2", "merged 2"),
    ("pay new b", "refused nothing"),
    ("pay new a", "payment 2 200 x"),
    (
      "report new",
      "v 500 credit a:1 flagged b:1\nw 300 credit a:2 flagged b:2\nx 200 credit a:3 paid 2\nowed a 800\npaid a 200\ntotal 1000",
    ),
  ])
}

test "each treasurer leaves out what the others have paid" with scenarios {
  expect_answers("a old new", [
    ("treasurer old", "ok"),
    ("issue v5 500", "ok"),
    ("issue v9 300", "ok"),
    ("issue v10 200", "ok"),
    ("issue u 100", "ok"),
    ("accept a v5", "accepted a:1"),
    ("send m1 a old", "sent 1"),
    ("deliver m1", "merged 1"),
    ("pay old a", "payment 1 500 v5"),
    ("handover new", "ok"),
    ("accept a v9", "accepted a:2"),
    ("accept a v10", "accepted a:3"),
    ("send m2 a new", "sent 3"),
    ("deliver m2", "merged 3"),
    ("pay new a", "payment 2 500 v10,v9"),
    ("handover old", "ok"),
    ("accept a u", "accepted a:4"),
    ("send m3 a old", "sent 4"),
    ("deliver m3", "merged 3"),
    ("pay old a", "payment 3 100 u"),
    ("send m4 new a", "sent 3 payments 1"),
    ("deliver m4", "merged 0 payments 1"),
    (
      "statement a a",
      "a:1 v5 500 owed\na:2 v9 300 paid 2\na:3 v10 200 paid 2\na:4 u 100 owed\nbalance 600",
    ),
    ("handover a", "ok"),
    ("pay a a", "refused stale"),
    ("send m5 old a", "sent 4 payments 2"),
    ("deliver m5", "merged 0 payments 2"),
    ("pay a a", "refused nothing"),
  ])
}

test "a new treasurer catches up on late payments" with scenarios {
  expect_answers("a old new", [
    ("treasurer old", "ok"),
    ("issue v1 7", "ok"),
    ("accept a v1", "accepted a:1"),
    ("send a1 a old", "sent 1"),
    ("send b1 a new", "sent 1"),
    ("deliver a1", "merged 1"),
    ("pay old a", "payment 1 7 v1"),
    ("send m1 old new", "sent 1 payments 1"),
    ("issue v2 7", "ok"),
    ("accept a v2", "accepted a:2"),
    ("send a2 a old", "sent 2"),
    ("send b2 a new", "sent 2"),
    ("deliver a2", "merged 1"),
    ("pay old a", "payment 2 7 v2"),
    ("send m2 old new", "sent 2 payments 2"),
    ("handover new", "ok"),
    ("deliver b1", "merged 1"),
    ("pay new a", "refused stale"),
    ("deliver m1", "merged 0 payments 1"),
    ("deliver b2", "merged 1"),
    ("pay new a", "refused stale"),
    ("deliver m2", "merged 0 payments 1"),
    ("pay new a", "refused nothing"),
  ])
}
