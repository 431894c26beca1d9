// Passing the treasurer's job to another node (R14).
import server/scenarios
import ../main { expect_answers, expect_failure }

test "a handover needs a treasurer, and may be to a node that is down" with scenarios {
  input = """
    issue v 500
    accept a v
    handover a
    pay a a
    treasurer b
    crash a
    handover a
    pay a a
    restart a
    handover a
    pay a a
    treasurer a
    """
  stdout = """
    ok
    accepted a:1
    refused vacant
    refused unauthorized
    ok
    ok
    ok
    down
    ok
    ok
    payment 1 500 v
    """
  expect_failure("a b", input, "{stdout}\n", "line 12: duplicate")
}

test "the old treasurer needn't take part in a handover" with scenarios {
  expect_answers("a office backup", [
    ("treasurer office", "ok"),
    ("issue v 500", "ok"),
    ("accept a v", "accepted a:1"),
    ("send m1 a office", "sent 1"),
    ("deliver m1", "merged 1"),
    ("crash office", "ok"),
    ("split office backup", "ok"),
    ("handover backup", "ok"),
    ("pay backup a", "refused nothing"),
    ("send m2 a backup", "sent 1"),
    ("deliver m2", "merged 1"),
    ("pay backup a", "payment 1 500 v"),
    ("pay office a", "down"),
    ("restart office", "ok"),
    ("pay office a", "refused unauthorized"),
    ("statement office a", "a:1 v 500 owed\nbalance 500"),
    ("statement backup a", "a:1 v 500 paid 1\nbalance 0"),
  ])
}

test "the new treasurer carries on the numbers, and the old one can't pay" with scenarios {
  expect_answers("a office backup", [
    ("treasurer office", "ok"),
    ("issue v 500", "ok"),
    ("issue w 300", "ok"),
    ("accept a v", "accepted a:1"),
    ("send m1 a office", "sent 1"),
    ("deliver m1", "merged 1"),
    ("pay office a", "payment 1 500 v"),
    ("accept a w", "accepted a:2"),
    ("send m2 a office", "sent 2"),
    ("deliver m2", "merged 1"),
    ("send m3 office backup", "sent 2 payments 1"),
    ("deliver m3", "merged 2 payments 1"),
    ("pay backup a", "refused unauthorized"),
    ("handover backup", "ok"),
    ("pay office a", "refused unauthorized"),
    ("pay backup a", "payment 2 300 w"),
    ("report backup", "v 500 credit a:1 paid 1\nw 300 credit a:2 paid 2\npaid a 800\ntotal 800"),
    (
      "report office",
      "v 500 credit a:1 paid 1\nw 300 credit a:2\nowed a 300\npaid a 500\ntotal 800",
    ),
  ])
}

test "a new treasurer pays from its own report" with scenarios {
  expect_answers("a b office backup", [
    ("treasurer office", "ok"),
    ("issue v 500", "ok"),
    ("accept a v", "accepted a:1"),
    ("accept b v", "accepted b:1"),
    ("send m1 a office", "sent 1"),
    ("send m2 b office", "sent 1"),
    ("send m3 b backup", "sent 1"),
    ("deliver m1", "merged 1"),
    ("deliver m2", "merged 1"),
    ("deliver m3", "merged 1"),
    ("pay office b", "refused nothing"),
    ("handover backup", "ok"),
    ("report backup", "v 500 credit b:1\nowed b 500\ntotal 500"),
    ("report office", "v 500 credit a:1 flagged b:1\nowed a 500\ntotal 500"),
    ("pay backup b", "payment 1 500 v"),
    ("send m4 backup office", "sent 1 payments 1"),
    ("deliver m4", "merged 0 payments 1"),
    ("report office", "v 500 credit b:1 paid 1 flagged a:1\npaid b 500\ntotal 500"),
  ])
}

test "the job may pass back" with scenarios {
  expect_answers("a b office backup", [
    ("treasurer office", "ok"),
    ("issue v 500", "ok"),
    ("issue w 300", "ok"),
    ("issue x 200", "ok"),
    ("issue y 100", "ok"),
    ("accept a v", "accepted a:1"),
    ("accept a w", "accepted a:2"),
    ("accept b x", "accepted b:1"),
    ("send m1 b backup", "sent 1"),
    ("deliver m1", "merged 1"),
    ("send m2 a office", "sent 2"),
    ("deliver m2", "merged 2"),
    ("pay office b", "refused nothing"),
    ("pay office a", "payment 1 800 v,w"),
    ("send m3 office backup", "sent 2 payments 1"),
    ("deliver m3", "merged 2 payments 1"),
    ("handover backup", "ok"),
    ("pay backup a", "refused nothing"),
    ("pay backup b", "payment 2 200 x"),
    ("accept a y", "accepted a:3"),
    ("send m4 a office", "sent 3"),
    ("deliver m4", "merged 1"),
    ("send m5 backup office", "sent 3 payments 2"),
    ("deliver m5", "merged 1 payments 1"),
    ("handover office", "ok"),
    ("pay backup a", "refused unauthorized"),
    ("pay office b", "refused nothing"),
    ("pay office a", "payment 3 100 y"),
    (
      "report office",
      """
        v 500 credit a:1 paid 1
        w 300 credit a:2 paid 1
        x 200 credit b:1 paid 2
        y 100 credit a:3 paid 3
        paid a 900
        paid b 200
        total 1100
        """,
    ),
  ])
}
