// These tests run the real main on a simulated machine. Each rule's examples are in behavior/, and
// use the two `pub` helpers here.
import random
import server/scenarios { CommandResult, becomes_true, run_command, start_command }
import ./model { Model }
import ./random_input { damaged, lines_per_day, node_names, padded, random_lines }

fn with_tool(scene: fn()) { scenarios.run(main, autostart: false, scene) }

// Each step is an event and its answer.
pub fn expect_answers(nodes: Str, steps: [(Str, Str)]) {
  input = steps.map(((event, _)) => "{event}\n").join("")
  stdout = steps.map(((_, answer)) => "{answer}\n").join("")
  with_tool(() => {
    expect run_command(nodes, input: input) == CommandResult { stdout }
  })
}

pub fn expect_failure(nodes: Str, input: [u8], stdout: Str, message: Str) {
  expected = CommandResult { exit_code: 2, stdout, stderr: "{message}\n" }
  with_tool(() => { expect run_command(nodes, input: input) == expected })
}

test "a new treasurer is refused a voucher that was paid, until the payment reaches it"
    with scenarios {
  expect_answers("a old new", [
    ("treasurer old", "ok"),
    ("issue v 500", "ok"),
    ("issue w 300", "ok"),
    ("accept a v", "accepted a:1"),
    ("send m1 a old", "sent 1"),
    ("deliver m1", "merged 1"),
    ("pay old a", "payment 1 500 v"),
    ("crash old", "ok"),
    ("handover new", "ok"),
    ("pay new a", "refused nothing"),
    ("accept a w", "accepted a:2"),
    ("send m2 a new", "sent 2"),
    ("deliver m2", "merged 2"),
    ("pay new a", "payment 2 300 w"),
    ("pay new a", "refused stale"),
    ("pay new a", "refused stale"),
    ("statement new a", "a:1 v 500 owed\na:2 w 300 paid 2\nbalance 500"),
    ("restart old", "ok"),
    ("send m3 old new", "sent 1 payments 1"),
    ("deliver m3", "merged 0 payments 1"),
    ("pay new a", "refused nothing"),
  ])
}

test "a voucher that was paid to one stall isn't paid to another after a handover" with scenarios {
  expect_answers("a b c", [
    ("treasurer c", "ok"),
    ("issue v 500", "ok"),
    ("accept a v", "accepted a:1"),
    ("accept b v", "accepted b:1"),
    ("accept c v", "accepted c:1"),
    ("pay c c", "payment 1 500 v"),
    ("handover b", "ok"),
    ("pay b b", "refused stale"),
    ("send m1 a b", "sent 1"),
    ("deliver m1", "merged 1"),
    ("pay b b", "refused nothing"),
    ("pay b a", "refused stale"),
    ("send m2 c b", "sent 1 payments 1"),
    ("deliver m2", "merged 1 payments 1"),
    ("pay b a", "refused nothing"),
    ("report b", "v 500 credit c:1 paid 1 flagged a:1,b:1\npaid c 500\ntotal 500"),
  ])
}

test "a treasurer that lacks a payment still pays for other vouchers, and doesn't learn of it"
    with scenarios {
  expect_answers("a b c", [
    ("treasurer a", "ok"),
    ("issue v 500", "ok"),
    ("issue w 300", "ok"),
    ("accept a v", "accepted a:1"),
    ("send before a b", "sent 1"),
    ("deliver before", "merged 1"),
    ("pay a a", "payment 1 500 v"),
    ("handover b", "ok"),
    ("accept b w", "accepted b:2"),
    ("pay b a", "refused stale"),
    ("pay b b", "payment 2 300 w"),
    ("send m1 b c", "sent 2 payments 1"),
    ("deliver m1", "merged 2 payments 1"),
    ("report c", "v 500 credit a:1\nw 300 credit b:2 paid 2\nowed a 500\npaid b 300\ntotal 800"),
    ("send m2 a c", "sent 1 payments 1"),
    ("deliver m2", "merged 0 payments 1"),
    ("send m3 c b", "sent 2 payments 2"),
    ("deliver m3", "merged 0 payments 1"),
    ("pay b a", "refused nothing"),
  ])
}

test "ticket example: a lost payment holds up only the voucher that it covered" with scenarios {
  expect_answers("a old new", [
    ("treasurer old", "ok"),
    ("issue v 1", "ok"),
    ("issue w 1000000", "ok"),
    ("accept a v", "accepted a:1"),
    ("send m1 a old", "sent 1"),
    ("deliver m1", "merged 1"),
    ("pay old a", "payment 1 1 v"),
    ("crash old", "ok"),
    ("handover new", "ok"),
    ("accept a w", "accepted a:2"),
    ("send m2 a new", "sent 2"),
    ("deliver m2", "merged 2"),
    ("pay new a", "payment 2 1000000 w"),
    ("pay new a", "refused stale"),
    ("statement new a", "a:1 v 1 owed\na:2 w 1000000 paid 2\nbalance 1"),
    (
      "report new",
      "v 1 credit a:1\nw 1000000 credit a:2 paid 2\nowed a 1\npaid a 1000000\ntotal 1000001",
    ),
  ])
}

test "ticket example: a voucher that was paid to another stall is left out too" with scenarios {
  expect_answers("a b old new", [
    ("treasurer old", "ok"),
    ("issue v 500", "ok"),
    ("issue w 300", "ok"),
    ("accept b v", "accepted b:1"),
    ("accept a v", "accepted a:1"),
    ("accept a w", "accepted a:2"),
    ("send m1 b old", "sent 1"),
    ("deliver m1", "merged 1"),
    ("pay old b", "payment 1 500 v"),
    ("handover new", "ok"),
    ("send m2 a new", "sent 2"),
    ("deliver m2", "merged 2"),
    ("pay new a", "payment 2 300 w"),
    ("send m3 old new", "sent 1 payments 1"),
    ("deliver m3", "merged 1 payments 1"),
    ("pay new a", "refused nothing"),
    (
      "report new",
      "v 500 credit b:1 paid 1 flagged a:1\nw 300 credit a:2 paid 2\npaid a 300\npaid b 500\ntotal 800",
    ),
  ])
}

test "ticket example: each new sale is paid while an earlier voucher stays left out"
    with scenarios {
  expect_answers("a old new", [
    ("treasurer old", "ok"),
    ("issue v 500", "ok"),
    ("issue w 300", "ok"),
    ("issue x 200", "ok"),
    ("accept a v", "accepted a:1"),
    ("send m1 a old", "sent 1"),
    ("send m2 a new", "sent 1"),
    ("deliver m1", "merged 1"),
    ("deliver m2", "merged 1"),
    ("pay old a", "payment 1 500 v"),
    ("crash old", "ok"),
    ("handover new", "ok"),
    ("pay new a", "refused stale"),
    ("accept a w", "accepted a:2"),
    ("send m3 a new", "sent 2"),
    ("deliver m3", "merged 1"),
    ("pay new a", "payment 2 300 w"),
    ("accept a x", "accepted a:3"),
    ("send m4 a new", "sent 3"),
    ("deliver m4", "merged 1"),
    ("pay new a", "payment 3 200 x"),
    ("pay new a", "refused stale"),
    ("restart old", "ok"),
    ("send m5 old new", "sent 1 payments 1"),
    ("deliver m5", "merged 0 payments 1"),
    ("pay new a", "refused nothing"),
    ("statement new a", "a:1 v 500 paid 1\na:2 w 300 paid 2\na:3 x 200 paid 3\nbalance 0"),
  ])
}

test "ticket example: a left-out voucher is owed until its credit moves" with scenarios {
  expect_answers("a b old new", [
    ("treasurer old", "ok"),
    ("issue v 500", "ok"),
    ("issue w 300", "ok"),
    ("issue x 200", "ok"),
    ("accept b v", "accepted b:1"),
    ("accept b w", "accepted b:2"),
    ("accept a v", "accepted a:1"),
    ("send m1 a new", "sent 1"),
    ("accept a w", "accepted a:2"),
    ("accept a x", "accepted a:3"),
    ("send m2 a new", "sent 3"),
    ("send m3 b old", "sent 2"),
    ("send m4 b new", "sent 2"),
    ("deliver m3", "merged 2"),
    ("deliver m4", "merged 2"),
    ("pay old b", "payment 1 800 v,w"),
    ("handover new", "ok"),
    ("pay new b", "refused stale"),
    ("deliver m1", "merged 1"),
    ("pay new b", "refused stale"),
    ("pay new a", "refused stale"),
    ("deliver m2", "merged 2"),
    ("pay new b", "refused nothing"),
    ("pay new a", "payment 2 200 x"),
    (
      "report new",
      "v 500 credit a:1 flagged b:1\nw 300 credit a:2 flagged b:2\nx 200 credit a:3 paid 2\nowed a 800\npaid a 200\ntotal 1000",
    ),
  ])
}

test "ticket example: each treasurer leaves out what the others have paid" with scenarios {
  expect_answers("a old new", [
    ("treasurer old", "ok"),
    ("issue v5 500", "ok"),
    ("issue v9 300", "ok"),
    ("issue v10 200", "ok"),
    ("issue u 100", "ok"),
    ("accept a v5", "accepted a:1"),
    ("send m1 a old", "sent 1"),
    ("deliver m1", "merged 1"),
    ("pay old a", "payment 1 500 v5"),
    ("handover new", "ok"),
    ("accept a v9", "accepted a:2"),
    ("accept a v10", "accepted a:3"),
    ("send m2 a new", "sent 3"),
    ("deliver m2", "merged 3"),
    ("pay new a", "payment 2 500 v10,v9"),
    ("handover old", "ok"),
    ("accept a u", "accepted a:4"),
    ("send m3 a old", "sent 4"),
    ("deliver m3", "merged 3"),
    ("pay old a", "payment 3 100 u"),
    ("send m4 new a", "sent 3 payments 1"),
    ("deliver m4", "merged 0 payments 1"),
    (
      "statement a a",
      "a:1 v5 500 owed\na:2 v9 300 paid 2\na:3 v10 200 paid 2\na:4 u 100 owed\nbalance 600",
    ),
    ("handover a", "ok"),
    ("pay a a", "refused stale"),
    ("send m5 old a", "sent 4 payments 2"),
    ("deliver m5", "merged 0 payments 2"),
    ("pay a a", "refused nothing"),
  ])
}

test "ticket example: a new treasurer catches up on late payments" with scenarios {
  expect_answers("a old new", [
    ("treasurer old", "ok"),
    ("issue v1 7", "ok"),
    ("accept a v1", "accepted a:1"),
    ("send a1 a old", "sent 1"),
    ("send b1 a new", "sent 1"),
    ("deliver a1", "merged 1"),
    ("pay old a", "payment 1 7 v1"),
    ("send m1 old new", "sent 1 payments 1"),
    ("issue v2 7", "ok"),
    ("accept a v2", "accepted a:2"),
    ("send a2 a old", "sent 2"),
    ("send b2 a new", "sent 2"),
    ("deliver a2", "merged 1"),
    ("pay old a", "payment 2 7 v2"),
    ("send m2 old new", "sent 2 payments 2"),
    ("handover new", "ok"),
    ("deliver b1", "merged 1"),
    ("pay new a", "refused stale"),
    ("deliver m1", "merged 0 payments 1"),
    ("deliver b2", "merged 1"),
    ("pay new a", "refused stale"),
    ("deliver m2", "merged 0 payments 1"),
    ("pay new a", "refused nothing"),
  ])
}

test "ticket examples: bad handovers" with scenarios {
  (input, stdout, message) = each(
    ("handover backup\n", "", "line 1: unknown"),
    ("treasurer office\nhandover\n", "ok\n", "line 2: missing"),
    ("treasurer office\nhandover office a\n", "ok\n", "line 2: malformed"),
  )
  expect_failure("a office", input, stdout, message)
}

test "ticket examples: bad lines" with scenarios {
  (input, stdout, message) = each(
    ("treasurer o\ntreasurer o\n", "ok\n", "line 2: duplicate"),
    ("treasurer o\ncrash o\npay o nobody\n", "ok\nok\n", "line 3: unknown"),
    ("statement o a\nstatement nobody\n", "balance 0\n", "line 2: missing"),
  )
  expect_failure("a o", input, stdout, message)
}

test "given examples: bad lines" with scenarios {
  (input, stdout, message) = each(
    ("issue v\n", "", "line 1: missing"),
    ("\n  report   a \nissue v 0\nreport a\n", "total 0\n", "line 3: malformed"),
    ("issue v 100\nissue v 100\n", "ok\n", "line 2: duplicate"),
  )
  expect_failure("a", input, stdout, message)
}

test "bad arguments fail as line 0" with scenarios {
  (nodes, word) =
    each(("", "missing"), ("''", "malformed"), ("a a B", "malformed"), ("a b a", "duplicate"))
  expect_failure(nodes, "report a\n", "", "line 0: {word}")
}

test "the first failure that applies wins, even on a node that is down" with scenarios {
  (line, word) = each(
    ("accept x V", "malformed"),
    ("issue v 0", "malformed"),
    ("accept x v", "unknown"),
    ("report x", "unknown"),
    ("send M x", "missing"),
    ("send m x A", "malformed"),
    ("send m a x", "unknown"),
    ("send m x a", "unknown"),
    ("send m a a", "duplicate"),
    ("deliver", "missing"),
    ("deliver M", "malformed"),
    ("deliver v", "unknown"),
    ("split a", "missing"),
    ("split x A", "malformed"),
    ("split x x", "unknown"),
    ("heal a a a", "malformed"),
    ("heal a x", "unknown"),
    ("crash x", "unknown"),
    ("restart", "missing"),
    ("restart x", "unknown"),
    ("handover", "missing"),
    ("handover A", "malformed"),
    ("handover x x", "malformed"),
    ("handover x", "unknown"),
    ("pay x", "missing"),
    ("pay x A", "malformed"),
    ("pay a a a", "malformed"),
    ("pay x a", "unknown"),
    ("pay a x", "unknown"),
    ("statement a a a", "malformed"),
    ("statement x a", "unknown"),
    ("statement a x", "unknown"),
  )
  input = "issue v 1\nsend m a a\n{each("crash", "restart")} a\n{line}\n"
  expect_failure("a", input, "ok\nsent 0\nok\n", "line 4: {word}")
}

test "a CR, a byte-order mark and bytes that aren't UTF-8 are malformed" with scenarios {
  input = each(
    concat(["report a\r\n"]),
    concat([[0xef, 0xbb, 0xbf], "report a\n"]),
    concat(["accept ", [0xe2], " v\n"]),
  )
  expect_failure("a", input, "", "line 1: malformed")
}

test "input may be empty, or lack its last LF" with scenarios {
  with_tool(() => {
    expect run_command("a") == CommandResult {}
    expect run_command("a", input: "report a") == CommandResult { stdout: "total 0\n" }
  })
}

test "an event is answered before the input ends" with scenarios {
  with_tool(() => {
    process = start_command("a")
    process.type_text("report a\n")
    expect becomes_true(1s, () => process.stdout() == "total 0\n")
    process.close_input()
    expect process.wait_for_exit(1s) == 0
  })
}

// Returns a run that has blank lines and extra spaces, and what the model expects of it. A failure
// ends a run, so the failing lines are left out up to a random point, which may be past the end.
fn random_run(edit rng: random.Rng) -> (Text, CommandResult) {
  var model = Model(node_names), lines = List<Text>(), stdout = "", stderr = ""
  may_fail_from = rng.below(lines_per_day)
  for at, whole in random_lines(edit rng) {
    line = match rng.below(8) {
      0 => ""
      1..=2 => damaged(edit rng, whole)
      else => whole
    }

    answer = model.answer(line)
    is_failure = answer is "missing" | "malformed" | "unknown" | "duplicate"
    if is_failure and at < may_fail_from { continue }

    lines.push(padded(edit rng, line))
    if stderr != "" or answer == "" { continue }
    if is_failure { stderr = "line {lines.size}: {answer}\n" } else { stdout += "{answer}\n" }
  }

  input = lines.join("\n") + "\n".repeat(rng.below(2))
  (input, CommandResult { exit_code: if stderr == "" { 0 } else { 2 }, stdout, stderr })
}

test "a whole run's output, error and exit code match the model" (seed: u32) with scenarios {
  var rng = random.new(seed)
  (input, expected) = random_run(edit rng)
  with_tool(() => {
    expect run_command(node_names.join(" "), input: input) == expected
  })
}
