// These tests run the real main on a simulated machine. Each rule's examples are in behavior/, and
// use the two `pub` helpers here.
import random
import server/scenarios { CommandResult, becomes_true, run_command, start_command }
import ./model { Model }
import ./random_input { damaged, lines_per_day, node_names, padded, random_lines }

fn with_tool(scene: fn()) { scenarios.run(main, autostart: false, scene) }

// Each step is an event and its answer.
pub fn expect_answers(nodes: Str, steps: [(Str, Str)]) {
  input = steps.map(((event, _)) => "{event}\n").join("")
  stdout = steps.map(((_, answer)) => "{answer}\n").join("")
  with_tool(() => {
    expect run_command(nodes, input: input) == CommandResult { stdout }
  })
}

pub fn expect_failure(nodes: Str, input: [u8], stdout: Str, message: Str) {
  expected = CommandResult { exit_code: 2, stdout, stderr: "{message}\n" }
  with_tool(() => { expect run_command(nodes, input: input) == expected })
}

test "ticket examples: bad handovers" with scenarios {
  (input, stdout, message) = each(
    ("handover backup\n", "", "line 1: unknown"),
    ("treasurer office\nhandover\n", "ok\n", "line 2: missing"),
    ("treasurer office\nhandover office a\n", "ok\n", "line 2: malformed"),
  )
  expect_failure("a office", input, stdout, message)
}

test "ticket examples: bad lines" with scenarios {
  (input, stdout, message) = each(
    ("treasurer o\ntreasurer o\n", "ok\n", "line 2: duplicate"),
    ("treasurer o\ncrash o\npay o nobody\n", "ok\nok\n", "line 3: unknown"),
    ("statement o a\nstatement nobody\n", "balance 0\n", "line 2: missing"),
  )
  expect_failure("a o", input, stdout, message)
}

test "given examples: bad lines" with scenarios {
  (input, stdout, message) = each(
    ("issue v\n", "", "line 1: missing"),
    ("\n  report   a \nissue v 0\nreport a\n", "total 0\n", "line 3: malformed"),
    ("issue v 100\nissue v 100\n", "ok\n", "line 2: duplicate"),
  )
  expect_failure("a", input, stdout, message)
}

test "bad arguments fail as line 0" with scenarios {
  (nodes, word) =
    each(("", "missing"), ("''", "malformed"), ("a a B", "malformed"), ("a b a", "duplicate"))
  expect_failure(nodes, "report a\n", "", "line 0: {word}")
}

test "the first failure that applies wins, even on a node that is down" with scenarios {
  (line, word) = each(
    ("accept x V", "malformed"),
    ("issue v 0", "malformed"),
    ("accept x v", "unknown"),
    ("report x", "unknown"),
    ("send M x", "missing"),
    ("send m x A", "malformed"),
    ("send m a x", "unknown"),
    ("send m x a", "unknown"),
    ("send m a a", "duplicate"),
    ("deliver", "missing"),
    ("deliver M", "malformed"),
    ("deliver v", "unknown"),
    ("split a", "missing"),
    ("split x A", "malformed"),
    ("split x x", "unknown"),
    ("heal a a a", "malformed"),
    ("heal a x", "unknown"),
    ("crash x", "unknown"),
    ("restart", "missing"),
    ("restart x", "unknown"),
    ("handover", "missing"),
    ("handover A", "malformed"),
    ("handover x x", "malformed"),
    ("handover x", "unknown"),
    ("pay x", "missing"),
    ("pay x A", "malformed"),
    ("pay a a a", "malformed"),
    ("pay x a", "unknown"),
    ("pay a x", "unknown"),
    ("statement a a a", "malformed"),
    ("statement x a", "unknown"),
    ("statement a x", "unknown"),
  )
  input = "issue v 1\nsend m a a\n{each("crash", "restart")} a\n{line}\n"
  expect_failure("a", input, "ok\nsent 0\nok\n", "line 4: {word}")
}

test "a CR, a byte-order mark and bytes that aren't UTF-8 are malformed" with scenarios {
  input = each(
    concat(["report a\r\n"]),
    concat([[0xef, 0xbb, 0xbf], "report a\n"]),
    concat(["accept ", [0xe2], " v\n"]),
  )
  expect_failure("a", input, "", "line 1: malformed")
}

test "input may be empty, or lack its last LF" with scenarios {
  with_tool(() => {
    expect run_command("a") == CommandResult {}
    expect run_command("a", input: "report a") == CommandResult { stdout: "total 0\n" }
  })
}

test "an event is answered before the input ends" with scenarios {
  with_tool(() => {
    process = start_command("a")
    process.type_text("report a\n")
    expect becomes_true(1s, () => process.stdout() == "total 0\n")
    process.close_input()
    expect process.wait_for_exit(1s) == 0
  })
}

// Returns a run that has blank lines and extra spaces, and what the model expects of it. A failure
// ends a run, so the failing lines are left out up to a random point, which may be past the end.
fn random_run(edit rng: random.Rng) -> (Text, CommandResult) {
  var model = Model(node_names), lines = List<Text>(), stdout = "", stderr = ""
  may_fail_from = rng.below(lines_per_day)
  for at, whole in random_lines(edit rng) {
    line = match rng.below(8) {
      0 => ""
      1..=2 => damaged(edit rng, whole)
      else => whole
    }

    answer = model.answer(line)
    is_failure = answer is "missing" | "malformed" | "unknown" | "duplicate"
    if is_failure and at < may_fail_from { continue }

    lines.push(padded(edit rng, line))
    if stderr != "" or answer == "" { continue }
    if is_failure { stderr = "line {lines.size}: {answer}\n" } else { stdout += "{answer}\n" }
  }

  input = lines.join("\n") + "\n".repeat(rng.below(2))
  (input, CommandResult { exit_code: if stderr == "" { 0 } else { 2 }, stdout, stderr })
}

test "a whole run's output, error and exit code match the model" (seed: u32) with scenarios {
  var rng = random.new(seed)
  (input, expected) = random_run(edit rng)
  with_tool(() => {
    expect run_command(node_names.join(" "), input: input) == expected
  })
}
