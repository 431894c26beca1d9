// These tests run the real main on a simulated machine.
import server/scenarios { CommandResult, becomes_true, run_command, start_command }

fn with_tool(scene: fn()) { scenarios.run(main, autostart: false, scene) }

// Each step is an event and its answer.
fn expect_answers(nodes: Str, steps: [(Str, Str)]) {
  input = steps.map(((event, _)) => "{event}\n").join("")
  stdout = steps.map(((_, answer)) => "{answer}\n").join("")
  with_tool(() => {
    expect run_command(nodes, input: input) == CommandResult { stdout }
  })
}

fn expect_failure(nodes: Str, input: [u8], stdout: Str, message: Str) {
  expected = CommandResult { exit_code: 2, stdout, stderr: "{message}\n" }
  with_tool(() => { expect run_command(nodes, input: input) == expected })
}

test "each node decides and reports from its own records" with scenarios {
  expect_answers("a --help", [
    ("issue v 500", "ok"),
    ("accept a z", "refused unissued"),
    ("accept a v", "accepted a:1"),
    ("accept a v", "refused spent a:1"),
    ("report a", "v 500 credit a:1\nowed a 500\ntotal 500"),
    ("report --help", "total 0"),
    ("accept --help v", "accepted --help:1"),
  ])
}

test "the given examples of bad lines" with scenarios {
  (input, stdout, message) = each(
    ("issue v\n", "", "line 1: missing"),
    ("\n  report   a \nissue v 0\nreport a\n", "total 0\n", "line 3: malformed"),
    ("issue v 100\nissue v 100\n", "ok\n", "line 2: duplicate"),
  )
  expect_failure("a", input, stdout, message)
}

test "bad arguments fail as line 0" with scenarios {
  (nodes, word) =
    each(("", "missing"), ("''", "malformed"), ("a a B", "malformed"), ("a b a", "duplicate"))
  expect_failure(nodes, "report a\n", "", "line 0: {word}")
}

test "the first failure that applies wins" with scenarios {
  (line, word) = each(
    ("accept x V", "malformed"),
    ("issue v 0", "malformed"),
    ("accept x v", "unknown"),
    ("report x", "unknown"),
  )
  expect_failure("a", "issue v 1\n{line}\n", "ok\n", "line 2: {word}")
}

test "a CR, a byte-order mark and bytes that aren't UTF-8 are malformed" with scenarios {
  input = each(
    concat(["report a\r\n"]),
    concat([[0xef, 0xbb, 0xbf], "report a\n"]),
    concat(["accept ", [0xe2], " v\n"]),
  )
  expect_failure("a", input, "", "line 1: malformed")
}

test "input may be empty, or lack its last LF" with scenarios {
  with_tool(() => {
    expect run_command("a") == CommandResult {}
    expect run_command("a", input: "report a") == CommandResult { stdout: "total 0\n" }
  })
}

test "an event is answered before the input ends" with scenarios {
  with_tool(() => {
    process = start_command("a")
    process.type_text("report a\n")
    expect becomes_true(1s, () => process.stdout() == "total 0\n")
    process.close_input()
    expect process.wait_for_exit(1s) == 0
  })
}
