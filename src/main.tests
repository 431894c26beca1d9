// These tests run the real main on a simulated machine. Each rule's examples are in behavior/, and
// use the two `pub` helpers here.
import random
import server/scenarios { CommandResult, becomes_true, run_command, start_command }
import ./model { Model }
import ./random_input { damaged, lines_per_day, node_names, padded, random_lines }

fn with_tool(scene: fn()) { scenarios.run(main, autostart: false, scene) }

// Each step is an event and its answer.
pub fn expect_answers(nodes: Str, steps: [(Str, Str)]) {
  input = steps.map(((event, _)) => "{event}\n").join("")
  stdout = steps.map(((_, answer)) => "{answer}\n").join("")
  with_tool(() => {
    expect run_command(nodes, input: input) == CommandResult { stdout }
  })
}

pub fn expect_failure(nodes: Str, input: [u8], stdout: Str, message: Str) {
  expected = CommandResult { exit_code: 2, stdout, stderr: "{message}\n" }
  with_tool(() => { expect run_command(nodes, input: input) == expected })
}

test "input may be empty, or lack its last LF" with scenarios {
  with_tool(() => {
    expect run_command("a") == CommandResult {}
    expect run_command("a", input: "report a") == CommandResult { stdout: "total 0\n" }
  })
}

test "an event is answered before the input ends" with scenarios {
  with_tool(() => {
    process = start_command("a")
    process.type_text("report a\n")
    expect becomes_true(1s, () => process.stdout() == "total 0\n")
    process.close_input()
    expect process.wait_for_exit(1s) == 0
  })
}

// Returns a run that has blank lines and extra spaces, and what the model expects of it. A failure
// ends a run, so the failing lines are left out up to a random point, which may be past the end.
fn random_run(edit rng: random.Rng) -> (Text, CommandResult) {
  var model = Model(node_names), lines = List<Text>(), stdout = "", stderr = ""
  may_fail_from = rng.below(lines_per_day)
  for at, whole in random_lines(edit rng) {
    line = match rng.below(8) {
      0 => ""
      1..=2 => damaged(edit rng, whole)
      else => whole
    }

    answer = model.answer(line)
    is_failure = answer is "missing" | "malformed" | "unknown" | "duplicate"
    if is_failure and at < may_fail_from { continue }

    lines.push(padded(edit rng, line))
    if stderr != "" or answer == "" { continue }
    if is_failure { stderr = "line {lines.size}: {answer}\n" } else { stdout += "{answer}\n" }
  }

  input = lines.join("\n") + "\n".repeat(rng.below(2))
  (input, CommandResult { exit_code: if stderr == "" { 0 } else { 2 }, stdout, stderr })
}

test "a whole run's output, error and exit code match the model" (seed: u32) with scenarios {
  var rng = random.new(seed)
  (input, expected) = random_run(edit rng)
  with_tool(() => {
    expect run_command(node_names.join(" "), input: input) == expected
  })
}
