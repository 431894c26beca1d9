// Bad arguments and bad lines, which end the run.
import server/scenarios
import ../main { expect_failure }

test "bad arguments fail as line 0" with scenarios {
  (nodes, word) =
    each(("", "missing"), ("''", "malformed"), ("a a B", "malformed"), ("a b a", "duplicate"))
  expect_failure(nodes, "report a\n", "", "line 0: {word}")
}

test "a bad line fails with its number, and the earlier answers stand" with scenarios {
  (input, stdout, message) = each(
    ("issue v\n", "", "line 1: missing"),
    ("statement o a\nstatement nobody\n", "balance 0\n", "line 2: missing"),
    ("treasurer o\nhandover\n", "ok\n", "line 2: missing"),
    ("\n  report   a \nissue v 0\nreport a\n", "total 0\n", "line 3: malformed"),
    ("report a\nreport a\r\nreport a\n", "total 0\n", "line 2: malformed"),
    ("treasurer o\nhandover o a\n", "ok\n", "line 2: malformed"),
    ("handover backup\n", "", "line 1: unknown"),
    ("treasurer o\ncrash o\npay o nobody\n", "ok\nok\n", "line 3: unknown"),
    ("issue v 100\nissue v 100\n", "ok\n", "line 2: duplicate"),
    ("treasurer o\ntreasurer o\n", "ok\n", "line 2: duplicate"),
  )
  expect_failure("a o", input, stdout, message)
}

test "the first failure that applies wins, even on a node that is down" with scenarios {
  (line, word) = each(
    ("accept x V", "malformed"),
    ("issue v 0", "malformed"),
    ("accept x v", "unknown"),
    ("report x", "unknown"),
    ("send M x", "missing"),
    ("send m x A", "malformed"),
    ("send m a x", "unknown"),
    ("send m x a", "unknown"),
    ("send m a a", "duplicate"),
    ("deliver", "missing"),
    ("deliver M", "malformed"),
    ("deliver v", "unknown"),
    ("split a", "missing"),
    ("split x A", "malformed"),
    ("split x x", "unknown"),
    ("heal a a a", "malformed"),
    ("heal a x", "unknown"),
    ("crash x", "unknown"),
    ("restart", "missing"),
    ("restart x", "unknown"),
    ("handover", "missing"),
    ("handover A", "malformed"),
    ("handover x x", "malformed"),
    ("handover x", "unknown"),
    ("pay x", "missing"),
    ("pay x A", "malformed"),
    ("pay a a a", "malformed"),
    ("pay x a", "unknown"),
    ("pay a x", "unknown"),
    ("statement a a a", "malformed"),
    ("statement x a", "unknown"),
    ("statement a x", "unknown"),
  )
  input = "issue v 1\nsend m a a\n{each("crash", "restart")} a\n{line}\n"
  expect_failure("a", input, "ok\nsent 0\nok\n", "line 4: {word}")
}

test "a CR, a byte-order mark and bytes that aren't UTF-8 are malformed" with scenarios {
  input = each(
    concat(["report a\r\n"]),
    concat([[0xef, 0xbb, 0xbf], "report a\n"]),
    concat(["accept ", [0xe2], " v\n"]),
  )
  expect_failure("a", input, "", "line 1: malformed")
}

test "a name may look like an option, but may not pass 32 characters" with scenarios {
  longest = "x".repeat(32)
  input = "issue {longest} 1000000\naccept --help {longest}\nreport --\naccept -- {longest}x\n"
  expect_failure("--help --", input, "ok\naccepted --help:1\ntotal 0\n", "line 4: malformed")
}
