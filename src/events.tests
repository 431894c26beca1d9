test "extra spaces and blank lines are ignored" {
  expect parse_event("  accept   a  v ") == :accept("a", "v")
  expect parse_event(each("", "   ")) is none
}

test "only a space separates fields" {
  expect parse_event(each("\t", "\r", "report\ta", "report a\r")) fails :malformed
  expect parse_event("accept a\tv") fails :missing
}

test "too few fields are missing, even if one of them is bad" {
  expect parse_event(each("issue", "issue v", "issue V", "accept a", "report")) fails :missing
  expect parse_event(each("treasurer", "handover", "pay", "pay A", "statement a")) fails :missing
}

test "an unrecognised event or an extra field is malformed" {
  expect parse_event(each("refund", "Report a", "report a b", "issue v 1 1")) fails :malformed
}

test "a name is 1 to 32 lower-case letters, digits and hyphens" {
  good = each("a", "-", "az-09", "x".repeat(32))
  expect parse_name(good) == good
  expect parse_name(each("", "A", "a_b", "a:1", "a,b", "é", "x".repeat(33))) fails :malformed
}

test "cents are 1 to 1000000, in plain digits" {
  expect parse_cents("1") == 1
  expect parse_cents("1000000") == 1_000_000
  bad = each("0", "01", "1000001", "+1", "-1", "1.0", "1_0", "1e3", "18446744073709551617")
  expect parse_cents(bad) fails :malformed
}

test "the arguments are one or more names" {
  expect parse_node_names(["a", "--help"]) == ["a", "--help"]
  expect parse_node_names([]) fails :missing
  expect parse_node_names(["a", "a", ""]) fails :malformed
}
