const issued: Issued = Map.of_pairs([("v", 500), ("w", 200)])

fn record(voucher: Str, node: Str, stamp: Int) -> Record { Record { voucher, node, stamp } }

test "stamps count up from 1" {
  var ledger = Ledger()
  expect ledger.accept("a", issued, "w") == :accepted(record("w", "a", 1))
  expect ledger.accept("a", issued, "v") == :accepted(record("v", "a", 2))
}

test "a spent or unissued voucher is refused, and leaves no record" {
  var ledger = Ledger()
  _ = ledger.accept("a", issued, "v")
  expect ledger.accept("a", issued, "v") == :spent(record("v", "a", 1))
  expect ledger.accept("a", issued, "z") == :unissued
  expect ledger.records.keys() == [record("v", "a", 1)]
}
