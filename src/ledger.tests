import ./records { record }

const issued: Issued = Map.of_pairs([("v", 500), ("w", 200)])

test "stamps count up from 1" {
  var ledger = Ledger()
  expect ledger.accept("a", issued, "w") == :accepted(record("w", "a", 1))
  expect ledger.accept("a", issued, "v") == :accepted(record("v", "a", 2))
}

test "a spent or unissued voucher is refused, and leaves no record" {
  var ledger = Ledger()
  _ = ledger.accept("a", issued, "v")
  expect ledger.accept("a", issued, "v") == :spent(record("v", "a", 1))
  expect ledger.accept("a", issued, "z") == :unissued
  expect ledger.records.keys() == [record("v", "a", 1)]
}

test "a merge skips the records that are held or repeated" {
  first = record("v", "a", 1)
  second = record("v", "b", 1)
  var ledger = Ledger()
  expect ledger.merge([]) == 0
  expect ledger.merge([first, first]) == 1
  expect ledger.merge([second, first, second]) == 1
  expect ledger.records.keys() == [first, second]
}

test "the next stamp is above those that were received" {
  var ledger = Ledger()
  _ = ledger.merge([record("w", "b", 7), record("w", "c", 2)])
  expect ledger.accept("a", issued, "v") == :accepted(record("v", "a", 8))
}

test "a refusal names the least stamp as a number, and then the least node name" {
  var ledger = Ledger()
  _ = ledger.merge([record("v", "a", 10), record("v", "b2", 9), record("v", "b10", 9)])
  _ = ledger.merge([record("v", "c", 9)])
  expect ledger.accept("a", issued, "v") == :spent(record("v", "b10", 9))
}

test "a stall's sales are found among the others', once each" {
  var ledger = Ledger()
  _ = ledger.merge([record("w", "b", 2), record("w", "c", 1), record("w", "b", 2)])
  _ = ledger.accept("a", issued, "v")
  _ = ledger.merge([record("v", "b", 1)])
  expect ledger.sales_of("a") == [record("v", "a", 3)]
  expect ledger.sales_of("b") == [record("w", "b", 2), record("v", "b", 1)]
  expect ledger.sales_of("b", start: each(1, 3)) == [record("v", "b", 1)]
  expect ledger.sales_of("b", start: 4).is_empty()
  expect ledger.sales_of("d").is_empty()
}
