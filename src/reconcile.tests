const issued: Issued = Map.of_pairs([("w", 200), ("v", 500), ("unused", 1)])

fn record(voucher: Str, node: Str, stamp: Int) -> Record { Record { voucher, node, stamp } }

test "no records earn nothing" { expect reconcile([], issued).is_empty() }

test "the first record in rank is credited, and the rest are flagged in rank order" {
  records = [record("w", "a", 1), record("v", "a", 10), record("v", "c", 9), record("v", "b", 9)]
  expect reconcile(records, issued) == [
    Settlement {
      cents: 500,
      credit: record("v", "b", 9),
      flagged: [record("v", "c", 9), record("v", "a", 10)],
    },
    Settlement { cents: 200, credit: record("w", "a", 1), flagged: [] },
  ]
}
