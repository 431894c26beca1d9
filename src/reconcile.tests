import ./payments { Payments }
import ./records { record }

const issued: Issued = Map.of_pairs([("w", 200), ("v", 500), ("unused", 1)])

fn reconcile_without_payments(records: [Record]) -> List<Settlement> {
  payments = Payments()
  numbers = Set<Int>()
  reconcile(records, issued, KnownPayments(payments, numbers))
}

test "no records earn nothing" { expect reconcile_without_payments([]).is_empty() }

test "the first record in rank is credited, and the rest are flagged in rank order" {
  records = [record("w", "a", 1), record("v", "a", 10), record("v", "c", 9), record("v", "b", 9)]
  expect reconcile_without_payments(records) == [
    Settlement {
      cents: 500,
      credit: record("v", "b", 9),
      flagged: [record("v", "c", 9), record("v", "a", 10)],
    },
    Settlement { cents: 200, credit: record("w", "a", 1), flagged: [] },
  ]
}

test "a known payment fixes the credit, and one that isn't known yet doesn't" {
  v = [record("v", "a", 1), record("v", "b", 1), record("v", "c", 1)]
  w = [record("w", "a", 2), record("w", "b", 2)]
  var payments = Payments()
  is_v_first = each(true, false)
  for credit in if is_v_first { [v[1], w[1]] } else { [w[1], v[1]] } { payments.add([credit]) }

  number = if is_v_first { 1 } else { 2 }
  numbers = Set.of([number])
  known = KnownPayments(payments, numbers)
  expect reconcile([w[1], v[2], v[1], w[0], v[0]], issued, known) == [
    Settlement { cents: 500, credit: v[1], flagged: [v[0], v[2]], payment: number },
    Settlement { cents: 200, credit: w[0], flagged: [w[1]] },
  ]
}
