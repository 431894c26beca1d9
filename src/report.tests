import ./records { Record, record }

test "an empty report has only a total" { expect report_text([]) == "total 0" }

test "nodes are owed their credits in name order, and flags earn nothing" {
  flagged = [record("u", "c", 1), record("u", "a", 2)]
  settlements = [
    Settlement { cents: 500, credit: record("u", "b", 1), flagged },
    Settlement { cents: 200, credit: record("v", "a", 1), flagged: [] },
    Settlement { cents: 30, credit: record("w", "b", 2), flagged: [] },
  ]
  expect report_text(settlements) == """
    u 500 credit b:1 flagged c:1,a:2
    v 200 credit a:1
    w 30 credit b:2
    owed a 200
    owed b 530
    total 730
    """
}

test "paid credits are summed after those that are owed, and count toward the total" {
  flagged = [record("t", "a", 1)]
  settlements = [
    Settlement { cents: 4000, credit: record("t", "c", 1), flagged, payment: 2 },
    Settlement { cents: 500, credit: record("u", "b", 1), flagged: [], payment: 1 },
    Settlement { cents: 200, credit: record("v", "c", 2), flagged: [] },
    Settlement { cents: 30, credit: record("w", "b", 2), flagged: [], payment: 10 },
  ]
  expect report_text(settlements) == """
    t 4000 credit c:1 paid 2 flagged a:1
    u 500 credit b:1 paid 1
    v 200 credit c:2
    w 30 credit b:2 paid 10
    owed c 200
    paid b 530
    paid c 4000
    total 4730
    """
}

test "a voucher's line names every flagged record, however many there are" {
  var flagged = List<Record>(), expected = "v 500 credit a:1"
  for stamp in 1..=each(0, 1, 2, 3, 120) {
    flagged.push(record("v", "n{stamp}", stamp))
    expected += if stamp == 1 { " flagged n1:1" } else { ",n{stamp}:{stamp}" }
  }

  expect voucher_line(Settlement { cents: 500, credit: record("v", "a", 1), flagged }) == expected
}
