import ./records { Record }

fn record(voucher: Str, node: Str, stamp: Int) -> Record { Record { voucher, node, stamp } }

test "an empty report has only a total" { expect report_text([]) == "total 0" }

test "nodes are owed their credits in name order, and flags earn nothing" {
  flagged = [record("u", "c", 1), record("u", "a", 2)]
  settlements = [
    Settlement { cents: 500, credit: record("u", "b", 1), flagged },
    Settlement { cents: 200, credit: record("v", "a", 1), flagged: [] },
    Settlement { cents: 30, credit: record("w", "b", 2), flagged: [] },
  ]
  expect report_text(settlements) == """
    u 500 credit b:1 flagged c:1,a:2
    v 200 credit a:1
    w 30 credit b:2
    owed a 200
    owed b 530
    total 730
    """
}
