// What the spec says of a stall's credits and its statement, and what follows from that. None of
// this runs.
part of account

pub spec fn value_of(credits: [Record], issued: Issued) -> Int {
  credits.sum(credit => issued.get(credit.voucher) else 0)
}

// These are all of the stall's owed credits and no others, once each, in their vouchers' order.
pub spec fn are_owed_credits(
  credits: [Record],
  stall: Str,
  held: [Record],
  known: KnownPayments,
) -> Bool {
  credits.strictly_sorted((a, b) => a.voucher < b.voucher) and every record: Record {
    credits.has(record) == (record.node == stall and is_owed(record, held, known))
  }
}

pub spec fn owes_anything(stall: Str, held: [Record], known: KnownPayments) -> Bool {
  any record in held { record.node == stall and is_owed(record, held, known) }
}

// R13: there's a line for each of the stall's records, and then the sum of its owed credits.
spec fn is_statement(
  lines: [Text],
  stall: Str,
  held: [Record],
  issued: Issued,
  known: KnownPayments,
) -> Bool {
  balance = lines.last() else return false
  (any sales: List<Record> {
    are_sales(sales, stall, held)
      and lines.size == sales.size + 1
      and every at, sale in sales { is_sale_line(lines[at], sale, held, issued, known) }
  })
    and any owed: List<Record> {
      are_owed_credits(owed, stall, held, known) and balance == "balance {value_of(owed, issued)}"
    }
}

// These are all of the stall's records and no others, once each, in stamp order.
spec fn are_sales(sales: [Record], stall: Str, held: [Record]) -> Bool {
  sales.sorted((a, b) => a.stamp < b.stamp)
    and sales.all_distinct(sale => sale)
    and every record: Record {
      sales.has(record) == (record.node == stall and held.has(record))
    }
}

// R13's three kinds of line. `is_credit` is also what decides a report's credits.
spec fn is_sale_line(
  line: Str,
  sale: Record,
  held: [Record],
  issued: Issued,
  known: KnownPayments,
) -> Bool {
  cents = issued.get(sale.voucher) else return false
  if not is_credit(sale, held, known) {
    return any credit in held {
      credit.voucher == sale.voucher
        and is_credit(credit, held, known)
        and line
          == "{sale.node}:{sale.stamp} {sale.voucher} {cents} flagged for {credit.node}:{credit.stamp}"
    }
  }

  if known.payout(sale.voucher) is some(payout) {
    return line == "{sale.node}:{sale.stamp} {sale.voucher} {cents} paid {payout.number}"
  }

  line == "{sale.node}:{sale.stamp} {sale.voucher} {cents} owed"
}

// A statement's balance is made of these credits. They are exactly the ones that the report has as
// owed, and they add up to the amount on its `owed` line for the stall. A payment may cover fewer,
// since it leaves out those that an earlier treasurer has paid.
pub proof fn agrees_with_report(
  credits: [Record],
  stall: Str,
  held: List<Record>,
  issued: Issued,
  known: KnownPayments,
) {
  require every record in held { issued.has(record.voucher) }
  require has_paid_records(held, known), are_owed_credits(credits, stall, held, known)
  claim if reconcile(held, issued, known) returns settlements {
    credits == reported_owed(stall, settlements)
      and value_of(credits, issued) == credits_of(stall, settlements, :owed)
  }

  if reconcile(held, issued, known) returns settlements {
    owed = settlements.filter(
      settlement => settlement.credit.node == stall and settlement.payment is none
    )
    reported = reported_owed(stall, settlements)
    prove every credit in reported { credits.has(credit) }
    prove every credit in credits { reported.has(credit) } by {
      prove is_owed(credit, held, known)
      prove every settlement in settlements {
        if settlement.credit.voucher == credit.voucher {
          settlement.credit == credit and settlement.payment is none and owed.has(settlement)
        }
      }
    }

    prove reported.strictly_sorted((a, b) => a.voucher < b.voucher)
    same_members_sorted(credits, reported, (a, b) => a.voucher < b.voucher)
  }
}

spec fn reported_owed(stall: Str, settlements: [Settlement]) -> List<Record> {
  settlements
    .filter(settlement => settlement.credit.node == stall and settlement.payment is none)
    .map(settlement => settlement.credit)
}

// The claims on a statement leave nothing open, unless two records share an ID.
pub proof fn statement_ignores_order(
  a: Ledger,
  b: Ledger,
  issued_a: Issued,
  issued_b: Issued,
  known_a: KnownPayments,
  known_b: KnownPayments,
  stall: Str,
) {
  require a.records == b.records, has_unique_ids(a.records.keys())
  require every record in a.records {
    issued_a.has(record.voucher) and issued_a.get(record.voucher) == issued_b.get(record.voucher)
  }

  require every record in b.records { issued_b.has(record.voucher) }
  require has_paid_records(a.records.keys(), known_a), has_paid_records(b.records.keys(), known_b)
  require every voucher: Text { known_a.payout(voucher) == known_b.payout(voucher) }
  claim if statement_lines(a, issued_a, known_a, stall) returns left
      and statement_lines(b, issued_b, known_b, stall) returns right {
    left == right
  }

  if statement_lines(a, issued_a, known_a, stall) returns left
      and statement_lines(b, issued_b, known_b, stall) returns right {
    ours = a.records.keys()
    theirs = b.records.keys()
    prove every record: Record { ours.has(record) == theirs.has(record) }
    prove every record: Record {
      is_credit(record, ours, known_a) == is_credit(record, theirs, known_b)
    }

    // Both list the same sales in the same order, and each sale has only one possible line.
    prove every x: List<Record> {
      every y: List<Record> {
        if are_sales(x, stall, ours) and are_sales(y, stall, theirs) { x == y }
      }
    } by {
      prove every sale in x { ours.has(sale) and sale.node == stall and y.has(sale) }
      prove every sale in y { ours.has(sale) and sale.node == stall and x.has(sale) }
      same_members_sorted(x, y, (one, other) => one.stamp < other.stamp)
    }

    // Both add up the same credits.
    prove every x: List<Record> {
      every y: List<Record> {
        if are_owed_credits(x, stall, ours, known_a)
            and are_owed_credits(y, stall, theirs, known_b) {
          value_of(x, issued_a) == value_of(y, issued_b)
        }
      }
    } by {
      prove every credit in x { ours.has(credit) and y.has(credit) }
      prove every credit in y { x.has(credit) }
      same_members_sorted(x, y, (one, other) => one.voucher < other.voucher)
      sum_same(
        x,
        credit => issued_a.get(credit.voucher) else 0,
        credit => issued_b.get(credit.voucher) else 0,
      )
    }

    prove left[left.size - 1] == right[left.size - 1]
    prove every at in 0..left.size - 1 { left[at] == right[at] }
  }
}
