// One stall's money, as one node's records and payments show it. This looks only at the stall's
// own records, and not at the whole report.
import ./ledger { Ledger }
import ./payments { KnownPayments }
import ./reconcile { Settlement, has_paid_records, is_credit, is_owed, reconcile }
import ./records { Issued, Record, has_unique_ids, max_vouchers }
import ./report { credits_of }

// Returns the statement's lines, with no LF after the last (R13).
pub fn statement_text(ledger: Ledger, issued: Issued, known: KnownPayments, stall: Str) -> Text {
  proved require every record in ledger.records { issued.has(record.voucher) }
  proved require has_paid_records(ledger.records.keys(), known)

  statement_lines(ledger, issued, known, stall).join("\n")
}

fn statement_lines(ledger: Ledger, issued: Issued, known: KnownPayments, stall: Str) -> List<Text> {
  proved require every record in ledger.records { issued.has(record.voucher) }
  proved require has_paid_records(ledger.records.keys(), known)

  claim is_statement(result, stall, ledger.records.keys(), issued, known)

  sales = sales_by_stamp(ledger, stall)
  unpaid = unpaid_credits(ledger, known, stall, start: 0)
  lines = sales.map(sale => sale_line(sale, ledger, issued, known))
    + ["balance {total_cents(unpaid, issued)}"]
  prove every at, sale in sales {
    is_sale_line(lines[at], sale, ledger.records.keys(), issued, known)
  }

  lines
}

fn sales_by_stamp(ledger: Ledger, stall: Str) -> List<Record> {
  claim are_sales(result, stall, ledger.records.keys())

  ledger.sales_of(stall).sorted_by(sale => sale.stamp)
}

fn sale_line(sale: Record, ledger: Ledger, issued: Issued, known: KnownPayments) -> Text {
  proved require ledger.records.has(sale), issued.has(sale.voucher)
  proved require has_paid_records(ledger.records.keys(), known)
  claim is_sale_line(result, sale, ledger.records.keys(), issued, known)

  start = "{sale.id()} {sale.voucher} {issued[sale.voucher]}"
  payout = known.payout(sale.voucher)
  credit = if payout is some(paid) { paid.credit } else { ledger.first_use_of(sale) }
  if credit != sale { return "{start} flagged for {credit.id()}" }

  if payout is some(paid) { "{start} paid {paid.number}" } else { "{start} owed" }
}

// Returns what the node's report owes the stall, in the order of the vouchers' names (R10). The
// caller knows that it's owed nothing for the ledger's first `start` records.
pub fn unpaid_credits(
  ledger: Ledger,
  known: KnownPayments,
  stall: Str,
  start: Size,
) -> List<Record> {
  require start <= ledger.records.size
  proved require every record in ledger.records.keys()[..start] {
    record.node != stall or not is_owed(record, ledger.records.keys(), known)
  }

  claim result.size <= ledger.records.size
  claim are_unpaid_credits(result, stall, ledger.records.keys(), known)

  unpaid = only_unpaid(ledger.sales_of(stall, start), ledger, known)
  spec held = ledger.records.keys()
  prove every record in held { held[..start].has(record) or held[start..].has(record) }
  prove every record in held[start..] { held.has(record) }
  prove every record in unpaid { record.node == stall and is_owed(record, held, known) }
  prove every record in held {
    if record.node == stall and is_owed(record, held, known) { unpaid.has(record) }
  }

  prove unpaid.all_distinct(credit => credit.voucher)
  unpaid.sorted_by(credit => credit.voucher[..])
}

fn only_unpaid(sales: [Record], ledger: Ledger, known: KnownPayments) -> List<Record> {
  proved require every sale in sales { ledger.records.has(sale) }
  claim result == sales.filter(sale => is_owed(sale, ledger.records.keys(), known))
  claim result.size <= sales.size
  claim if sales.all_distinct(sale => sale) { result.all_distinct(credit => credit.voucher) }

  sales.filter(sale => is_unpaid_credit(sale, ledger, known))
}

fn is_unpaid_credit(sale: Record, ledger: Ledger, known: KnownPayments) -> Bool {
  proved require ledger.records.has(sale)
  claim result == is_owed(sale, ledger.records.keys(), known)

  known.payout(sale.voucher) is none and ledger.first_use_of(sale) == sale
}

pub fn total_cents(credits: [Record], issued: Issued) -> Int {
  require credits.size <= max_vouchers
  proved require every credit in credits { issued.has(credit.voucher) }
  claim result == value_of(credits, issued)

  credits.sum(credit => Int(issued[credit.voucher]))
}

pub spec fn value_of(credits: [Record], issued: Issued) -> Int {
  credits.sum(credit => issued.get(credit.voucher) else 0)
}

// These are all of the stall's unpaid credits and no others, once each, in their vouchers' order.
pub spec fn are_unpaid_credits(
  credits: [Record],
  stall: Str,
  held: [Record],
  known: KnownPayments,
) -> Bool {
  credits.strictly_sorted((a, b) => a.voucher < b.voucher) and every record: Record {
    credits.has(record) == (record.node == stall and is_owed(record, held, known))
  }
}

// R13: there's a line for each of the stall's records, and then the sum of its unpaid credits.
spec fn is_statement(
  lines: [Text],
  stall: Str,
  held: [Record],
  issued: Issued,
  known: KnownPayments,
) -> Bool {
  balance = lines.last() else return false
  (any sales: List<Record> {
    are_sales(sales, stall, held)
      and lines.size == sales.size + 1
      and every at, sale in sales { is_sale_line(lines[at], sale, held, issued, known) }
  })
    and any unpaid: List<Record> {
      are_unpaid_credits(unpaid, stall, held, known)
        and balance == "balance {value_of(unpaid, issued)}"
    }
}

// These are all of the stall's records and no others, once each, in stamp order.
spec fn are_sales(sales: [Record], stall: Str, held: [Record]) -> Bool {
  sales.sorted((a, b) => a.stamp < b.stamp)
    and sales.all_distinct(sale => sale)
    and every record: Record {
      sales.has(record) == (record.node == stall and held.has(record))
    }
}

// R13's three kinds of line. `is_credit` is also what decides a report's credits.
spec fn is_sale_line(
  line: Str,
  sale: Record,
  held: [Record],
  issued: Issued,
  known: KnownPayments,
) -> Bool {
  cents = issued.get(sale.voucher) else return false
  if not is_credit(sale, held, known) {
    return any credit in held {
      credit.voucher == sale.voucher
        and is_credit(credit, held, known)
        and line
          == "{sale.node}:{sale.stamp} {sale.voucher} {cents} flagged for {credit.node}:{credit.stamp}"
    }
  }

  if known.payout(sale.voucher) is some(payout) {
    return line == "{sale.node}:{sale.stamp} {sale.voucher} {cents} paid {payout.number}"
  }

  line == "{sale.node}:{sale.stamp} {sale.voucher} {cents} owed"
}

// A payment and a statement's balance are both made of these credits. They are exactly the ones
// that the report has as unpaid, and they add up to the amount on its `owed` line for the stall.
pub proof fn agrees_with_report(
  credits: [Record],
  stall: Str,
  held: List<Record>,
  issued: Issued,
  known: KnownPayments,
) {
  require every record in held { issued.has(record.voucher) }
  require has_paid_records(held, known), are_unpaid_credits(credits, stall, held, known)
  claim if reconcile(held, issued, known) returns settlements {
    credits == reported_unpaid(stall, settlements)
      and value_of(credits, issued) == credits_of(stall, settlements, :owed)
  }

  if reconcile(held, issued, known) returns settlements {
    owed = settlements.filter(
      settlement => settlement.credit.node == stall and settlement.payment is none
    )
    reported = reported_unpaid(stall, settlements)
    prove every credit in reported { credits.has(credit) }
    prove every credit in credits { reported.has(credit) } by {
      prove is_owed(credit, held, known)
      prove every settlement in settlements {
        if settlement.credit.voucher == credit.voucher {
          settlement.credit == credit and settlement.payment is none and owed.has(settlement)
        }
      }
    }

    prove reported.strictly_sorted((a, b) => a.voucher < b.voucher)
    same_members_sorted(credits, reported, (a, b) => a.voucher < b.voucher)
    prove value_of(reported, issued) == owed.sum(settlement => settlement.cents)
  }
}

spec fn reported_unpaid(stall: Str, settlements: [Settlement]) -> List<Record> {
  settlements
    .filter(settlement => settlement.credit.node == stall and settlement.payment is none)
    .map(settlement => settlement.credit)
}

// The claims on a statement leave nothing open, unless two records share an ID.
pub proof fn statement_ignores_order(
  a: Ledger,
  b: Ledger,
  issued_a: Issued,
  issued_b: Issued,
  known_a: KnownPayments,
  known_b: KnownPayments,
  stall: Str,
) {
  require a.records == b.records, has_unique_ids(a.records.keys())
  require every record in a.records {
    issued_a.has(record.voucher) and issued_a.get(record.voucher) == issued_b.get(record.voucher)
  }

  require every record in b.records { issued_b.has(record.voucher) }
  require has_paid_records(a.records.keys(), known_a), has_paid_records(b.records.keys(), known_b)
  require every voucher: Text { known_a.payout(voucher) == known_b.payout(voucher) }
  claim if statement_lines(a, issued_a, known_a, stall) returns left
      and statement_lines(b, issued_b, known_b, stall) returns right {
    left == right
  }

  if statement_lines(a, issued_a, known_a, stall) returns left
      and statement_lines(b, issued_b, known_b, stall) returns right {
    ours = a.records.keys()
    theirs = b.records.keys()
    prove every record: Record { ours.has(record) == theirs.has(record) }
    prove every record: Record {
      is_credit(record, ours, known_a) == is_credit(record, theirs, known_b)
    }

    // Both list the same sales in the same order, and each sale has only one possible line.
    prove every x: List<Record> {
      every y: List<Record> {
        if are_sales(x, stall, ours) and are_sales(y, stall, theirs) { x == y }
      }
    } by {
      prove every sale in x { ours.has(sale) and sale.node == stall and y.has(sale) }
      prove every sale in y { ours.has(sale) and sale.node == stall and x.has(sale) }
      prove x.strictly_sorted((one, other) => one.stamp < other.stamp)
      prove y.strictly_sorted((one, other) => one.stamp < other.stamp)
      same_members_sorted(x, y, (one, other) => one.stamp < other.stamp)
    }

    prove every sale in ours {
      every x: Text {
        every y: Text {
          if is_sale_line(x, sale, ours, issued_a, known_a)
              and is_sale_line(y, sale, theirs, issued_b, known_b) {
            x == y
          }
        }
      }
    }

    // Both add up the same credits.
    prove every x: List<Record> {
      every y: List<Record> {
        if are_unpaid_credits(x, stall, ours, known_a)
            and are_unpaid_credits(y, stall, theirs, known_b) {
          value_of(x, issued_a) == value_of(y, issued_b)
        }
      }
    } by {
      prove every credit in x { ours.has(credit) and y.has(credit) }
      prove every credit in y { x.has(credit) }
      same_members_sorted(x, y, (one, other) => one.voucher < other.voucher)
      sum_same(
        x,
        credit => issued_a.get(credit.voucher) else 0,
        credit => issued_b.get(credit.voucher) else 0,
      )
    }

    prove left.size == right.size
    prove left[left.size - 1] == right[left.size - 1]
    prove every at in 0..left.size - 1 { left[at] == right[at] }
  }
}
