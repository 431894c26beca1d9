// One stall's money, as one node's records and payments show it. This looks only at the stall's
// own records, and not at the whole report.
part account_rules

import ./ledger { Ledger }
import ./payments { KnownPayments, has_paid_records }
import ./reconcile { Settlement, is_credit, is_owed, reconcile }
import ./records { Issued, Record, has_unique_ids, max_vouchers }
import ./report { credits_of }

// Returns the statement's lines, with no LF after the last (R13).
pub fn statement_text(ledger: Ledger, issued: Issued, known: KnownPayments, stall: Str) -> Text {
  proved require every record in ledger.records { issued.has(record.voucher) }
  proved require has_paid_records(ledger.records.keys(), known)

  statement_lines(ledger, issued, known, stall).join("\n")
}

fn statement_lines(ledger: Ledger, issued: Issued, known: KnownPayments, stall: Str) -> List<Text> {
  proved require every record in ledger.records { issued.has(record.voucher) }
  proved require has_paid_records(ledger.records.keys(), known)

  claim is_statement(result, stall, ledger.records.keys(), issued, known)

  sales = sales_by_stamp(ledger, stall)
  owed = owed_credits(ledger, known, stall)
  lines = sales.map(sale => sale_line(sale, ledger, issued, known))
    + ["balance {total_cents(owed, issued)}"]
  prove every at, sale in sales {
    is_sale_line(lines[at], sale, ledger.records.keys(), issued, known)
  }

  lines
}

fn sales_by_stamp(ledger: Ledger, stall: Str) -> List<Record> {
  claim are_sales(result, stall, ledger.records.keys())

  ledger.sales_of(stall).sorted_by(sale => sale.stamp)
}

fn sale_line(sale: Record, ledger: Ledger, issued: Issued, known: KnownPayments) -> Text {
  proved require ledger.records.has(sale), issued.has(sale.voucher)
  proved require has_paid_records(ledger.records.keys(), known)
  claim is_sale_line(result, sale, ledger.records.keys(), issued, known)

  start = "{sale.id()} {sale.voucher} {issued[sale.voucher]}"
  payout = known.payout(sale.voucher)
  credit = if payout is some(paid) { paid.credit } else { ledger.first_use_of(sale) }
  if credit != sale { return "{start} flagged for {credit.id()}" }

  if payout is some(paid) { "{start} paid {paid.number}" } else { "{start} owed" }
}

// Returns what the node's report owes the stall, in the order of the vouchers' names.
fn owed_credits(ledger: Ledger, known: KnownPayments, stall: Str) -> List<Record> {
  claim result.size <= ledger.records.size
  claim are_owed_credits(result, stall, ledger.records.keys(), known)

  owed = only_owed(ledger.sales_of(stall), ledger, known)
  owed.sorted_by(credit => credit.voucher[..])
}

// Returns the position of the first record that the node's report owes the stall, or the ledger's
// size if there's none. The caller knows that it's not among the first `start`.
pub fn first_owed_position(ledger: Ledger, known: KnownPayments, stall: Str, start: Size) -> Size {
  require start <= ledger.records.size
  proved require every record in ledger.records.keys()[..start] {
    record.node != stall or not is_owed(record, ledger.records.keys(), known)
  }

  spec held = ledger.records.keys()
  claim result <= held.size
  claim (result < held.size) == owes_anything(stall, held, known)
  claim every record in held[..result] { record.node != stall or not is_owed(record, held, known) }

  for at in ledger.sale_positions(stall, start) {
    if is_owed_credit(ledger.records.key_at(at), ledger, known) { return at }
  }

  ledger.records.size
}

pub fn only_owed(sales: [Record], ledger: Ledger, known: KnownPayments) -> List<Record> {
  proved require every sale in sales { ledger.records.has(sale) }
  claim result == sales.filter(sale => is_owed(sale, ledger.records.keys(), known))
  claim result.size <= sales.size
  claim if sales.all_distinct(sale => sale) { result.all_distinct(credit => credit.voucher) }

  sales.filter(sale => is_owed_credit(sale, ledger, known))
}

fn is_owed_credit(sale: Record, ledger: Ledger, known: KnownPayments) -> Bool {
  proved require ledger.records.has(sale)
  claim result == is_owed(sale, ledger.records.keys(), known)

  known.payout(sale.voucher) is none and ledger.first_use_of(sale) == sale
}

pub fn total_cents(credits: [Record], issued: Issued) -> Int {
  require credits.size <= max_vouchers
  proved require every credit in credits { issued.has(credit.voucher) }
  claim result == value_of(credits, issued)

  credits.sum(credit => Int(issued[credit.voucher]))
}
