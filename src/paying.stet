// Who the treasurer is, and how it pays a stall (R9, R10, R14). The payer is the node that's asked
// to pay. A credit is owed if the payer knows of no payment for it, and payable if it's owed and
// nobody has paid its voucher. One that's owed but not payable is left out.
part of network

// Where a payer's next searches for one stall's credits start in its ledger, so that `pay` needn't
// reread the stall's records. `payable` moves past a voucher that's left out, but `owed` can't.
type SearchStarts { payable: Size = 0, owed: Size = 0 }

fn Network.name_treasurer(edit self, index: NodeIndex) -> Text {
  require index < @nodes.size

  if @treasurer is not none { fail Failure.duplicate }

  @treasurer = index
  "ok"
}

fn Network.hand_over(edit self, index: NodeIndex) -> Text {
  require index < @nodes.size

  if @treasurer is none { return "refused vacant" }

  @treasurer = index
  "ok"
}

fn Network.pay(edit self, payer: NodeIndex, stall: NodeIndex) -> Text {
  require payer < @nodes.size, stall < @nodes.size
  claim follows_pay(old self, self, (old @nodes)[payer].name, (old @nodes)[stall].name, result)

  // No money is held back. Once the treasurer has tried to pay a stall, each of that stall's sales
  // that it holds has had its voucher paid, unless another use of the voucher came first.
  claim if @treasurer == payer and not @nodes[payer].is_down {
    every sale in @nodes[payer].ledger.records {
      sale.node != @nodes[stall].name
        or @payments.payouts.has(sale.voucher)
        or is_outranked(sale, @nodes[payer].ledger)
    }
  }

  if @nodes[payer].is_down { return "down" }
  if @treasurer != payer { return "refused unauthorized" }

  end = @nodes[payer].ledger.records.size
  var starts = @search_starts_for(payer, stall)
  credits = @payable_to(payer, stall)
  starts.payable = end
  answer = if credits.is_empty() {
    starts.owed = @first_owed_to(payer, stall)
    if starts.owed < end { "refused stale" } else { "refused nothing" }
  } else {
    @store_payment(payer, credits)

    // The payment leaves nothing payable, so the next search can start at the end.
    prove every sale in @nodes[payer].ledger.records {
      sale.node != @nodes[stall].name or is_never_payable(sale, @nodes[payer], @payments)
    }

    "payment {@payments.count} {total_cents(credits, @issued)} {voucher_list(credits)}"
  }

  @search_starts[(payer, stall)] = starts
  answer
}

fn Network.search_starts_for(self, payer: NodeIndex, stall: NodeIndex) -> SearchStarts {
  @search_starts.get((payer, stall)) else SearchStarts {}
}

fn Network.payable_to(self, payer: NodeIndex, stall: NodeIndex) -> List<Record> {
  require payer < @nodes.size, stall < @nodes.size
  spec held = @nodes[payer].ledger.records
  claim result.size <= max_vouchers
  claim are_payable_credits(result, @nodes[stall].name, held.keys(), @known_at(payer), @payments)
  claim every credit in result {
    held.has(credit) and @issued.has(credit.voucher) and not @payments.payouts.has(credit.voucher)
  }

  // Once these are paid, the stall can never be paid for any of the records that are held now.
  claim every record in held {
    record.node != @nodes[stall].name
      or result.has(record)
      or is_never_payable(record, @nodes[payer], @payments)
  }

  start = @search_starts_for(payer, stall).payable
  payable_credits(@nodes[payer].ledger, @known_at(payer), @payments, @nodes[stall].name, start)
}

// Returns what the node's report owes the stall and nobody has paid, in the order of the vouchers'
// names. The caller knows that none of that is among the ledger's first `start` records.
fn payable_credits(
  ledger: Ledger,
  known: KnownPayments,
  all_payments: Payments,
  stall: Str,
  start: Size,
) -> List<Record> {
  require start <= ledger.records.size
  proved require every record in ledger.records.keys()[..start] {
    record.node != stall or not is_payable(record, ledger.records.keys(), known, all_payments)
  }

  claim result.size <= ledger.records.size
  claim are_payable_credits(result, stall, ledger.records.keys(), known, all_payments)

  var credits = only_owed(ledger.sales_of(stall, start), ledger, known)

  // Never paying twice (P6) rests on this look beyond what the node knows. An earlier treasurer may
  // have paid some of these, by payments that haven't reached this one.
  credits.retain(credit => not all_payments.payouts.has(credit.voucher))
  credits.sorted_by(credit => credit.voucher[..])
}

// Returns where the first credit that's owed to the stall is in the payer's ledger, or else its
// end.
fn Network.first_owed_to(self, payer: NodeIndex, stall: NodeIndex) -> Size {
  require payer < @nodes.size, stall < @nodes.size
  spec held = @nodes[payer].ledger.records.keys()
  claim (result < held.size) == owes_anything(@nodes[stall].name, held, @known_at(payer))
  claim skips_nothing_owed(result, @nodes[payer], @nodes[stall].name, @payments)

  start = @search_starts_for(payer, stall).owed
  first_owed_position(@nodes[payer].ledger, @known_at(payer), @nodes[stall].name, start)
}

fn Network.store_payment(edit self, payer: NodeIndex, credits: [Record]) {
  require payer < @nodes.size
  proved require @treasurer == payer, credits.all_distinct(credit => credit.voucher)
  proved require every credit in credits {
    @nodes[payer].ledger.records.has(credit) and not @payments.payouts.has(credit.voucher)
  }

  claim is_next_payment(old @payments, @payments, credits)
  claim identical(self, Network { ..old self, nodes: @nodes, payments: @payments })
  claim identical(@nodes, (old @nodes).with_item_at(payer, Node {
    ..(old @nodes)[payer],
    payment_log: @nodes[payer].payment_log,
  }))

  claim @nodes[payer].payment_log.numbers.keys()
    == (old @nodes)[payer].payment_log.numbers.keys() + [@payments.count]

  // No message carries the new payment's number yet.
  prove every _, message in @messages { not message.payment_numbers.has(@payments.count + 1) }

  @payments.add(credits)
  @nodes[payer].payment_log.add(@payments.count)

  // A new payment makes nothing payable or owed again, at any node.
  prove every (node, stall), starts in @search_starts {
    skips_nothing_payable(starts.payable, @nodes[node], @nodes[stall].name, @payments)
      and skips_nothing_owed(starts.owed, @nodes[node], @nodes[stall].name, @payments)
  } by {
    stays_skippable((old @nodes)[node], old @payments, @nodes[node], @payments)
  }
}

fn voucher_list(credits: [Record]) -> Text { credits.map(credit => credit.voucher).join(",") }

// The rest is only for claims. Records and payments are never lost, so what a search may skip once
// it may always skip.
spec fn skips_nothing_payable(
  start: Size,
  payer: Node,
  stall: Str,
  all_payments: Payments,
) -> Bool {
  start <= payer.ledger.records.size and every record in payer.ledger.records.keys()[..start] {
    record.node != stall or is_never_payable(record, payer, all_payments)
  }
}

spec fn skips_nothing_owed(start: Size, payer: Node, stall: Str, all_payments: Payments) -> Bool {
  start <= payer.ledger.records.size and every record in payer.ledger.records.keys()[..start] {
    record.node != stall or is_never_owed(record, payer, all_payments)
  }
}

// Someone has paid the record's voucher, or the payer holds a use of it that ranks ahead.
spec fn is_never_payable(record: Record, payer: Node, all_payments: Payments) -> Bool {
  all_payments.payouts.has(record.voucher) or is_outranked(record, payer.ledger)
}

// The payer knows of a payment for the record's voucher, or holds a use of it that ranks ahead.
spec fn is_never_owed(record: Record, payer: Node, all_payments: Payments) -> Bool {
  (all_payments.payouts.get(record.voucher) is some(payout)
      and payer.payment_log.numbers.has(payout.number))
    or is_outranked(record, payer.ledger)
}

spec fn is_outranked(record: Record, ledger: Ledger) -> Bool {
  opaque
  any other in ledger.records { other.voucher == record.voucher and outranks(other, record) }
}

proof fn stays_outranked(was: Ledger, now: Ledger) {
  require every record in was.records { now.records.has(record) }
  claim every record: Record {
    if is_outranked(record, was) { is_outranked(record, now) }
  }
}

proof fn stays_skippable(was: Node, paid_then: Payments, now: Node, paid_now: Payments) {
  require identical(now.ledger, was.ledger)
  require every number in was.payment_log.numbers { now.payment_log.numbers.has(number) }
  require every voucher, payout in paid_then.payouts { paid_now.payouts.get(voucher) == payout }
  claim every record: Record {
    if is_never_owed(record, was, paid_then) { is_never_owed(record, now, paid_now) }
  }

  claim every record: Record {
    if is_never_payable(record, was, paid_then) { is_never_payable(record, now, paid_now) }
  }
}
