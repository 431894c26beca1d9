// Who the treasurer is, and how it pays a stall (R9, R10, R14).
part of network

fn Network.name_treasurer(edit self, index: NodeIndex) -> Text {
  require index < @nodes.size

  if @treasurer is not none { fail Failure.duplicate }

  @treasurer = index
  "ok"
}

fn Network.hand_over(edit self, index: NodeIndex) -> Text {
  require index < @nodes.size

  if @treasurer is none { return "refused vacant" }

  @treasurer = index
  "ok"
}

fn Network.pay(edit self, index: NodeIndex, stall: NodeIndex) -> Text {
  require index < @nodes.size, stall < @nodes.size
  claim follows_pay(old self, self, (old @nodes)[index].name, (old @nodes)[stall].name, result)

  // No money is held back. Once the treasurer has tried to pay a stall, each of that stall's sales
  // that it holds has had its voucher paid, unless another use of the voucher came first.
  claim if @treasurer == index and not @nodes[index].is_down {
    every sale in @nodes[index].ledger.records {
      sale.node != @nodes[stall].name
        or @payments.payouts.has(sale.voucher)
        or is_outranked(sale, @nodes[index].ledger)
    }
  }

  if @nodes[index].is_down { return "down" }
  if @treasurer != index { return "refused unauthorized" }

  credits = @payable_to(index, stall)
  if credits.is_empty() {
    @mark_paid_up(index, stall)
    return if @still_owes(index, stall) { "refused stale" } else { "refused nothing" }
  }

  @store_payment(index, credits)
  @mark_paid_up(index, stall)
  "payment {@payments.count} {total_cents(credits, @issued)} {voucher_list(credits)}"
}

fn Network.payable_to(self, treasurer: NodeIndex, stall: NodeIndex) -> List<Record> {
  require treasurer < @nodes.size, stall < @nodes.size
  spec held = @nodes[treasurer].ledger.records
  claim result.size <= max_vouchers
  claim are_payable_credits(
    result,
    @nodes[stall].name,
    held.keys(),
    @known_at(treasurer),
    @payments,
  )
  claim every credit in result {
    held.has(credit) and @issued.has(credit.voucher) and not @payments.payouts.has(credit.voucher)
  }

  // Once these are paid, the stall can never be paid for any of the records that are held now.
  claim every record in held {
    record.node != @nodes[stall].name
      or result.has(record)
      or is_paid_up(record, @nodes[treasurer], @payments)
  }

  start = @paid_up_counts.get((treasurer, stall)) else 0
  payable_credits(
    @nodes[treasurer].ledger,
    @known_at(treasurer),
    @payments,
    @nodes[stall].name,
    start,
  )
}

// Returns what the node's report owes the stall and nobody has paid, in the order of the vouchers'
// names. The caller knows that none of that is among the ledger's first `start` records.
fn payable_credits(
  ledger: Ledger,
  known: KnownPayments,
  all_payments: Payments,
  stall: Str,
  start: Size,
) -> List<Record> {
  require start <= ledger.records.size
  proved require every record in ledger.records.keys()[..start] {
    record.node != stall or not is_payable(record, ledger.records.keys(), known, all_payments)
  }

  claim result.size <= ledger.records.size
  claim are_payable_credits(result, stall, ledger.records.keys(), known, all_payments)

  var credits = only_owed(ledger.sales_of(stall, start), ledger, known)

  // Never paying twice (P6) rests on this look beyond what the node knows. An earlier treasurer may
  // have paid some of these, by payments that haven't reached this one.
  credits.retain(credit => not all_payments.payouts.has(credit.voucher))
  credits.sorted_by(credit => credit.voucher[..])
}

// Each search starts where the last one stopped, so together they pass over each record once.
fn Network.still_owes(edit self, treasurer: NodeIndex, stall: NodeIndex) -> Bool {
  require treasurer < @nodes.size, stall < @nodes.size
  claim identical(self, Network { ..old self, settled_counts: @settled_counts })
  claim result == owes_anything(
    @nodes[stall].name,
    @nodes[treasurer].ledger.records.keys(),
    @known_at(treasurer),
  )

  start = @settled_counts.get((treasurer, stall)) else 0
  ledger = @nodes[treasurer].ledger
  position = first_owed_position(ledger, @known_at(treasurer), @nodes[stall].name, start)
  @settled_counts[(treasurer, stall)] = position
  position < ledger.records.size
}

fn Network.store_payment(edit self, treasurer: NodeIndex, credits: [Record]) {
  require treasurer < @nodes.size
  proved require @treasurer == treasurer, credits.all_distinct(credit => credit.voucher)
  proved require every credit in credits {
    @nodes[treasurer].ledger.records.has(credit) and not @payments.payouts.has(credit.voucher)
  }

  claim is_next_payment(old @payments, @payments, credits)
  claim identical(self, Network { ..old self, nodes: @nodes, payments: @payments })
  claim identical(@nodes, (old @nodes).with_item_at(treasurer, Node {
    ..(old @nodes)[treasurer],
    payment_numbers: @nodes[treasurer].payment_numbers,
  }))

  claim @nodes[treasurer].payment_numbers.keys()
    == (old @nodes)[treasurer].payment_numbers.keys() + [@payments.count]

  @payments.add(credits)
  @nodes[treasurer].payment_numbers.add(@payments.count)
}

fn Network.mark_paid_up(edit self, treasurer: NodeIndex, stall: NodeIndex) {
  require treasurer < @nodes.size, stall < @nodes.size
  proved require every record in @nodes[treasurer].ledger.records {
    record.node != @nodes[stall].name or is_paid_up(record, @nodes[treasurer], @payments)
  }

  claim identical(self, Network { ..old self, paid_up_counts: @paid_up_counts })

  @paid_up_counts[(treasurer, stall)] = @nodes[treasurer].ledger.records.size
}

fn voucher_list(credits: [Record]) -> Text { credits.map(credit => credit.voucher).join(",") }

spec fn is_paid_up(record: Record, node: Node, payments: Payments) -> Bool {
  payments.payouts.has(record.voucher) or is_outranked(record, node.ledger)
}

spec fn is_settled(record: Record, node: Node, payments: Payments) -> Bool {
  (payments.payouts.get(record.voucher) is some(payout) and node.payment_numbers.has(payout.number))
    or is_outranked(record, node.ledger)
}

spec fn is_outranked(record: Record, ledger: Ledger) -> Bool {
  any other in ledger.records { other.voucher == record.voucher and outranks(other, record) }
}
