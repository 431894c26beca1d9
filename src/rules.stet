// What the spec says of each event, for the claims on `Network.apply`. None of this runs. In each
// rule, `was` is the network before the event, and `now` is the network after it.
part of network

spec fn names_unknown(was: Network, event: Event) -> Bool {
  match event {
    :issue(_, _) => false
    :deliver(message) => not was.messages.has(message)
    :accept(node, _)
      | :crash(node)
      | :restart(node)
      | :report(node)
      | :treasurer(node)
      | :handover(node) => not was.node_indexes.has(node)
    :send(_, one, other)
      | :split(one, other)
      | :heal(one, other)
      | :pay(one, other)
      | :statement(one, other) => not was.node_indexes.has(one) or not was.node_indexes.has(other)
  }
}

spec fn is_duplicate(was: Network, event: Event) -> Bool {
  (event is :issue(voucher, _) and was.issued.has(voucher))
    or (event is :send(message, _, _) and was.messages.has(message))
    or (event is :treasurer(_) and was.treasurer is not none)
}

// R1: the printed list gains this voucher and no other.
spec fn follows_issue(was: Network, now: Network, voucher: Str, cents: Int) -> Bool {
  now.issued.get(voucher) is some(amount)
    and amount == cents
    and (every other: Text {
      other == voucher or now.issued.get(other) == was.issued.get(other)
    })
    and identical(now, Network { ..was, issued: now.issued })
}

// R3 and R7: a node that is up decides from its own records, and stores one under its own name.
spec fn follows_accept(was: Network, now: Network, node: Str, voucher: Str, answer: Str) -> Bool {
  index = was.node_indexes.get(node) else return false
  if was.nodes[index].is_down { return answer == "down" and identical(now, was) }
  if not was.issued.has(voucher) { return answer == "refused unissued" and identical(now, was) }

  before = was.nodes[index].ledger.records
  if any held in before { held.voucher == voucher } {
    return identical(now, was) and any first in before {
      first.voucher == voucher
        and answer == "refused spent {first.node}:{first.stamp}"
        and every held in before { held.voucher != voucher or not outranks(held, first) }
    }
  }

  after = now.nodes[index].ledger.records
  new = after.keys().last() else return false
  answer == "accepted {node}:{new.stamp}"
    and new.voucher == voucher
    and new.node == node
    and after.keys() == before.keys() + [new]
    and (every held in before { held.stamp < new.stamp })
    and (new.stamp == 1 or any held in before { held.stamp + 1 == new.stamp })
    and only_node_differs(was, now, index, was.nodes[index].payment_log)
}

// R4, R7 and R11: a message gets all its sender's records and payments, unless the sender is down.
spec fn follows_send(
  was: Network,
  now: Network,
  name: Str,
  from: Str,
  to: Str,
  answer: Str,
) -> Bool {
  sender = was.node_indexes.get(from) else return false
  receiver = was.node_indexes.get(to) else return false
  if was.nodes[sender].is_down { return answer == "down" and identical(now, was) }

  held = was.nodes[sender].ledger.records.keys()
  numbers = was.nodes[sender].payment_log.numbers.keys()
  message = now.messages.get(name) else return false
  is_count_answer(answer, "sent", held.size, numbers.size)
    and message.from == sender
    and message.to == receiver
    and message.records == held
    and message.payment_numbers == numbers
    and (every other, _ in now.messages { other == name or was.messages.has(other) })
    and identical(now, Network { ..was, messages: now.messages })
}

// R5 to R7, and R11: the receiver gains the message's records and payments and no others, unless
// it's down or cut off.
spec fn follows_deliver(was: Network, now: Network, name: Str, answer: Str) -> Bool {
  message = was.messages.get(name) else return false
  if was.nodes[message.to].is_down { return answer == "down" and identical(now, was) }
  if was.is_cut(message.from, message.to) { return answer == "blocked" and identical(now, was) }

  before = was.nodes[message.to].ledger.records
  after = now.nodes[message.to].ledger.records
  knew = was.nodes[message.to].payment_log.numbers
  knows = now.nodes[message.to].payment_log.numbers
  is_count_answer(answer, "merged", after.size - before.size, knows.size - knew.size)
    and (every record: Record {
      after.has(record) == (before.has(record) or message.records.has(record))
    })
    and (every number: Int {
      knows.has(number) == (knew.has(number) or message.payment_numbers.has(number))
    })
    and only_node_differs(was, now, message.to, now.nodes[message.to].payment_log)
}

spec fn is_count_answer(answer: Str, word: Str, records: Int, payments: Int) -> Bool {
  if payments == 0 { return answer == "{word} {records}" }

  answer == "{word} {records} payments {payments}"
}

// R6: only the link between these two nodes changes, both ways, and not if they are the same node.
spec fn sets_link(was: Network, now: Network, one: Str, other: Str, is_cut: Bool) -> Bool {
  a = was.node_indexes.get(one) else return false
  b = was.node_indexes.get(other) else return false
  identical(now, Network { ..was, cut_links: now.cut_links }) and every from: NodeIndex {
    every to: NodeIndex {
      is_named = (from == a and to == b) or (from == b and to == a)
      now.is_cut(from, to) == if is_named and a != b { is_cut } else { was.is_cut(from, to) }
    }
  }
}

// R7: only this node goes down or comes up, and it keeps its records and payments.
spec fn sets_node(was: Network, now: Network, node: Str, is_down: Bool) -> Bool {
  index = was.node_indexes.get(node) else return false
  nodes = was.nodes.with_item_at(index, Node { ..was.nodes[index], is_down })
  identical(now.nodes, nodes) and identical(now, Network { ..was, nodes: now.nodes })
}

// R7 and R8: a node that is up reports from its own records and payments. What's in the report is
// left to the claims in reconcile.stet and report.stet.
spec fn follows_report(now: Network, node: Str, answer: Str) -> Bool {
  index = now.node_indexes.get(node) else return false
  if now.nodes[index].is_down { return answer == "down" }

  known = payments_known_to(now.nodes[index], now.payments)
  answer == report_text(reconcile(now.nodes[index].ledger.records.keys(), now.issued, known))
}

// R9: this node becomes the treasurer, even if it's down.
spec fn follows_treasurer(was: Network, now: Network, node: Str) -> Bool {
  index = was.node_indexes.get(node) else return false
  now.treasurer == index and identical(now, Network { ..was, treasurer: now.treasurer })
}

// R14: if there's a treasurer, this node takes its place, whoever is down or cut off.
spec fn follows_handover(was: Network, now: Network, node: Str, answer: Str) -> Bool {
  if was.treasurer is none { return answer == "refused vacant" and identical(now, was) }

  answer == "ok" and follows_treasurer(was, now, node)
}

// R10 and P11: the treasurer pays exactly the stall's payable credits, and only it knows that.
spec fn follows_pay(was: Network, now: Network, node: Str, stall: Str, answer: Str) -> Bool {
  payer = was.node_indexes.get(node) else return false
  if was.nodes[payer].is_down { return answer == "down" and identical(now, was) }
  if was.treasurer != payer {
    return answer == "refused unauthorized" and identical(now, was)
  }

  held = was.nodes[payer].ledger.records.keys()
  known = payments_known_to(was.nodes[payer], was.payments)
  any credits: List<Record> {
    are_payable_credits(credits, stall, held, known, was.payments)
      and pays(was, now, payer, credits, owes_anything(stall, held, known), answer)
  }
}

// These are all of the stall's payable credits and no others, once each, in their vouchers' order.
spec fn are_payable_credits(
  credits: [Record],
  stall: Str,
  held: [Record],
  known: KnownPayments,
  all_payments: Payments,
) -> Bool {
  credits.strictly_sorted((a, b) => a.voucher < b.voucher) and every record: Record {
    credits.has(record) == (record.node == stall and is_payable(record, held, known, all_payments))
  }
}

// The node's report has this record as owed, and nobody has paid its voucher.
spec fn is_payable(
  record: Record,
  held: [Record],
  known: KnownPayments,
  all_payments: Payments,
) -> Bool {
  is_owed(record, held, known) and not all_payments.payouts.has(record.voucher)
}

// Leaves out `search_starts`, which is a cache with claims of its own.
spec fn pays(
  was: Network,
  now: Network,
  payer: NodeIndex,
  credits: [Record],
  owes_stall: Bool,
  answer: Str,
) -> Bool {
  unchanged = Network { ..was, search_starts: now.search_starts }
  if credits.is_empty() {
    refusal = if owes_stall { "refused stale" } else { "refused nothing" }
    return answer == refusal and identical(now, unchanged)
  }

  number = now.payments.count
  node = Node { ..was.nodes[payer], payment_log: now.nodes[payer].payment_log }
  answer == "payment {number} {value_of(credits, was.issued)} {voucher_list(credits)}"
    and is_next_payment(was.payments, now.payments, credits)
    and node.payment_log.numbers.keys() == was.nodes[payer].payment_log.numbers.keys() + [number]
    and identical(now.nodes, was.nodes.with_item_at(payer, node))
    and identical(now, Network { ..unchanged, nodes: now.nodes, payments: now.payments })
}

// R7 and R13: a node that is up answers from its own records and payments. What's in the statement
// is left to the claims in account.stet.
spec fn follows_statement(now: Network, node: Str, stall: Str, answer: Str) -> Bool {
  index = now.node_indexes.get(node) else return false
  if now.nodes[index].is_down { return answer == "down" }

  known = payments_known_to(now.nodes[index], now.payments)
  answer == statement_text(now.nodes[index].ledger, now.issued, known, stall)
}

// This doesn't use `known_at`, so that it checks it.
spec fn payments_known_to(node: Node, all_payments: Payments) -> KnownPayments {
  KnownPayments(all_payments, node.payment_log.numbers)
}

// This doesn't use `link_between`, so that it checks it.
spec fn Network.is_cut(self, one: NodeIndex, other: NodeIndex) -> Bool {
  @cut_links.has((one, other)) or @cut_links.has((other, one))
}

// Only this node's ledger may have changed, and it now knows these payments. Leaves out
// `delivered_counts`, which is a cache with a claim of its own.
spec fn only_node_differs(
  was: Network,
  now: Network,
  changed: NodeIndex,
  payment_log: PaymentLog,
) -> Bool {
  node = Node { ..was.nodes[changed], ledger: now.nodes[changed].ledger, payment_log }
  identical(now.nodes, was.nodes.with_item_at(changed, node))
    and identical(now, Network { ..was, nodes: now.nodes, delivered_counts: now.delivered_counts })
}
