// The simulated network: its state, what always holds of it, and which code answers each event.
part syncing, paying, rules, promises

import ./account {
  first_owed_position, only_owed, owes_anything, statement_ignores_order, statement_text,
  total_cents, value_of,
}
import ./events { Event, Failure }
import ./ledger { Ledger }
import ./node { Counts, Node }
import ./payment_log { PaymentLog }
import ./payments { KnownPayments, Payments, has_paid_records, is_next_payment }
import ./reconcile { is_owed, order_is_ignored, reconcile }
import ./records { Cents, Issued, Record, has_unique_ids, ids_differ, max_vouchers, outranks }
import ./report { report_text }

// A node's position among the arguments.
type NodeIndex = Size

pub type Network {
  nodes: List<Node> = [],
  node_indexes: Map<Text, NodeIndex> = Map(),
  issued: Issued = Map(),
  messages: Map<Text, Message> = Map(),
  cut_links: Set<Link> = Set(),
  treasurer: NodeIndex? = none,

  // Only `pay` looks at all of these. Reports and statements get just what `known_at` shows.
  payments: Payments = Payments(),

  // For a sender and a receiver, the largest counts of any message that has been delivered. The
  // receiver still has all of that, so a delivery only has to look at what comes after it.
  delivered_counts: Map<(NodeIndex, NodeIndex), Counts> = Map(),

  // A cache for `pay`, by payer and stall.
  search_starts: Map<(NodeIndex, NodeIndex), SearchStarts> = Map(),
}
  // Names and positions lead to each other, so no two nodes share a name.
  claim every name, index in @node_indexes { index < @nodes.size and @nodes[index].name == name }
  claim every index, node in @nodes { @node_indexes.get(node.name) == index }

  // Each cut link has one name, and no node is cut off from itself (R6).
  claim every (one, other) in @cut_links { one < other }

  // Every held record's voucher was issued, so a report always has an amount for it.
  claim every node in @nodes {
    every record in node.ledger.records { @issued.has(record.voucher) }
  }

  // A record's own node still holds it. So that node's next stamp is above it, even after a crash.
  claim every node in @nodes {
    every record in node.ledger.records {
      @node_indexes.get(record.node) is some(origin) and @nodes[origin].ledger.records.has(record)
    }
  }

  // A node uses each stamp once. With the claim above, that gives `ids_are_unique`.
  claim every node in @nodes {
    every a in node.ledger.records {
      every b in node.ledger.records {
        if a.node == node.name and b.node == node.name and a.stamp == b.stamp { a == b }
      }
    }
  }

  // A node only knows payments that were made, and it holds the records that they covered.
  claim every node in @nodes {
    every number in node.payment_log.numbers { 1 <= number <= @payments.count }
  }
  claim every node in @nodes {
    every _, payout in @payments.payouts {
      not node.payment_log.numbers.has(payout.number) or node.ledger.records.has(payout.credit)
    }
  }

  // The treasurer is one of the nodes, and nothing is paid until there is one.
  claim if @treasurer is some(index) { index < @nodes.size } else { @payments.count == 0 }

  // A message's counts stand for exactly the records and payments that it was sent with.
  claim every _, message in @messages {
    message.from < @nodes.size
      and message.to < @nodes.size
      and message.counts.records <= @nodes[message.from].ledger.records.size
      and message.records == @nodes[message.from].ledger.records.keys()[..message.counts.records]
  }
  claim every _, message in @messages {
    message.from < @nodes.size
      and message.counts.payments <= @nodes[message.from].payment_log.numbers.size
      and message.payment_numbers
        == @nodes[message.from].payment_log.numbers.keys()[..message.counts.payments]
  }

  // A payment travels with the records that it covered.
  claim every _, message in @messages {
    every _, payout in @payments.payouts {
      not message.payment_numbers.has(payout.number) or message.records.has(payout.credit)
    }
  }

  // A delivery only skips records that the receiver holds, and payments that it knows.
  claim every (from, to), delivered in @delivered_counts {
    from < @nodes.size
      and to < @nodes.size
      and delivered.records <= @nodes[from].ledger.records.size
      and every record in @nodes[from].ledger.records.keys()[..delivered.records] {
        @nodes[to].ledger.records.has(record)
      }
  }
  claim every (from, to), delivered in @delivered_counts {
    from < @nodes.size
      and to < @nodes.size
      and delivered.payments <= @nodes[from].payment_log.numbers.size
      and every number in @nodes[from].payment_log.numbers.keys()[..delivered.payments] {
        @nodes[to].payment_log.numbers.has(number)
      }
  }

  // A payment only skips records that can never be paid, and a refusal those that can never be
  // owed.
  claim every (payer, stall), starts in @search_starts {
    payer < @nodes.size
      and stall < @nodes.size
      and skips_nothing_payable(starts.payable, @nodes[payer], @nodes[stall].name, @payments)
  }
  claim every (payer, stall), starts in @search_starts {
    payer < @nodes.size
      and stall < @nodes.size
      and skips_nothing_owed(starts.owed, @nodes[payer], @nodes[stall].name, @payments)
  }

  // No event removes a node or a held record (P5), or changes a voucher's amount (R1).
  claim every method {
    @nodes.size == (old @nodes).size and every index, was in old @nodes {
      @nodes[index].name == was.name
        and was.ledger.records.keys().is_prefix_of(@nodes[index].ledger.records.keys())
    }
  }
  claim every method {
    every voucher, cents in old @issued { @issued.get(voucher) == cents }
  }

  // A message never changes, and can always be delivered again (R4, R5).
  claim every method {
    every name, was in old @messages { @messages.get(name) is some(now) and identical(now, was) }
  }

  // Once a treasurer is named, there always is one (R9, R14).
  claim every method { old @treasurer is none or @treasurer is not none }

  // A payment never changes, or gains a voucher, and a node never forgets one (P7).
  claim every method {
    (every voucher, payout in (old @payments).payouts { @payments.payouts.get(voucher) == payout })
      and every voucher, payout in @payments.payouts {
        (old @payments).payouts.has(voucher) or payout.number > (old @payments).count
      }
  }
  claim every method {
    @nodes.size == (old @nodes).size and every index, was in old @nodes {
      was.payment_log.numbers.keys().is_prefix_of(@nodes[index].payment_log.numbers.keys())
    }
  }

pub fn Network.new(node_names: [Text]) -> Network {
  claim fails == not node_names.all_distinct(name => name)
  claim if fails { fails Failure.duplicate }

  // Each node starts up, empty and connected to all others.
  claim if succeeds {
    result.nodes.map(node => node.name) == node_names
      and (every node in result.nodes { not node.is_down and node.ledger.records.is_empty() })
      and result.cut_links.is_empty()
      and result.issued.is_empty()
      and result.messages.is_empty()
      and result.treasurer is none
      and result.payments.count == 0
  }

  var network = Network {}
  for index, name in node_names {
    if network.node_indexes.has(name) { fail Failure.duplicate }

    network.node_indexes[name] = index
    network.nodes.push(Node { name })
  }

  network
}

// Returns the event's answer, with no LF after its last line.
pub fn Network.apply(edit self, event: Event) -> Text {
  // An event fails exactly when the spec says so, even on a node that is down.
  claim fails == (names_unknown(old self, event) or is_duplicate(old self, event))
  claim if names_unknown(old self, event) { fails :unknown } else { succeeds or fails :duplicate }

  // An event that fails, or is answered with `down` or `blocked`, does nothing (R6, R7).
  claim if fails { identical(self, old self) }
  claim if succeeds and (result == "down" or result == "blocked") { identical(self, old self) }

  // Money only leaves by the treasurer's `pay` (P9), and only a handover replaces it (R14).
  claim identical(@payments, old @payments)
    or (event is :pay(node, _)
      and old @treasurer is some(payer)
      and (old @nodes)[payer].name == node)
  claim event is :handover(_) or old @treasurer is none or @treasurer == old @treasurer

  // Each event gives the answer and makes the change that its rule says, and no other change.
  claim if succeeds {
    match event {
      :issue(voucher, cents) => result == "ok" and follows_issue(old self, self, voucher, cents)
      :accept(node, voucher) => follows_accept(old self, self, node, voucher, result)
      :send(message, from, to) => follows_send(old self, self, message, from, to, result)
      :deliver(message) => follows_deliver(old self, self, message, result)
      :split(one, other) => result == "ok" and sets_link(old self, self, one, other, is_cut: true)
      :heal(one, other) => result == "ok" and sets_link(old self, self, one, other, is_cut: false)
      :crash(node) => result == "ok" and sets_node(old self, self, node, is_down: true)
      :restart(node) => result == "ok" and sets_node(old self, self, node, is_down: false)
      :report(node) => identical(self, old self) and follows_report(self, node, result)
      :treasurer(node) => result == "ok" and follows_treasurer(old self, self, node)
      :handover(node) => follows_handover(old self, self, node, result)
      :pay(node, stall) => follows_pay(old self, self, node, stall, result)
      :statement(node, stall) =>
        identical(self, old self) and follows_statement(self, node, stall, result)
    }
  }

  match event {
    :issue(voucher, cents) => @issue(voucher, cents)
    :accept(node, voucher) => @accept(@find_node(node), voucher)
    :send(message, from, to) => @send(message, @find_node(from), @find_node(to))
    :deliver(message) => @deliver(message)
    :split(one, other) => @split(@find_node(one), @find_node(other))
    :heal(one, other) => @heal(@find_node(one), @find_node(other))
    :crash(node) => @set_down(@find_node(node), true)
    :restart(node) => @set_down(@find_node(node), false)
    :report(node) => @report(@find_node(node))
    :treasurer(node) => @name_treasurer(@find_node(node))
    :handover(node) => @hand_over(@find_node(node))
    :pay(node, stall) => @pay(@find_node(node), @find_node(stall))
    :statement(node, stall) => @statement(@find_node(node), @find_node(stall))
  }
}

fn Network.find_node(self, name: Str) -> NodeIndex {
  @node_indexes.get(name) else fail Failure.unknown
}

fn Network.known_at(self, index: NodeIndex) -> KnownPayments {
  require index < @nodes.size

  claim has_paid_records(@nodes[index].ledger.records.keys(), result)

  KnownPayments(@payments, @nodes[index].payment_log.numbers)
}

fn Network.issue(edit self, voucher: Str, cents: Cents) -> Text {
  if @issued.has(voucher) { fail Failure.duplicate }

  @issued[voucher] = cents
  "ok"
}

fn Network.accept(edit self, index: NodeIndex, voucher: Str) -> Text {
  require index < @nodes.size
  claim follows_accept(old self, self, (old @nodes)[index].name, voucher, result)

  edit node = @nodes[index]
  if node.is_down { return "down" }

  acceptance = node.ledger.accept(node.name, @issued, voucher)
  proof stays_outranked((old @nodes)[index].ledger, node.ledger)
  match acceptance {
    :accepted(record) => "accepted {record.id()}"
    :unissued => "refused unissued"
    :spent(first) => "refused spent {first.id()}"
  }
}

fn Network.set_down(edit self, index: NodeIndex, is_down: Bool) -> Text {
  require index < @nodes.size

  @nodes[index].is_down = is_down
  "ok"
}

fn Network.report(self, index: NodeIndex) -> Text {
  require index < @nodes.size

  node = @nodes[index]
  if node.is_down { return "down" }

  report_text(reconcile(node.ledger.records.keys(), @issued, @known_at(index)))
}

fn Network.statement(self, index: NodeIndex, stall: NodeIndex) -> Text {
  require index < @nodes.size, stall < @nodes.size

  node = @nodes[index]
  if node.is_down { return "down" }

  statement_text(node.ledger, @issued, @known_at(index), @nodes[stall].name)
}
