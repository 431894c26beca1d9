// The simulated nodes, and the answer to each event.
part rules, promises

import ./account {
  are_payable_credits, first_owed_position, owes_anything, payable_credits, statement_ignores_order,
  statement_text, total_cents, value_of,
}
import ./events { Event, Failure }
import ./ledger { Ledger }
import ./payments { KnownPayments, Payments, is_next_payment }
import ./reconcile { has_paid_records, order_is_ignored, reconcile }
import ./records { Cents, Issued, Record, has_unique_ids, ids_differ, max_vouchers, outranks }
import ./report { report_text }

type Node {
  name: Text,
  ledger: Ledger = Ledger(),

  // Which of the network's payments it knows, in the order that it learned of them.
  payment_numbers: Set<Int> = Set(),
  is_down: Bool = false,
}

// A node's position among the arguments.
type NodeIndex = Size

// A link works both ways, so it's named by its two ends in ascending order.
type Link = (NodeIndex, NodeIndex)

fn link_between(one: NodeIndex, other: NodeIndex) -> Link { (min(one, other), max(one, other)) }

// Stands for the sender's first `count` records and first `payment_count` payments. Both only grow
// at their end, so those never change, and needn't be copied. `records` and `payment_numbers` are
// the copies that R4 and R11 speak of, which only proofs keep.
type Message {
  from: NodeIndex,
  to: NodeIndex,
  count: Size,
  payment_count: Size,
  records: ProofOnly<List<Record>>,
  payment_numbers: ProofOnly<List<Int>>,
}

// How many of a sender's first records and payments a receiver is known to have.
type Delivered { count: Size = 0, payment_count: Size = 0 }

pub type Network {
  nodes: List<Node> = [],
  node_indexes: Map<Text, NodeIndex> = Map(),
  issued: Issued = Map(),
  messages: Map<Text, Message> = Map(),
  cut_links: Set<Link> = Set(),
  treasurer: NodeIndex? = none,
  payments: Payments = Payments(),

  // For a sender and a receiver, the largest counts of any message that has been delivered. The
  // receiver still has all of that, so a delivery only has to look at what comes after it.
  delivered_counts: Map<(NodeIndex, NodeIndex), Delivered> = Map(),

  // For a payer and a stall, how many records the payer held when it last tried to pay the stall.
  // Each of the stall's was then flagged there or paid by someone, and so can never be paid. The
  // next payment only has to look at the later ones.
  paid_up_counts: Map<(NodeIndex, NodeIndex), Size> = Map(),

  // For a payer and a stall, how many of the payer's first records can never be owed to the stall.
  // A refusal only has to look at the later ones. This count can't pass a voucher that's left out.
  settled_counts: Map<(NodeIndex, NodeIndex), Size> = Map(),
}
  // Names and positions lead to each other, so no two nodes share a name.
  claim every name, index in @node_indexes { index < @nodes.size and @nodes[index].name == name }
  claim every index, node in @nodes { @node_indexes.get(node.name) == index }

  // Each cut link has one name, and no node is cut off from itself (R6).
  claim every (one, other) in @cut_links { one < other }

  // Every held record's voucher was issued, so a report always has an amount for it.
  claim every node in @nodes {
    every record in node.ledger.records { @issued.has(record.voucher) }
  }

  // A record's own node still holds it. So that node's next stamp is above it, even after a crash.
  claim every node in @nodes {
    every record in node.ledger.records {
      @node_indexes.get(record.node) is some(origin) and @nodes[origin].ledger.records.has(record)
    }
  }

  // A node uses each stamp once. With the claim above, that gives `ids_are_unique`.
  claim every node in @nodes {
    every a in node.ledger.records {
      every b in node.ledger.records {
        if a.node == node.name and b.node == node.name and a.stamp == b.stamp { a == b }
      }
    }
  }

  // A node only knows payments that were made, and it holds the records that they covered.
  claim every node in @nodes {
    every number in node.payment_numbers { 1 <= number <= @payments.count }
  }
  claim every node in @nodes {
    every _, payout in @payments.payouts {
      not node.payment_numbers.has(payout.number) or node.ledger.records.has(payout.credit)
    }
  }

  // The treasurer is one of the nodes, and nothing is paid until there is one.
  claim if @treasurer is some(index) { index < @nodes.size } else { @payments.count == 0 }

  // A message's counts stand for exactly the records and payments that it was sent with.
  claim every _, message in @messages {
    message.from < @nodes.size
      and message.to < @nodes.size
      and message.count <= @nodes[message.from].ledger.records.size
      and message.records == @nodes[message.from].ledger.records.keys()[..message.count]
  }
  claim every _, message in @messages {
    message.from < @nodes.size
      and message.payment_count <= @nodes[message.from].payment_numbers.size
      and message.payment_numbers
        == @nodes[message.from].payment_numbers.keys()[..message.payment_count]
  }

  // A payment travels with the records that it covered.
  claim every _, message in @messages {
    every _, payout in @payments.payouts {
      not message.payment_numbers.has(payout.number) or message.records.has(payout.credit)
    }
  }

  // A delivery only skips records that the receiver holds, and payments that it knows.
  claim every (from, to), delivered in @delivered_counts {
    from < @nodes.size
      and to < @nodes.size
      and delivered.count <= @nodes[from].ledger.records.size
      and every record in @nodes[from].ledger.records.keys()[..delivered.count] {
        @nodes[to].ledger.records.has(record)
      }
  }
  claim every (from, to), delivered in @delivered_counts {
    from < @nodes.size
      and to < @nodes.size
      and delivered.payment_count <= @nodes[from].payment_numbers.size
      and every number in @nodes[from].payment_numbers.keys()[..delivered.payment_count] {
        @nodes[to].payment_numbers.has(number)
      }
  }

  // A payment only skips records that can never be paid.
  claim every (payer, stall), count in @paid_up_counts {
    payer < @nodes.size
      and stall < @nodes.size
      and count <= @nodes[payer].ledger.records.size
      and every record in @nodes[payer].ledger.records.keys()[..count] {
        record.node != @nodes[stall].name or is_paid_up(record, @nodes[payer], @payments)
      }
  }

  // A refusal only skips records that can never be owed.
  claim every (payer, stall), count in @settled_counts {
    payer < @nodes.size
      and stall < @nodes.size
      and count <= @nodes[payer].ledger.records.size
      and every record in @nodes[payer].ledger.records.keys()[..count] {
        record.node != @nodes[stall].name or is_settled(record, @nodes[payer], @payments)
      }
  }

  // No event removes a node or a held record (P5), or changes a voucher's amount (R1).
  claim every method {
    @nodes.size == (old @nodes).size and every index, was in old @nodes {
      @nodes[index].name == was.name
        and was.ledger.records.keys().is_prefix_of(@nodes[index].ledger.records.keys())
    }
  }
  claim every method {
    every voucher, cents in old @issued { @issued.get(voucher) == cents }
  }

  // A message never changes, and can always be delivered again (R4, R5).
  claim every method {
    every name, was in old @messages { @messages.get(name) is some(now) and identical(now, was) }
  }

  // Once a treasurer is named, there always is one (R9, R14).
  claim every method { old @treasurer is none or @treasurer is not none }

  // A payment never changes, or gains a voucher, and a node never forgets one (P7).
  claim every method {
    (every voucher, payout in (old @payments).payouts { @payments.payouts.get(voucher) == payout })
      and every voucher, payout in @payments.payouts {
        (old @payments).payouts.has(voucher) or payout.number > (old @payments).count
      }
  }
  claim every method {
    @nodes.size == (old @nodes).size and every index, was in old @nodes {
      was.payment_numbers.keys().is_prefix_of(@nodes[index].payment_numbers.keys())
    }
  }

spec fn is_paid_up(record: Record, node: Node, payments: Payments) -> Bool {
  payments.payouts.has(record.voucher) or is_outranked(record, node.ledger)
}

spec fn is_settled(record: Record, node: Node, payments: Payments) -> Bool {
  (payments.payouts.get(record.voucher) is some(payout) and node.payment_numbers.has(payout.number))
    or is_outranked(record, node.ledger)
}

spec fn is_outranked(record: Record, ledger: Ledger) -> Bool {
  any other in ledger.records { other.voucher == record.voucher and outranks(other, record) }
}

pub fn Network.new(node_names: [Text]) -> Network {
  claim fails == not node_names.all_distinct(name => name)
  claim if fails { fails Failure.duplicate }

  // Each node starts up, empty and connected to all others.
  claim if succeeds {
    result.nodes.map(node => node.name) == node_names
      and (every node in result.nodes { not node.is_down and node.ledger.records.is_empty() })
      and result.cut_links.is_empty()
      and result.issued.is_empty()
      and result.messages.is_empty()
      and result.treasurer is none
      and result.payments.count == 0
  }

  var network = Network {}
  for index, name in node_names {
    if network.node_indexes.has(name) { fail Failure.duplicate }

    network.node_indexes[name] = index
    network.nodes.push(Node { name })
  }

  network
}

// Returns the event's answer, with no LF after its last line.
pub fn Network.apply(edit self, event: Event) -> Text {
  // An event fails exactly when the spec says so, even on a node that is down.
  claim fails == (names_unknown(old self, event) or is_duplicate(old self, event))
  claim if names_unknown(old self, event) { fails :unknown } else { succeeds or fails :duplicate }

  // An event that fails, or is answered with `down` or `blocked`, does nothing (R6, R7).
  claim if fails { identical(self, old self) }
  claim if succeeds and (result == "down" or result == "blocked") { identical(self, old self) }

  // Money only leaves by the treasurer's `pay` (P9), and only a handover replaces it (R14).
  claim identical(@payments, old @payments)
    or (event is :pay(node, _)
      and old @treasurer is some(payer)
      and (old @nodes)[payer].name == node)
  claim event is :handover(_) or old @treasurer is none or @treasurer == old @treasurer

  // Each event gives the answer and makes the change that its rule says, and no other change.
  claim if succeeds {
    match event {
      :issue(voucher, cents) => result == "ok" and follows_issue(old self, self, voucher, cents)
      :accept(node, voucher) => follows_accept(old self, self, node, voucher, result)
      :send(message, from, to) => follows_send(old self, self, message, from, to, result)
      :deliver(message) => follows_deliver(old self, self, message, result)
      :split(one, other) => result == "ok" and sets_link(old self, self, one, other, is_cut: true)
      :heal(one, other) => result == "ok" and sets_link(old self, self, one, other, is_cut: false)
      :crash(node) => result == "ok" and sets_node(old self, self, node, is_down: true)
      :restart(node) => result == "ok" and sets_node(old self, self, node, is_down: false)
      :report(node) => identical(self, old self) and follows_report(self, node, result)
      :treasurer(node) => result == "ok" and follows_treasurer(old self, self, node)
      :handover(node) => follows_handover(old self, self, node, result)
      :pay(node, stall) => follows_pay(old self, self, node, stall, result)
      :statement(node, stall) =>
        identical(self, old self) and follows_statement(self, node, stall, result)
    }
  }

  match event {
    :issue(voucher, cents) => @issue(voucher, cents)
    :accept(node, voucher) => @accept(@find_node(node), voucher)
    :send(message, from, to) => @send(message, @find_node(from), @find_node(to))
    :deliver(message) => @deliver(message)
    :split(one, other) => @split(@find_node(one), @find_node(other))
    :heal(one, other) => @heal(@find_node(one), @find_node(other))
    :crash(node) => @set_down(@find_node(node), true)
    :restart(node) => @set_down(@find_node(node), false)
    :report(node) => @report(@find_node(node))
    :treasurer(node) => @name_treasurer(@find_node(node))
    :handover(node) => @hand_over(@find_node(node))
    :pay(node, stall) => @pay(@find_node(node), @find_node(stall))
    :statement(node, stall) => @statement(@find_node(node), @find_node(stall))
  }
}

fn Network.find_node(self, name: Str) -> NodeIndex {
  @node_indexes.get(name) else fail Failure.unknown
}

fn Network.known_at(self, index: NodeIndex) -> KnownPayments {
  require index < @nodes.size

  claim has_paid_records(@nodes[index].ledger.records.keys(), result)

  KnownPayments { all: @payments, numbers: @nodes[index].payment_numbers }
}

fn Network.issue(edit self, voucher: Str, cents: Cents) -> Text {
  if @issued.has(voucher) { fail Failure.duplicate }

  @issued[voucher] = cents
  "ok"
}

fn Network.accept(edit self, index: NodeIndex, voucher: Str) -> Text {
  require index < @nodes.size
  claim follows_accept(old self, self, (old @nodes)[index].name, voucher, result)

  edit node = @nodes[index]
  if node.is_down { return "down" }

  match node.ledger.accept(node.name, @issued, voucher) {
    :accepted(record) => "accepted {record.id()}"
    :unissued => "refused unissued"
    :spent(first) => "refused spent {first.id()}"
  }
}

fn Network.send(edit self, name: Str, from: NodeIndex, to: NodeIndex) -> Text {
  require from < @nodes.size, to < @nodes.size

  if @messages.has(name) { fail Failure.duplicate }
  if @nodes[from].is_down { return "down" }

  held = @nodes[from].ledger.records
  known = @nodes[from].payment_numbers
  @messages[name] = Message {
    from,
    to,
    count: held.size,
    payment_count: known.size,
    records: proof_only(held.keys()),
    payment_numbers: proof_only(known.keys()),
  }

  "sent {held.size}{payments_suffix(known.size)}"
}

fn payments_suffix(count: Int) -> Text {
  if count == 0 { "" } else { " payments {count}" }
}

fn Network.deliver(edit self, name: Str) -> Text {
  claim if succeeds { follows_deliver(old self, self, name, result) }

  message = @messages.get(name) else fail Failure.unknown
  if @nodes[message.to].is_down { return "down" }
  if @cut_links.has(link_between(message.from, message.to)) { return "blocked" }

  edit delivered = @delivered_counts.get_or_insert((message.from, message.to), Delivered {})
  start = min(delivered.count, message.count)
  incoming = @nodes[message.from].ledger.records_between(start, message.count)
  payment_start = min(delivered.payment_count, message.payment_count)
  incoming_payments = @nodes[message.from].payments_between(payment_start, message.payment_count)

  // The slice has all that the receiver lacks of the message, and nothing else.
  prove every record in message.records {
    @nodes[message.to].ledger.records.has(record) or incoming.has(record)
  }

  // The receiver already holds any of its own records that come back to it.
  prove every record in incoming {
    record.node != @nodes[message.to].name or @nodes[message.to].ledger.records.has(record)
  }

  delivered.count = max(delivered.count, message.count)
  delivered.payment_count = max(delivered.payment_count, message.payment_count)

  edit receiver = @nodes[message.to]
  added = receiver.ledger.merge(incoming)
  learned = learn_payments(edit receiver.payment_numbers, incoming_payments)
  "merged {added}{payments_suffix(learned)}"
}

// Returns the numbers at these positions in the order that the node learned of them.
fn Node.payments_between(self, start: Size, end: Size) -> List<Int> {
  require start <= end <= @payment_numbers.size
  claim result == @payment_numbers.keys()[start..end]

  List.filled_by(end - start, offset => @payment_numbers.key_at(start + offset))
}

// Adds the incoming numbers that aren't known yet, and returns how many that was (R11).
fn learn_payments(edit known: Set<Int>, incoming: [Int]) -> Int {
  claim every number: Int {
    known.has(number) == ((old known).has(number) or incoming.has(number))
  }

  claim (old known).keys().is_prefix_of(known.keys())
  claim result == known.size - (old known).size

  size_before = known.size
  known.reserve(incoming.size)
  for number in incoming { known.add(number) }

  known.size - size_before
}

fn Network.split(edit self, one: NodeIndex, other: NodeIndex) -> Text {
  if one != other { @cut_links.add(link_between(one, other)) }

  "ok"
}

fn Network.heal(edit self, one: NodeIndex, other: NodeIndex) -> Text {
  @cut_links.swap_remove(link_between(one, other))
  "ok"
}

fn Network.set_down(edit self, index: NodeIndex, is_down: Bool) -> Text {
  require index < @nodes.size

  @nodes[index].is_down = is_down
  "ok"
}

fn Network.report(self, index: NodeIndex) -> Text {
  require index < @nodes.size

  node = @nodes[index]
  if node.is_down { return "down" }

  report_text(reconcile(node.ledger.records.keys(), @issued, @known_at(index)))
}

fn Network.name_treasurer(edit self, index: NodeIndex) -> Text {
  require index < @nodes.size

  if @treasurer is not none { fail Failure.duplicate }

  @treasurer = index
  "ok"
}

fn Network.hand_over(edit self, index: NodeIndex) -> Text {
  require index < @nodes.size

  if @treasurer is none { return "refused vacant" }

  @treasurer = index
  "ok"
}

fn Network.pay(edit self, index: NodeIndex, stall: NodeIndex) -> Text {
  require index < @nodes.size, stall < @nodes.size
  claim follows_pay(old self, self, (old @nodes)[index].name, (old @nodes)[stall].name, result)

  // No money is held back. Once the treasurer has tried to pay a stall, each of that stall's sales
  // that it holds has had its voucher paid, unless another use of the voucher came first.
  claim if @treasurer == index and not @nodes[index].is_down {
    every sale in @nodes[index].ledger.records {
      sale.node != @nodes[stall].name
        or @payments.payouts.has(sale.voucher)
        or is_outranked(sale, @nodes[index].ledger)
    }
  }

  if @nodes[index].is_down { return "down" }
  if @treasurer != index { return "refused unauthorized" }

  credits = @payable_to(index, stall)
  if credits.is_empty() {
    @mark_paid_up(index, stall)
    return if @still_owes(index, stall) { "refused stale" } else { "refused nothing" }
  }

  @store_payment(index, credits)
  @mark_paid_up(index, stall)
  "payment {@payments.count} {total_cents(credits, @issued)} {voucher_list(credits)}"
}

fn Network.payable_to(self, treasurer: NodeIndex, stall: NodeIndex) -> List<Record> {
  require treasurer < @nodes.size, stall < @nodes.size
  spec held = @nodes[treasurer].ledger.records
  claim result.size <= max_vouchers
  claim are_payable_credits(result, @nodes[stall].name, held.keys(), @known_at(treasurer))
  claim every credit in result {
    held.has(credit) and @issued.has(credit.voucher) and not @payments.payouts.has(credit.voucher)
  }

  // Once these are paid, the stall can never be paid for any of the records that are held now.
  claim every record in held {
    record.node != @nodes[stall].name
      or result.has(record)
      or is_paid_up(record, @nodes[treasurer], @payments)
  }

  start = @paid_up_counts.get((treasurer, stall)) else 0
  payable_credits(@nodes[treasurer].ledger, @known_at(treasurer), @nodes[stall].name, start)
}

// Each search starts where the last one stopped, so together they pass over each record once.
fn Network.still_owes(edit self, treasurer: NodeIndex, stall: NodeIndex) -> Bool {
  require treasurer < @nodes.size, stall < @nodes.size
  claim identical(self, Network { ..old self, settled_counts: @settled_counts })
  claim result == owes_anything(
    @nodes[stall].name,
    @nodes[treasurer].ledger.records.keys(),
    @known_at(treasurer),
  )

  start = @settled_counts.get((treasurer, stall)) else 0
  ledger = @nodes[treasurer].ledger
  position = first_owed_position(ledger, @known_at(treasurer), @nodes[stall].name, start)
  @settled_counts[(treasurer, stall)] = position
  position < ledger.records.size
}

fn Network.store_payment(edit self, treasurer: NodeIndex, credits: [Record]) {
  require treasurer < @nodes.size
  proved require @treasurer == treasurer, credits.all_distinct(credit => credit.voucher)
  proved require every credit in credits {
    @nodes[treasurer].ledger.records.has(credit) and not @payments.payouts.has(credit.voucher)
  }

  claim is_next_payment(old @payments, @payments, credits)
  claim identical(self, Network { ..old self, nodes: @nodes, payments: @payments })
  claim identical(@nodes, (old @nodes).with_item_at(treasurer, Node {
    ..(old @nodes)[treasurer],
    payment_numbers: @nodes[treasurer].payment_numbers,
  }))

  claim @nodes[treasurer].payment_numbers.keys()
    == (old @nodes)[treasurer].payment_numbers.keys() + [@payments.count]

  @payments.add(credits)
  @nodes[treasurer].payment_numbers.add(@payments.count)
}

fn Network.mark_paid_up(edit self, treasurer: NodeIndex, stall: NodeIndex) {
  require treasurer < @nodes.size, stall < @nodes.size
  proved require every record in @nodes[treasurer].ledger.records {
    record.node != @nodes[stall].name or is_paid_up(record, @nodes[treasurer], @payments)
  }

  claim identical(self, Network { ..old self, paid_up_counts: @paid_up_counts })

  @paid_up_counts[(treasurer, stall)] = @nodes[treasurer].ledger.records.size
}

fn voucher_list(credits: [Record]) -> Text { credits.map(credit => credit.voucher).join(",") }

fn Network.statement(self, index: NodeIndex, stall: NodeIndex) -> Text {
  require index < @nodes.size, stall < @nodes.size

  node = @nodes[index]
  if node.is_down { return "down" }

  statement_text(node.ledger, @issued, @known_at(index), @nodes[stall].name)
}
