// Messages between nodes, and the links that they cross (R4 to R6, R11).
part of network

// A link works both ways, so it's named by its two ends in ascending order.
type Link = (NodeIndex, NodeIndex)

fn link_between(one: NodeIndex, other: NodeIndex) -> Link { (min(one, other), max(one, other)) }

// Stands for the sender's first `count` records and first `payment_count` payments. Both only grow
// at their end, so those never change, and needn't be copied. `records` and `payment_numbers` are
// the copies that R4 and R11 speak of, which only proofs keep.
type Message {
  from: NodeIndex,
  to: NodeIndex,
  count: Size,
  payment_count: Size,
  records: ProofOnly<List<Record>>,
  payment_numbers: ProofOnly<List<Int>>,
}

// How many of a sender's first records and payments a receiver is known to have.
type Delivered { count: Size = 0, payment_count: Size = 0 }

fn Network.send(edit self, name: Str, from: NodeIndex, to: NodeIndex) -> Text {
  require from < @nodes.size, to < @nodes.size

  if @messages.has(name) { fail Failure.duplicate }
  if @nodes[from].is_down { return "down" }

  held = @nodes[from].ledger.records
  known = @nodes[from].payment_log.numbers
  @messages[name] = Message {
    from,
    to,
    count: held.size,
    payment_count: known.size,
    records: proof_only(held.keys()),
    payment_numbers: proof_only(known.keys()),
  }

  "sent {held.size}{payments_suffix(known.size)}"
}

fn payments_suffix(count: Int) -> Text {
  if count == 0 { "" } else { " payments {count}" }
}

fn Network.deliver(edit self, name: Str) -> Text {
  claim if succeeds { follows_deliver(old self, self, name, result) }

  message = @messages.get(name) else fail Failure.unknown
  if @nodes[message.to].is_down { return "down" }
  if @cut_links.has(link_between(message.from, message.to)) { return "blocked" }

  edit delivered = @delivered_counts.get_or_insert((message.from, message.to), Delivered {})
  start = min(delivered.count, message.count)
  incoming = @nodes[message.from].ledger.records_between(start, message.count)
  payment_start = min(delivered.payment_count, message.payment_count)
  incoming_payments =
    @nodes[message.from].payment_log.numbers_between(payment_start, message.payment_count)

  // The slice has all that the receiver lacks of the message, and nothing else.
  prove every record in message.records {
    @nodes[message.to].ledger.records.has(record) or incoming.has(record)
  }

  // The receiver already holds any of its own records that come back to it.
  prove every record in incoming {
    record.node != @nodes[message.to].name or @nodes[message.to].ledger.records.has(record)
  }

  delivered.count = max(delivered.count, message.count)
  delivered.payment_count = max(delivered.payment_count, message.payment_count)

  edit receiver = @nodes[message.to]
  added = receiver.ledger.merge(incoming)
  learned = receiver.payment_log.merge(incoming_payments)
  "merged {added}{payments_suffix(learned)}"
}

fn Network.split(edit self, one: NodeIndex, other: NodeIndex) -> Text {
  if one != other { @cut_links.add(link_between(one, other)) }

  "ok"
}

fn Network.heal(edit self, one: NodeIndex, other: NodeIndex) -> Text {
  @cut_links.swap_remove(link_between(one, other))
  "ok"
}
