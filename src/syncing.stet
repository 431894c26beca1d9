// Messages between nodes, and the links that they cross (R4 to R6, R11).
part of network

// A link works both ways, so it's named by its two ends in ascending order.
type Link = (NodeIndex, NodeIndex)

fn link_between(one: NodeIndex, other: NodeIndex) -> Link { (min(one, other), max(one, other)) }

// `counts` stands for all that the sender had at `send`, so that needn't be copied. `records` and
// `payment_numbers` are the copies that R4 and R11 speak of, which only proofs keep.
type Message {
  from: NodeIndex,
  to: NodeIndex,
  counts: Counts,
  records: ProofOnly<List<Record>>,
  payment_numbers: ProofOnly<List<Int>>,
}

fn Network.send(edit self, name: Str, from: NodeIndex, to: NodeIndex) -> Text {
  require from < @nodes.size, to < @nodes.size

  if @messages.has(name) { fail Failure.duplicate }
  if @nodes[from].is_down { return "down" }

  sender = @nodes[from]
  counts = sender.counts()
  @messages[name] = Message {
    from,
    to,
    counts,
    records: proof_only(sender.ledger.records.keys()),
    payment_numbers: proof_only(sender.payment_log.numbers.keys()),
  }

  counts_answer("sent", counts)
}

fn counts_answer(word: Str, counts: Counts) -> Text {
  var answer = "{word} {counts.records}"
  if counts.payments > 0 { answer += " payments {counts.payments}" }

  answer
}

fn Network.deliver(edit self, name: Str) -> Text {
  claim if succeeds { follows_deliver(old self, self, name, result) }

  message = @messages.get(name) else fail Failure.unknown
  if @nodes[message.to].is_down { return "down" }
  if @cut_links.has(link_between(message.from, message.to)) { return "blocked" }

  edit delivered = @delivered_counts.get_or_insert((message.from, message.to), Counts {})
  incoming = @nodes[message.from].batch_between(delivered.min(message.counts), message.counts)

  // The batch has all that the receiver lacks of the message.
  prove every record in message.records {
    @nodes[message.to].ledger.records.has(record) or incoming.records.has(record)
  }

  // The receiver already holds any of its own records that come back to it.
  prove every record in incoming.records {
    record.node != @nodes[message.to].name or @nodes[message.to].ledger.records.has(record)
  }

  delivered = delivered.max(message.counts)
  added = @nodes[message.to].merge(incoming)
  proof stays_outranked((old @nodes)[message.to].ledger, @nodes[message.to].ledger)
  counts_answer("merged", added)
}

fn Network.split(edit self, one: NodeIndex, other: NodeIndex) -> Text {
  if one != other { @cut_links.add(link_between(one, other)) }

  "ok"
}

fn Network.heal(edit self, one: NodeIndex, other: NodeIndex) -> Text {
  @cut_links.swap_remove(link_between(one, other))
  "ok"
}
