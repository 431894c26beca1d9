// What the spec says of each event, for the claims on `Network.apply`. None of this runs. In each
// rule, `was` is the network before the event, and `now` is the network after it.
part of network

// R4 and R7: a message gets all its sender's records, unless the sender is down.
spec fn follows_send(
  was: Network,
  now: Network,
  name: Str,
  from: Str,
  to: Str,
  answer: Str,
) -> Bool {
  sender = was.node_indexes.get(from) else return false
  receiver = was.node_indexes.get(to) else return false
  if was.nodes[sender].is_down { return answer == "down" and identical(now, was) }

  held = was.nodes[sender].ledger.records.keys()
  message = now.messages.get(name) else return false
  answer == "sent {held.size}"
    and message.from == sender
    and message.to == receiver
    and message.records == held
    and (every other, _ in now.messages { other == name or was.messages.has(other) })
    and identical(now, Network { ..was, messages: now.messages })
}

// R5 to R7: the receiver gains the message's records and no others, unless it's down or cut off.
spec fn follows_deliver(was: Network, now: Network, name: Str, answer: Str) -> Bool {
  message = was.messages.get(name) else return false
  if was.nodes[message.to].is_down { return answer == "down" and identical(now, was) }
  if was.is_cut(message.from, message.to) { return answer == "blocked" and identical(now, was) }

  before = was.nodes[message.to].ledger.records
  after = now.nodes[message.to].ledger.records
  answer == "merged {after.size - before.size}"
    and (every record: Record {
      after.has(record) == (before.has(record) or message.records.has(record))
    })
    and only_ledger_differs(was, now, message.to)
}

// This doesn't use `link_between`, so that it checks it.
spec fn Network.is_cut(self, one: NodeIndex, other: NodeIndex) -> Bool {
  @cut_links.has((one, other)) or @cut_links.has((other, one))
}

// Leaves out `delivered_counts`, which is a cache with a claim of its own.
spec fn only_ledger_differs(was: Network, now: Network, changed: NodeIndex) -> Bool {
  node = Node { ..was.nodes[changed], ledger: now.nodes[changed].ledger }
  identical(now.nodes, was.nodes.with_item_at(changed, node))
    and identical(now, Network { ..was, nodes: now.nodes, delivered_counts: now.delivered_counts })
}
