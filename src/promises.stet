// The promises about whole runs. A Network's claims hold after any sequence of events, so a lemma
// about every Network covers every run.
part of network

// P5: two records with one ID are the same record, whichever nodes hold them. No record is ever
// removed, so that covers records from different times too.
pub proof fn ids_are_unique(network: Network, a: Record, b: Record) {
  require any node in network.nodes { node.ledger.records.has(a) }
  require any node in network.nodes { node.ledger.records.has(b) }
  claim if a.id() == b.id() { a == b }

  ids_differ(a, b)
}

// P4: two nodes that are up and have the same records and payments print the same report and
// statements, in whatever order those came. `a` and `b` may be one network, at the same time or
// not, or two runs with the same amounts.
pub proof fn same_records_report_alike(
  a: Network,
  one: NodeIndex,
  b: Network,
  other: NodeIndex,
  stall: Str,
) {
  require one < a.nodes.size, not a.nodes[one].is_down
  require other < b.nodes.size, not b.nodes[other].is_down
  require a.nodes[one].ledger.records == b.nodes[other].ledger.records
  require every voucher, cents in a.issued { (b.issued.get(voucher) else cents) == cents }
  require every voucher: Text {
    a.known_at(one).payout(voucher) == b.known_at(other).payout(voucher)
  }

  claim if a.report(one) returns first and b.report(other) returns second { first == second }
  claim if statement_text(a.nodes[one].ledger, a.issued, a.known_at(one), stall) returns first
      and statement_text(b.nodes[other].ledger, b.issued, b.known_at(other), stall) returns second {
    first == second
  }

  ours = a.nodes[one].ledger.records
  theirs = b.nodes[other].ledger.records
  equal_sets_are_permutations(ours, theirs)

  // Two records that name one node are both held by it, and it uses each stamp once.
  prove every record in ours {
    a.node_indexes.get(record.node) is some(origin)
      and a.nodes[origin].ledger.records.has(record)
      and a.nodes[origin].name == record.node
  }

  prove every x in ours {
    every y in ours {
      if x.node == y.node and x.stamp == y.stamp { x == y }
    }
  }

  prove has_unique_ids(ours.keys())
  order_is_ignored(
    ours.keys(),
    theirs.keys(),
    a.issued,
    b.issued,
    a.known_at(one),
    b.known_at(other),
  )
  statement_ignores_order(
    a.nodes[one].ledger,
    b.nodes[other].ledger,
    a.issued,
    b.issued,
    a.known_at(one),
    b.known_at(other),
    stall,
  )
}

// P9: if two nodes could each make the next payment, they're the same node.
pub proof fn one_node_may_pay(
  was: Network,
  one: Str,
  other: Str,
  stalls: (Text, Text),
  outcomes: (Network, Network),
  answers: (Text, Text),
) {
  require follows_pay(was, outcomes.0, one, stalls.0, answers.0)
  require follows_pay(was, outcomes.1, other, stalls.1, answers.1)
  require outcomes.0.payments != was.payments, outcomes.1.payments != was.payments
  claim one == other
}

// P10: every node answers `report` and `statement` after a handover as it did before.
pub proof fn handover_changes_no_books(
  was: Network,
  now: Network,
  successor: Str,
  answer: Str,
  node: NodeIndex,
  stall: NodeIndex,
) {
  require follows_handover(was, now, successor, answer)
  require node < was.nodes.size, stall < was.nodes.size
  claim if was.report(node) returns before and now.report(node) returns after { before == after }
  claim if was.statement(node, stall) returns before and now.statement(node, stall) returns after {
    before == after
  }
}

proof fn equal_sets_are_permutations(a: Set<Record>, b: Set<Record>) {
  require a == b
  claim is_permutation(a.keys(), b.keys())

  prove every record: Record { a.has(record) == b.has(record) }
  prove every record: Record {
    a.keys().count_of(record) == if a.has(record) { 1 } else { 0 }
  }

  prove every record: Record {
    b.keys().count_of(record) == if b.has(record) { 1 } else { 0 }
  }
}
