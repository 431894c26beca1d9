// The promises about whole runs. A Network's claims hold after any sequence of events, so a lemma
// about every Network covers every run.
part of network

// P5: two records with one ID are the same record, whichever nodes hold them. No record is ever
// removed, so that covers records from different times too.
pub proof fn ids_are_unique(network: Network, a: Record, b: Record) {
  require any node in network.nodes { node.ledger.records.has(a) }
  require any node in network.nodes { node.ledger.records.has(b) }
  claim if a.id() == b.id() { a == b }

  ids_differ(a, b)
}
