// The treasurer's report (R8).
import ./reconcile { Settlement }

// Returns the report's lines, with no LF after the last.
pub fn report_text(settlements: [Settlement]) -> Text {
  var lines = settlements.map(settlement => voucher_line(settlement))
  owed = amounts_owed(settlements)
  for node in owed.keys().sorted() { lines.push("owed {node} {owed[node]}") }

  lines.push("total {owed.values().sum()}")
  lines.join("\n")
}

fn voucher_line(settlement: Settlement) -> Text {
  credit = settlement.credit
  line = "{credit.voucher} {settlement.cents} credit {credit.id()}"
  if settlement.flagged.is_empty() { return line }

  flagged_ids = settlement.flagged.map(record => record.id()).join(",")
  "{line} flagged {flagged_ids}"
}

// Returns the cents that each credited node has earned.
fn amounts_owed(settlements: [Settlement]) -> Map<Text, Int> {
  // A node is owed its own credits, and so nothing for a flagged record.
  claim every node: Text { (result.get(node) else 0) == credits_of(node, settlements) }

  // The treasurer pays out exactly what was credited.
  claim result.values().sum() == settlements.sum(settlement => settlement.cents)

  var owed = Map<Text, Int>()
  for settlement in settlements {
    owed.get_or_insert(settlement.credit.node, 0) += settlement.cents
  }

  owed
}

spec fn credits_of(node: Str, settlements: [Settlement]) -> Int {
  settlements.sum(settlement => if settlement.credit.node == node { settlement.cents } else { 0 })
}
