// The treasurer's report (R8).
import ./reconcile { Settlement }

// A Map has fewer keys than this, so no more vouchers can be issued, and no sum of cents overflows.
const max_vouchers = 1 << 32

// Returns the report's lines, with no LF after the last.
pub fn report_text(settlements: [Settlement]) -> Text {
  require settlements.size <= max_vouchers

  report_lines(settlements).join("\n")
}

fn report_lines(settlements: [Settlement]) -> List<Text> {
  require settlements.size <= max_vouchers

  // A line for each voucher comes first, and the sum of all credits comes last.
  claim result.size > settlements.size
  claim every at, settlement in settlements { result[at] == voucher_line(settlement) }
  claim result[result.size - 1] == "total {settlements.sum(settlement => settlement.cents)}"

  // Between them is one line for each credited node, in name order, and none for any other.
  claim any nodes: List<Text> {
    nodes.strictly_sorted((a, b) => a < b)
      and (every node: Text { nodes.has(node) == is_credited(node, settlements) })
      and result.size == settlements.size + nodes.size + 1
      and every at, node in nodes {
        result[settlements.size + at] == "owed {node} {credits_of(node, settlements)}"
      }
  }

  var lines = settlements.map(settlement => voucher_line(settlement))
  owed = amounts_owed(settlements)
  nodes = owed.keys().sorted()
  for node in nodes { lines.push("owed {node} {owed[node]}") }

  // No partial sum overflows.
  prove every cents in owed.values() { cents >= 1 }
  prove settlements.sum(settlement => settlement.cents) <= 1_000_000 * settlements.size
  prove every count in 0..=owed.size { 0 <= owed.values()[..count].sum() <= owed.values().sum() }
  lines.push("total {owed.values().sum()}")

  // This is the list of nodes that the last claim asks for.
  prove nodes.strictly_sorted((a, b) => a < b)
  prove every node: Text { nodes.has(node) == is_credited(node, settlements) }
  prove lines.size == settlements.size + nodes.size + 1
  prove every at, node in nodes {
    lines[settlements.size + at] == "owed {node} {credits_of(node, settlements)}"
  }

  lines
}

fn voucher_line(settlement: Settlement) -> Text {
  credit = settlement.credit
  line = "{credit.voucher} {settlement.cents} credit {credit.id()}"
  if settlement.flagged.is_empty() { return line }

  flagged_ids = settlement.flagged.map(record => record.id()).join(",")
  "{line} flagged {flagged_ids}"
}

// Returns the cents that each credited node has earned.
fn amounts_owed(settlements: [Settlement]) -> Map<Text, Int> {
  require settlements.size <= max_vouchers

  // A node is owed its own credits, and so nothing for a flagged record.
  claim every node: Text { (result.get(node) else 0) == credits_of(node, settlements) }

  // A node that has only flagged records isn't listed, so nobody is owed 0.
  claim every node: Text { result.has(node) == is_credited(node, settlements) }
  claim every _, cents in result { cents >= 1 }

  // The treasurer pays out exactly what was credited.
  claim result.values().sum() == settlements.sum(settlement => settlement.cents)

  var owed = Map<Text, Int>()
  for settlement in settlements {
    owed.get_or_insert(settlement.credit.node, 0) += settlement.cents
  }

  owed
}

spec fn credits_of(node: Str, settlements: [Settlement]) -> Int {
  settlements.sum(settlement => if settlement.credit.node == node { settlement.cents } else { 0 })
}

spec fn is_credited(node: Str, settlements: [Settlement]) -> Bool {
  any settlement in settlements { settlement.credit.node == node }
}
