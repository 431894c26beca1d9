// The treasurer's report (R8).
import ./reconcile { Settlement }
import ./records { max_vouchers }

// Whether a credit has been paid. A case's name is the word that's printed.
pub type Status = owed | paid

// Returns the report's lines, with no LF after the last.
pub fn report_text(settlements: [Settlement]) -> Text {
  require settlements.size <= max_vouchers

  report_lines(settlements).join("\n")
}

fn report_lines(settlements: [Settlement]) -> List<Text> {
  require settlements.size <= max_vouchers

  // A line for each voucher comes first, and the sum of all credits comes last.
  claim result.size > settlements.size
  claim every at, settlement in settlements { result[at] == voucher_line(settlement) }
  claim result[result.size - 1] == "total {settlements.sum(settlement => settlement.cents)}"

  // Between them are the `owed` lines, then the `paid` lines, and no others.
  claim any owed: List<Text> {
    any paid: List<Text> {
      lists_amounts(owed, settlements, :owed)
        and lists_amounts(paid, settlements, :paid)
        and result[settlements.size..result.size - 1] == owed + paid
    }
  }

  (owed_lines, owed) = amount_lines(settlements, :owed)
  (paid_lines, paid) = amount_lines(settlements, :paid)
  voucher_lines = settlements.map(settlement => voucher_line(settlement))
  voucher_lines + owed_lines + paid_lines + ["total {owed + paid}"]
}

fn voucher_line(settlement: Settlement) -> Text {
  credit = settlement.credit
  var line = "{credit.voucher} {settlement.cents} credit {credit.id()}"
  if settlement.payment is some(number) { line += " paid {number}" }
  if settlement.flagged.is_empty() { return line }

  flagged_ids = settlement.flagged.map(record => record.id()).join(",")
  "{line} flagged {flagged_ids}"
}

// Returns the `owed` lines or the `paid` lines, and the sum of their amounts.
fn amount_lines(settlements: [Settlement], status: Status) -> (List<Text>, Int) {
  require settlements.size <= max_vouchers
  claim lists_amounts(result.0, settlements, status)
  claim result.1 == all_credits(settlements, status)

  amounts = amounts_by_node(settlements, status)
  nodes = amounts.keys().sorted()
  lines = nodes.map(node => "{status.name} {node} {amounts[node]}")

  // This is the list of nodes that `lists_amounts` asks for.
  prove nodes.strictly_sorted((a, b) => a < b)
  prove every node: Text { nodes.has(node) == is_credited(node, settlements, status) }
  prove every at, node in nodes {
    lines[at] == "{status.name} {node} {credits_of(node, settlements, status)}"
  }

  // No partial sum overflows.
  prove every cents in amounts.values() { cents >= 1 }
  prove all_credits(settlements, status) <= 1_000_000 * settlements.size
  prove every count in 0..=amounts.size {
    0 <= amounts.values()[..count].sum() <= amounts.values().sum()
  }

  (lines, amounts.values().sum())
}

// Returns the cents that each node is owed, or those that it has been paid.
fn amounts_by_node(settlements: [Settlement], status: Status) -> Map<Text, Int> {
  require settlements.size <= max_vouchers

  // A node gets its own credits, and so nothing for a flagged record.
  claim every node: Text {
    (result.get(node) else 0) == credits_of(node, settlements, status)
  }

  // A node that has no such credits isn't listed, so no amount is 0.
  claim every node: Text { result.has(node) == is_credited(node, settlements, status) }
  claim every _, cents in result { cents >= 1 }

  // The amounts add up to exactly what was credited.
  claim result.values().sum() == all_credits(settlements, status)

  var amounts = Map<Text, Int>()
  for settlement in settlements {
    if (settlement.payment is none) == (status == :owed) {
      amounts.get_or_insert(settlement.credit.node, 0) += settlement.cents
    }
  }

  amounts
}

// There's one line for each node that has such credits, in name order, and none for any other.
spec fn lists_amounts(lines: [Text], settlements: [Settlement], status: Status) -> Bool {
  any nodes: List<Text> {
    nodes.strictly_sorted((a, b) => a < b)
      and (every node: Text { nodes.has(node) == is_credited(node, settlements, status) })
      and lines.size == nodes.size
      and every at, node in nodes {
        lines[at] == "{status.name} {node} {credits_of(node, settlements, status)}"
      }
  }
}

spec fn has_status(settlement: Settlement, status: Status) -> Bool {
  match status {
    :owed => settlement.payment is none
    :paid => settlement.payment is not none
  }
}

spec fn all_credits(settlements: [Settlement], status: Status) -> Int {
  settlements.sum(settlement => if has_status(settlement, status) { settlement.cents } else { 0 })
}

pub spec fn credits_of(node: Str, settlements: [Settlement], status: Status) -> Int {
  settlements.sum(settlement => {
    if settlement.credit.node == node and has_status(settlement, status) {
      settlement.cents
    } else {
      0
    }
  })
}

spec fn is_credited(node: Str, settlements: [Settlement], status: Status) -> Bool {
  any settlement in settlements {
    settlement.credit.node == node and has_status(settlement, status)
  }
}
