// Vouchers, and the records of their use.

pub type Cents = Int where 1 <= it <= 1_000_000
pub type Stamp = Int where it >= 1

// The printed list that every node knows, which gives each voucher's value.
pub type Issued = Map<Text, Cents>

// A Map has fewer keys than this, so no more vouchers can be issued, and no sum of cents overflows.
pub const max_vouchers = 1 << 32

// Says that a node accepted a voucher.
pub data Record { voucher: Text, node: Text, stamp: Stamp }

pub fn Record.id(self) -> Text { "{@node}:{@stamp}" }

// The record with the least rank comes first.
pub fn Record.rank(self) -> (Int, Str) { (@stamp, @node[..]) }

// R2 in the spec's words. Claims use this and not `rank`, so that they check it.
pub spec fn outranks(a: Record, b: Record) -> Bool {
  a.stamp < b.stamp or (a.stamp == b.stamp and a.node < b.node)
}

// An ID's text gives away its node and its stamp, so a claim about those is one about IDs.
pub proof fn ids_differ(a: Record, b: Record) {
  claim (a.id() == b.id()) == (a.node == b.node and a.stamp == b.stamp)
}

pub spec fn has_unique_ids(records: [Record]) -> Bool {
  every a in records {
    every b in records {
      if a.node == b.node and a.stamp == b.stamp { a == b }
    }
  }
}
