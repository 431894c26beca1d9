// Decides which use of each voucher is reimbursed.
import ./payments { KnownPayments, Payout, has_paid_records }
import ./records { Cents, Issued, Record, has_unique_ids, outranks }

// The outcome for one voucher: the record that earns its value, the others in rank order, and the
// number of its payment if it's paid.
pub data Settlement { cents: Cents, credit: Record, flagged: List<Record>, payment: Int? = none }

// Gives a settlement for each recorded voucher, in name order (R8, R12, P3).
pub fn reconcile(records: [Record], issued: Issued, known: KnownPayments) -> List<Settlement> {
  proved require every record in records { issued.has(record.voucher) }
  proved require has_paid_records(records, known)

  // Each recorded voucher has a credit, and none has two.
  claim every record in records {
    any settlement in result { settlement.credit.voucher == record.voucher }
  }

  claim every later in 0..result.size {
    every earlier in 0..later {
      result[earlier].credit.voucher < result[later].credit.voucher
    }
  }

  // The credit is the record that R12 names, and it earns the issued amount.
  claim every settlement in result {
    is_credit(settlement.credit, records, known)
      and issued.get(settlement.credit.voucher) == settlement.cents
      and settlement.payment == known.payout(settlement.credit.voucher)?.number
  }

  // The flags are exactly the voucher's other records, in rank order.
  claim every settlement in result {
    is_permutation(
      [settlement.credit] + settlement.flagged,
      records.filter(record => record.voucher == settlement.credit.voucher),
    ) and is_in_rank_order(settlement.flagged)
  }

  uses_by_voucher = records.group_by(record => record.voucher)
  uses_by_voucher.keys().sorted().map(voucher => {
    settle(uses_by_voucher[voucher], issued[voucher], known.payout(voucher))
  })
}

fn settle(uses: [Record], cents: Cents, payout: read Payout?) -> Settlement {
  require not uses.is_empty()
  proved require if payout is some(paid) { uses.has(paid.credit) }
  claim result.cents == cents and result.payment == payout?.number
  claim is_permutation([result.credit] + result.flagged, uses)
  claim uses.has(result.credit)
  claim if payout is some(paid) {
    result.credit == paid.credit
  } else {
    every record in uses { not outranks(record, result.credit) }
  }

  claim is_in_rank_order(result.flagged)

  var ranked = uses.sorted_by(record => record.rank())
  at = if payout is some(paid) {
    ranked.find(paid.credit) else panic("a payment travels with its records")
  } else {
    0
  }

  credit = ranked.remove(at)
  Settlement { cents, credit, flagged: ranked, payment: payout?.number }
}

// R12 in the spec's words: a voucher's credit is its paid record, or else its first in rank.
pub spec fn is_credit(credit: Record, records: [Record], known: KnownPayments) -> Bool {
  if not records.has(credit) { return false }
  if known.payout(credit.voucher) is some(paid) { return credit == paid.credit }

  every record in records {
    record.voucher != credit.voucher or not outranks(record, credit)
  }
}

// A credit is owed at a node that knows of no payment for it, even if one has been made. SPEC.md
// calls this an unpaid credit.
pub spec fn is_owed(record: Record, records: [Record], known: KnownPayments) -> Bool {
  is_credit(record, records, known) and known.payout(record.voucher) is none
}

pub spec fn is_in_rank_order(records: [Record]) -> Bool {
  every later in 0..records.size {
    every earlier in 0..later { not outranks(records[later], records[earlier]) }
  }
}

// The claims above leave the order open only where two records tie in rank, and so share an ID.
pub proof fn order_is_ignored(
  a: [Record],
  b: [Record],
  issued_a: Issued,
  issued_b: Issued,
  known_a: KnownPayments,
  known_b: KnownPayments,
) {
  require is_permutation(a, b), has_unique_ids(a)
  require every record in a {
    issued_a.has(record.voucher) and issued_a.get(record.voucher) == issued_b.get(record.voucher)
  }

  require has_paid_records(a, known_a), has_paid_records(b, known_b)
  require every voucher: Text { known_a.payout(voucher) == known_b.payout(voucher) }
  claim reconcile(a, issued_a, known_a) == reconcile(b, issued_b, known_b)

  left = reconcile(a, issued_a, known_a)
  right = reconcile(b, issued_b, known_b)

  // Both have the same vouchers in the same order.
  left_names = left.map(settlement => settlement.credit.voucher)
  right_names = right.map(settlement => settlement.credit.voucher)
  prove every name in left_names { right_names.has(name) }
  same_members_sorted(left_names, right_names, (x, y) => x < y)

  // For each voucher, both credit the same record, and flag the others in rank order.
  prove every at in 0..left.size { left[at] == right[at] } by {
    voucher = left[at].credit.voucher
    prove right[at].credit.voucher == voucher
    permutation_filter(a, b, record => record.voucher == voucher)
    ours = left[at].flagged
    theirs = right[at].flagged
    prove is_permutation(ours, theirs)
    prove every record in ours { a.has(record) and record.voucher == voucher }
    one_rank_order(ours, theirs)
  }
}

proof fn one_rank_order(a: [Record], b: [Record]) {
  require is_permutation(a, b), has_unique_ids(a), is_in_rank_order(a), is_in_rank_order(b)
  claim a == b

  permutation_sorted(a, b, (x, y) => outranks(x, y))
}
