// Decides which use of each voucher is reimbursed.
import ./records { Cents, Issued, Record, has_unique_ids, outranks }

// The outcome for one voucher: the record that earns its value, and the others in rank order.
pub data Settlement { cents: Cents, credit: Record, flagged: List<Record> }

// Gives a settlement for each recorded voucher, in name order (R8, P3).
pub fn reconcile(records: [Record], issued: Issued) -> List<Settlement> {
  proved require every record in records { issued.has(record.voucher) }

  // Each recorded voucher has a credit, and none has two.
  claim every record in records {
    any settlement in result { settlement.credit.voucher == record.voucher }
  }

  claim every later in 0..result.size {
    every earlier in 0..later {
      result[earlier].credit.voucher < result[later].credit.voucher
    }
  }

  // The credit is the voucher's first record in rank, and it earns the issued amount.
  claim every settlement in result {
    records.has(settlement.credit)
      and issued.get(settlement.credit.voucher) == settlement.cents
      and every record in records {
        if record.voucher == settlement.credit.voucher { not outranks(record, settlement.credit) }
      }
  }

  // The flags are exactly the voucher's other records, in rank order.
  claim every settlement in result {
    is_permutation(
      [settlement.credit] + settlement.flagged,
      records.filter(record => record.voucher == settlement.credit.voucher),
    ) and is_in_rank_order(settlement.flagged)
  }

  uses_by_voucher = records.group_by(record => record.voucher)
  uses_by_voucher.keys().sorted().map(voucher => settle(uses_by_voucher[voucher], issued[voucher]))
}

fn settle(uses: [Record], cents: Cents) -> Settlement {
  require not uses.is_empty()
  claim result.cents == cents
  claim is_permutation([result.credit] + result.flagged, uses)
  claim uses.has(result.credit) and every record in uses { not outranks(record, result.credit) }
  claim is_in_rank_order(result.flagged)

  ranked = uses.sorted_by(record => record.rank())
  Settlement { cents, credit: ranked[0], flagged: ranked[1..] }
}

pub spec fn is_in_rank_order(records: [Record]) -> Bool {
  every later in 0..records.size {
    every earlier in 0..later { not outranks(records[later], records[earlier]) }
  }
}

// The claims above leave the order open only where two records tie in rank, and so share an ID.
pub proof fn order_is_ignored(a: [Record], b: [Record], issued_a: Issued, issued_b: Issued) {
  require is_permutation(a, b), has_unique_ids(a)
  require every record in a {
    issued_a.has(record.voucher) and issued_a.get(record.voucher) == issued_b.get(record.voucher)
  }

  claim reconcile(a, issued_a) == reconcile(b, issued_b)

  left = reconcile(a, issued_a)
  right = reconcile(b, issued_b)

  // Both have the same vouchers in the same order.
  left_names = left.map(settlement => settlement.credit.voucher)
  right_names = right.map(settlement => settlement.credit.voucher)
  prove every name in left_names { right_names.has(name) }
  same_members_sorted(left_names, right_names, (x, y) => x < y)

  // For each voucher, both put the same records in rank order.
  prove every at in 0..left.size { left[at] == right[at] } by {
    voucher = left[at].credit.voucher
    prove right[at].credit.voucher == voucher
    permutation_filter(a, b, record => record.voucher == voucher)
    ours = [left[at].credit] + left[at].flagged
    theirs = [right[at].credit] + right[at].flagged
    prove is_permutation(ours, theirs)
    prove every record in ours { a.has(record) and record.voucher == voucher }
    prove every record in theirs { a.has(record) and record.voucher == voucher }
    one_rank_order(ours, theirs)
  }
}

proof fn one_rank_order(a: [Record], b: [Record]) {
  require is_permutation(a, b), has_unique_ids(a), is_in_rank_order(a), is_in_rank_order(b)
  claim a == b

  permutation_sorted(a, b, (x, y) => outranks(x, y))
}
