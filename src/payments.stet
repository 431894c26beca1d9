// The payments that have been made, and which of them a node knows.
import ./records { Record }

// Says that the payment with this number covered this credit.
pub data Payout { credit: Record, number: Int }

// The shared list of every payment that has been made, as a payout for each paid voucher.
pub type Payments { pub readonly count: Size = 0, pub readonly payouts: Map<Text, Payout> = Map() }
  claim every voucher, payout in @payouts {
    payout.credit.voucher == voucher and 1 <= payout.number <= @count
  }

pub fn Payments.new() -> Payments { Payments {} }

// Stores one payment that covers these credits. Its number is the new `count`.
pub fn Payments.add(edit self, credits: [Record]) {
  // No voucher is paid twice, by two payments or within one (P6).
  proved require every credit in credits { not @payouts.has(credit.voucher) }
  proved require credits.all_distinct(credit => credit.voucher)

  claim is_next_payment(old self, self, credits)

  @count += 1
  for credit in credits { @payouts[credit.voucher] = Payout { credit, number: @count } }
}

// `now` has all that `was` had, and one more payment, which covers exactly these credits.
pub spec fn is_next_payment(was: Payments, now: Payments, credits: [Record]) -> Bool {
  now.count == was.count + 1
    and (every voucher, payout in was.payouts { now.payouts.get(voucher) == payout })
    and (every credit in credits {
      now.payouts.get(credit.voucher) == Payout { credit, number: now.count }
    })
    and every voucher, payout in now.payouts {
      was.payouts.has(voucher) or credits.has(payout.credit)
    }
}

// The payments that one node knows. The fields are private, so that code which is given this can't
// see any other payment.
pub type KnownPayments { all: read Payments, numbers: read Set<Int> }

pub fn KnownPayments.new(all: Payments, numbers: Set<Int>) -> KnownPayments {
  claim identical(result.all, all) and identical(result.numbers, numbers)

  KnownPayments { all, numbers }
}

// Returns none if nobody has paid the voucher, or if the node doesn't know of its payment.
pub fn KnownPayments.payout(self, voucher: Str) -> read Payout? {
  claim (result is not none)
    == (@all.payouts.get(voucher) is some(made) and @numbers.has(made.number))
  claim result is none or result == @all.payouts.get(voucher)

  payout = try @all.payouts.get(voucher)
  if @numbers.has(payout.number) { payout } else { none }
}

// These records include every one that a known payment covered.
pub spec fn has_paid_records(records: [Record], known: KnownPayments) -> Bool {
  every _, payout in known.all.payouts {
    not known.numbers.has(payout.number) or records.has(payout.credit)
  }
}

// P6: two payments never share a voucher, whatever happens between them. No event removes or
// changes a payout, so `later` still has those of `after_first`.
pub proof fn no_voucher_is_paid_twice(
  start: Payments,
  first: [Record],
  after_first: Payments,
  later: Payments,
  second: [Record],
  end: Payments,
) {
  require is_next_payment(start, after_first, first), is_next_payment(later, end, second)
  require every voucher, payout in after_first.payouts { later.payouts.get(voucher) == payout }
  claim every a in first {
    every b in second { a.voucher != b.voucher }
  }
}
