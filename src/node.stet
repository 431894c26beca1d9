// One stall or office, and how its records and payments pass to another together.
import ./ledger { Ledger }
import ./payment_log { PaymentLog }
import ./records { Record }

pub data Node {
  name: Text,
  ledger: Ledger = Ledger(),
  payment_log: PaymentLog = PaymentLog(),
  is_down: Bool = false,
}

// A number of records and a number of payments. A node only gains either at the end, so its counts
// at one moment stand for all that it had then.
pub data Counts { records: Size = 0, payments: Size = 0 }

pub fn Counts.min(self, other: Counts) -> Counts {
  Counts { records: min(@records, other.records), payments: min(@payments, other.payments) }
}

pub fn Counts.max(self, other: Counts) -> Counts {
  Counts { records: max(@records, other.records), payments: max(@payments, other.payments) }
}

// Records and payments that are on their way from one node to another.
pub data Batch { records: List<Record>, payment_numbers: List<Int> }

pub fn Node.counts(self) -> Counts {
  Counts { records: @ledger.records.size, payments: @payment_log.numbers.size }
}

// Returns what the node gained between having these two counts.
pub fn Node.batch_between(self, start: Counts, end: Counts) -> Batch {
  require start.records <= end.records <= @ledger.records.size
  require start.payments <= end.payments <= @payment_log.numbers.size

  Batch {
    records: @ledger.records_between(start.records, end.records),
    payment_numbers: @payment_log.numbers_between(start.payments, end.payments),
  }
}

// Adds what the node lacks of the batch, and returns how much that was (R5, R11).
pub fn Node.merge(edit self, incoming: Batch) -> Counts {
  Counts {
    records: @ledger.merge(incoming.records),
    payments: @payment_log.merge(incoming.payment_numbers),
  }
}
