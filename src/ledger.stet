// The records that one node holds, and the ways in which it gains more.
import ./records { Issued, Record, outranks }

// A list of records with no repeats, in the order that they arrived. The other fields let
// `accept` and `sales_of` answer without a search. They hold positions, which cost less than copies
// of the records.
pub type Ledger {
  pub readonly records: Set<Record> = Set(),
  first_use: Map<Text, Size> = Map(),
  highest_stamp: Int = 0,
  positions_by_stall: Map<Text, List<Size>> = Map(),
}
  claim every voucher, at in @first_use {
    at < @records.size and @records.keys()[at].voucher == voucher
  }
  claim every record in @records {
    @first_use.get(record.voucher) is some(at)
      and at < @records.size
      and not outranks(record, @records.keys()[at])
  }
  claim every record in @records { record.stamp <= @highest_stamp }
  claim @highest_stamp >= 0
  claim if @records.is_empty() {
    @highest_stamp == 0
  } else {
    any record in @records { record.stamp == @highest_stamp }
  }
  // Each stall's list has the positions of exactly its records, in ascending order.
  claim every stall, positions in @positions_by_stall {
    positions.strictly_sorted((a, b) => a < b)
      and every at in positions { at < @records.size and @records.keys()[at].node == stall }
  }
  claim every at, record in @records.keys() {
    @positions_by_stall.get(record.node) is some(positions) and positions.has(at)
  }
  // No record is ever removed or moved, so a count is enough to name an earlier state.
  claim every method { (old @records).keys().is_prefix_of(@records.keys()) }

pub type Acceptance = accepted(Record) | unissued | spent(Record)

pub fn Ledger.new() -> Ledger { Ledger {} }

// Has `node`, whose ledger this is, decide on a voucher (R3, P1).
pub fn Ledger.accept(edit self, node: Str, issued: Issued, voucher: Str) -> Acceptance {
  claim (result is :accepted(_))
    == (issued.has(voucher) and every held in old @records { held.voucher != voucher })
  claim (result is :unissued) == not issued.has(voucher)
  claim if result is not :accepted(_) { identical(self, old self) }

  // A refusal names the voucher's first record in rank.
  claim if result is :spent(first) {
    @records.has(first) and first.voucher == voucher and every held in @records {
      if held.voucher == voucher { not outranks(held, first) }
    }
  }

  // An acceptance adds one record, which is stamped one above the highest.
  claim if result is :accepted(new) {
    new.voucher == voucher
      and new.node == node
      and @records.keys() == (old @records).keys() + [new]
      and (every held in old @records { held.stamp < new.stamp })
      and (new.stamp == 1 or any held in old @records { held.stamp + 1 == new.stamp })
  }

  if not issued.has(voucher) { return :unissued }
  if @first_use.get(voucher) is some(at) { return :spent(@records.key_at(at)) }

  stamp = @highest_stamp.checked_add(1) else panic("a stamp is at most the number of records")
  record = Record { voucher, node, stamp }
  @add(record)
  :accepted(record)
}

// Adds the incoming records that the ledger lacks, and returns how many that was (R5, P2).
pub fn Ledger.merge(edit self, incoming: [Record]) -> Int {
  // Every record in either list is there exactly once, and no other is.
  claim every record: Record {
    @records.keys().count_of(record)
      == if (old @records).has(record) or incoming.has(record) { 1 } else { 0 }
  }

  claim every record: Record {
    @records.has(record) == ((old @records).has(record) or incoming.has(record))
  }

  claim result == @records.size - (old @records).size

  size_before = @records.size
  for record in incoming { @add(record) }

  // A Set has no repeats, so the first claim follows from the second.
  prove every record: Record {
    @records.keys().count_of(record) == if @records.has(record) { 1 } else { 0 }
  }

  prove every record: Record {
    @records.has(record) == ((old @records).has(record) or incoming.has(record))
  }

  @records.size - size_before
}

// Returns the records at these positions in the order of arrival.
pub fn Ledger.records_between(self, start: Size, end: Size) -> List<Record> {
  require start <= end <= @records.size
  claim result == @records.keys()[start..end]

  List.filled_by(end - start, offset => @records.key_at(start + offset))
}

// Returns the first in rank of the records for this one's voucher.
pub fn Ledger.first_use_of(self, record: Record) -> read Record {
  proved require @records.has(record)
  claim @records.has(result) and result.voucher == record.voucher and every held in @records {
    if held.voucher == record.voucher { not outranks(held, result) }
  }

  @records.key_at(@first_use[record.voucher])
}

// Returns the records that this stall accepted, in the order of arrival, from position `start` on.
pub fn Ledger.sales_of(self, stall: Str, start: Size = 0) -> List<Record> {
  require start <= @records.size
  claim result.size <= @records.size
  claim result.all_distinct(record => record)
  claim every record: Record {
    result.has(record) == (record.node == stall and @records.keys()[start..].has(record))
  }

  positions = @sale_positions(stall, start)
  proof pigeonhole_in_range(positions, at => at, 0, @records.size)
  positions.map(at => @records.key_at(at))
}

// Returns the positions of the records that this stall accepted, from `start` on. It copies
// nothing.
pub fn Ledger.sale_positions(self, stall: Str, start: Size) -> [Size] {
  claim result.strictly_sorted((a, b) => a < b)
  claim every at in result {
    start <= at < @records.size and @records.keys()[at].node == stall
  }

  claim every at in start..@records.size { @records.keys()[at].node != stall or result.has(at) }

  positions = @positions_by_stall.get(stall) else return []
  positions[positions.partition_point(at => at < start)..]
}

// Does nothing if the record is already held.
fn Ledger.add(edit self, record: Record) {
  claim @records.keys()
    == if (old @records).has(record) {
      (old @records).keys()
    } else {
      (old @records).keys() + [record]
    }

  if not @records.add(record) { return }

  at = @records.size - 1
  @positions_by_stall.get_or_insert(record.node, []).push(at)
  @highest_stamp = max(@highest_stamp, record.stamp)
  edit first = @first_use.get_or_insert(record.voucher, at)
  if record.rank() < @records.key_at(first).rank() { first = at }
}
