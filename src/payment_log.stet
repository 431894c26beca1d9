// Which payments one node knows. This is to its payments what a Ledger is to its records.

// The payments' numbers, with no repeats, in the order that the node learned of them.
pub type PaymentLog { pub readonly numbers: Set<Int> = Set() }
  // No number is ever removed or moved, so a count is enough to name an earlier state.
  claim every method { (old @numbers).keys().is_prefix_of(@numbers.keys()) }

pub fn PaymentLog.new() -> PaymentLog { PaymentLog {} }

// Does nothing if the number is already known.
pub fn PaymentLog.add(edit self, number: Int) { @numbers.add(number) }

// Adds the incoming numbers that the log lacks, and returns how many that was (R11).
pub fn PaymentLog.merge(edit self, incoming: [Int]) -> Int {
  claim every number: Int {
    @numbers.has(number) == ((old @numbers).has(number) or incoming.has(number))
  }

  claim result == @numbers.size - (old @numbers).size

  size_before = @numbers.size
  @numbers.reserve(incoming.size)
  for number in incoming { @numbers.add(number) }

  @numbers.size - size_before
}

// Returns the numbers at these positions in the order of arrival.
pub fn PaymentLog.numbers_between(self, start: Size, end: Size) -> List<Int> {
  require start <= end <= @numbers.size
  claim result == @numbers.keys()[start..end]

  List.filled_by(end - start, offset => @numbers.key_at(start + offset))
}
