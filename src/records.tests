// A short way for other modules' tests to write a record.
pub fn record(voucher: Str, node: Str, stamp: Int) -> Record { Record { voucher, node, stamp } }
