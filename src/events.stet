// Reads the arguments and the lines of input. Every name and number is checked here.
import ./records { Cents }

// Why a run ends early. A case's name is the word that's printed.
pub type Failure = missing | malformed | unknown | duplicate

pub type Event =
  | issue(voucher: Text, cents: Cents)
  | accept(node: Text, voucher: Text)
  | send(message: Text, from: Text, to: Text)
  | deliver(message: Text)
  | split(one: Text, other: Text)
  | heal(one: Text, other: Text)
  | crash(node: Text)
  | restart(node: Text)
  | report(node: Text)
  | treasurer(node: Text)
  | handover(node: Text)
  | pay(node: Text, stall: Text)
  | statement(node: Text, stall: Text)

table Keyword | operand_count: Int {
  issue       | 2
  accept      | 2
  send        | 3
  deliver     | 1
  split       | 2
  heal        | 2
  crash       | 1
  restart     | 1
  report      | 1
  treasurer   | 1
  handover    | 1
  pay         | 2
  statement   | 2
}

const max_name_bytes = 32
const name_bytes = ascii_set_where(byte => byte is 'a'..='z' | '0'..='9' | '-')

pub fn parse_node_names(arguments: [Text]) -> List<Text> {
  claim succeeds == (not arguments.is_empty() and every argument in arguments { is_name(argument) })
  claim if succeeds { result == arguments }
  claim if arguments.is_empty() { fails :missing } else { succeeds or fails :malformed }

  if arguments.is_empty() { fail Failure.missing }

  arguments.map(argument => parse_name(argument))
}

// Returns none for a blank line.
pub fn parse_event(line: Str) -> Event? {
  // `words` would also split at tabs and CRs, which the spec doesn't allow.
  fields = line.split(' ').filter(field => not field.is_empty())
  if fields.is_empty() { none } else { parse_fields(fields) }
}

fn parse_fields(fields: [Str]) -> Event {
  require not fields.is_empty()

  // Exactly the lines that spell an event are read, and as that event.
  claim if succeeds { spells(fields, result) }
  claim every event: Event {
    if spells(fields, event) { succeeds }
  }

  // Too few fields are `missing`, whatever else is wrong with them.
  claim if has_too_few(fields) { fails :missing } else { succeeds or fails :malformed }

  keyword = Keyword.from_name(fields[0]) else fail Failure.malformed
  operands = fields[1..]
  if operands.size < keyword.operand_count { fail Failure.missing }
  if operands.size > keyword.operand_count { fail Failure.malformed }

  match keyword {
    :issue => :issue(parse_name(operands[0]), parse_cents(operands[1]))
    :accept => :accept(parse_name(operands[0]), parse_name(operands[1]))
    :send => :send(parse_name(operands[0]), parse_name(operands[1]), parse_name(operands[2]))
    :deliver => :deliver(parse_name(operands[0]))
    :split => :split(parse_name(operands[0]), parse_name(operands[1]))
    :heal => :heal(parse_name(operands[0]), parse_name(operands[1]))
    :crash => :crash(parse_name(operands[0]))
    :restart => :restart(parse_name(operands[0]))
    :report => :report(parse_name(operands[0]))
    :treasurer => :treasurer(parse_name(operands[0]))
    :handover => :handover(parse_name(operands[0]))
    :pay => :pay(parse_name(operands[0]), parse_name(operands[1]))
    :statement => :statement(parse_name(operands[0]), parse_name(operands[1]))
  }
}

fn parse_name(field: Str) -> Text {
  claim if is_name(field) { succeeds and result == field } else { fails :malformed }

  is_valid = 1 <= field.size <= max_name_bytes and field.bytes.all(byte => name_bytes.has(byte))
  if not is_valid { fail Failure.malformed }

  field
}

fn parse_cents(field: Str) -> Cents {
  // An amount has one spelling, which is the way that it's printed.
  claim if succeeds { field == "{result}" } else { fails :malformed }

  // These are the spec's limits, which are written out so that they check those of `Cents`.
  claim if succeeds { 1 <= result <= 1_000_000 }
  claim every cents in 1..=1_000_000 {
    if field == "{cents}" { succeeds }
  }

  if field.starts_with("0") { fail Failure.malformed }

  number = field.parse_digits(10) else fail Failure.malformed
  proof digits_print_back(field.bytes)
  Cents.of(number) else fail Failure.malformed
}

proof fn digits_print_back(digits: [u8]) {
  require digits.size >= 1, digits[0] != '0', every digit in digits { '0' <= digit <= '9' }
  claim value_of_digits(digits, 10) >= 1 and decimal(value_of_digits(digits, 10)) == digits

  if digits.size > 1 { digits_print_back(digits[..digits.size - 1]) }
}

// The rest is the spec's table of events and its limits, for the claims above. It doesn't use
// `Keyword` or the constants, so that it checks them.
spec fn spells(fields: [Str], event: Event) -> Bool {
  match event {
    :issue(voucher, cents) =>
      fields.size == 3 and is_line(fields[..2], "issue", [voucher]) and fields[2] == "{cents}"
    :accept(node, voucher) => is_line(fields, "accept", [node, voucher])
    :send(message, from, to) => is_line(fields, "send", [message, from, to])
    :deliver(message) => is_line(fields, "deliver", [message])
    :split(one, other) => is_line(fields, "split", [one, other])
    :heal(one, other) => is_line(fields, "heal", [one, other])
    :crash(node) => is_line(fields, "crash", [node])
    :restart(node) => is_line(fields, "restart", [node])
    :report(node) => is_line(fields, "report", [node])
    :treasurer(node) => is_line(fields, "treasurer", [node])
    :handover(node) => is_line(fields, "handover", [node])
    :pay(node, stall) => is_line(fields, "pay", [node, stall])
    :statement(node, stall) => is_line(fields, "statement", [node, stall])
  }
}

spec fn is_line(fields: [Str], word: Str, names: [Text]) -> Bool {
  fields.size == 1 + names.size
    and fields[0] == word
    and every at, name in names { fields[1 + at] == name and is_name(name) }
}

spec fn has_too_few(fields: [Str]) -> Bool {
  word = fields.first() else return false
  match word {
    "send" => fields.size < 4
    "issue" | "accept" | "split" | "heal" | "pay" | "statement" => fields.size < 3
    "deliver" | "crash" | "restart" | "report" | "treasurer" | "handover" => fields.size < 2
    else => false
  }
}

spec fn is_name(field: Str) -> Bool {
  1 <= field.size <= 32
    and every byte in field.bytes { 'a' <= byte <= 'z' or '0' <= byte <= '9' or byte == '-' }
}
