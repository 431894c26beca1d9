// Reads the arguments and the lines of input. Every name and number is checked here.
import ./records { Cents }

// Why a run ends early. A case's name is the word that's printed.
pub type Failure = missing | malformed | unknown | duplicate

pub type Event =
  | issue(voucher: Text, cents: Cents)
  | accept(node: Text, voucher: Text)
  | send(message: Text, from: Text, to: Text)
  | deliver(message: Text)
  | split(one: Text, other: Text)
  | heal(one: Text, other: Text)
  | crash(node: Text)
  | restart(node: Text)
  | report(node: Text)

table Keyword | operand_count: Int {
  issue       | 2
  accept      | 2
  send        | 3
  deliver     | 1
  split       | 2
  heal        | 2
  crash       | 1
  restart     | 1
  report      | 1
}

const max_name_bytes = 32
const name_bytes = ascii_set_where(byte => byte is 'a'..='z' | '0'..='9' | '-')

pub fn parse_node_names(arguments: [Text]) -> List<Text> {
  if arguments.is_empty() { fail Failure.missing }

  arguments.map(argument => parse_name(argument))
}

// Returns none for a blank line.
pub fn parse_event(line: Str) -> Event? {
  // `words` would also split at tabs and CRs, which the spec doesn't allow.
  fields = line.split(' ').filter(field => not field.is_empty())
  keyword = Keyword.from_name(try fields.first()) else fail Failure.malformed
  operands = fields[1..]
  if operands.size < keyword.operand_count { fail Failure.missing }
  if operands.size > keyword.operand_count { fail Failure.malformed }

  match keyword {
    :issue => :issue(parse_name(operands[0]), parse_cents(operands[1]))
    :accept => :accept(parse_name(operands[0]), parse_name(operands[1]))
    :send => :send(parse_name(operands[0]), parse_name(operands[1]), parse_name(operands[2]))
    :deliver => :deliver(parse_name(operands[0]))
    :split => :split(parse_name(operands[0]), parse_name(operands[1]))
    :heal => :heal(parse_name(operands[0]), parse_name(operands[1]))
    :crash => :crash(parse_name(operands[0]))
    :restart => :restart(parse_name(operands[0]))
    :report => :report(parse_name(operands[0]))
  }
}

fn parse_name(field: Str) -> Text {
  is_valid = 1 <= field.size <= max_name_bytes and field.bytes.all(byte => name_bytes.has(byte))
  if not is_valid { fail Failure.malformed }

  field
}

fn parse_cents(field: Str) -> Cents {
  if field.starts_with("0") { fail Failure.malformed }

  number = field.parse_digits(10) else fail Failure.malformed
  Cents.of(number) else fail Failure.malformed
}
