// A slow, plain version of the rules and the failures, written from the spec. It shares no code
// with the program.

// The stamp, the node and the voucher, so that sorting puts records in rank order.
type Use = (Int, Text, Text)

// A payment's number, and the uses that it covers.
type Payment = (Int, List<Use>)

pub type Model {
  issued: Map<Text, Int> = Map(),
  held: Map<Text, List<Use>> = Map(),
  known: Map<Text, List<Payment>> = Map(),
  messages: Map<Text, (Text, Text, List<Use>, List<Payment>)> = Map(),
  cuts: List<(Text, Text)> = [],
  down: List<Text> = [],
  treasurer: Text? = none,
  payments_made: List<Payment> = [],
}

pub fn Model.new(nodes: [Text]) -> Model {
  Model { held: Map.of(nodes, node => (node, [])), known: Map.of(nodes, node => (node, [])) }
}

// What each of an event's fields has to be, after the first.
type Kind = node | name | cents

fn kinds_after(word: Str) -> List<Kind>? {
  match word {
    "issue" => [:name, :cents]
    "accept" => [:node, :name]
    "send" => [:name, :node, :node]
    "deliver" => [:name]
    "split" | "heal" | "pay" | "statement" => [:node, :node]
    "crash" | "restart" | "report" | "treasurer" | "handover" => [:node]
    else => none
  }
}

fn is_name(field: Str) -> Bool {
  1 <= field.size <= 32
    and field.bytes.all(byte => "abcdefghijklmnopqrstuvwxyz0123456789-".bytes.has(byte))
}

fn is_cents(field: Str) -> Bool {
  field.to_int() is some(cents) and 1 <= cents <= 1_000_000 and field == "{cents}"
}

// Returns the first failure that applies, of those that don't depend on earlier events.
fn Model.fault(self, fields: [Str]) -> Str? {
  kinds = kinds_after(fields[0]) else return "malformed"
  if fields.size - 1 < kinds.size { return "missing" }
  if fields.size - 1 > kinds.size { return "malformed" }

  for at, field in fields[1..] {
    if not (if kinds[at] == :cents { is_cents(field) } else { is_name(field) }) {
      return "malformed"
    }
  }

  for at, field in fields[1..] {
    if kinds[at] == :node and not @held.has(field) { return "unknown" }
  }

  none
}

// Returns the answer to the line, or the word that it fails with, or "" if the line is blank.
pub fn Model.answer(edit self, line: Str) -> Text {
  fields = line.split(' ').filter(field => field != "")
  if fields.is_empty() { return "" }
  if @fault(fields) is some(word) { return word }

  match fields {
    ["issue", voucher, cents] => {
      if @issued.has(voucher) { return "duplicate" }
      @issued[voucher] = cents.to_int() else panic("not a number")
    }
    ["accept", node, voucher] => return @accept(node, voucher)
    ["send", message, from, to] => return @send(message, from, to)
    ["deliver", message] => return @deliver(message)
    ["split", a, b] => if a != b { @cuts.extend([(a, b), (b, a)]) }
    ["heal", a, b] => @cuts.retain(((x, y)) => not (x == a and y == b) and not (x == b and y == a))
    ["crash", node] => @down.push(node)
    ["restart", node] => @down.retain(other => other != node)
    ["report", node] => return @report(node)
    ["treasurer", node] => {
      if @treasurer is not none { return "duplicate" }
      @treasurer = node
    }
    ["handover", node] => {
      if @treasurer is none { return "refused vacant" }
      @treasurer = node
    }
    ["pay", node, stall] => return @pay(node, stall)
    ["statement", node, stall] => return @statement(node, stall)
    else => panic("not an event")
  }

  "ok"
}

fn id(use: Use) -> Text { "{use.1}:{use.0}" }

fn Model.uses_of(self, node: Str, voucher: Str) -> List<Use> {
  @held[node].filter(use => use.2 == voucher).sorted()
}

// Returns the number of the payment that covers this use, if the node knows of one.
fn Model.paid_by(self, node: Str, use: Use) -> Int? {
  @known[node].first_where(payment => payment.1.has(use))?.0
}

fn Model.credit(self, node: Str, voucher: Str) -> Use? {
  uses = @uses_of(node, voucher)
  uses.first_where(use => @paid_by(node, use) is not none) else uses.first()
}

// Returns the stall's paid or unpaid credits at the node, in the order of their vouchers.
fn Model.credits(self, node: Str, stall: Str, is_paid: Bool) -> List<Use> {
  all = @issued.keys().sorted().filter_map(voucher => @credit(node, voucher))
  all.filter(use => use.1 == stall and (@paid_by(node, use) is not none) == is_paid)
}

fn Model.value(self, uses: [Use]) -> Int { uses.sum(use => @issued[use.2]) }

fn Model.accept(edit self, node: Str, voucher: Str) -> Text {
  if @down.has(node) { return "down" }
  if not @issued.has(voucher) { return "refused unissued" }
  if @uses_of(node, voucher).first() is some(first) { return "refused spent {id(first)}" }

  stamp = (@held[node].map(use => use.0).max() else 0) + 1
  @held[node].push((stamp, node, voucher))
  "accepted {node}:{stamp}"
}

fn Model.send(edit self, message: Str, from: Str, to: Str) -> Text {
  if @messages.has(message) { return "duplicate" }
  if @down.has(from) { return "down" }

  @messages[message] = (from, to, @held[from], @known[from])
  "sent {@held[from].size}" + mention(@known[from])
}

fn mention(payments: [Payment]) -> Text {
  if payments.is_empty() { "" } else { " payments {payments.size}" }
}

fn Model.deliver(edit self, message: Str) -> Text {
  (from, to, uses, payments) = @messages.get(message) else return "unknown"
  if @down.has(to) { return "down" }
  if @cuts.has((from, to)) { return "blocked" }

  lacking = uses.filter(use => not @held[to].has(use))
  @held[to].extend(lacking)
  news = payments.filter(payment => not @known[to].has(payment))
  @known[to].extend(news)
  "merged {lacking.size}" + mention(news)
}

fn Model.report(self, node: Str) -> Text {
  if @down.has(node) { return "down" }

  var text = "", total = 0
  for voucher in @issued.keys().sorted() {
    credit = @credit(node, voucher) else continue
    text += "{voucher} {@issued[voucher]} credit {id(credit)}"
    if @paid_by(node, credit) is some(number) { text += " paid {number}" }

    others = @uses_of(node, voucher).filter(use => use != credit)
    if others.size > 0 { text += " flagged " + others.map(use => id(use)).join(",") }

    text += "\n"
    total += @issued[voucher]
  }

  for word in ["owed", "paid"] {
    for stall in @held.keys().sorted() {
      own = @credits(node, stall, is_paid: word == "paid")
      if own.size > 0 { text += "{word} {stall} {@value(own)}\n" }
    }
  }

  text + "total {total}"
}

fn Model.pay(edit self, node: Str, stall: Str) -> Text {
  if @down.has(node) { return "down" }
  if @treasurer != node { return "refused unauthorized" }

  owed = @credits(node, stall, is_paid: false)
  if owed.is_empty() { return "refused nothing" }

  unheard_of = @payments_made.filter(payment => not @known[node].has(payment))
  paid_elsewhere = unheard_of.flat_map(payment => payment.1.map(use => use.2))
  rest = owed.filter(use => not paid_elsewhere.has(use.2))
  if rest.is_empty() { return "refused stale" }

  number = @payments_made.size + 1
  @payments_made.push((number, rest))
  @known[node].push((number, rest))
  "payment {number} {@value(rest)} " + rest.map(use => use.2).join(",")
}

fn Model.statement(self, node: Str, stall: Str) -> Text {
  if @down.has(node) { return "down" }

  var text = ""
  for use in @held[node].filter(use => use.1 == stall).sorted() {
    credit = @credit(node, use.2) else panic("a recorded voucher has a credit")
    text += "{id(use)} {use.2} {@issued[use.2]} "
    text += if @paid_by(node, use) is some(number) {
      "paid {number}\n"
    } else if use == credit {
      "owed\n"
    } else {
      "flagged for {id(credit)}\n"
    }
  }

  text + "balance {@value(@credits(node, stall, is_paid: false))}"
}
