import random
import ./events { parse_event }
import ./model { Model }
import ./random_input { damaged, node_names, random_lines }
import ./records { Record }

// Returns the answer to the line, or the word that it fails with, or "" if the line is blank.
fn Network.answer(edit self, line: Str) -> Text {
  event = parse_event(line) catch failure { return failure.name }
  @apply(event else return "") catch failure { failure.name }
}

test "every answer matches a plain model" (seed: u32) {
  var rng = random.new(seed), network = Network(node_names), model = Model(node_names)
  for line in random_lines(edit rng) { expect network.answer(line) == model.answer(line) }
}

test "every answer matches the model when half of the lines are damaged" (seed: u32) {
  var rng = random.new(seed), network = Network(node_names), model = Model(node_names)
  for whole in random_lines(edit rng) {
    line = if rng.below(2) == 0 { damaged(edit rng, whole) } else { whole }
    expect (line, network.answer(line)) == (line, model.answer(line))
  }
}

test "every short line gets the model's answer, however many faults it has" {
  var network = Network(["up", "down"]), model = Model(["up", "down"])
  for line in ["issue used 5", "send used up down", "crash down"] {
    expect network.answer(line) == model.answer(line)
  }

  // As a name, 7 is new and undeclared. Bad is neither a name nor a number, and "" drops a field.
  fields = ["", "up", "down", "used", "7", "Bad"]
  var lines: List<Text> = [
    each(
      "issue",
      "accept",
      "send",
      "deliver",
      "split",
      "heal",
      "crash",
      "restart",
      "report",
      "treasurer",
      "handover",
      "pay",
      "statement",
      "refund",
    ),
  ]
  for _ in 0..4 {
    lines = lines.flat_map(line => fields.map(field => "{line} {field}"))
  }

  for line in lines {
    var tried = copy network, modeled = copy model
    expect (line, tried.answer(line)) == (line, modeled.answer(line))
  }
}

fn Network.expect_same_records_to_report_alike(self) {
  for later, node in @nodes {
    for earlier, other in @nodes[..later] {
      if node.is_down or other.is_down { continue }
      if node.ledger.records == other.ledger.records
          and node.payment_log.numbers == other.payment_log.numbers {
        expect @report(later) == @report(earlier)
        for stall in 0..@nodes.size {
          expect @statement(later, stall) == @statement(earlier, stall)
        }
      }
    }
  }
}

// Returns events that mend the network, and give every node all the records and payments in a
// random order.
fn full_exchange(edit rng: random.Rng) -> List<Text> {
  var lines = List<Text>(), deliveries = List<Text>()
  for from in node_names {
    lines.push("restart {from}")
    for to in node_names {
      lines.extend(["heal {from} {to}", "send last-{from}-{to} {from} {to}"])
      deliveries.grow_by(1 + rng.below(2), "deliver last-{from}-{to}")
    }
  }

  rng.shuffle(edit deliveries)
  lines + deliveries
}

test "P4: nodes that have the same records and payments print the same reports and statements" (
  seed: u32,
) {
  var rng = random.new(seed), network = Network(node_names)
  for line in random_lines(edit rng) + full_exchange(edit rng) {
    _ = network.answer(line)
    if line.starts_with("deliver") { network.expect_same_records_to_report_alike() }
  }

  // The exchange makes sure that the comparison above had something to compare.
  expect network.nodes.all(node => node.ledger.records == network.nodes[0].ledger.records)
  expect network.nodes.all(node => node.payment_log.numbers.size == network.payments.count)
  expect network.nodes.all(node => not node.is_down)
}

test "P5: no held record is removed, and no two records share an ID" (seed: u32) {
  var rng = random.new(seed), network = Network(node_names), by_id = Map<Text, Record>()
  for line in random_lines(edit rng) {
    held_before = network.nodes.map(node => node.ledger.records)
    _ = network.answer(line)
    for index, node in network.nodes {
      expect node.ledger.records.has_all(held_before[index])
      for record in node.ledger.records.difference(held_before[index]) {
        expect by_id.get_or_insert(record.id(), record) == record
      }
    }
  }
}

test "P6: no voucher is paid twice, and in the end each accepted one is paid" (seed: u32) {
  var rng = random.new(seed), network = Network(node_names)
  var accepted = Set<Text>(), paid = Set<Text>()
  payday = node_names.flat_map(node => node_names.map(stall => "pay {node} {stall}"))
  for line in random_lines(edit rng) + full_exchange(edit rng) + ["treasurer n"] + payday {
    answer = network.answer(line)
    match (line.words().list() + answer.words().list())[..] {
      ["accept", _, voucher, "accepted", _] => accepted.add(voucher)
      ["pay", _, _, "payment", _, _, vouchers] => for voucher in vouchers.split(',') {
        expect paid.add(voucher)
      }
      else => {}
    }
  }

  expect paid == accepted
}

test "P7: once a node reports a credit as paid, it always does" (seed: u32) {
  var rng = random.new(seed), network = Network(node_names)
  var paid = node_names.map(_ => Set<Text>())
  for line in random_lines(edit rng) + full_exchange(edit rng) {
    _ = network.answer(line)
    for index, node in network.nodes {
      if node.is_down { continue }

      // More flags may come, so they're left out.
      lines = network.report(index).lines().filter(text => text.contains(" paid "))
      now = Set.of(lines.map(text => "{text.cut_text(" flagged ").0}"))
      expect now.has_all(paid[index])
      paid[index] = now
    }
  }
}

test "P9: one node at most may pay" (seed: u32) {
  var rng = random.new(seed), network = Network(node_names)
  for line in random_lines(edit rng) {
    _ = network.answer(line)
    if not line.starts_with("handover") { continue }

    var tried = copy network
    for node in node_names { _ = tried.answer("restart {node}") }

    expect node_names.count(node => tried.answer("pay {node} n") != "refused unauthorized") <= 1
  }
}

// Returns every node's report and statements, even if it's down.
fn Network.books(self) -> List<Text> {
  var tried = copy self, books = List<Text>()
  for node in node_names {
    _ = tried.answer("restart {node}")
    books.push(tried.answer("report {node}"))
    for stall in node_names { books.push(tried.answer("statement {node} {stall}")) }
  }

  books
}

test "P10: a handover changes no node's report or statements" (seed: u32) {
  var rng = random.new(seed), network = Network(node_names)
  for line in random_lines(edit rng) {
    before = if line.starts_with("handover") { network.books() } else { none }
    _ = network.answer(line)
    if before is some(books) { expect network.books() == books }
  }
}

// Returns the vouchers that the node's statement has as owed to the stall, in name order.
fn Network.owed_vouchers(edit self, node: Str, stall: Str) -> List<Text> {
  var owed = List<Text>()
  for line in @answer("statement {node} {stall}").lines() {
    if line.words().list()[..] is [_, voucher, _, "owed"] { owed.push(voucher) }
  }

  owed.sorted()
}

// Checks each `pay` of a random day against the treasurer's own statement and the earlier answers.
// Returns how many payments left a voucher out.
fn expect_exact_payments(seed: u32) -> Int {
  var rng = random.new(seed), network = Network(node_names), paid = Set<Text>(), partial = 0
  for line in random_lines(edit rng) {
    ["pay", node, stall] = line.words().list()[..] else {
      _ = network.answer(line)
      continue
    }

    owed = network.owed_vouchers(node, stall)
    answer = network.answer(line)
    if answer is "down" | "refused unauthorized" { continue }

    left_out = owed.filter(voucher => paid.has(voucher))
    payable = owed.filter(voucher => not paid.has(voucher))
    expect network.owed_vouchers(node, stall) == left_out
    if payable.is_empty() {
      expect answer == if owed.is_empty() { "refused nothing" } else { "refused stale" }
      continue
    }

    expect answer.starts_with("payment ") and answer.ends_with(" " + payable.join(","))
    paid.extend(payable)
    if not left_out.is_empty() { partial += 1 }
  }

  partial
}

test "P11: a payment covers what's owed and paid by nobody, and the rest stays owed" (seed: u32) {
  _ = expect_exact_payments(seed)
}

test "random days have payments that leave a voucher out" {
  var partial = 0
  for seed in 0..50 { partial += expect_exact_payments(u32(seed)) }

  expect partial >= 10
}

test "random days have stale refusals, and treasurers that pay while they lack a payment" {
  var stale = 0, paid_while_lacking = 0
  for seed in 0..50 {
    var rng = random.new(u32(seed)), network = Network(node_names)
    for line in random_lines(edit rng) {
      answer = network.answer(line)
      if answer == "refused stale" { stale += 1 }
      if answer.starts_with("payment") and network.treasurer is some(payer) {
        if network.nodes[payer].payment_log.numbers.size < network.payments.count {
          paid_while_lacking += 1
        }
      }
    }
  }

  expect stale >= 25 and paid_while_lacking >= 25
}
