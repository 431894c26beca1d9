// Random events, and damage to them.
import random

// The order of these by bytes isn't their order here, nor their order as numbers.
pub const node_names: List<Text> = ["n9", "n10", "n", "-"]

pub const lines_per_day = 340

// Enough for stamps to reach two digits, and few enough to be spent twice.
const voucher_count = 16

fn any_node(edit rng: random.Rng) -> Text { node_names[rng.below(node_names.size)] }

// Returns a busy day's events. Its messages are delivered late, repeatedly or never.
pub fn random_lines(edit rng: random.Rng) -> List<Text> {
  var lines = List<Text>(), sent = 0

  // Most payments come from this node, since the others' are refused.
  var office = any_node(edit rng)

  // On some days, the job never passes on.
  has_handovers = rng.below(4) > 0
  for _ in 0..lines_per_day {
    node = any_node(edit rng)
    other = any_node(edit rng)
    voucher = "v{rng.below(voucher_count)}"
    message = "m{rng.below(sent + 1)}"
    lines.push(match rng.below(34) {
      0..=3 => "issue {voucher} {1 + rng.below(1_000_000)}"
      4..=9 => "accept {node} {voucher}"
      10..=11 => {
        sent += 1
        "send m{sent} {node} {other}"
      }
      12 => "send {message} {node} {other}"
      13..=16 => "deliver {message}"
      17 => "split {node} {other}"
      18 => "heal {node} {other}"
      19 => "crash {node}"
      20..=22 => "restart {node}"
      23 => "treasurer {office}"
      24..=25 => "pay {office} {other}"
      26 => "pay {node} {other}"
      27..=28 => "statement {node} {other}"
      29..=30 if has_handovers => {
        office = node
        "handover {node}"
      }
      // A node's own sales need no message, so it often has some to pay soon after a handover.
      31..=32 => "pay {office} {office}"
      else => "report {node}"
    })
  }

  lines
}

// Fields at and around the spec's limits, and some that are only wrong in the wrong place.
const odd_fields: List<Text> = [
  "n",
  "nobody",
  "m1",
  "v1",
  "send",
  "report",
  "Issue",
  "N",
  "n:1",
  "n_",
  "`",
  "\{",
  "/",
  "é",
  "\t",
  "n\r",
  "x".repeat(32),
  "x".repeat(33),
  "0",
  "01",
  "1",
  "+1",
  "-1",
  "1000000",
  "1000001",
  "18446744073709551617",
]

// Drops, replaces or adds up to three fields, so that a line often has several faults.
pub fn damaged(edit rng: random.Rng, line: Str) -> Text {
  var fields: List<Text> = line.split(' ').map(field => "{field}")
  for _ in 0..=rng.below(3) {
    at = rng.below(fields.size)
    odd = odd_fields[rng.below(odd_fields.size)]
    match rng.below(4) {
      0 => fields[at] = ""
      1 => fields.push(odd)
      else => fields[at] = odd
    }
  }

  fields.join(" ")
}

// Adds spaces around the fields.
pub fn padded(edit rng: random.Rng, line: Str) -> Text {
  var text = " ".repeat(rng.below(3))
  for at, field in line.split(' ').list() {
    if at > 0 { text += " ".repeat(1 + rng.below(3)) }

    text += field
  }

  text + " ".repeat(rng.below(3))
}
