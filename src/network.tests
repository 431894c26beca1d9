import random
import ./events { parse_event }
import ./model { Model }

// The order of these by bytes isn't their order here, nor their order as numbers.
const node_names: List<Text> = ["n9", "n10", "n", "-"]

// Enough for stamps to reach two digits, and few enough to be spent twice.
const voucher_count = 16

fn any_node(edit rng: random.Rng) -> Text { node_names[rng.below(node_names.size)] }

// Returns a busy day's events. Its messages are delivered late, repeatedly or never.
fn random_lines(edit rng: random.Rng) -> List<Text> {
  var lines = List<Text>(), sent = 0
  for _ in 0..250 {
    node = any_node(edit rng)
    other = any_node(edit rng)
    voucher = "v{rng.below(voucher_count)}"
    message = "m{rng.below(sent + 1)}"
    lines.push(match rng.below(24) {
      0..=3 => "issue {voucher} {1 + rng.below(1_000_000)}"
      4..=9 => "accept {node} {voucher}"
      10..=11 => {
        sent += 1
        "send m{sent} {node} {other}"
      }
      12 => "send {message} {node} {other}"
      13..=16 => "deliver {message}"
      17 => "split {node} {other}"
      18 => "heal {node} {other}"
      19 => "crash {node}"
      20..=22 => "restart {node}"
      else => "report {node}"
    })
  }

  lines
}

// Returns the answer to the line, or the word that it fails with.
fn Network.answer(edit self, line: Str) -> Text {
  event = parse_event(line) else panic("the line is blank")
  @apply(event) catch failure { failure.name }
}

test "every answer matches a plain model" (seed: u32) {
  var rng = random.new(seed), network = Network(node_names), model = Model(node_names)
  for line in random_lines(edit rng) { expect network.answer(line) == model.answer(line) }
}
