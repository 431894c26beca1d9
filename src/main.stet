// Takes node names as arguments, and answers each event on standard input.
must only panic explicitly

import io
import system { Stdout }
import ./events { Failure, parse_event, parse_node_names }
import ./input { Input }
import ./network { Network }

// The exit code that the runtime itself gives for lost output.
const answers_lost: u8 = 101

// Leaves `line_number` at the line that failed, or at 0 if the arguments did.
fn run(edit line_number: Int) {
  var network = Network(parse_node_names(Env.args().map(argument => "{argument}")))
  var lines = Input.open()
  while lines.next_line() is some(line) {
    line_number += 1

    // Bytes that aren't UTF-8 become a character that no field allows.
    if parse_event(line.utf8_lossy()) is some(event) { Console.print(network.apply(event)) }
  }
}

// Returns the exit code, and says why if it isn't 0.
fn run_and_report() -> u8 {
  var line_number = 0
  run(edit line_number) catch e {
    return match e {
      Failure(failure) => io.report(2, "line {line_number}: {failure.name}")
      io.Error(reason) => io.report(1, "can't read the events: {reason}")
    }
  }

  0
}

fn main() -> u8 {
  // Any other exit code says that the answers stand, so each has to have been written out.
  claim if result != answers_lost {
    after Console.print(_) returned _ { Stdout.flush returned :done }
  }

  code = run_and_report()

  // The runtime would only report lost output if the code were 0.
  match Stdout.flush() {
    :done => code
    :failed(reason) => io.report(answers_lost, "can't write the answers: {reason}")
  }
}
