// The lines of standard input.
import io

// The file that standard input is redirected from.
type InputFile { file: io.File, starting_size: Size }

fn InputFile.fail_if_resized(self) {
  if @file.size() != @starting_size { fail @file.error(:changed) }
}

// `source` is none for a pipe or a terminal.
pub type Input { reader: io.Reader, source: InputFile? }

pub fn Input.open() -> Input {
  file = io.open_stdin() else return Input { reader: io.stdin(), source: none }
  starting_size = file.size()
  reader = file.reader(max_bytes: starting_size)
  Input { reader, source: InputFile { file, starting_size } }
}

// Returns the next line without its LF, or none at the end of the input.
pub fn Input.next_line(edit self) -> List<u8>? {
  start = @reader.position()

  // `read_line` would drop a CR or a byte-order mark, and those are malformed.
  line = @reader.read_until('\n')
  had_lf = line is some(bytes) and @reader.position() - start > bytes.size

  // Reading stops at a file's starting size, which may be in mid-line if it has grown (P12).
  if not had_lf and @source is some(source) { source.fail_if_resized() }

  line
}
