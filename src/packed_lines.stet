// Reads a packed file's lines, and counts them so that a refusal can name the one that's wrong.
import io
import ./grids { Invalid }

pub type Lines {
  input: io.Reader,
  number: Size = 0,  // that of the last line that was read, counting from 1
}

pub fn Lines.new(take input: io.Reader) -> Lines { Lines { input } }

const byte_order_mark = "\u{feff}"

// Returns the next line that isn't blank or a comment, without its LF or CR LF.
pub fn Lines.next(edit self) -> List<u8>? {
  loop {
    // `read_line` would hide whether the line had a newline.
    start = @input.position()
    bytes = try @input.read_until('\n')
    @number += 1
    if @input.position() - start == bytes.size {
      fail @invalid("it has no newline, so the file may have been cut short")
    }

    line = if start == 0 { bytes.strip_prefix(byte_order_mark) else bytes[..] } else { bytes[..] }
    if not grids.is_blank_or_comment(line) { return copy (line.strip_suffix("\r") else line) }
  }
}

pub fn Lines.next_needed(edit self) -> List<u8> { @next() else fail @ended_early() }

pub fn Lines.ended_early(self) -> Invalid {
  if @number == 0 { return Invalid { message: "line 1: the file is empty" } }
  @invalid("the file ends early")
}

pub fn Lines.invalid(self, reason: Str) -> Invalid {
  Invalid { message: "line {@number}: {reason}" }
}

pub fn Lines.invalid_at(self, column: Int, reason: Str) -> Invalid {
  @invalid("column {column + 1}: {reason}")
}
