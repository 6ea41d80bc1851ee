// Reads a packed file back, and refuses one that's damaged.
import io
import ./depths { units_per_mm }
import ./forecast { Field }
import ./grids { Invalid }
import ./reading_rules { follows, total_at }
import ./scales { Bits, Step }
import ./unpacked { PackedHour, Unpacked, decoded }

const max_decoded_mm = 4_000_000
const max_decoded = max_decoded_mm * units_per_mm

// Each line is checked before the next is read, so a failure names the first that's wrong.
pub fn read(take input: io.Reader) -> Unpacked {
  // A file that says how many hours it has is only accepted with just that many.
  claim if succeeds {
    last read_header returned stated and (stated.hours is none or stated.hours == result.hours.size)
  }

  var lines = Lines { input }, hours = List<PackedHour>()
  header = read_header(edit lines)
  while lines.next() is some(heading) {
    if header.hours == hours.size {
      fail lines.invalid("the header says that the file ends after {hours.size.with_noun("hour")}")
    }

    hours.push(read_hour(edit lines, header, hours, heading))
  }

  if hours.is_empty() or (header.hours is some(count) and hours.size < count) {
    fail lines.ended_early()
  }

  Unpacked(header.rows, header.columns, hours)
}

// A damaged header can give any shape, so no memory is reserved on its word.
data Header {
  bits: Bits,
  rows: Count,
  columns: Count,
  hours: Count?,  // older files don't say
}

type Count = Int where it >= 1

fn read_header(edit lines: Lines) -> Header {
  bits = Bits.of(read_count(edit lines, "bits"))
    else fail lines.invalid("expected at most {scales.max_bits} bits")
  rows = read_count(edit lines, "rows")
  columns = read_count(edit lines, "columns")
  hours: Count? = if lines.next_starts_with("hours") {
    read_count(edit lines, "hours")
  } else {
    none
  }

  Header { bits, rows, columns, hours }
}

fn read_count(edit lines: Lines, name: Str) -> Count {
  line = lines.next_needed()
  if line.strip_prefix("{name} ") is some(word)
      and whole_number(word) is some(count)
      and count > 0 {
    return count
  }

  fail lines.invalid("expected `{name}` and a whole number above 0")
}

fn read_hour(
  edit lines: Lines,
  header: Header,
  earlier: [PackedHour],
  heading: [u8],
) -> PackedHour {
  spec locations = header.rows * header.columns
  claim if succeeds {
    result.number >= 0
      and result.rain.size == locations
      and result.snow.size == locations
      and if earlier.last() is some(before) { follows(before, result, locations) }
  }

  (number, step) = read_heading(lines, earlier, heading)
  rain = read_part(edit lines, header, earlier, step, :rain)
  snow = read_part(edit lines, header, earlier, step, :snow)
  hour = PackedHour { number, step, rain, snow }
  check_total(edit lines, header, hour)
  hour
}

fn read_heading(lines: Lines, earlier: [PackedHour], heading: [u8]) -> (Int, Step) {
  ["hour", number_word, "step", step_word] =
    heading.split(' ').list() else fail lines.invalid("expected a line such as `hour 1 step 0.5`")
  number = whole_number(number_word) else fail lines.invalid("expected a whole number after `hour`")
  step =
    scales.read_step(step_word) else fail lines.invalid("the step has to be {scales.expected_step}")
  if earlier.last() is some(before) {
    if number <= before.number {
      fail lines.invalid("hour {number} can't follow hour {before.number}")
    }

    if step < before.step {
      fail lines.invalid("the step is less than in hour {before.number}")
    }
  }

  (number, step)
}

// Reads the grid of rain or of snow.
fn read_part(
  edit lines: Lines,
  header: Header,
  earlier: [PackedHour],
  step: Step,
  part: Field,
) -> List<u32> {
  claim if succeeds {
    result.size == header.rows * header.columns and every location, code in result {
      Int(code) * step >= total_at(earlier, earlier.size, part, location)
    }
  }

  check_name(edit lines, part)
  var codes = List<u32>()
  if earlier.last() is some(before) { codes.reserve(before.rain.size) }
  for _ in 0..header.rows {
    row = read_row(edit lines, header, step)
    for column, code in row {
      if Int(code) * step < decoded(earlier, earlier.size, part, codes.size + column) {
        fail lines.invalid_at(column, "the running total of {part.name} decreases")
      }
    }

    codes.extend(row)
  }

  codes
}

fn check_total(edit lines: Lines, header: Header, hour: PackedHour) {
  check_name(edit lines, :total)
  for row in 0..header.rows {
    for column, code in read_row(edit lines, header, hour.step) {
      location = row * header.columns + column
      if Int(code) != Int(hour.rain[location]) + hour.snow[location] {
        fail lines.invalid_at(column, "the total isn't rain plus snow")
      }
    }
  }
}

fn check_name(edit lines: Lines, field: Field) {
  if lines.next_needed() != field.name { fail lines.invalid("expected `{field.name}`") }
}

fn read_row(edit lines: Lines, header: Header, step: Step) -> List<u32> {
  claim if succeeds { result.size == header.columns }

  line = lines.next_needed()
  deepest_code = max_decoded / step  // A larger one could overflow if it were decoded.
  var row = List<u32>()
  for word in line.split(' ') {
    code = whole_number(word) else fail lines.invalid_at(row.size, "expected a whole number")
    if code >= 1 << header.bits {
      fail lines.invalid_at(row.size, "{code} doesn't fit in {header.bits.with_noun("bit")}")
    }

    if code > deepest_code {
      fail lines.invalid_at(row.size, "{code} decodes to over {max_decoded_mm.with_commas()} mm")
    }

    row.push(u32(code))
  }

  if row.size != header.columns {
    fail lines.invalid(
      "it has {row.size.with_noun("column")}, but the header says {header.columns}"
    )
  }

  row
}

// Packing writes no sign and no leading zeros.
fn whole_number(word: [u8]) -> Int? {
  if word.size > 1 and word[0] == '0' { none } else { word.parse_digits(10) }
}

type Lines {
  input: io.Reader,
  number: Size = 0,          // that of the last line that was read, counting from 1
  peeked: List<u8>? = none,  // that line, if `next` has yet to return it
}

const byte_order_mark = "\u{feff}"

// Returns the next line that isn't blank or a comment, without its LF or CR LF.
fn Lines.next(edit self) -> List<u8>? {
  if @peeked is not none { return @peeked.take() }

  loop {
    // `read_line` would hide whether the line had a newline.
    start = @input.position()
    bytes = try @input.read_until('\n')
    @number += 1
    if @input.position() - start == bytes.size {
      fail @invalid("it has no newline, so the file may have been cut short")
    }

    line = if start == 0 { bytes.strip_prefix(byte_order_mark) else bytes[..] } else { bytes[..] }
    if not grids.is_blank_or_comment(line) { return copy (line.strip_suffix("\r") else line) }
  }
}

// The line is left for `next` to return.
fn Lines.next_starts_with(edit self, prefix: Str) -> Bool {
  @peeked = @next()
  @peeked is some(line) and line.starts_with(prefix)
}

fn Lines.next_needed(edit self) -> List<u8> { @next() else fail @ended_early() }

fn Lines.ended_early(self) -> Invalid {
  if @number == 0 { return Invalid { message: "line 1: the file is empty" } }
  @invalid("the file ends early")
}

fn Lines.invalid(self, reason: Str) -> Invalid { Invalid { message: "line {@number}: {reason}" } }

fn Lines.invalid_at(self, column: Int, reason: Str) -> Invalid {
  @invalid("column {column + 1}: {reason}")
}
