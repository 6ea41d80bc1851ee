// Reads a packed file back, and refuses one that's damaged.
import io
import ./depths { units_per_mm }
import ./forecast { Field }
import ./grids { Invalid }
import ./packed_lines { Lines }
import ./reading_rules { follows, total_at }
import ./scales { Bits, Step }
import ./unpacked { PackedHour, Unpacked, decoded }

const max_decoded_mm = 4_000_000
const max_decoded = max_decoded_mm * units_per_mm

// Each line is checked before the next is read, so a failure names the first that's wrong.
pub fn read(take input: io.Reader) -> Unpacked {
  // A file that says how many hours it has is only accepted with just that many.
  claim if succeeds {
    last read_header returned (stated, _)
      and if stated.hour_count is some(count) { result.hours.size == count }
  }

  var lines = Lines(input), hours = List<PackedHour>()
  (header, first_heading) = read_header(edit lines)
  hours.push(read_hour(edit lines, header, hours, first_heading))
  while lines.next() is some(heading) {
    if header.hour_count is some(count) and hours.size == count {
      fail lines.invalid("the header says that the file ends after {count.with_noun("hour")}")
    }

    hours.push(read_hour(edit lines, header, hours, heading))
  }

  if header.hour_count is some(count) and hours.size < count { fail lines.ended_early() }
  Unpacked(header.rows, header.columns, hours)
}

// A damaged header can give any shape, so no memory is reserved on its word.
data Header {
  bits: Bits,
  rows: Count,
  columns: Count,
  hour_count: Count?,  // an older file has none, so it may end after any whole hour
}

type Count = Int where it >= 1

// Returns the first hour's heading too, since only that shows where an older file's header ends.
fn read_header(edit lines: Lines) -> (Header, List<u8>) {
  bits = Bits.of(read_count(edit lines, "bits"))
    else fail lines.invalid("expected at most {scales.max_bits} bits")
  rows = read_count(edit lines, "rows")
  columns = read_count(edit lines, "columns")
  line = lines.next_needed()
  if not line.starts_with("hours") {
    return (Header { bits, rows, columns, hour_count: none }, line)
  }

  hour_count = parse_count(lines, line, "hours")
  (Header { bits, rows, columns, hour_count }, lines.next_needed())
}

fn read_count(edit lines: Lines, name: Str) -> Count {
  line = lines.next_needed()
  parse_count(lines, line, name)
}

fn parse_count(lines: Lines, line: [u8], name: Str) -> Count {
  if line.strip_prefix("{name} ") is some(word)
      and whole_number(word) is some(count)
      and count > 0 {
    return count
  }

  fail lines.invalid("expected `{name}` and a whole number above 0")
}

fn read_hour(
  edit lines: Lines,
  header: Header,
  earlier: [PackedHour],
  heading: [u8],
) -> PackedHour {
  spec locations = header.rows * header.columns
  claim if succeeds {
    result.number >= 0
      and result.rain.size == locations
      and result.snow.size == locations
      and if earlier.last() is some(before) { follows(before, result, locations) }
  }

  (number, step) = read_heading(lines, earlier, heading)
  rain = read_part(edit lines, header, earlier, step, :rain)
  snow = read_part(edit lines, header, earlier, step, :snow)
  hour = PackedHour { number, step, rain, snow }
  check_total(edit lines, header, hour)
  hour
}

fn read_heading(lines: Lines, earlier: [PackedHour], heading: [u8]) -> (Int, Step) {
  ["hour", number_word, "step", step_word] =
    heading.split(' ').list() else fail lines.invalid("expected a line such as `hour 1 step 0.5`")
  number = whole_number(number_word) else fail lines.invalid("expected a whole number after `hour`")
  step =
    scales.read_step(step_word) else fail lines.invalid("the step has to be {scales.expected_step}")
  if earlier.last() is some(before) {
    if number <= before.number {
      fail lines.invalid("hour {number} can't follow hour {before.number}")
    }

    if step < before.step {
      fail lines.invalid("the step is less than in hour {before.number}")
    }
  }

  (number, step)
}

// Reads the grid of rain or of snow.
fn read_part(
  edit lines: Lines,
  header: Header,
  earlier: [PackedHour],
  step: Step,
  part: Field,
) -> List<u32> {
  claim if succeeds {
    result.size == header.rows * header.columns and every location, code in result {
      Int(code) * step >= total_at(earlier, earlier.size, part, location)
    }
  }

  check_name(edit lines, part)
  var codes = List<u32>()
  if earlier.last() is some(before) { codes.reserve(before.rain.size) }
  for _ in 0..header.rows {
    row = read_row(edit lines, header, step)
    for column, code in row {
      if Int(code) * step < decoded(earlier, earlier.size, part, codes.size + column) {
        fail lines.invalid_at(column, "the running total of {part.name} decreases")
      }
    }

    codes.extend(row)
  }

  codes
}

fn check_total(edit lines: Lines, header: Header, hour: PackedHour) {
  check_name(edit lines, :total)
  for row in 0..header.rows {
    for column, code in read_row(edit lines, header, hour.step) {
      location = row * header.columns + column
      if Int(code) != Int(hour.rain[location]) + hour.snow[location] {
        fail lines.invalid_at(column, "the total isn't rain plus snow")
      }
    }
  }
}

fn check_name(edit lines: Lines, field: Field) {
  if lines.next_needed() != field.name { fail lines.invalid("expected `{field.name}`") }
}

fn read_row(edit lines: Lines, header: Header, step: Step) -> List<u32> {
  claim if succeeds { result.size == header.columns }

  line = lines.next_needed()
  deepest_code = max_decoded / step  // A larger one could overflow if it were decoded.
  var row = List<u32>()
  for word in line.split(' ') {
    code = whole_number(word) else fail lines.invalid_at(row.size, "expected a whole number")
    if code >= 1 << header.bits {
      fail lines.invalid_at(row.size, "{code} doesn't fit in {header.bits.with_noun("bit")}")
    }

    if code > deepest_code {
      fail lines.invalid_at(row.size, "{code} decodes to over {max_decoded_mm.with_commas()} mm")
    }

    row.push(u32(code))
  }

  if row.size != header.columns {
    fail lines.invalid(
      "it has {row.size.with_noun("column")}, but the header says {header.columns}"
    )
  }

  row
}

// Packing writes no sign and no leading zeros.
fn whole_number(word: [u8]) -> Int? {
  if word.size > 1 and word[0] == '0' { none } else { word.parse_digits(10) }
}
