// The text that lists each period's amounts.
import parallel
import ./depths { Places }
import ./forecast { Field }
import ./layout { is_whole_lines, lines_of }
import ./output { add_line }
import ./periods { Period }
import ./reading_rules { printed }
import ./unpacked { Mark, Unpacked }

// Passes the text to `add` a period at a time, since all of it can take gigabytes.
pub fn write<E>(file: Unpacked, chosen: [Period], places: Places?, add: fn([u8]) fails E) {
  for at, period in chosen {
    if at > 0 { add("\n") }
    add(period_text(file, period, places))
  }
}

fn period_text(file: Unpacked, period: Period, places: Places?) -> Text {
  claim is_whole_lines(result) and is_period(lines_of(result), file, period, places)

  var text = ""
  add_line(edit text, "from {mark_name(file, period.from)} to {mark_name(file, period.to)}")
  add_grid(edit text, file, period, places, :rain)
  add_grid(edit text, file, period, places, :snow)
  add_grid(edit text, file, period, places, :total)
  text
}

fn mark_name(file: Unpacked, mark: Mark) -> Text {
  if mark == 0 { "start" } else { "hour {file.hours[mark - 1].number}" }
}

fn add_grid(edit text: Text, file: Unpacked, period: Period, places: Places?, field: Field) {
  spec before = lines_of(old text)
  proved require is_whole_lines(text)
  claim is_whole_lines(text) and before.is_prefix_of(lines_of(text))
  claim is_grid(lines_of(text)[before.size..], file, period, places, field)

  add_line(edit text, field.name)
  rows = parallel.filled_by(file.rows, row => row_text(file, period, places, field, row))
  for row in 0..file.rows {
    invariant is_whole_lines(text) and lines_of(text).size == before.size + 1 + row

    add_line(edit text, rows[row])
  }
}

fn row_text(file: Unpacked, period: Period, places: Places?, field: Field, row: Int) -> Text {
  claim not result.has('\n') and is_row(result, file, period, places, field, row, file.columns)

  var text = ""
  for column in 0..file.columns {
    invariant if column == 0 {
      text == ""
    } else {
      is_row(text, file, period, places, field, row, column)
    }

    if column > 0 { text.push(' ') }
    text.add(depths.show_exact(period.amount(file, field, row * file.columns + column, places)))
  }

  text
}

// A heading, and the three grids.
spec fn is_period(lines: [[u8]], file: Unpacked, period: Period, places: Places?) -> Bool {
  size = 1 + file.rows
  lines.size == 1 + 3 * size
    and is_grid(lines[1..1 + size], file, period, places, :rain)
    and is_grid(lines[1 + size..1 + 2 * size], file, period, places, :snow)
    and is_grid(lines[1 + 2 * size..], file, period, places, :total)
}

spec fn is_grid(
  lines: [[u8]],
  file: Unpacked,
  period: Period,
  places: Places?,
  field: Field,
) -> Bool {
  opaque
  lines.size == 1 + file.rows and lines[0] == layout.name(field) and every row in 0..file.rows {
    is_row(lines[1 + row], file, period, places, field, row, file.columns)
  }
}

// The amounts of the row's first `count` cells, as decimals with a space between each two.
spec fn is_row(
  line: [u8],
  file: Unpacked,
  period: Period,
  places: Places?,
  field: Field,
  row: Int,
  count: Int,
) -> Bool {
  opaque
  words = line.parts(' ')
  words.size == count and every column in 0..count {
    amount = printed(file, period, field, row * file.columns + column, places)
    depths.is_decimal_for(words[column], amount)
      and if places is some(most) { depths.places_in(words[column]) <= most }
  }
}
