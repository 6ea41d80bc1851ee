// The text that lists each period's amounts.
import parallel
import ./amounts
import ./forecast { Field }
import ./periods { Period }
import ./unpacking { Mark, Unpacked }

// Passes the text to `add` a period at a time, since all of it can take gigabytes.
pub fn write<E>(file: Unpacked, chosen: [Period], add: fn([u8]) fails E) {
  for at, period in chosen {
    var text = if at == 0 { "" } else { "\n" }
    text.add("from {mark_name(file, period.from)} to {mark_name(file, period.to)}\n")
    for field in Field.all { add_grid(edit text, file, period, field) }
    add(text)
  }
}

fn mark_name(file: Unpacked, mark: Mark) -> Text {
  if mark == 0 { "start" } else { "hour {file.hours[mark - 1].number}" }
}

fn add_grid(edit text: Text, file: Unpacked, period: Period, field: Field) {
  text.add("{field.name}\n")
  for line in parallel.filled_by(file.rows, row => row_text(file, period, field, row)) {
    text.add(line)
    text.push('\n')
  }
}

fn row_text(file: Unpacked, period: Period, field: Field, row: Int) -> Text {
  var text = ""
  for column in 0..file.columns {
    if column > 0 { text.push(' ') }
    text.add(amounts.show_exact(period.amount(file, field, row * file.columns + column)))
  }

  text
}
