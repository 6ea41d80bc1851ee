// The text of the output file.
part output_proof

import ./forecast { Field, Forecast }
import ./layout { is_whole_lines, lines_of }
import ./packing { Packing }

// Passes the text to `add`, a piece at a time: the header, and then each hour.
pub fn write<E>(forecast: Forecast, packing: Packing, add: fn([u8]) fails E) {
  for piece in 0..1 + forecast.hours.size {
    add(
      if piece == 0 {
        header_text(forecast, packing)
      } else {
        hour_text(forecast, packing, piece - 1)
      }
    )
  }
}

// Returns all that `write` passes on. The command never holds that at once, but a claim has to.
pub fn whole_text(forecast: Forecast, packing: Packing) -> List<u8> {
  claim layout.reads_as(result, forecast, packing)

  var text = List<u8>()
  spec var pieces = 0
  write(forecast, packing, piece => {
    invariant if pieces == 0 {
      text == []
    } else {
      is_whole_lines(text) and layout.are_first_hours(lines_of(text), forecast, packing, pieces - 1)
    }

    proof if pieces > 0 { one_more_hour(text, piece, forecast, packing, pieces - 1) }
    text.extend(piece)
    spec pieces += 1
  })

  text
}

fn header_text(forecast: Forecast, packing: Packing) -> Text {
  claim is_whole_lines(result) and layout.are_first_hours(lines_of(result), forecast, packing, 0)

  var text = ""
  add_line(edit text, "bits {packing.bits}")
  add_line(edit text, "rows {forecast.rows()}")
  add_line(edit text, "columns {forecast.columns}")
  add_line(edit text, "hours {forecast.hours.size}")
  text
}

fn hour_text(forecast: Forecast, packing: Packing, hour: Int) -> Text {
  claim is_whole_lines(result) and layout.is_hour(lines_of(result), forecast, packing, hour)

  var text = ""
  add_line(edit text, "")
  add_line(edit text, "hour {forecast.hours[hour].number} step {packing.scales[hour].step_text()}")
  add_grid(edit text, forecast, packing, hour, :rain)
  add_grid(edit text, forecast, packing, hour, :snow)
  add_grid(edit text, forecast, packing, hour, :total)
  text
}

fn add_grid(edit text: Text, forecast: Forecast, packing: Packing, hour: Int, field: Field) {
  spec before = lines_of(old text)
  proved require is_whole_lines(text)
  claim is_whole_lines(text) and before.is_prefix_of(lines_of(text))
  claim layout.is_grid(lines_of(text)[before.size..], forecast, packing, hour, field)

  add_line(edit text, field.name)
  for row in 0..forecast.rows() {
    invariant is_whole_lines(text) and lines_of(text).size == before.size + 1 + row
    invariant every done in 0..row {
      layout.is_row(
        lines_of(text)[before.size + 1 + done],
        packing,
        hour,
        field,
        done * forecast.columns,
        forecast.columns,
      )
    }

    add_line(edit text, row_text(packing, hour, field, row * forecast.columns, forecast.columns))
  }
}

fn row_text(packing: Packing, hour: Int, field: Field, first: Int, count: Int) -> Text {
  require count > 0
  claim not result.has('\n') and layout.is_row(result, packing, hour, field, first, count)

  var text = ""
  for column in 0..count {
    invariant if column == 0 {
      text == ""
    } else {
      layout.is_row(text, packing, hour, field, first, column)
    }

    code = packing.tracks[first + column].cells[hour].code(field)
    if column > 0 { text.push(' ') }
    text.add_int(code)
  }

  text
}

pub fn add_line(edit text: Text, line: Str) {
  proved require is_whole_lines(text) and not line.has('\n')
  claim is_whole_lines(text) and lines_of(text) == lines_of(old text) + [line.bytes]

  proof lines_join(text, line + "\n")

  text.add(line)
  text.push('\n')
}
