// The text of the output file.
import ./forecast { Field, Forecast }
import ./packing { Packing }

// Passes the text to `add`, a grid at a time.
pub fn write<E>(forecast: Forecast, packing: Packing, add: fn([u8]) fails E) {
  add("bits {packing.bits}\nrows {forecast.rows()}\ncolumns {forecast.columns}\n")
  for at, hour in forecast.hours {
    add("\nhour {hour.number} step {packing.scales[at].step_text()}\n")
    for field in Field.all { add(grid_text(packing, at, field, forecast.columns)) }
  }
}

fn grid_text(packing: Packing, hour: Int, field: Field, columns: Int) -> Text {
  var text = "{field.name}\n"
  for location, track in packing.tracks {
    text.add_int(track.cells[hour].code(field))
    if (location + 1) % columns == 0 { text.push('\n') } else { text.push(' ') }
  }

  text
}
