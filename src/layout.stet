// How a user reads the output file: by splitting it into lines and words. Only claims use these.
import ./depths
import ./forecast { Field, Forecast }
import ./packing { Packing }
import ./promises

// Whether the text reads back as the packing's steps and codes, and has nothing else in it.
pub spec fn reads_as(text: [u8], forecast: Forecast, packing: Packing) -> Bool {
  is_whole_lines(text) and are_first_hours(lines_of(text), forecast, packing, forecast.hours.size)
}

pub spec fn are_first_hours(
  lines: [[u8]],
  forecast: Forecast,
  packing: Packing,
  hours: Int,
) -> Bool {
  size = lines_per_hour(forecast)
  0 <= hours <= forecast.hours.size
    and lines.size == 4 + hours * size
    and lines[0] == "bits {packing.bits}"
    and lines[1] == "rows {rows(forecast)}"
    and lines[2] == "columns {forecast.columns}"
    and lines[3] == "hours {forecast.hours.size}"
    and every hour in 0..hours {
      is_hour(lines[4 + hour * size..4 + (hour + 1) * size], forecast, packing, hour)
    }
}

// A blank line, a heading with the step, and the three grids.
pub spec fn is_hour(lines: [[u8]], forecast: Forecast, packing: Packing, hour: Int) -> Bool {
  opaque
  size = 1 + rows(forecast)
  0 <= hour < min(forecast.hours.size, packing.scales.size)
    and lines.size == lines_per_hour(forecast)
    and lines[0] == ""
    and lines[1].strip_prefix("hour {forecast.hours[hour].number} step ") is some(step)
    and depths.is_decimal_for(step, packing.scales[hour].step)
    and is_grid(lines[2..2 + size], forecast, packing, hour, :rain)
    and is_grid(lines[2 + size..2 + 2 * size], forecast, packing, hour, :snow)
    and is_grid(lines[2 + 2 * size..], forecast, packing, hour, :total)
}

pub spec fn is_grid(
  lines: [[u8]],
  forecast: Forecast,
  packing: Packing,
  hour: Int,
  field: Field,
) -> Bool {
  opaque
  lines.size == 1 + rows(forecast) and lines[0] == name(field) and every row in 0..rows(forecast) {
    is_row(lines[1 + row], packing, hour, field, row * forecast.columns, forecast.columns)
  }
}

// The codes of `count` locations, starting at `first`, with a space between each two.
pub spec fn is_row(
  line: [u8],
  packing: Packing,
  hour: Int,
  field: Field,
  first: Int,
  count: Int,
) -> Bool {
  opaque
  words = line.parts(' ')
  words.size == count and every column in 0..count {
    parsed_int(words[column]) == code(packing, first + column, hour, field)
  }
}

pub spec fn code(packing: Packing, location: Int, hour: Int, field: Field) -> Int {
  (rain, snow) = promises.codes(packing, location, hour)
  match field {
    :rain => rain
    :snow => snow
    :total => rain + snow
  }
}

pub spec fn name(field: Field) -> [u8] {
  match field {
    :rain => "rain"
    :snow => "snow"
    :total => "total"
  }
}

pub spec fn rows(forecast: Forecast) -> Int {
  claim result > 0

  forecast.locations / forecast.columns
}

pub spec fn lines_per_hour(forecast: Forecast) -> Int { 2 + 3 * (1 + rows(forecast)) }

pub spec fn is_whole_lines(text: [u8]) -> Bool { text.size == 0 or text[text.size - 1] == '\n' }

// The lines that end with a newline, without it.
pub spec fn lines_of(text: [u8]) -> [[u8]] {
  opaque
  pieces = text.parts('\n')
  pieces[..pieces.size - 1]
}
