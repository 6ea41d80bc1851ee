import io
import ./forecast { Forecast }
import ./grids
import ./unpacked { Unpacked }
import ./unpacking

pub fn series_of(text: Str) -> grids.Series {
  var reader = grids.Reader.new()
  for line in text.lines() { reader.add_line(line) }
  reader.finish()
}

pub fn forecast_of(rain: Str, snow: Str) -> Forecast { Forecast(series_of(rain), series_of(snow)) }

// The test has to provide a fake disk.
pub fn unpacked_of(text: [u8]) -> Unpacked {
  io.save("packed", text)
  unpacking.read(io.reader("packed"))
}

type Micrometres = Int where 0 <= it <= 20_000

// What falls on one location in one hour. None makes dry hours common.
pub data Fall { rain: Micrometres?, snow: Micrometres? }

// What falls on a grid of two by two in one hour.
pub type Weather = [Fall; 4]

// Returns the text of a file with the running totals of one part. It begins with an hour 0.
pub fn file_of(weather: [Weather], part: fn(Fall) -> Micrometres?) -> Text {
  var text = "hour 0\n0 0\n0 0\n", totals = [0; 4]
  for at, falls in weather {
    for location, fall in falls { totals[location] += part(fall) else 0 }
    text.add("hour {at + 1}\n{totals[0]}e-3 {totals[1]}e-3\n{totals[2]}e-3 {totals[3]}e-3\n")
  }

  text
}

pub fn forecast_from(weather: [Weather]) -> Forecast {
  forecast_of(file_of(weather, fall => fall.rain), file_of(weather, fall => fall.snow))
}
