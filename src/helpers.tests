import ./forecast { Forecast }
import ./grids

pub fn series_of(text: Str) -> grids.Series {
  var reader = grids.Reader.new()
  for line in text.lines() { reader.add_line(line) }
  reader.finish()
}

pub fn forecast_of(rain: Str, snow: Str) -> Forecast { Forecast(series_of(rain), series_of(snow)) }
