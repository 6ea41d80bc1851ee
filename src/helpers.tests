import ./grids

pub fn series_of(text: Str) -> grids.Series {
  var reader = grids.Reader.new()
  for line in text.lines() { reader.add_line(line) }
  reader.finish()
}
