// Spells out packed files and listings, so that a test can give just their numbers. A grid is given
// on one line, with " / " between its rows.

// Packing writes the current layout. An older file has no `hours` line.
pub type Layout = current | older

pub data HourText { number: Int, step: Text, rain: Text, snow: Text, total: Text }

pub fn hour(number: Int, step: Str, rain: Str, snow: Str, total: Str) -> HourText {
  HourText { number, step, rain, snow, total }
}

pub fn packed_text(bits: Int, hours: [HourText], layout: Layout = :current) -> Text {
  rows = hours[0].rain.split('/').list()
  var text = "bits {bits}\nrows {rows.size}\ncolumns {rows[0].words().count()}\n"
  if layout is :current { text.add("hours {hours.size}\n") }
  for HourText { number, step, rain, snow, total } in hours {
    text.add("\nhour {number} step {step}\n{grids_text(rain, snow, total)}")
  }

  text
}

pub fn period(heading: Str, rain: Str, snow: Str, total: Str) -> Text {
  "{heading}\n{grids_text(rain, snow, total)}"
}

fn grids_text(rain: Str, snow: Str, total: Str) -> Text {
  "rain\n{rain}\nsnow\n{snow}\ntotal\n{total}\n".replace(" / ", "\n")
}
