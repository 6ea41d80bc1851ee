import ./depths { units_per_mm }
import ./helpers { series_of }

test "grids are read a row after another, without comments and blank lines" {
  series = series_of("# rain\nhour 0\n0 1\n2 3\n\n  hour  3\r\n0\t1.5\n 2  4e0 ")
  halves = series.grids.map(grid => grid.depths.map(depth => depth * 2 / units_per_mm))
  expect series.columns == 2
  expect series.grids.map(grid => grid.hour) == [0, 3]
  expect halves == [[0, 2, 4, 6], [0, 3, 4, 8]]
}

fn refusal(text: Str) -> Text {
  _ = series_of(text) catch e { return e.message }
  "accepted"
}

expect refusal("# nothing\n") == "it has no grids"
expect refusal("1 2") == "line 1: expected a line such as `hour 1` before the first row"
expect refusal("hour -1\n1") == "line 1: expected a whole number after `hour`"
expect refusal("hour 99999999999999999999\n1") == "line 1: expected a whole number after `hour`"
expect refusal("hour 2\n1\nhour 2\n1") == "line 3: hour 2 can't follow hour 2"
expect refusal("hour 2\n1\nhour 1\n1") == "line 3: hour 1 can't follow hour 2"
expect refusal("hour 1\nhour 2\n1") == "hour 1 has no rows"
expect refusal("hour 1\n1\nhour 2") == "hour 2 has no rows"
expect refusal("hour 1\n1 2\n3") == "line 3: it has 1 column, but the first row has 2"
expect refusal("hour 1\n1\nhour 2\n1 2") == "line 4: it has 2 columns, but the first row has 1"
expect refusal("hour 1\n1\nhour 2\n1\n2") == "line 5: hour 2 has more rows than hour 1"
expect refusal("hour 1\n1\n2\nhour 2\n1") == "hour 2 has fewer rows than hour 1"
expect refusal("hour 1\n1\n2\nhour 2\n1\nhour 3\n1\n2") == "hour 2 has fewer rows than hour 1"
expect refusal("hour 1\n1 -2") == "line 2: column 2: expected {depths.expected}"

expect refusal("hour 1\n1 2\n3 4\nhour 2\n1 2\n3 3.999999")
  == "line 6: column 2: the running total is less than in hour 1"

test "a line that isn't text is refused" {
  var reader = Reader.new()
  expect reader.add_line([255]) fails Invalid { message: "line 1: it isn't UTF-8 text" }
}

test "a comment in Latin-1 is skipped" {
  var reader = Reader.new()
  for line in [concat(["# Jyv", [0xe4], "skyl", [0xe4]]), concat(["hour 1"]), concat(["2"])] {
    reader.add_line(line)
  }

  expect reader.finish().grids == series_of("hour 1\n2").grids
}

test "a comment changes nothing, whatever it holds and wherever it is" (comment: List<u8>) {
  text = "hour 1\n0 1\n2 3\nhour 2\n0 1\n4 5"
  var lines = text.lines().map(line => copy line.bytes), reader = Reader.new()
  lines.insert(each(0..=lines.size), concat([each("#", " \t#"), comment]))
  for line in lines { reader.add_line(line) }
  expect reader.finish().grids == series_of(text).grids
}

test "damaged input is refused, or else is still a series" (position: u16, new_byte: u8?) {
  var input = copy "# rain\nhour 1\n0 1.5\n2 3\nhour 2\n0 1.5\n2e1 4\n".bytes
  index = Int(position) % input.size
  if new_byte is some(byte) { input[index] = byte } else { input.truncate(index) }
  series = series_of(input.utf8_lossy()) catch _ { return }
  expect series.grids[0].depths.size % series.columns == 0
  for at in 1..series.grids.size {
    (before, grid) = (series.grids[at - 1], series.grids[at])
    expect before.hour < grid.hour and before.depths.size == grid.depths.size
    for cell, depth in grid.depths { expect depth >= before.depths[cell] }
  }
}
