// Reads a file of running totals. It has a line such as `hour 6` for each forecast hour, and below
// that a line of depths for each row of the grid.
import ./amounts { Amount }

// One hour's running totals, a row after another.
pub data Grid { hour: Int, depths: List<Amount> }

// There's at least one grid. All have the same shape, the hours increase, and no total decreases.
pub type Series { pub readonly columns: Size, pub readonly grids: List<Grid> }

pub fn Series.into_grids(take self) -> List<Grid> { take @grids }

pub data Invalid { message: Text }

// Takes a line at a time, since a forecast's text can be larger than its numbers.
pub type Reader { line_number: Size = 0, columns: Size = 0, grids: List<Grid> = [] }

pub fn Reader.new() -> Reader { Reader {} }

pub fn Reader.add_line(edit self, bytes: [u8]) {
  @line_number += 1
  line = (bytes.utf8() else fail @invalid("it isn't UTF-8 text")).trim()
  if line.is_empty() or line.starts_with("#") { return }
  if line.strip_prefix("hour") is some(number) {
    @start_hour(number.trim())
  } else {
    @add_row(line)
  }
}

pub fn Reader.finish(take self) -> Series {
  if @grids.is_empty() { fail Invalid { message: "it has no grids" } }
  @check_last_grid()
  Series { columns: @columns, grids: take @grids }
}

fn Reader.invalid(self, reason: Str) -> Invalid {
  Invalid { message: "line {@line_number}: {reason}" }
}

fn Reader.start_hour(edit self, number: Str) {
  hour = number.parse_digits(10) else fail @invalid("expected a whole number after `hour`")
  var depths = List<Amount>()
  if @grids.last() is some(before) {
    @check_last_grid()
    if hour <= before.hour { fail @invalid("hour {hour} can't follow hour {before.hour}") }
    depths.reserve(before.depths.size)
  }

  @grids.push(Grid { hour, depths })
}

fn Reader.add_row(edit self, line: Str) {
  if @grids.is_empty() {
    fail @invalid("expected a line such as `hour 1` before the first row")
  }

  last = @grids.size - 1
  var column = 0
  for word in line.words() {
    column += 1
    depth = amounts.read(word) else fail @invalid("column {column}: expected {amounts.expected}")
    @grids[last].depths.push(depth)
  }

  if @columns == 0 { @columns = column }
  if column != @columns {
    fail @invalid("it has {column.with_noun("column")}, but the first row has {@columns}")
  }

  if last > 0 { @check_row_against(@grids[last - 1], @grids[last]) }
}

// Checks the row that `grid` ends with against the hour before.
fn Reader.check_row_against(self, before: Grid, grid: Grid) {
  if grid.depths.size > before.depths.size {
    fail @invalid("hour {grid.hour} has more rows than hour {before.hour}")
  }

  start = grid.depths.size - @columns
  for column in 0..@columns {
    if grid.depths[start + column] < before.depths[start + column] {
      fail @invalid("column {column + 1}: the running total is less than in hour {before.hour}")
    }
  }
}

fn Reader.check_last_grid(self) {
  first = @grids[0]
  last = @grids[@grids.size - 1]
  if last.depths.is_empty() { fail Invalid { message: "hour {last.hour} has no rows" } }
  if last.depths.size < first.depths.size {
    fail Invalid { message: "hour {last.hour} has fewer rows than hour {first.hour}" }
  }
}
