// Reads a file of running totals. It has a line such as `hour 6` for each forecast hour, and below
// that a line of depths for each row of the grid.
import ./depths { Depth }

// One hour's running totals, a row after another.
pub data Grid { hour: Int, depths: List<Depth> }

// There's at least one grid. All have the same shape, the hours increase, and no total decreases.
pub type Series { pub readonly columns: Size, pub readonly grids: List<Grid> }
  claim @grids.size > 0 and @columns > 0 and @grids[0].depths.size > 0
  claim every grid in @grids { grid.depths.size == @grids[0].depths.size }
  claim have_whole_rows(@grids, @columns) and are_running_totals(@grids)

pub spec fn have_whole_rows(grids: [Grid], columns: Int) -> Bool {
  every grid in grids {
    grid.depths.is_empty() or (columns > 0 and grid.depths.size % columns == 0)
  }
}

pub spec fn are_running_totals(grids: [Grid]) -> Bool {
  every at in 1..grids.size {
    grids[at - 1].hour < grids[at].hour and is_no_less(grids[at].depths, grids[at - 1].depths)
  }
}

// Whether each of the totals, which may be only the first rows, is at least what it was before.
pub spec fn is_no_less(totals: [Int], before: [Int]) -> Bool {
  totals.size <= before.size and every cell in 0..totals.size { totals[cell] >= before[cell] }
}

pub fn Series.into_grids(take self) -> List<Grid> { take @grids }

pub data Invalid { message: Text }

pub fn is_blank_or_comment(line: [u8]) -> Bool {
  trimmed = line.trim()
  trimmed.is_empty() or trimmed.starts_with("#")
}

// Takes a line at a time, since a forecast's text can be larger than its numbers.
pub type Reader { line_number: Size = 0, columns: Size = 0, grids: List<Grid> = [] }
  claim every at in 0..@grids.size - 1 { @grids[at].depths.size == @grids[0].depths.size }
  claim have_whole_rows(@grids, @columns) and are_running_totals(@grids)

pub fn Reader.new() -> Reader { Reader {} }

pub fn Reader.add_line(edit self, bytes: [u8]) {
  @line_number += 1
  if is_blank_or_comment(bytes) { return }
  line = bytes.trim().utf8() else fail @invalid("it isn't UTF-8 text")
  if line.strip_prefix("hour") is some(number) {
    @start_hour(number.trim())
  } else {
    @add_row(line)
  }
}

pub fn Reader.finish(take self) -> Series {
  if @grids.is_empty() { fail Invalid { message: "it has no grids" } }
  @check_last_grid()
  Series { columns: @columns, grids: take @grids }
}

fn Reader.invalid(self, reason: Str) -> Invalid {
  Invalid { message: "line {@line_number}: {reason}" }
}

fn Reader.start_hour(edit self, number: Str) {
  hour = number.parse_digits(10) else fail @invalid("expected a whole number after `hour`")
  var totals = List<Depth>()
  if @grids.last() is some(before) {
    @check_last_grid()
    if hour <= before.hour { fail @invalid("hour {hour} can't follow hour {before.hour}") }
    totals.reserve(before.depths.size)
  }

  @grids.push(Grid { hour, depths: totals })
}

fn Reader.add_row(edit self, line: Str) {
  if @grids.is_empty() {
    fail @invalid("expected a line such as `hour 1` before the first row")
  }

  row = @read_row(line)
  if @columns == 0 { @columns = row.size }
  if row.size != @columns {
    fail @invalid("it has {row.size.with_noun("column")}, but the first row has {@columns}")
  }

  last = @grids.size - 1
  if last > 0 { @check_row_against(@grids[last - 1], @grids[last], row) }
  @grids[last].depths.extend(row)
}

fn Reader.read_row(self, line: Str) -> List<Depth> {
  var row = List<Depth>()
  row.reserve(@columns)
  for word in line.words() {
    depth =
      depths.read(word) else fail @invalid("column {row.size + 1}: expected {depths.expected}")
    row.push(depth)
  }

  row
}

// Checks the next row of `grid` against the hour before.
fn Reader.check_row_against(self, before: Grid, grid: Grid, row: [Depth]) {
  start = grid.depths.size
  if start + row.size > before.depths.size {
    fail @invalid("hour {grid.hour} has more rows than hour {before.hour}")
  }

  for column, depth in row {
    if depth < before.depths[start + column] {
      fail @invalid("column {column + 1}: the running total is less than in hour {before.hour}")
    }
  }
}

fn Reader.check_last_grid(self) {
  first = @grids[0]
  last = @grids[@grids.size - 1]
  if last.depths.is_empty() { fail Invalid { message: "hour {last.hour} has no rows" } }
  if last.depths.size < first.depths.size {
    fail Invalid { message: "hour {last.hour} has fewer rows than hour {first.hour}" }
  }
}
