import system { FakeDisk }
import ./helpers { Weather, forecast_from, forecast_of, unpacked_of }
import ./output
import ./packing

with Fs, Disk, FileInfo, FileControl = FakeDisk.new()

fn expect_round_trip(exact: forecast.Forecast, bits: Bits) {
  packed = packing.pack(exact, bits, 2 * depths.max_depth)
  file = unpacked_of(output.whole_text(exact, packed))
  expect (file.rows, file.columns) == (exact.rows(), exact.columns)
  expect file.hours.map(hour => hour.number) == exact.hours.map(hour => hour.number)
  for at in 0..exact.hours.size {
    for field in Field.all {
      for location in 0..exact.locations {
        expect decoded(file.hours, at + 1, field, location) == packed.decoded(field, location, at)
      }
    }
  }
}

test "what packing writes reads back as it was packed" (weather: List<Weather>, bits: Bits) {
  expect_round_trip(forecast_from(weather), bits)
}

test "so do the least and greatest depths and hours, in every budget" {
  part = "hour 0\n0.000001 0 0\nhour {Int.max_value()}\n1e6 0.000001 0"
  expect_round_trip(forecast_of(part, part), each(1..=scales.max_bits))
}

// An older file, whose line 4 is blank. Its hours begin at lines 5 and 16, and it has 25.
const sample = "bits 4\nrows 2\ncolumns 2\n"
  + "\nhour 1 step 0.5\nrain\n0 6\n3 0\nsnow\n1 0\n0 5\ntotal\n1 6\n3 5\n"
  + "\nhour 3 step 1\nrain\n0 3\n2 9\nsnow\n1 0\n0 6\ntotal\n1 3\n2 15\n"

fn refusal(text: [u8]) -> Text {
  _ = unpacked_of(text) catch Invalid(invalid) { return invalid.message }
  "accepted"
}

fn with_line(text: Str, number: Int, line: Str) -> Text {
  var lines = text.lines()
  lines[number - 1] = line
  lines.join("\n") + "\n"
}

const wrong_lines: List<(Int, Text, Text)> = [
  (1, "hour 1", "expected `bits` and a whole number above 0"),
  (1, "bits 0", "expected `bits` and a whole number above 0"),
  (1, "bits 33", "expected at most 32 bits"),
  (2, "rows 0", "expected `rows` and a whole number above 0"),
  (2, "columns 2", "expected `rows` and a whole number above 0"),
  (3, "columns 2 2", "expected `columns` and a whole number above 0"),
  (3, "hours 2", "expected `columns` and a whole number above 0"),
  (5, "hour 1", "expected a line such as `hour 1 step 0.5`"),
  (5, "hour -1 step 0.5", "expected a whole number after `hour`"),
  (5, "hour 9223372036854775808 step 0.5", "expected a whole number after `hour`"),
  (5, "hour 1 step 0.3", "the step has to be {scales.expected_step}"),
  (6, "snow", "expected `rain`"),
  (7, "0", "it has 1 column, but the header says 2"),
  (7, "0 6 0", "it has 3 columns, but the header says 2"),
  (7, "0 16", "column 2: 16 doesn't fit in 4 bits"),
  (7, "0 -6", "column 2: expected a whole number"),
  (7, "0 6.0", "column 2: expected a whole number"),
  (7, "0 06", "column 2: expected a whole number"),
  (7, "0  6", "column 2: expected a whole number"),
  (8, "snow", "column 1: expected a whole number"),
  (9, "0 0", "expected `snow`"),
  (14, "3 4", "column 2: the total isn't rain plus snow"),
  (15, "0 0", "expected a line such as `hour 1 step 0.5`"),
  (15, "hours 2", "expected a line such as `hour 1 step 0.5`"),
  (16, "hour 1 step 1", "hour 1 can't follow hour 1"),
  (16, "hour 0 step 1", "hour 0 can't follow hour 1"),
  (16, "hour 3 step 0.25", "the step is less than in hour 1"),
  (19, "1 9", "column 1: the running total of rain decreases"),
  (22, "0 2", "column 2: the running total of snow decreases"),
  (25, "3 15", "column 1: the total isn't rain plus snow"),
]

test "the first wrong line is named, whatever follows it" {
  for (number, line, reason) in wrong_lines {
    damaged = with_line(sample, number, line)
    expect refusal(damaged) == "line {number}: {reason}"
    expect refusal(damaged + "more") == "line {number}: {reason}"
  }
}

test "a file reads the same with or without its number of hours" {
  line = each("hours 2", "hours 2\r", "# a comment\n\nhours 2")
  expect unpacked_of(with_line(sample, 4, line)) == unpacked_of(sample)
}

test "the number of hours is spelled as strictly as the others" {
  rest =
    each("", "2", " 0", " -2", " +2", " 02", " 2.0", "  2", "\t2", " 2 ", " 9223372036854775808")
  expect refusal(with_line(sample, 4, "hours{rest}"))
    == "line 4: expected `hours` and a whole number above 0"
}

test "parts that fit are refused at their total if that doesn't" {
  expect refusal(with_line(with_line(sample, 22, "0 7"), 25, "2 16"))
    == "line 25: column 2: 16 doesn't fit in 4 bits"
}

test "a huge shape is refused where the file falls short of it" {
  tall = with_line(sample, 2, "rows {Int.max_value()}")
  expect refusal(tall) == "line 9: column 1: expected a whole number"
  expect refusal(with_line(tall, 3, "columns {Int.max_value()}")).starts_with("line 7: it has 2 ")
  expect refusal(with_line(sample, 4, "hours {Int.max_value()}")) == "line 25: the file ends early"
}

fn one_cell(step: Str, rain: Int, snow: Int) -> Text {
  "bits 32\nrows 1\ncolumns 1\nhour 1 step {step}\n"
    + "rain\n{rain}\nsnow\n{snow}\ntotal\n{rain + snow}\n"
}

test "nothing may decode to over 4,000,000 mm" {
  expect refusal(one_cell("1", 4_000_000, 0)) == "accepted"
  expect refusal(one_cell("1", 4_000_000, 1))
    == "line 10: column 1: 4000001 decodes to over 4,000,000 mm"
  expect refusal(one_cell("2097152", 4_294_967_295, 0))
    == "line 6: column 1: 4294967295 decodes to over 4,000,000 mm"
}

test "a cut older file is refused at its last line, unless it ends with a whole hour" {
  cut = sample[..each(0..sample.size)]
  last = cut.lines().size
  if cut == "" {
    expect refusal(cut) == "line 1: the file is empty"
  } else if not cut.ends_with("\n") {
    expect refusal(cut) == "line {last}: it has no newline, so the file may have been cut short"
  } else if last is 14 | 15 {
    expect unpacked_of(cut).hours == unpacked_of(sample).hours[..1]
  } else {
    expect refusal(cut) == "line {last}: the file ends early"
  }
}

type FewHours = List<Weather> where it.size <= 11

test "what packing writes is accepted whole, and refused if it's cut at any byte" (
  weather: FewHours,
  bits: Bits,
) {
  exact = forecast_from(weather)
  whole = output.whole_text(exact, packing.pack(exact, bits, 2 * depths.max_depth))
  expect refusal(whole) == "accepted"
  for size in 1..whole.size {
    last_line = 1 + whole[..size - 1].count(byte => byte == '\n')
    expect refusal(whole[..size]).starts_with("line {last_line}: ")
  }
}

test "a comment or a blank line changes nothing, wherever it is" (comment: List<u8>) {
  var lines = sample.lines().map(line => concat([line, "\n"]))
  extra = concat([" \t#", comment.filter(byte => byte != '\n'), "\n \t\r\n"])
  lines.insert(each(0..=lines.size), extra)
  expect unpacked_of(lines.flatten()) == unpacked_of(sample)
}

test "nor does CR LF, a byte-order mark, or leaving out the blank lines" {
  text = each(sample.replace("\n", "\r\n"), "\u{feff}{sample}", sample.replace("\n\n", "\n"))
  expect unpacked_of(text) == unpacked_of(sample)
}

test "comments count as lines, and the last needs its newline too" {
  expect refusal("# a\nbits 4\n# b\n") == "line 3: the file ends early"
  expect refusal(sample + each("# end", " ", "\r")).starts_with("line 26: it has no newline")
}

test "a file with a damaged byte is refused, or keeps its codes" (new_byte: u8) {
  codes = unpacked_of(sample).hours.map(hour => (hour.rain, hour.snow))
  for position in 0..sample.size {
    var damaged = copy sample.bytes
    damaged[position] = new_byte
    file = unpacked_of(damaged) catch Invalid(_) { continue }
    expect file.hours.map(hour => (hour.rain, hour.snow)) == codes
  }
}
