expect read("1") == units_per_mm
expect read("0.125") == units_per_mm / 8
expect read("1.5e-3") == read("0.0015000000")
expect read("-0.0") == 0
expect read("1000000") == max_depth

test "what can't be held exactly is refused" {
  text = each("", "rain", "NaN", "1,5", "-0.000001", "0.0000001", "1000000.000001", "1e30")
  expect read(text) is none
}

expect read_limit("2000000") == 2 * max_depth
expect read_limit("2000000.000001") is none

expect show(0) == "0.000000"
expect show(1) == "0.000001"
expect show(units_per_mm * 5 / 2) == "2.500000"

expect show_exact(0) == "0"
expect show_exact(120 * units_per_mm) == "120"
expect show_exact(4_000_000 * units_per_mm - (units_per_mm >> 20)) == "3999999.99999904632568359375"

test "what's shown reads back as no less, and under a millionth more" (depth: Depth) {
  back = read(show(depth)) else panic("it's a depth")
  expect depth <= back < depth + units_per_millionth
}

expect show_exact(round(units_per_mm / 4096 * 19_374, none)) == "4.72998046875"
expect show_exact(round(units_per_mm / 4096 * 19_374, 2)) == "4.73"
expect show_exact(round(units_per_mm / 8, 2)) == "0.13"
expect show_exact(round(units_per_mm / 8 - 1, 2)) == "0.12"
expect show_exact(round(units_per_mm / 256, 2)) == "0"
expect show_exact(round(units_per_mm / 256 * 2559, 2)) == "10"
expect show_exact(round(units_per_mm * 5 / 2, 0)) == "3"
expect show_exact(round(units_per_mm / 128, 6)) == "0.007813"
expect show_exact(round(4_000_000 * units_per_mm - (units_per_mm >> 20), 5)) == "4000000"
