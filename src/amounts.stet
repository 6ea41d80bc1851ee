// Depths of water, held exactly.
//
// People write depths as decimals, and the scales' steps are powers of two of a millimetre. So the
// program counts in a unit that divides both, and never uses floating point.

// This is the least number that 10^6 and 2^20 both divide.
pub const units_per_mm = 16_384_000_000
const units_per_millionth = units_per_mm / 1_000_000

// A kilometre of water is far beyond any forecast, and leaves an Int room for sums.
pub const max_mm = 1_000_000
pub const max_amount = max_mm * units_per_mm

// A depth, in units.
pub type Amount = Int where 0 <= it <= max_amount

type Millimetres = Decimal(6)

pub const expected = "millimetres from 0 to 1000000, with at most 6 decimal places"

// Returns none unless the text is a depth that can be held exactly.
pub fn read(text: Str) -> Amount? {
  depth = try Millimetres.read(text)
  if depth < 0 or depth > max_mm { return none }
  depth.units * units_per_millionth
}

// Formats units as millimetres. It rounds up, so an error is never understated.
pub fn show(units: Int) -> Text {
  Millimetres.units(units.ceil_div(units_per_millionth)).text()
}
