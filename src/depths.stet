// Depths of water, held exactly. A depth may be a running total, a step or an error. It's only
// called an amount if it's what fell in a period.
//
// People write depths as decimals, and the scales' steps are powers of two of a millimetre. So the
// program counts in a unit that divides both, and never uses floating point.

// This is the least number that 10^6 and 2^20 both divide.
pub const units_per_mm = 16_384_000_000
const units_per_millionth = units_per_mm / 1_000_000

// A kilometre of water is far beyond any forecast, and leaves an Int room for sums.
pub const max_mm = 1_000_000
pub const max_depth = max_mm * units_per_mm

// A depth, in units.
pub type Depth = Int where 0 <= it <= max_depth

// An error, or a limit on one, in units. Rain and snow together can be off by more than a Depth.
pub type Limit = Int where 0 <= it <= 2 * max_depth

type Millimetres = Decimal(6)

// How many decimal places of a millimetre to round to.
pub type Places = Int where 0 <= it <= max_places
const max_places = 6

// The units in 1 mm, in 0.1 mm, and so on.
const units_per_place: List<Int> = List.filled_by(max_places + 1, at => units_per_mm / 10.pow(at))

pub const expected = "millimetres from 0 to 1000000, with at most 6 decimal places"
pub const expected_limit = "millimetres from 0 to 2000000, with at most 6 decimal places"

// These return none unless the text is in range, and can be held exactly.
pub fn read(text: Str) -> Depth? {
  claim is_reading(result, text, 1_000_000)

  Depth.of(try read_limit(text))
}

pub fn read_limit(text: Str) -> Limit? {
  claim is_reading(result, text, 2_000_000)

  depth = try Millimetres.read(text)
  if depth < 0 or depth > 2 * max_mm { return none }
  depth.units * units_per_millionth
}

// Whether `units` is exactly the depth that the text gives, or none if it gives none in range.
spec fn is_reading(units: Int?, text: Str, most_mm: Int) -> Bool {
  if Millimetres.read(text) is some(depth) and 0 <= depth.units <= most_mm * 1_000_000 {
    units is some(exact) and exact * 1_000_000 == depth.units * units_per_mm
  } else {
    units is none
  }
}

// Rounds to the nearest depth with that many places, and a half up. None leaves it exact.
pub fn round(units: Int, places: Places?) -> Int {
  claim result == rounded(units, places)

  count = places else return units
  last_place = units_per_place[count]
  (units + last_place / 2).floor_div(last_place) * last_place
}

pub spec fn rounded(units: Int, places: Places?) -> Int {
  opaque

  claim if places is some(count) {
    unit = place_value(count)
    result % unit == 0 and -unit < 2 * (result - units) <= unit
  } else {
    result == units
  }

  count = places else return units
  excess = units.floor_mod(place_value(count))
  if 2 * excess < place_value(count) { units - excess } else { units - excess + place_value(count) }
}

pub proof fn rounding_keeps_order(low: Int, high: Int, places: Places?) {
  require low <= high
  claim rounded(low, places) <= rounded(high, places)
}

// What a 1 in that decimal place of a millimetre is worth, in units.
pub spec fn place_value(place: Places) -> Int { units_per_mm / 10.power(place) }

// Formats units as millimetres. It rounds up, so an error is never understated.
pub fn show(units: Int) -> Text {
  // A user can give any error that was shown as the limit, and it's the least one that allows it.
  claim if 0 <= units <= 2 * max_depth {
    read_limit(result) is some(limit) and units <= limit < units + units_per_mm / 1_000_000
  }

  Millimetres.units(units.ceil_div(units_per_millionth)).text()
}

// Formats units as millimetres, with every digit that they have, and no trailing zeros.
pub fn show_exact(units: Int) -> Text {
  require units >= 0
  claim is_decimal_for(result, units)
  claim every places: Places {
    if units % place_value(places) == 0 { places_in(result) <= places }
  }

  claim not result.has(' ') and not result.has('\n')

  whole = "{units / units_per_mm}"
  var fraction = "", rest = units % units_per_mm
  while rest > 0 {
    invariant 0 <= rest < units_per_mm and are_digits(fraction)
    invariant value_of_digits(whole + fraction, 10) * units_per_mm + rest
      == units * 10.power(fraction.size)
    invariant every places: Places {
      if units % place_value(places) == 0 { fraction.size <= places }
    }

    digit = rest * 10 / units_per_mm
    fraction.push(u8('0' + digit))
    rest = rest * 10 % units_per_mm
  }

  if fraction.is_empty() { whole } else { "{whole}.{fraction}" }
}

// Whether the text is digits, with perhaps a point, whose value in millimetres is exactly `units`.
pub spec fn is_decimal_for(text: [u8], units: Int) -> Bool {
  (whole, after_point) = text.cut('.')
  fraction = after_point else []
  whole.size > 0
    and are_digits(whole)
    and are_digits(fraction)
    and value_of_digits(whole + fraction, 10) * units_per_mm == units * 10.power(fraction.size)
}

// How many digits follow the point.
pub spec fn places_in(text: [u8]) -> Int { (text.cut('.').1 else []).size }

spec fn are_digits(text: [u8]) -> Bool {
  every byte in text { '0' <= byte <= '9' }
}
