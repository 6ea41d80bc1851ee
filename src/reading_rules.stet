// What a user can rely on when a packed file is read back. Only claims use these.
import ./depths { Limit, Places, units_per_mm }
import ./forecast { Field, Forecast }
import ./packing { Packing }
import ./periods { Period }
import ./promises
import ./scales
import ./unpacked { PackedHour, Unpacked }

// The hours are in order and have one shape, and no step or decoded total decreases.
pub spec fn are_sound(hours: [PackedHour], locations: Int) -> Bool {
  every at, hour in hours {
    hour.number >= 0
      and hour.rain.size == locations
      and hour.snow.size == locations
      and (at == 0 or follows(hours[at - 1], hour, locations))
  }
}

pub spec fn follows(before: PackedHour, hour: PackedHour, locations: Int) -> Bool {
  before.number < hour.number and before.step <= hour.step and every location in 0..locations {
    depth(before, :rain, location) <= depth(hour, :rain, location)
      and depth(before, :snow, location) <= depth(hour, :snow, location)
  }
}

pub spec fn depth(hour: PackedHour, field: Field, location: Int) -> Int {
  claim result >= 0

  rain = Int(hour.rain.get(location) else 0) * hour.step
  snow = Int(hour.snow.get(location) else 0) * hour.step
  match field {
    :rain => rain
    :snow => snow
    :total => rain + snow
  }
}

pub spec fn total_at(hours: [PackedHour], mark: Int, field: Field, location: Int) -> Int {
  if 1 <= mark <= hours.size { depth(hours[mark - 1], field, location) } else { 0 }
}

// The decoded total at the end less that at the beginning.
pub spec fn fallen(file: Unpacked, period: Period, field: Field, location: Int) -> Int {
  total_at(file.hours, period.to, field, location)
    - total_at(file.hours, period.from, field, location)
}

// What's printed for that: the same, but with the totals of rain and of snow rounded first.
pub spec fn printed(
  file: Unpacked,
  period: Period,
  field: Field,
  location: Int,
  places: Places?,
) -> Int {
  rounded_at(file.hours, period.to, field, location, places)
    - rounded_at(file.hours, period.from, field, location, places)
}

pub spec fn rounded_at(
  hours: [PackedHour],
  mark: Int,
  field: Field,
  location: Int,
  places: Places?,
) -> Int {
  rain = depths.rounded(total_at(hours, mark, :rain, location), places)
  snow = depths.rounded(total_at(hours, mark, :snow, location), places)
  match field {
    :rain => rain
    :snow => snow
    :total => rain + snow
  }
}

// The periods cover the span, and each begins where the one before ends.
pub spec fn is_split(parts: [Period], span: Period) -> Bool {
  parts.size > 0
    and parts[0].from == span.from
    and parts[parts.size - 1].to == span.to
    and every at in 1..parts.size { parts[at].from == parts[at - 1].to }
}

pub proof fn nothing_is_negative(file: Unpacked, from: Int, to: Int, field: Field, location: Int) {
  require 0 <= from <= to <= file.hours.size and 0 <= location < file.rows * file.columns
  claim total_at(file.hours, from, field, location) <= total_at(file.hours, to, field, location)
  decreases to

  if from < to { nothing_is_negative(file, from, to - 1, field, location) }
}

pub proof fn rounding_is_harmless(
  file: Unpacked,
  period: Period,
  field: Field,
  location: Int,
  places: Places?,
) {
  require period.to <= file.hours.size and 0 <= location < file.rows * file.columns

  spec amount = printed(file, period, field, location, places)
  claim amount >= 0
  claim if fallen(file, period, field, location) == 0 { amount == 0 }
  claim if places is some(count) { amount % depths.place_value(count) == 0 }

  part_is_not_negative(file, period, :rain, location, places)
  part_is_not_negative(file, period, :snow, location, places)
}

proof fn part_is_not_negative(
  file: Unpacked,
  period: Period,
  part: Field,
  location: Int,
  places: Places?,
) {
  require part is not :total
  require period.to <= file.hours.size and 0 <= location < file.rows * file.columns
  claim fallen(file, period, part, location) >= 0
  claim printed(file, period, part, location, places) >= 0

  depths.rounding_keeps_order(
    total_at(file.hours, period.from, part, location),
    total_at(file.hours, period.to, part, location),
    places,
  )
}

pub proof fn parts_add_up(file: Unpacked, period: Period, location: Int, places: Places?) {
  claim printed(file, period, :rain, location, places)
      + printed(file, period, :snow, location, places)
    == printed(file, period, :total, location, places)
}

pub proof fn periods_add_up(
  file: Unpacked,
  parts: [Period],
  span: Period,
  field: Field,
  location: Int,
  places: Places?,
) {
  require is_split(parts, span)
  claim parts.sum(part => printed(file, part, field, location, places))
    == printed(file, span, field, location, places)

  chain_adds_up(file, parts, field, location, places)
}

proof fn chain_adds_up(
  file: Unpacked,
  parts: [Period],
  field: Field,
  location: Int,
  places: Places?,
) {
  require parts.size > 0 and every at in 1..parts.size { parts[at].from == parts[at - 1].to }
  claim parts.sum(part => printed(file, part, field, location, places))
    == rounded_at(file.hours, parts[parts.size - 1].to, field, location, places)
      - rounded_at(file.hours, parts[0].from, field, location, places)
  decreases parts.size

  if parts.size > 1 {
    chain_adds_up(file, parts[..parts.size - 1], field, location, places)
  }
}

// Packing's promises give the other rules that reading checks a file's numbers against.
pub proof fn packing_is_in_range(
  forecast: Forecast,
  packing: Packing,
  limit: Limit,
  location: Int,
  hour: Int,
) {
  require promises.are_finest_nested(forecast, packing.bits, packing.scales)
  require promises.are_kept(forecast, packing, limit)
  require 0 <= location < forecast.locations and 0 <= hour < forecast.hours.size

  spec decoded = promises.decoded(packing, location, hour)
  claim decoded.0 + decoded.1 <= 4_000_000 * units_per_mm
  claim packing.scales[hour].step < (1 << 22) * units_per_mm
}
