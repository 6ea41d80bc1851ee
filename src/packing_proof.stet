// Why the rules of a rounding give the user's promises.
part of packing

spec fn is_attempt(forecast: Forecast, attempt: Attempt) -> Bool {
  packing = attempt.packing
  0 <= attempt.location < forecast.locations
    and 0 <= attempt.error <= 2 * depths.max_depth
    and promises.are_finest_nested(forecast, packing.bits, packing.scales)
    and promises.are_kept(forecast, packing, attempt.error)
    and promises.is_closest_everywhere(forecast, packing)
    and promises.none_is_closer(forecast, packing.bits, attempt.location, attempt.error)
}

spec fn is_track_of(exact: History, scales: [Scale], track: Track) -> Bool {
  track.cells.size == scales.size
    and rounding.is_rounding(
      exact.rain,
      exact.snow,
      scales,
      track.worst_error,
      rain_of(track, scales),
      snow_of(track, scales),
    )
}

// These decode a track.
spec fn rain_of(track: Track, scales: [Scale]) -> [Int] {
  range_list(0, min(track.cells.size, scales.size))
    .map(hour => Int(track.cells[hour].rain) * scales[hour].step)
}

spec fn snow_of(track: Track, scales: [Scale]) -> [Int] {
  range_list(0, min(track.cells.size, scales.size))
    .map(hour => Int(track.cells[hour].snow) * scales[hour].step)
}

// The prover needs no steps here, once it can look at one location by itself.
proof fn keeps_promises(
  forecast: Forecast,
  exact: History,
  packing: Packing,
  limit: Int,
  location: Int,
) {
  require 0 <= location < forecast.locations and location < packing.tracks.size
  require packing.scales.size == forecast.hours.size
  require every scale in packing.scales { scale.top == ((1 << packing.bits) - 1) * scale.step }
  require is_track_of(exact, packing.scales, packing.tracks[location])
  require packing.tracks[location].worst_error <= limit
  require every at, hour in forecast.hours {
    exact.rain[at] == hour.rain[location] and exact.snow[at] == hour.snow[location]
  }

  claim every hour in 0..packing.scales.size {
    promises.are_kept_at(forecast, packing, limit, location, hour)
  }
}

// No total decreases, so a step that reaches an hour's totals also reaches those of the hour
// before.
proof fn finest_steps_are_nested(
  forecast: Forecast,
  bits: Bits,
  hour: Int,
  earlier: Int,
  step: Int,
) {
  require 0 < hour < forecast.hours.size
  require promises.is_finest(forecast, bits, hour - 1, earlier)
  require promises.is_finest(forecast, bits, hour, step)
  claim earlier > 0 and step % earlier == 0

  scales.powers_of_two_are_nested(earlier, step)
}

// The converse: codes that keep the promises would be a rounding, so the search would find one.
proof fn none_is_closer(
  forecast: Forecast,
  bits: Bits,
  chosen: [Scale],
  exact: History,
  location: Int,
  error: Int,
) {
  require 0 <= location < forecast.locations and error <= 2 * depths.max_depth
  require promises.are_finest_nested(forecast, bits, chosen)
  require every scale in chosen { scale.top == ((1 << bits) - 1) * scale.step }
  require exact.rain.size == chosen.size and exact.snow.size == chosen.size
  require every at, hour in forecast.hours {
    exact.rain[at] == hour.rain[location] and exact.snow[at] == hour.snow[location]
  }

  require every other: History, tolerance: Int {
    if 0 <= tolerance < error { not exact.rounds_to(other, chosen, tolerance) }
  }

  claim promises.none_is_closer(forecast, bits, location, error)

  prove every other: Packing, limit: Int {
    if other.bits == bits
        and promises.are_finest_nested(forecast, bits, other.scales)
        and limit < error {
      not every hour in 0..forecast.hours.size {
        promises.are_kept_at(forecast, other, limit, location, hour)
      }
    }
  } by {
    if every hour in 0..forecast.hours.size {
      promises.are_kept_at(forecast, other, limit, location, hour)
    } {
      promises_make_a_rounding(forecast, chosen, exact, other, limit, location)
    }
  }
}

proof fn promises_make_a_rounding(
  forecast: Forecast,
  chosen: [Scale],
  exact: History,
  other: Packing,
  limit: Int,
  location: Int,
) {
  require 0 <= location < forecast.locations and limit <= 2 * depths.max_depth
  require promises.are_finest_nested(forecast, other.bits, chosen)
  require promises.are_finest_nested(forecast, other.bits, other.scales)
  require every scale in chosen { scale.top == ((1 << other.bits) - 1) * scale.step }
  require exact.rain.size == chosen.size and exact.snow.size == chosen.size
  require every at, hour in forecast.hours {
    exact.rain[at] == hour.rain[location] and exact.snow[at] == hour.snow[location]
  }

  require every hour in 0..chosen.size {
    promises.are_kept_at(forecast, other, limit, location, hour)
  }

  claim limit >= 0 and any rounded: History { exact.rounds_to(rounded, chosen, limit) }

  rain = range_list(0, chosen.size).map(hour => promises.decoded(other, location, hour).0)
  snow = range_list(0, chosen.size).map(hour => promises.decoded(other, location, hour).1)
  prove every hour in 0..chosen.size {
    (exact.rain[hour] != 0 or rain[hour] == 0) and (exact.snow[hour] != 0 or snow[hour] == 0)
  } by {
    none_before_the_first_fall(forecast, other, limit, location, hour)
  }

  prove rounding.is_rounding(exact.rain, exact.snow, chosen, limit, rain, snow)
  prove exact.rounds_to(History { rain, snow }, chosen, limit)
}

// Where nothing has fallen yet, every hour so far was dry, so nothing is decoded.
proof fn none_before_the_first_fall(
  forecast: Forecast,
  packing: Packing,
  limit: Int,
  location: Int,
  hour: Int,
) {
  require 0 <= location < forecast.locations and 0 <= hour < forecast.hours.size
  require every at in 0..=hour { promises.are_kept_at(forecast, packing, limit, location, at) }

  spec exact = promises.exact(forecast, location, hour)
  spec decoded = promises.decoded(packing, location, hour)
  claim (exact.0 != 0 or decoded.0 == 0) and (exact.1 != 0 or decoded.1 == 0)

  if hour > 0 {
    none_before_the_first_fall(forecast, packing, limit, location, hour - 1)
  }
}
