// Why the rules of a rounding give the user's promises.
part of packing

spec fn is_track_of(exact: History, scales: [Scale], track: Track) -> Bool {
  track.cells.size == scales.size
    and rounding.is_rounding(
      exact.rain,
      exact.snow,
      scales,
      track.worst_error,
      rain_of(track, scales),
      snow_of(track, scales),
    )
}

// These decode a track.
spec fn rain_of(track: Track, scales: [Scale]) -> [Int] {
  range_list(0, min(track.cells.size, scales.size))
    .map(hour => Int(track.cells[hour].rain) * scales[hour].step)
}

spec fn snow_of(track: Track, scales: [Scale]) -> [Int] {
  range_list(0, min(track.cells.size, scales.size))
    .map(hour => Int(track.cells[hour].snow) * scales[hour].step)
}

// The prover needs no steps here, once it can look at one location by itself.
proof fn keeps_promises(
  forecast: Forecast,
  exact: History,
  packing: Packing,
  limit: Int,
  location: Int,
) {
  require 0 <= location < forecast.locations and location < packing.tracks.size
  require packing.scales.size == forecast.hours.size
  require every scale in packing.scales { scale.top == ((1 << packing.bits) - 1) * scale.step }
  require is_track_of(exact, packing.scales, packing.tracks[location])
  require packing.tracks[location].worst_error <= limit
  require every at, hour in forecast.hours {
    exact.rain[at] == hour.rain[location] and exact.snow[at] == hour.snow[location]
  }

  claim every hour in 0..packing.scales.size {
    promises.are_kept_at(forecast, packing, limit, location, hour)
  }
}

// No total decreases, so a step that reaches an hour's totals also reaches those of the hour
// before.
proof fn finest_steps_are_nested(
  forecast: Forecast,
  bits: Bits,
  hour: Int,
  earlier: Int,
  step: Int,
) {
  require 0 < hour < forecast.hours.size
  require promises.is_finest(forecast, bits, hour - 1, earlier)
  require promises.is_finest(forecast, bits, hour, step)
  claim earlier > 0 and step % earlier == 0

  prove promises.reaches(forecast, bits, hour - 1, step)

  scales.powers_of_two_are_nested(earlier, step)
}
