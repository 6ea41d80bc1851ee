import ./depths { max_depth, units_per_mm }
import ./helpers { Weather, forecast_from, forecast_of }

test "independent rounding melts snow that has stopped falling" {
  // The snow's step goes from 0.125 to 2, so the first location's 0.75 mm becomes 0.
  forecast = forecast_of("hour 1\n0 0\nhour 2\n0 0", "hour 1\n0.75 0\nhour 2\n0.75 14")
  melted = Score {
    worst_error: units_per_mm * 3 / 4,
    error_sum: units_per_mm * 3 / 4,
    negative_hours: 1,
    changed_dry_hours: 1,
  }

  expect tally_independent(forecast, 3) == Tally { scores: [Score {}, melted, melted] }
}

test "independent rounding can make parts that don't add up" {
  // Each part is exact in steps of 0.5, but the total needs steps of 1.
  expect tally_independent(forecast_of("hour 1\n3", "hour 1\n2.5"), 3).wrong_sums == 1
}

test "a mean error of under one unit isn't shown as none" {
  dry = " 0".repeat(999)
  forecast = forecast_of("hour 1\n0.000001{dry}", "hour 1\n0{dry}")
  lines = report(forecast, packing.pack(forecast, 8, max_depth)).lines().map(line => "{line}")
  expect lines[3].words().list() == ["rain", "together", "0.000001", "0.000001", "0", "0"]
}

test "a packing has none of those faults" (weather: List<Weather>, bits: Bits) {
  forecast = forecast_from(weather)
  packed = packing.pack(forecast, bits, max_depth)
  together = tally(forecast, (field, location, hour) => packed.decoded(field, location, hour))
  expect together.wrong_sums == 0
  expect together.scores.all(score => score.negative_hours == 0 and score.changed_dry_hours == 0)
  expect together.scores.map(score => score.worst_error).max()
    == packed.tracks.map(track => track.worst_error).max()
}
