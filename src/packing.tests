import ./depths { max_depth, units_per_mm }
import ./helpers { Weather, forecast_from, forecast_of }

fn codes(packing: Packing, field: Field, location: Int) -> List<Int> {
  packing.tracks[location].cells.map(cell => cell.code(field))
}

test "a storm elsewhere coarsens the scale, and light snow doesn't melt" {
  forecast = forecast_of("hour 1\n0 3\nhour 2\n0 14", "hour 1\n0.5 0\nhour 2\n0.6 0")
  packing = pack(forecast, 3, units_per_mm)
  expect packing.scales.map(scale => scale.step_text()) == ["0.5", "2"]
  expect codes(packing, :snow, 0) == [0, 0]
  expect codes(packing, :total, 1) == [6, 7]
}

test "the largest depths don't overflow in any budget" {
  forecast = forecast_of("hour 1\n0.000001\nhour 2\n1e6", "hour 1\n0\nhour 2\n1e6")

  // With one bit the step is 2,097,152 mm, so one part is off by more than the largest depth.
  expect pack(forecast, 1, max_depth) fails OverLimit { least_error: 17_975_738_368_000_000, .. }
  bits = each(2..=scales.max_bits)
  expect codes(pack(forecast, bits, max_depth), :total, 0).all(code => code < 2.pow(bits))
}

test "the decoded grids keep every rule" (weather: List<Weather>, bits: Bits) {
  forecast = forecast_from(weather)
  packing = pack(forecast, bits, max_depth)
  for field in Field.all {
    for location in 0..4 {
      var exact_before = 0, decoded_before = 0
      for at, hour in forecast.hours {
        exact = hour.depth(field, location)
        decoded = packing.decoded(field, location, at)
        expect decoded >= decoded_before
        if exact == exact_before { expect decoded == decoded_before }
        expect (decoded - exact).abs() <= packing.tracks[location].worst_error
        expect codes(packing, field, location)[at] < 2.pow(bits)
        exact_before = exact
        decoded_before = decoded
      }
    }
  }
}

test "a limit is met at the least error, and refused below it" (
  weather: List<Weather>,
  bits: Bits,
) {
  forecast = forecast_from(weather)
  packing = pack(forecast, bits, max_depth)
  least = packing.tracks.map(track => track.worst_error).max() else panic("it has locations")
  expect pack(forecast, bits, least) == packing
  if least == 0 { return }
  _ = pack(forecast, bits, least - 1) catch refusal {
    expect refusal.least_error == least and packing.tracks[refusal.location].worst_error == least
    return
  }

  panic("a limit below the least error was accepted")
}
