// What a user can rely on, stated about the codes that are written. Only claims use these.
import ./forecast { Forecast }
import ./packing { Packing }
import ./scales { Bits, Scale, is_power_of_two }

pub spec fn are_kept(forecast: Forecast, packing: Packing, limit: Int) -> Bool {
  packing.scales.size == forecast.hours.size
    and packing.tracks.size == forecast.locations
    and every location in 0..forecast.locations {
      packing.tracks[location].cells.size == forecast.hours.size
        and every hour in 0..forecast.hours.size {
          are_kept_at(forecast, packing, limit, location, hour)
        }
    }
}

pub spec fn are_kept_at(
  forecast: Forecast,
  packing: Packing,
  limit: Int,
  location: Int,
  hour: Int,
) -> Bool {
  (exact_rain, exact_snow) = exact(forecast, location, hour)
  (exact_rain_before, exact_snow_before) = exact(forecast, location, hour - 1)
  (rain_code, snow_code) = codes(packing, location, hour)
  (rain, snow) = decoded(packing, location, hour)
  (rain_before, snow_before) = decoded(packing, location, hour - 1)

  never_decreases = rain >= rain_before and snow >= snow_before
  stays_dry = (exact_rain != exact_rain_before or rain == rain_before)
    and (exact_snow != exact_snow_before or snow == snow_before)
  fits = rain_code + snow_code < 1 << packing.bits
  is_close = -limit <= rain - exact_rain <= limit
    and -limit <= snow - exact_snow <= limit
    and -limit <= rain + snow - (exact_rain + exact_snow) <= limit
  never_decreases and stays_dry and fits and is_close
}

// No codes at all, on the finest steps, keep this location's promises with an error below `error`.
pub spec fn none_is_closer(forecast: Forecast, bits: Bits, location: Int, error: Int) -> Bool {
  every other: Packing, limit: Int {
    if other.bits == bits and are_finest_nested(forecast, bits, other.scales) and limit < error {
      not every hour in 0..forecast.hours.size {
        are_kept_at(forecast, other, limit, location, hour)
      }
    }
  }
}

// Some codes keep every promise, at every location, within the limit.
pub spec fn can_be_kept(forecast: Forecast, bits: Bits, limit: Int) -> Bool {
  any packing: Packing {
    packing.bits == bits
      and are_finest_nested(forecast, bits, packing.scales)
      and are_kept(forecast, packing, limit)
  }
}

// No codes in these bits keep every promise within the error, or within any less.
pub spec fn is_out_of_reach(forecast: Forecast, bits: Bits, error: Int) -> Bool {
  every limit: Int {
    if limit <= error { not can_be_kept(forecast, bits, limit) }
  }
}

// The bits are within the budget. No others in it get below the error, and no more get down to it.
pub spec fn are_best_bits(forecast: Forecast, budget: Bits, bits: Bits, error: Int) -> Bool {
  bits <= budget and every other: Bits {
    if other <= budget {
      is_out_of_reach(forecast, other, if other > bits { error } else { error - 1 })
    }
  }
}

// Each location has the least worst error that the packing's steps allow.
pub spec fn is_closest_everywhere(forecast: Forecast, packing: Packing) -> Bool {
  every location, track in packing.tracks {
    none_is_closer(forecast, packing.bits, location, track.worst_error)
      and every hour in 0..forecast.hours.size {
        are_kept_at(forecast, packing, track.worst_error, location, hour)
      }
  }
}

// These return rain and snow, which are both 0 before the first hour.
pub spec fn exact(forecast: Forecast, location: Int, hour: Int) -> (Int, Int) {
  if not (0 <= hour < forecast.hours.size and 0 <= location < forecast.locations) { return (0, 0) }
  (forecast.hours[hour].rain[location], forecast.hours[hour].snow[location])
}

pub spec fn codes(packing: Packing, location: Int, hour: Int) -> (Int, Int) {
  track = packing.tracks.get(location) else return (0, 0)
  cell = track.cells.get(hour) else return (0, 0)
  (Int(cell.rain), Int(cell.snow))
}

pub spec fn decoded(packing: Packing, location: Int, hour: Int) -> (Int, Int) {
  scale = packing.scales.get(hour) else return (0, 0)
  (rain, snow) = codes(packing, location, hour)
  (rain * scale.step, snow * scale.step)
}

// Each hour has the finest step that it can, and a step is a multiple of the one before.
pub spec fn are_finest_nested(forecast: Forecast, bits: Bits, scales: [Scale]) -> Bool {
  scales.size == forecast.hours.size and every hour in 0..scales.size {
    is_finest(forecast, bits, hour, scales[hour].step)
      and (hour == 0 or scales[hour].step % scales[hour - 1].step == 0)
  }
}

pub spec fn is_finest(forecast: Forecast, bits: Bits, hour: Int, step: Int) -> Bool {
  is_power_of_two(step) and reaches(forecast, bits, hour, step) and every finer in 0..step {
    not (is_power_of_two(finer) and reaches(forecast, bits, hour, finer))
  }
}

// Whether the largest code is at least the rain plus the snow, at each location in the hour.
pub spec fn reaches(forecast: Forecast, bits: Bits, hour: Int, step: Int) -> Bool {
  every location in 0..forecast.locations {
    (rain, snow) = exact(forecast, location, hour)
    rain + snow <= ((1 << bits) - 1) * step
  }
}
