// Turns a whole forecast into codes, or refuses to.
part packing_proof

import parallel
import ./depths { Limit }
import ./forecast { Field, Forecast }
import ./promises
import ./rounding { History }
import ./scales { Bits, Scale }

// One location's codes for one hour. The total's code isn't stored, so it can't disagree.
pub data Cell { rain: u32, snow: u32 }

pub fn Cell.code(self, field: Field) -> Int {
  claim result == match field {
    :rain => Int(@rain)
    :snow => Int(@snow)
    :total => Int(@rain) + Int(@snow)
  }

  match field {
    :rain => Int(@rain)
    :snow => Int(@snow)
    :total => Int(@rain) + @snow
  }
}

// It has a cell for each hour.
pub data Track { cells: List<Cell>, worst_error: Int }

// It has a scale for each hour, and a track for each location.
pub data Packing { bits: Bits, scales: List<Scale>, tracks: List<Track> }

// The best packing within the budget has its worst error, `least_error`, at this location.
pub data OverLimit { least_error: Int, location: Int }

// The limit only decides whether this fails. The codes are as close as they can be in any case.
pub fn pack(forecast: Forecast, budget: Bits, limit: Limit) -> Packing {
  claim if succeeds {
    result.bits <= budget
      and promises.are_finest_nested(forecast, result.bits, result.scales)
      and promises.are_kept(forecast, result, limit)
  }

  // Each location is as close as it can be, however loose the limit is.
  claim if succeeds { promises.is_closest_everywhere(forecast, result) }

  // No other number of bits within the budget would be closer, and no larger one as close.
  claim if succeeds {
    any error: Int {
      promises.are_kept(forecast, result, error)
        and promises.are_best_bits(forecast, budget, result.bits, error)
    }
  }

  // The error that it names can be reached, and can't be beaten.
  claim if fails OverLimit { least_error, location } {
    0 <= location < forecast.locations
      and limit < least_error <= 2 * depths.max_depth
      and any bits: Bits {
        promises.are_best_bits(forecast, budget, bits, least_error)
          and promises.can_be_kept(forecast, bits, least_error)
          and promises.none_is_closer(forecast, bits, location, least_error)
      }
  }

  // It refuses exactly when the limit can't be met.
  claim fails == not any bits: Bits {
    bits <= budget and promises.can_be_kept(forecast, bits, limit)
  }

  claim never panics
  claim terminates

  best = best_attempt(forecast, budget)
  if best.error > limit {
    fail OverLimit { least_error: best.error, location: best.location }
  }

  take best.packing
}

// Whatever steps are chosen, a user never loses by allowing more bits.
pub proof fn more_bits_are_never_worse(forecast: Forecast, fewer: Bits, more: Bits, limit: Limit) {
  require fewer <= more
  claim if pack(forecast, fewer, limit) succeeds { pack(forecast, more, limit) succeeds }
}

// A packing, its worst error, and a location that has it.
data Attempt { packing: Packing, error: Int, location: Int }

// Fewer bits are sometimes closer. A total that has stopped growing has to go on a later hour's
// step, and on its own hour's finest step there may be no code left to round it up to.
fn best_attempt(forecast: Forecast, budget: Bits) -> Attempt {
  claim is_attempt(forecast, result)
  claim promises.are_best_bits(forecast, budget, result.packing.bits, result.error)
  claim never panics
  claim terminates

  var best = attempt(forecast, budget), hardest = best.location
  for bits in reverse 1..budget {
    invariant bits <= best.packing.bits <= budget
    invariant every tried: Bits {
      if bits <= tried <= budget {
        promises.is_out_of_reach(
          forecast,
          tried,
          if tried > best.packing.bits { best.error } else { best.error - 1 },
        )
      }
    }

    // One location nearly always shows that these bits are no better, which saves packing the rest.
    if least_error_at(forecast, bits, hardest) >= best.error { continue }
    other = attempt(forecast, bits)
    hardest = other.location
    if other.error < best.error { best = other }
  }

  best
}

fn attempt(forecast: Forecast, bits: Bits) -> Attempt {
  claim result.packing.bits == bits and is_attempt(forecast, result)
  claim promises.is_out_of_reach(forecast, bits, result.error - 1)
  claim never panics
  claim terminates

  scales = scales_for(forecast, bits)
  tracks = parallel.filled_by(forecast.locations, location => track(forecast, scales, location))
  worst = tracks.find_max_by(track => track.worst_error) else panic("a forecast has locations")
  error = tracks[worst].worst_error
  packing = Packing { bits, scales, tracks }
  prove every location in 0..forecast.locations {
    every hour in 0..forecast.hours.size {
      promises.are_kept_at(forecast, packing, error, location, hour)
    }
  } by {
    keeps_promises(forecast, forecast.history(location), packing, error, location)
  }

  prove every location, track in packing.tracks {
    promises.none_is_closer(forecast, bits, location, track.worst_error)
      and every hour in 0..forecast.hours.size {
        promises.are_kept_at(forecast, packing, track.worst_error, location, hour)
      }
  } by {
    exact = forecast.history(location)
    none_is_closer(forecast, bits, packing.scales, exact, location, track.worst_error)
    keeps_promises(forecast, exact, packing, track.worst_error, location)
  }

  Attempt { packing, error, location: worst }
}

fn least_error_at(forecast: Forecast, bits: Bits, location: Int) -> Int {
  require 0 <= location < forecast.locations
  claim promises.is_out_of_reach(forecast, bits, result - 1)
  claim never panics
  claim terminates

  scales = scales_for(forecast, bits)
  error = track(forecast, scales, location).worst_error
  proof none_is_closer(forecast, bits, scales, forecast.history(location), location, error)
  error
}

// Rain, snow and their total share each hour's scale, so that their codes add up.
fn scales_for(forecast: Forecast, bits: Bits) -> List<Scale> {
  claim promises.are_finest_nested(forecast, bits, result)
  claim every scale in result { scale.top == ((1 << bits) - 1) * scale.step }
  claim every scale in result { scale.top <= 4 * depths.max_depth }
  claim never panics
  claim terminates

  chosen = parallel.filled_by(forecast.hours.size, hour => scale_for(forecast, bits, hour))
  prove every hour in 1..chosen.size { chosen[hour].step % chosen[hour - 1].step == 0 } by {
    finest_steps_are_nested(forecast, bits, hour, chosen[hour - 1].step, chosen[hour].step)
  }

  chosen
}

fn scale_for(forecast: Forecast, bits: Bits, hour: Int) -> Scale {
  require 0 <= hour < forecast.hours.size
  claim promises.is_finest(forecast, bits, hour, result.step)
  claim result.top == ((1 << bits) - 1) * result.step and result.top <= 4 * depths.max_depth
  claim never panics
  claim terminates

  scales.fitting(forecast.hours[hour].wettest(:total), bits)
}

fn track(forecast: Forecast, scales: [Scale], location: Int) -> Track {
  require 0 <= location < forecast.locations and scales.size == forecast.hours.size
  proved require every hour in 0..scales.size {
    0 <= scales[hour].top <= 4 * depths.max_depth
      and scales[hour].top < (1 << 32) * scales[hour].step
      and (hour == 0 or scales[hour].step % scales[hour - 1].step == 0)
  }

  claim never panics
  claim terminates
  claim result.cells.size == scales.size and 0 <= result.worst_error <= 2 * depths.max_depth
  claim is_track_of(forecast.history(location), scales, result)
  claim every other: History, tolerance: Int {
    if 0 <= tolerance < result.worst_error {
      not forecast.history(location).rounds_to(other, scales, tolerance)
    }
  }

  exact = forecast.history(location)
  rounded = rounding.closest(exact, scales)
  cells = List.filled_by(scales.size, hour => {
    step = scales[hour].step
    Cell { rain: u32(rounded.rain[hour] / step), snow: u32(rounded.snow[hour] / step) }
  })

  Track { cells, worst_error: rounding.worst_error(exact, rounded) }
}

// Returns the depth that a user gets back.
pub fn Packing.decoded(self, field: Field, location: Int, hour: Int) -> Int {
  @tracks[location].cells[hour].code(field) * @scales[hour].step
}
