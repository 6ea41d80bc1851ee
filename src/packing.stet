// Turns a whole forecast into codes, or refuses to.
import parallel
import ./amounts { Amount }
import ./forecast { Field, Forecast }
import ./rounding
import ./scales { Bits, Scale }

// One location's codes for one hour. The total's code isn't stored, so it can't disagree.
pub data Cell { rain: u32, snow: u32 }

pub fn Cell.code(self, field: Field) -> Int {
  match field {
    :rain => Int(@rain)
    :snow => Int(@snow)
    :total => Int(@rain) + @snow
  }
}

// It has a cell for each hour.
pub data Track { cells: List<Cell>, worst_error: Int }

// It has a scale for each hour, and a track for each location.
pub data Packing { bits: Bits, scales: List<Scale>, tracks: List<Track> }

// No rounding of this location has a worst error below `least_error`.
pub data OverLimit { least_error: Int, location: Int }

// The limit only decides whether this fails. The codes are as close as they can be in any case.
pub fn pack(forecast: Forecast, bits: Bits, limit: Amount) -> Packing {
  scales = scales_for(forecast, bits)
  tracks = parallel.filled_by(forecast.locations, location => track(forecast, scales, location))
  if tracks.find_max_by(track => track.worst_error) is some(location)
      and tracks[location].worst_error > limit {
    fail OverLimit { least_error: tracks[location].worst_error, location }
  }

  Packing { bits, scales, tracks }
}

// Rain, snow and their total share each hour's scale, so that their codes add up.
fn scales_for(forecast: Forecast, bits: Bits) -> List<Scale> {
  parallel.map(forecast.hours, hour => scales.fitting(hour.wettest(:total), bits))
}

fn track(forecast: Forecast, scales: [Scale], location: Int) -> Track {
  exact = forecast.history(location)
  rounded = rounding.closest(exact, scales)
  cells = List.filled_by(scales.size, hour => {
    step = scales[hour].step
    Cell { rain: u32(rounded.rain[hour] / step), snow: u32(rounded.snow[hour] / step) }
  })

  Track { cells, worst_error: rounding.worst_error(exact, rounded) }
}

// Returns the depth that a user gets back.
pub fn Packing.decoded(self, field: Field, location: Int, hour: Int) -> Int {
  @tracks[location].cells[hour].code(field) * @scales[hour].step
}
