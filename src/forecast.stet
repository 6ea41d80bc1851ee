// A forecast's exact running totals of rain and snow.
import ./depths { Depth }
import ./grids { Invalid, Series }
import ./rounding { History }
import ./scales { Total }

pub type Field = rain | snow | total

// The lists have an item for each location, a row after another.
pub data ExactHour { number: Int, rain: List<Depth>, snow: List<Depth> }

pub type Forecast {
  pub readonly columns: Size,
  pub readonly locations: Size,
  pub readonly hours: List<ExactHour>,
} where every hour in hours { hour.rain.size == locations and hour.snow.size == locations }
  claim @hours.size > 0 and @locations > 0 and @columns > 0 and @locations % @columns == 0

  // The hours are in order, and no running total decreases.
  claim every at in 1..@hours.size {
    @hours[at - 1].number < @hours[at].number
      and grids.is_no_less(@hours[at].rain, @hours[at - 1].rain)
      and grids.is_no_less(@hours[at].snow, @hours[at - 1].snow)
  }

// Fails unless the two have the same hours and shape.
pub fn Forecast.new(take rain: Series, take snow: Series) -> Forecast {
  claim if succeeds {
    result.columns == rain.columns
      and result.hours.size == rain.grids.size
      and result.hours.size == snow.grids.size
      and every at, hour in result.hours {
        hour.number == rain.grids[at].hour
          and hour.number == snow.grids[at].hour
          and hour.rain == rain.grids[at].depths
          and hour.snow == snow.grids[at].depths
      }
  }

  if rain.grids.map(grid => grid.hour) != snow.grids.map(grid => grid.hour) {
    fail Invalid { message: "the rain and the snow aren't for the same hours" }
  }

  columns = rain.columns
  locations = rain.grids[0].depths.size
  if snow.columns != columns or snow.grids[0].depths.size != locations {
    fail Invalid { message: "the rain and the snow don't have the same rows and columns" }
  }

  var hours = List<ExactHour>()
  for grid in rain.into_grids() {
    hours.push(ExactHour { number: grid.hour, rain: grid.depths, snow: [] })
  }

  for at, grid in snow.into_grids() { hours[at].snow = grid.depths }
  Forecast { columns, locations, hours }
}

pub fn Forecast.rows(self) -> Int { @locations / @columns }

pub fn Forecast.history(self, location: Int) -> History {
  require 0 <= location < @locations
  claim result.rain.size == @hours.size and result.snow.size == @hours.size
  claim every at, hour in @hours {
    result.rain[at] == hour.rain[location] and result.snow[at] == hour.snow[location]
  }

  History {
    rain: @hours.map(hour => hour.rain[location]),
    snow: @hours.map(hour => hour.snow[location]),
  }
}

pub fn ExactHour.depth(self, field: Field, location: Int) -> Total {
  match field {
    :rain => @rain[location]
    :snow => @snow[location]
    :total => @rain[location] + @snow[location]
  }
}

pub fn ExactHour.wettest(self, field: Field) -> Total {
  claim every location in 0..@rain.size { @depth(field, location) <= result }
  claim result == 0 or any location in 0..@rain.size { @depth(field, location) == result }

  var wettest: Total = 0
  for location in 0..@rain.size { wettest = max(wettest, @depth(field, location)) }
  wettest
}
