// Measures the amounts of some periods, as they'd be printed, against the exact ones.
import parallel
import ./depths { Places, units_per_mm }
import ./forecast { Field, Forecast }
import ./grids { Invalid }
import ./periods { Period }
import ./unpacked { Mark, Unpacked }

const least_wet = units_per_mm / 10

// How one field fared. `lost` counts the wet amounts that would print as 0.
data Score { worst_error: Int = 0, wet: Int = 0, lost: Int = 0 }

// Fails unless the forecast has the file's hours and shape.
pub fn report(file: Unpacked, forecast: Forecast, chosen: [Period], places: Places?) -> Text {
  if forecast.hours.map(hour => hour.number) != file.hour_numbers() {
    fail Invalid { message: "the inputs don't have the packed file's hours" }
  }

  if forecast.rows() != file.rows or forecast.columns != file.columns {
    fail Invalid { message: "the inputs don't have the packed file's rows and columns" }
  }

  parallel
    .map(Field.all, field => score(file, forecast, chosen, places, field).line(field))
    .join("")
}

fn score(
  file: Unpacked,
  forecast: Forecast,
  chosen: [Period],
  places: Places?,
  field: Field,
) -> Score {
  var found = Score {}
  for period in chosen {
    for location in 0..forecast.locations {
      exact = exact_total(forecast, period.to, field, location)
        - exact_total(forecast, period.from, field, location)
      found.add(exact, period.amount(file, field, location, places))
    }
  }

  found
}

fn exact_total(forecast: Forecast, mark: Mark, field: Field, location: Int) -> Int {
  if mark == 0 { 0 } else { forecast.hours[mark - 1].depth(field, location) }
}

fn Score.add(edit self, exact: Int, printed: Int) {
  @worst_error = max(@worst_error, (printed - exact).abs())
  if exact < least_wet { return }
  @wet += 1
  if printed == 0 { @lost += 1 }
}

fn Score.line(self, field: Field) -> Text {
  "{field.name}: worst error {depths.show(@worst_error)} mm, "
    + "wet {@wet.with_commas()}, lost {@lost.with_commas()}\n"
}
