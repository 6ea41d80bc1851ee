// Measures a packing against independent rounding, in which each field gets its own scale in each
// hour, and every cell goes to its nearest step.
import parallel
import unicode
import ./depths
import ./forecast { Field, Forecast }
import ./packing { Packing }
import ./scales { Bits, Scale }

// How one field fared, over every location and hour.
data Score {
  worst_error: Int = 0,
  error_sum: i128 = 0,
  negative_hours: Int = 0,
  changed_dry_hours: Int = 0,
}

// How one way of rounding fared. It has a score for each Field.
data Tally { scores: [Score; 3] = [Score {}; 3], wrong_sums: Int = 0 }

pub fn report(forecast: Forecast, packing: Packing) -> Text {
  together = tally(forecast, (field, location, hour) => packing.decoded(field, location, hour))
  independent = tally_independent(forecast, packing.bits)

  cells = forecast.locations * forecast.hours.size
  var rows: List<List<Text>> = [
    ["field", "rounding", "worst error", "mean error", "negative hours", "dry hours changed"],
  ]

  for field in Field.all {
    rows.push([field.name, "together"] + together.scores[Int(field)].columns(cells))
    rows.push([field.name, "independent"] + independent.scores[Int(field)].columns(cells))
  }

  "Packed {forecast.hours.size.with_noun("grid")} of {forecast.rows()} x {forecast.columns} "
    + "in {packing.bits.with_noun("bit")}. Errors are in mm.\n\n"
    + unicode.format_table(rows, [:left, :left, :right, :right, :right, :right])
    + "\nCells where rain + snow isn't the total: {together.wrong_sums.with_commas()} together, "
    + "{independent.wrong_sums.with_commas()} independent.\n"
}

fn Score.columns(self, cells: Int) -> List<Text> {
  [
    depths.show(@worst_error),
    depths.show(@mean_error(cells)),
    @negative_hours.with_commas(),
    @changed_dry_hours.with_commas(),
  ]
}

// It rounds up, as `depths.show` does, so that the error isn't understated.
fn Score.mean_error(self, cells: Int) -> Int {
  require cells > 0 and @error_sum >= 0
  claim (result - 1) * cells < @error_sum <= result * cells

  Int((@error_sum + cells - 1) / cells)
}

fn tally_independent(forecast: Forecast, bits: Bits) -> Tally {
  own_scales: List<List<Scale>> = parallel.map(forecast.hours, hour => {
    Field.all.map(field => scales.fitting(hour.wettest(field), bits))
  })

  tally(forecast, (field, location, hour) => {
    own_scales[hour][Int(field)].nearest(forecast.hours[hour].depth(field, location))
  })
}

// `decoded` takes a field, a location and an hour's position.
fn tally(forecast: Forecast, decoded: pure fn(Field, Int, Int) -> Int) -> Tally {
  parallel.fold(
    forecast.locations,
    64,
    Tally {},
    (edit tally, location) => {
      tally.add_location(forecast, location, (field, hour) => decoded(field, location, hour))
    },
    (edit tally, take part) => tally.add_all(part),
  )
}

fn Tally.add_location(
  edit self,
  forecast: Forecast,
  location: Int,
  decoded: fn(Field, Int) -> Int,
) {
  var exact_before = [0; 3], rounded_before = [0; 3]
  for position, hour in forecast.hours {
    exact = by_field(field => hour.depth(field, location))
    rounded = by_field(field => decoded(field, position))
    for at, edit score in @scores {
      error = (rounded[at] - exact[at]).abs()
      score.worst_error = max(score.worst_error, error)
      score.error_sum += error
      if rounded[at] < rounded_before[at] { score.negative_hours += 1 }
      if exact[at] == exact_before[at] and rounded[at] != rounded_before[at] {
        score.changed_dry_hours += 1
      }
    }

    [rain, snow, total] = rounded
    if rain + snow != total { @wrong_sums += 1 }
    exact_before = exact
    rounded_before = rounded
  }
}

fn by_field(depth: fn(Field) -> Int) -> [Int; 3] { [depth(:rain), depth(:snow), depth(:total)] }

fn Tally.add_all(edit self, other: Tally) {
  for at, edit score in @scores {
    score.worst_error = max(score.worst_error, other.scores[at].worst_error)
    score.error_sum += other.scores[at].error_sum
    score.negative_hours += other.scores[at].negative_hours
    score.changed_dry_hours += other.scores[at].changed_dry_hours
  }

  @wrong_sums += other.wrong_sums
}
