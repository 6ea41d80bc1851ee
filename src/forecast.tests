import ./depths { units_per_mm }
import ./helpers { forecast_of }

fn in_mm(totals: [Int]) -> List<Int> { totals.map(total => total / units_per_mm) }

test "a location's history has its cell from each hour" {
  forecast = forecast_of("hour 1\n1 2\nhour 2\n3 9", "hour 1\n0 5\nhour 2\n8 6")
  expect (forecast.rows(), forecast.columns) == (1, 2)
  expect in_mm(forecast.history(1).rain) == [2, 9]
  expect in_mm(forecast.history(1).snow) == [5, 6]
  expect in_mm(Field.all.map(field => forecast.hours[1].wettest(field))) == [9, 8, 15]
}

test "the rain and the snow have to be for the same hours" {
  snow = each("hour 1\n0", "hour 1\n0\nhour 3\n0", "hour 1\n0\nhour 2\n0\nhour 3\n0")
  expect forecast_of("hour 1\n0\nhour 2\n0", snow) fails Invalid {
    message: "the rain and the snow aren't for the same hours",
  }
}

test "the rain and the snow have to have the same shape" {
  expect forecast_of("hour 1\n0 0", each("hour 1\n0\n0", "hour 1\n0 0\n0 0")) fails Invalid {
    message: "the rain and the snow don't have the same rows and columns",
  }
}
