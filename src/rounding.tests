// These tests use tiny units and three-bit codes, so that a model can try every rounding.
const largest_code = 7

fn scale_of(step: Int) -> Scale { Scale { step, top: step * largest_code } }

type TinyDepth = Int where 0 <= it <= 12

// What falls in one hour, and whether its step doubles. None makes dry hours common.
data TinyHour { rain: TinyDepth?, snow: TinyDepth?, is_coarser: Bool }

// Returns the running totals of the first few hours, and nested scales that reach them.
fn history_and_scales(hours: [TinyHour]) -> (History, List<Scale>) {
  var exact = History { rain: [], snow: [] }, scales = List<Scale>()
  var rain = 0, snow = 0, step = 1
  for hour in hours.first_items(8) {
    rain += hour.rain else 0
    snow += hour.snow else 0
    if hour.is_coarser { step *= 2 }
    while step * largest_code < rain + snow { step *= 2 }
    exact.rain.push(rain)
    exact.snow.push(snow)
    scales.push(scale_of(step))
  }

  (exact, scales)
}

// One hour of a rounding, and the worst error on the way to it.
data Reached { rain: Int, snow: Int, worst: Int }

fn is_allowed_fall(exact: [Int], hour: Int, rounded_fall: Int) -> Bool {
  exact_fall = exact[hour] - if hour == 0 { 0 } else { exact[hour - 1] }
  if exact_fall == 0 { rounded_fall == 0 } else { rounded_fall >= 0 }
}

// The model. Returns the least worst error of any rounding, by trying each pair of codes that
// `is_tried` accepts in each hour. Returns none if those make no valid rounding.
fn model_error(exact: History, scales: [Scale], is_tried: fn(Int, Int, Int) -> Bool) -> Int? {
  var reached: List<Reached> = [Reached { rain: 0, snow: 0, worst: 0 }]
  for hour, scale in scales {
    var next = List<Reached>()
    for rain_code in 0..=largest_code {
      for snow_code in 0..=largest_code - rain_code {
        rain = rain_code * scale.step
        snow = snow_code * scale.step
        if not is_tried(hour, rain, snow) { continue }
        ways = reached.filter(before => {
          is_allowed_fall(exact.rain, hour, rain - before.rain)
            and is_allowed_fall(exact.snow, hour, snow - before.snow)
        })

        so_far = ways.map(way => way.worst).min() else continue
        rain_error = rain - exact.rain[hour]
        snow_error = snow - exact.snow[hour]
        error = max(max(rain_error.abs(), snow_error.abs()), (rain_error + snow_error).abs())
        next.push(Reached { rain, snow, worst: max(so_far, error) })
      }
    }

    reached = next
  }

  reached.map(way => way.worst).min()
}

fn least_error(exact: History, scales: [Scale]) -> Int {
  model_error(exact, scales, (_, _, _) => true) else panic("all zeros is a rounding")
}

// Returns none if `rounded` breaks a rule.
fn error_if_valid(exact: History, scales: [Scale], rounded: History) -> Int? {
  model_error(exact, scales, (hour, rain, snow) => {
    rain == rounded.rain[hour] and snow == rounded.snow[hour]
  })
}

test "a rounding is found exactly when the model has one" (
  hours: List<TinyHour>,
  slack: TinyDepth,
) {
  (exact, scales) = history_and_scales(hours)
  least = least_error(exact, scales)
  expect within(exact, scales, least - 1) is none
  for tolerance in [least, least + slack] {
    rounded = within(exact, scales, tolerance) else panic("the model has a rounding")
    expect error_if_valid(exact, scales, rounded) is some(error) and error <= tolerance
  }
}

test "the closest rounding is as close as the model's best" (hours: List<TinyHour>) {
  (exact, scales) = history_and_scales(hours)
  rounded = closest(exact, scales)
  expect error_if_valid(exact, scales, rounded) == least_error(exact, scales)
  expect worst_error(exact, rounded) == least_error(exact, scales)
}

test "rain that has stopped is rounded with an eye on the snow that follows" {
  // Rounding the rain up to 20 would suit the first hour, but put the last total 16 too high.
  exact = History { rain: [11, 11], snow: [0, 13] }
  expect closest(exact, [scale_of(4), scale_of(20)]) == History { rain: [0, 0], snow: [0, 20] }
}

test "an early hour gives way to a later one that rounds down" {
  exact = History { rain: [0, 0], snow: [10, 11] }
  expect within(exact, [scale_of(2), scale_of(8)], 3) == History { rain: [0, 0], snow: [8, 8] }
}

test "a dry spell takes the step of its last hour" {
  exact = History { rain: [1, 5, 5, 5], snow: [0, 0, 0, 0] }
  scales = [1, 1, 2, 4].map(step => scale_of(step))
  expect within(exact, scales, 1) == History { rain: [1, 4, 4, 4], snow: [0, 0, 0, 0] }
}

test "the parts don't both round up if that spoils their sum" {
  exact = History { rain: [6], snow: [7] }
  expect within(exact, [scale_of(10)], 7) == History { rain: [10], snow: [10] }
  expect within(exact, [scale_of(10)], 6) == History { rain: [0], snow: [10] }
  expect within(exact, [scale_of(10)], 5) is none
}

test "the parts don't both round up if their sum wouldn't fit" {
  exact = History { rain: [35], snow: [35] }
  expect within(exact, [scale_of(10)], 50) == History { rain: [40], snow: [30] }
}

test "a loose tolerance isn't used up" {
  exact = History { rain: [3, 9, 17], snow: [1, 1, 12] }
  scales = [1, 2, 8].map(step => scale_of(step))
  expect within(exact, scales, 1000) == History { rain: [3, 10, 16], snow: [2, 2, 16] }
}

test "an early hour stops giving way when the later one is rounded up after all" {
  // The steps are far apart, so a search that gained one fine step at a time would never end.
  coarse = 100_000_000_000
  exact = History {
    rain: [45, 46].map(percent => percent * coarse / 100),
    snow: [44, 45].map(percent => percent * coarse / 100),
  }

  scales = [Scale { step: 1, top: coarse }, scale_of(coarse)]
  expect closest(exact, scales) == History { rain: [exact.rain[0], coarse], snow: [0, 0] }
}

test "a long history whose hours can each be improved a little takes few tries" {
  // In each hour both parts are nearest to rounding down, and their sum is a little further off.
  (hours, step) = (20_000, 1_000_000)
  totals = List.filled_by(hours, hour => 2 * hour * step + 400_000 + hour)
  exact = History { rain: totals, snow: totals }
  scales = List.filled(hours, Scale { step, top: 4 * hours * step })
  expect worst_error(exact, closest(exact, scales)) == 600_000
}
