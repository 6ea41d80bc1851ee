// Returns the periods, as in "start-1 1-2", or else the refusal.
fn chosen(hours: [Int], request: Request) -> Text {
  periods = choose(hours, request) catch e { return e.message }
  names: List<Text> = ["start"] + hours.map(hour => "{hour}")
  periods.map(period => "{names[period.from]}-{names[period.to]}").join(" ")
}

const uneven = [1, 2, 3, 5, 8, 9, 12]

expect chosen(uneven, Request {}) == "start-1 1-2 2-3 3-5 5-8 8-9 9-12"
expect chosen(uneven, Request { from: 3, to: 8 }) == "3-5 5-8"
expect chosen(uneven, Request { from: 0, to: 2 }) == "start-1 1-2"
expect chosen(uneven, Request { from: 2, to: 9, interval: 3 }) == "2-5 5-8 8-9"
expect chosen(uneven, Request { from: 2, to: 9, interval: 3, is_running: true }) == "2-5 2-8 2-9"
expect chosen(uneven, Request { interval: 3 }) == "the packed file has no hour 6"
expect chosen(uneven, Request { from: 4 }) == "the packed file has no hour 4"
expect chosen(uneven, Request { to: 0 }) == "the packed file has no hour 0"
expect chosen(uneven, Request { from: 12 }).starts_with("--from has to be before hour 12,")
expect chosen(uneven, Request { from: 5, to: 3 }).starts_with("--from has to be before hour 3,")

test "a file's hour 0 comes after the start" {
  hours = [0, 3, 6]
  expect chosen(hours, Request {}) == "start-0 0-3 3-6"
  expect chosen(hours, Request { from: 0 }) == "0-3 3-6"
  expect chosen(hours, Request { interval: 3 }) == "start-3 3-6"
  expect chosen(hours, Request { to: 0, interval: 3 }) == "start-0"
  expect chosen(hours, Request { from: 0, to: 0 }).starts_with("--from has to be before hour 0,")
}

test "the largest hours and intervals don't overflow" {
  last = Int.max_value()
  expect chosen([5, last], Request { from: 5, interval: last }) == "5-{last}"
  expect chosen([last - 1, last], Request { interval: last - 1 }).ends_with(" {last - 1}-{last}")
  expect chosen([1, last], Request { interval: 1 }) == "the packed file has no hour 2"
}

// Follows README.md's words, an hour at a time, with -1 for the start. None is a refusal.
fn model(hours: [Int], request: Request) -> List<(Int, Int)>? {
  var from = request.from else -1
  if from == 0 and not hours.has(0) { from = -1 }
  to = request.to else hours[hours.size - 1]
  if from >= to or not hours.has(to) or not (from == -1 or hours.has(from)) { return none }

  var periods = List<(Int, Int)>(), beginning = from
  for hour in from + 1..=to {
    since = hour - max(from, 0)
    is_end = if request.interval is some(n) {
      since > 0 and since % n == 0
    } else {
      hours.has(hour)
    }

    if not is_end and hour != to { continue }
    if not hours.has(hour) { return none }
    periods.push((beginning, hour))
    if not request.is_running { beginning = hour }
  }

  periods
}

type EarlyHour = Int where 0 <= it <= 12

test "the periods are those of a plain model" (
  gaps: List<EarlyHour>,
  from: EarlyHour?,
  to: EarlyHour?,
) {
  hours = List.filled_by(14, hour => hour).filter(hour => not gaps.any(gap => gap == hour))
  numbers: List<Int> = [-1] + hours
  request = Request { from, to, interval: Interval.of(each(0..=5)), is_running: each(false, true) }
  periods = choose(hours, request) catch _ {
    expect model(hours, request) is none
    return
  }

  expect model(hours, request) == periods.map(period => (numbers[period.from], numbers[period.to]))
}
