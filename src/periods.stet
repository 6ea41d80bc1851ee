// Splits the span that a user asks for into periods.
import ./depths { Places }
import ./forecast { Field }
import ./grids { Invalid }
import ./reading_rules
import ./unpacked { Mark, Unpacked, decoded }

pub type HourNumber = Int where it >= 0
pub type Interval = Int where it >= 1

pub data Request {
  from: HourNumber? = none,
  to: HourNumber? = none,
  interval: Interval? = none,
  is_running: Bool = false,
}

pub data Period { from: Mark, to: Mark } where from < to

// Returns what fell at a location in this period, in units, as it's printed.
pub fn Period.amount(self, file: Unpacked, field: Field, location: Int, places: Places?) -> Int {
  require @to <= file.hours.size and 0 <= location < file.hours[0].rain.size
  claim result == reading_rules.printed(file, self, field, location, places)
  claim result >= 0

  // Rounding leaves a dry period dry, and costs less than two units of the last place.
  spec exact = reading_rules.fallen(file, self, field, location)
  claim if places is none or exact == 0 { result == exact }
  claim if places is some(count) {
    unit = depths.place_value(count)
    result % unit == 0 and (result - exact).abs() < if field is :total { 2 * unit } else { unit }
  }

  proof reading_rules.rounding_is_harmless(file, self, field, location, places)

  running_total(file, @to, field, location, places)
    - running_total(file, @from, field, location, places)
}

// Only the running totals of rain and of snow are rounded. If each amount were rounded on its own,
// rain and snow wouldn't add up to their total, nor periods to their span.
fn running_total(file: Unpacked, mark: Mark, field: Field, location: Int, places: Places?) -> Int {
  if field is not :total {
    return depths.round(decoded(file.hours, mark, field, location), places)
  }

  depths.round(decoded(file.hours, mark, :rain, location), places)
    + depths.round(decoded(file.hours, mark, :snow, location), places)
}

// `hours` has the numbers of the file's hours.
pub fn choose(hours: [Int], request: Request) -> List<Period> {
  proved require every at, hour in hours {
    hour >= 0 and every earlier in hours[..at] { earlier < hour }
  }

  // The periods split the span that was asked for, or all begin where it does.
  claim if succeeds {
    result.size > 0
      and is_asked_for(hours, request, result[0].from, result[result.size - 1].to)
      and (every period in result { period.to <= hours.size })
      and every at in 1..result.size {
        result[at - 1].to < result[at].to
          and result[at].from == if request.is_running { result[0].from } else { result[at - 1].to }
      }
  }

  // They end at each hour of the file, or else each interval after --from, and at --to.
  claim if succeeds {
    every at, period in result {
      if request.interval is some(interval) {
        hours[period.to - 1]
          == min((request.from else 0) + (at + 1) * interval, hours[result[result.size - 1].to - 1])
      } else {
        period.to == result[0].from + at + 1
      }
    }
  }

  // A span that the file has is only refused for lack of an hour that the interval needs.
  claim every from: Int, to: Int {
    if fails and is_asked_for(hours, request, from, to) {
      request.interval is some(interval) and any count: Int {
        count > 0 and is_lacking(hours, (request.from else 0) + count * interval, to)
      }
    }
  }

  span = span_of(hours, request)
  var periods = List<Period>(), last_end = span.from
  for mark in span.from + 1..span.to + 1 {
    invariant last_end < mark
      and if periods.last() is some(last) {
        last.to == last_end and periods[0].from == span.from
      } else {
        last_end == span.from
      }

    invariant if request.interval is some(interval) {
      if last_end < span.to {
        hour_at(hours, last_end) == (request.from else 0) + periods.size * interval
          and hour_at(hours, mark - 1) < hour_at(hours, last_end) + interval
      }
    } else {
      last_end == mark - 1 and last_end == span.from + periods.size
    }

    if request.interval is some(interval) {
      // This subtracts, since an hour plus the interval could overflow.
      elapsed = hour_at(hours, mark) - hour_at(hours, last_end)
      if elapsed > interval {
        prove is_lacking(hours, (request.from else 0) + (periods.size + 1) * interval, span.to)
        fail missing(hour_at(hours, last_end) + interval)
      }

      if elapsed < interval and mark < span.to { continue }
    }

    periods.push(Period { from: if request.is_running { span.from } else { last_end }, to: mark })
    last_end = mark
  }

  periods
}

// Whether the marks are those of --from and --to, or of their defaults.
spec fn is_asked_for(hours: [Int], request: Request, from: Int, to: Int) -> Bool {
  is_from_start = request.from is none or (request.from == 0 and not hours.has(0))
  0 <= from < to <= hours.size
    and (if is_from_start { from == 0 } else { from > 0 and request.from == hours[from - 1] })
    and (if request.to is some(hour) { hour == hours[to - 1] } else { to == hours.size })
}

// Whether the file has no such hour, though it's before the mark `to`.
spec fn is_lacking(hours: [Int], hour: Int, to: Int) -> Bool {
  hours.get(to - 1) is some(last) and hour < last and not hours.has(hour)
}

fn span_of(hours: [Int], request: Request) -> Period {
  from = match request.from {
    some(hour) if hour > 0 or hours.has(0) => mark_of(hours, hour)
    else => 0
  }

  to = if request.to is some(hour) { mark_of(hours, hour) } else { hours.size }
  if from >= to {
    fail Invalid {
      message: "--from has to be before hour {hour_at(hours, to)}, where the span ends",
    }
  }

  Period { from, to }
}

fn mark_of(hours: [Int], hour: Int) -> Mark {
  position = hours.find(hour) else fail missing(hour)
  position + 1
}

// The start counts as hour 0.
fn hour_at(hours: [Int], mark: Mark) -> Int {
  if mark == 0 { 0 } else { hours[mark - 1] }
}

fn missing(hour: Int) -> Invalid { Invalid { message: "the packed file has no hour {hour}" } }
