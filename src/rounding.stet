// Rounds one location's rain and snow, for all of its hours together.
//
// Each rule ties two values, and can be mended by raising one part or lowering the other. If rain
// is the rising part, then an hour with less rain than the one before gets more, an hour with more
// snow than the one after gets less, a total that's too small gets more rain, and one that's too
// large gets less snow. Every such repair is forced. So repeating them either reaches a rounding
// that keeps every rule, or shows that there's none in that direction, and never has to backtrack.
part rounding_rules, rounding_proof

import ./depths { max_depth }
import ./scales { Scale }

// A location's running totals in units, with an item for each hour.
pub data History { rain: List<Int>, snow: List<Int> }

// Returns a rounding whose worst error is as small as any rounding's can be.
pub fn closest(exact: History, scales: [Scale]) -> History {
  require exact.rain.size == scales.size and exact.snow.size == scales.size
  proved require is_in_range(exact, scales)
  claim never panics
  claim terminates
  claim exact.rounds_to(result, scales, worst_error(exact, result))
  claim are_up_to(result.rain, largest) and are_up_to(result.snow, largest)
  claim worst_error(exact, result) <= 2 * max_depth
  claim every other: History, tolerance: Int {
    if 0 <= tolerance < worst_error(exact, result) { not exact.rounds_to(other, scales, tolerance) }
  }

  spec zeros = List.filled(scales.size, 0)
  prove exact.rounds_to(History { rain: zeros, snow: zeros }, scales, 2 * max_depth)
  var best = within(exact, scales, 2 * max_depth) else panic("all zeros is a rounding")
  var error = worst_error(exact, best), too_small = -1, tries = 0
  while too_small + 1 < error {
    decreases error - too_small
    invariant tries + error - too_small <= 2 * max_depth + 1
    invariant are_up_to(best.rain, largest) and are_up_to(best.snow, largest)
    invariant too_small >= -1
      and error <= 2 * max_depth
      and error == worst_error(exact, best)
      and exact.rounds_to(best, scales, error)
    invariant every other: History, allowed: Int {
      if 0 <= allowed <= too_small { not exact.rounds_to(other, scales, allowed) }
    }

    // The first rounding is often the best or next to it, so most tries ask for any gain at all.
    // The others halve the range, which limits the number of tries.
    tries += 1
    tolerance = if tries % 4 == 0 { too_small + (error - too_small) / 2 } else { error - 1 }
    if within(exact, scales, tolerance) is some(better) {
      best = better
      error = worst_error(exact, best)
    } else {
      too_small = tolerance
    }
  }

  best
}

// Returns the largest error in any hour's rain, snow or total.
pub fn worst_error(exact: History, rounded: History) -> Int {
  proved require exact.snow.size == exact.rain.size
    and rounded.rain.size == exact.rain.size
    and rounded.snow.size == exact.rain.size
  proved require are_up_to(exact.rain, largest)
    and are_up_to(exact.snow, largest)
    and are_up_to(rounded.rain, largest)
    and are_up_to(rounded.snow, largest)
  claim never panics
  claim terminates
  claim result >= 0
  claim every hour in 0..exact.rain.size { error_at(exact, rounded, hour) <= result }
  claim result == 0 or any hour in 0..exact.rain.size { error_at(exact, rounded, hour) == result }

  var worst = 0
  for hour in 0..exact.rain.size {
    rain = rounded.rain[hour] - exact.rain[hour]
    snow = rounded.snow[hour] - exact.snow[hour]
    worst = max(max(worst, (rain + snow).abs()), max(rain.abs(), snow.abs()))
  }

  worst
}

// Returns a rounding whose rain, snow and total are never more than `tolerance` from the exact
// ones, or none if there's no such rounding.
pub fn within(exact: History, scales: [Scale], tolerance: Int) -> History? {
  require exact.rain.size == scales.size and exact.snow.size == scales.size
  proved require is_in_range(exact, scales) and tolerance <= 2 * max_depth
  claim never panics
  claim terminates
  claim if result is some(rounded) {
    are_up_to(rounded.rain, largest) and are_up_to(rounded.snow, largest)
  }

  claim if result is some(rounded) { exact.rounds_to(rounded, scales, tolerance) }
  claim if result is none and tolerance >= 0 {
    every other: History { not exact.rounds_to(other, scales, tolerance) }
  }

  if tolerance < 0 { return none }

  // Repairs from the far corner find the rounding with the most rain and the least snow.
  zeros = List.filled(scales.size, 0)
  var least_snow = copy zeros, most_rain = scales.map(scale => scale.top)
  toward_snow = Repairs { rising: exact.snow, falling: exact.rain, aim: zeros, scales, tolerance }
  spec tops = most_rain
  prove every other: History {
    if exact.rounds_to(other, scales, tolerance) {
      is_rounding(exact.snow, exact.rain, scales, tolerance, other.snow, other.rain)
        and is_below(zeros, other.snow)
        and is_below(other.rain, tops)
    }
  }

  if not toward_snow.settle(edit least_snow, edit most_rain) { return none }

  // That one uses up the tolerance even where it needn't. So aim for the nearest values, and repair
  // in the other direction, which at worst leads back to it.
  var aim = nearest(exact.rain, scales), snow = nearest(exact.snow, scales)
  for hour in 0..scales.size {
    aim[hour] = min(aim[hour], most_rain[hour])
    snow[hour] = max(snow[hour], least_snow[hour])
  }

  var rain = copy zeros
  toward_rain = Repairs { rising: exact.rain, falling: exact.snow, aim, scales, tolerance }
  prove is_below(aim, most_rain) and is_below(rain, most_rain) and is_below(least_snow, snow)
  _is_settled = toward_rain.settle(edit rain, edit snow)
  prove _is_settled  // Repairs can't pass a valid rounding, and the first one is in their way.
  History { rain, snow }
}

// Rounds one part to the nearest steps. A dry spell takes the step of its last hour, the coarsest.
fn nearest(exact: [Int], scales: [Scale]) -> List<Int> {
  proved require exact.size == scales.size and are_up_to(exact, max_depth) and are_nested(scales)
  claim never panics
  claim terminates
  claim on_steps(scales, result) and are_up_to(result, largest)

  var rounded = List.filled(scales.size, 0)
  for hour in reverse 0..scales.size {
    invariant on_steps(scales, rounded) and are_up_to(rounded, largest)

    is_next_dry = hour + 1 < scales.size and exact[hour + 1] == exact[hour]
    rounded[hour] = scales[hour].nearest(if is_next_dry { rounded[hour + 1] } else { exact[hour] })
  }

  rounded
}

type Repairs {
  rising: [Int],   // the exact totals of the part that repairs may only raise
  falling: [Int],  // the exact totals of the part that they may only lower
  aim: [Int],      // the rising part goes up to this, as far as the hour after it allows
  scales: [Scale],
  tolerance: Int,
}

// Raises `up` and lowers `down` until they keep every rule. Returns false if they can't.
fn Repairs.settle(self, edit up: List<Int>, edit down: List<Int>) -> Bool {
  proved require @rising.size == @scales.size
    and @falling.size == @scales.size
    and @aim.size == @scales.size
    and @tolerance >= 0
  proved require on_steps(@scales, up) and on_steps(@scales, down)
  proved require are_up_to(@rising, max_depth)
    and are_up_to(@falling, max_depth)
    and are_up_to(@aim, largest)
    and are_up_to(up, largest)
    and are_up_to(down, largest)
    and @tolerance <= 2 * max_depth
    and are_nested(@scales)
  claim never panics
  claim terminates
  claim if result { are_up_to(up, largest) and are_up_to(down, largest) }
  claim if result {
    is_rounding(@rising, @falling, @scales, @tolerance, up, down)
  }

  // Repairs never step over a valid rounding, so if one lies ahead, they succeed.
  claim every a: List<Int>, b: List<Int> {
    if @lies_ahead(old up, old down, a, b) { result }
  }

  hours = @scales.size

  // Repairs spread both ways in time, so the sweeps take turns.
  var is_forward = false
  loop {
    invariant on_steps(@scales, up) and on_steps(@scales, down)
    invariant are_up_to(up, largest) and are_up_to(down, largest)
    decreases room(up, down)

    spec room_before = room(up, down)
    var is_settled = true
    for turn in 0..hours {
      invariant every a: List<Int>, b: List<Int> {
        if @lies_ahead(old up, old down, a, b) { is_below(up, a) and is_below(b, down) }
      }

      invariant up.size == hours and down.size == hours
      invariant are_up_to(up, largest) and are_up_to(down, largest)
      invariant room(up, down) <= room_before - if is_settled { 0 } else { 1 }
      invariant if is_settled {
        every hour in 0..hours {
          if (if is_forward { hour < turn } else { hour >= hours - turn }) {
            @is_settled_at(up, down, hour)
          }
        }
      }

      hour = if is_forward { turn } else { hours - 1 - turn }
      least = @least_up(up, down, hour)
      if up[hour] < least {
        up[hour] = @scales[hour].round_up(least)
        is_settled = false
      }

      most = @most_down(up, down, hour)
      if down[hour] > most {
        down[hour] = @scales[hour].round_down(most)
        is_settled = false

        // The total may now be too small. If that waited for the next sweep, a repair that passes
        // back and forth between rain and snow would take a sweep for every few hours.
        up[hour] = max(up[hour], @scales[hour].round_up(@least_up(up, down, hour)))
      }

      if up[hour] > @highest(@rising[hour]) or down[hour] < @lowest(@falling[hour]) { return false }
    }

    if is_settled { return true }
    is_forward = not is_forward
  }
}

// The least that the rising part should be in this hour, given the values around it.
fn Repairs.least_up(self, up: [Int], down: [Int], hour: Int) -> Int {
  total = @rising[hour] + @falling[hour]
  var least = max(@lowest(@rising[hour]), total - @tolerance - down[hour])
  if hour > 0 { least = max(least, up[hour - 1]) }
  if hour + 1 == up.size { return max(least, @aim[hour]) }
  is_next_dry = @rising[hour + 1] == @rising[hour]
  max(least, if is_next_dry { up[hour + 1] } else { min(@aim[hour], up[hour + 1]) })
}

// The most that the falling part can be in this hour, given the values around it.
fn Repairs.most_down(self, up: [Int], down: [Int], hour: Int) -> Int {
  total = @rising[hour] + @falling[hour]
  var most = min(@highest(@falling[hour]), min(total + @tolerance, @scales[hour].top) - up[hour])
  if hour + 1 < down.size { most = min(most, down[hour + 1]) }
  if hour > 0 and @falling[hour - 1] == @falling[hour] { most = min(most, down[hour - 1]) }
  most
}

fn Repairs.lowest(self, exact: Int) -> Int { max(exact - @tolerance, 0) }

// Where nothing has fallen yet, nothing may be added.
fn Repairs.highest(self, exact: Int) -> Int {
  if exact == 0 { 0 } else { exact + @tolerance }
}
