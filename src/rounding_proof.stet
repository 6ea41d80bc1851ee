// Terms that only the proofs of the search need.
part of rounding

spec fn on_steps(scales: [Scale], totals: [Int]) -> Bool {
  totals.size == scales.size
    and every hour in 0..scales.size { scales[hour].is_whole_steps(totals[hour]) }
}

spec fn is_below(low: [Int], high: [Int]) -> Bool {
  low.size == high.size and every hour in 0..low.size { low[hour] <= high[hour] }
}

// Whether `a` and `b` are a valid rounding that repairs of `up` and `down` are heading toward.
spec fn Repairs.lies_ahead(self, up: [Int], down: [Int], a: [Int], b: [Int]) -> Bool {
  is_rounding(@rising, @falling, @scales, @tolerance, a, b)
    and is_below(@aim, a)
    and is_below(up, a)
    and is_below(b, down)
}

// What a sweep knows about an hour in which it found nothing to repair.
spec fn Repairs.is_settled_at(self, up: [Int], down: [Int], hour: Int) -> Bool {
  hours = @scales.size
  if not (0 <= hour < hours
      and up.size == hours
      and down.size == hours
      and @rising.size == hours
      and @falling.size == hours) {
    return false
  }

  up[hour] >= 0
    and down[hour] >= 0
    and (@rising[hour] != 0 or up[hour] == 0)
    and (@falling[hour] != 0 or down[hour] == 0)
    and up[hour] + down[hour] <= @scales[hour].top
    and -@tolerance <= up[hour] - @rising[hour] <= @tolerance
    and -@tolerance <= down[hour] - @falling[hour] <= @tolerance
    and -@tolerance <= up[hour] + down[hour] - @rising[hour] - @falling[hour] <= @tolerance
    and (hour == 0
      or (up[hour - 1] <= up[hour]
        and (@falling[hour - 1] != @falling[hour] or down[hour] <= down[hour - 1])))
    and (hour + 1 == hours
      or (down[hour] <= down[hour + 1]
        and (@rising[hour + 1] != @rising[hour] or up[hour + 1] <= up[hour])))
}

// No depth that the search keeps is larger, which leaves an Int room for their sums.
const largest = 4 * max_depth

// What the search needs so as not to overflow.
pub spec fn is_in_range(exact: History, scales: [Scale]) -> Bool {
  are_up_to(exact.rain, max_depth) and are_up_to(exact.snow, max_depth) and are_nested(scales)
}

spec fn are_up_to(totals: [Int], most: Int) -> Bool {
  every hour in 0..totals.size { 0 <= totals[hour] <= most }
}

spec fn are_nested(scales: [Scale]) -> Bool {
  every hour in 0..scales.size {
    0 <= scales[hour].top <= largest
      and (hour == 0 or scales[hour].step % scales[hour - 1].step == 0)
  }
}

// How far repairs could still go. Each one uses some of it, so they come to an end.
spec fn room(up: [Int], down: [Int]) -> Int { up.sum(depth => largest - depth) + down.sum() }
