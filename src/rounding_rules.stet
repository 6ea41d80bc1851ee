// What a valid rounding is. Only claims use these, and they share no code with the search.
part of rounding

// The rules for one part in one hour. Before the first hour, the running total is 0.
pub spec fn follows_at(exact: [Int], rounded: [Int], hour: Int) -> Bool {
  if not (0 <= hour < exact.size and hour < rounded.size) { return false }
  if rounded[hour] < 0 or (exact[hour] == 0 and rounded[hour] != 0) { return false }
  if hour == 0 { return true }
  if exact[hour] == exact[hour - 1] {
    rounded[hour] == rounded[hour - 1]
  } else {
    rounded[hour] >= rounded[hour - 1]
  }
}

// The two parts keep every rule, and they and their sum are within the tolerance.
pub spec fn is_rounding(
  exact_a: [Int],
  exact_b: [Int],
  scales: [Scale],
  tolerance: Int,
  a: [Int],
  b: [Int],
) -> Bool {
  exact_a.size == scales.size
    and exact_b.size == scales.size
    and a.size == scales.size
    and b.size == scales.size
    and every hour in 0..scales.size {
      follows_at(exact_a, a, hour)
        and follows_at(exact_b, b, hour)
        and scales[hour].is_whole_steps(a[hour])
        and scales[hour].is_whole_steps(b[hour])
        and a[hour] + b[hour] <= scales[hour].top
        and -tolerance <= a[hour] - exact_a[hour] <= tolerance
        and -tolerance <= b[hour] - exact_b[hour] <= tolerance
        and -tolerance <= a[hour] + b[hour] - exact_a[hour] - exact_b[hour] <= tolerance
    }
}

pub spec fn History.rounds_to(self, rounded: History, scales: [Scale], tolerance: Int) -> Bool {
  is_rounding(@rain, @snow, scales, tolerance, rounded.rain, rounded.snow)
}

// The largest of one hour's three errors.
pub spec fn error_at(exact: History, rounded: History, hour: Int) -> Int {
  rain = (rounded.rain.get(hour) else 0) - (exact.rain.get(hour) else 0)
  snow = (rounded.snow.get(hour) else 0) - (exact.snow.get(hour) else 0)
  max(max(max(rain, -rain), max(snow, -snow)), max(rain + snow, -rain - snow))
}
