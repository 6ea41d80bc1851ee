// What a packed file holds, once it has been read and checked, and how that decodes.
import ./forecast { Field }
import ./reading_rules { are_sound, total_at }
import ./scales { Step }

// The lists have a code for each location, a row after another. The total's codes are checked and
// then dropped, so they can't disagree.
pub data PackedHour { number: Int, step: Step, rain: List<u32>, snow: List<u32> }

pub type Unpacked {
  pub readonly rows: Int,
  pub readonly columns: Int,
  pub readonly hours: List<PackedHour>,
}
  claim @rows > 0 and @columns > 0 and @hours.size > 0 and are_sound(@hours, @rows * @columns)

pub fn Unpacked.new(rows: Int, columns: Int, take hours: List<PackedHour>) -> Unpacked {
  proved require rows > 0 and columns > 0 and hours.size > 0 and are_sound(hours, rows * columns)

  Unpacked { rows, columns, hours }
}

pub fn Unpacked.hour_numbers(self) -> List<Int> {
  claim every at, hour in result {
    hour >= 0 and every earlier in result[..at] { earlier < hour }
  }

  @hours.map(hour => hour.number)
}

// A point in a forecast: 0 is the start, when all totals are 0, and n is its nth hour.
pub type Mark = Size

// Returns a running total, in units.
pub fn decoded(hours: [PackedHour], mark: Mark, field: Field, location: Int) -> Int {
  claim result == total_at(hours, mark, field, location)

  if mark == 0 { return 0 }
  hour = hours[mark - 1]
  match field {
    :rain => Int(hour.rain[location]) * hour.step
    :snow => Int(hour.snow[location]) * hour.step
    :total => (Int(hour.rain[location]) + hour.snow[location]) * hour.step
  }
}
