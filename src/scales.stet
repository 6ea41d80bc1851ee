// A scale turns an hour's depths into small integers, called codes: depth = code * step.
//
// Every step is a power of two of a millimetre. So the scales are nested: a finer one can express
// any depth of a coarser one that's in its range. Decoded depths are also exact in floating point,
// where a user's subtraction can't bring back an error.
import ./amounts { max_amount, units_per_mm }

pub const max_bits = 32
pub type Bits = Int where 1 <= it <= max_bits

// The finest step is 2^-20 mm, just under the last place of an input.
const finest_places = 20
const finest_step = units_per_mm >> finest_places

// Rain and snow together.
pub type Total = Int where 0 <= it <= 2 * max_amount
pub type Step = Int where 1 <= it <= 4 * max_amount

pub data Scale {
  step: Step,
  top: Int,  // the depth of the largest code
} where top % step == 0

// Returns the finest scale that reaches `wettest`.
pub fn fitting(wettest: Total, bits: Bits) -> Scale {
  claim result.top == ((1 << bits) - 1) * result.step and result.top >= wettest

  largest_code = (1 << bits) - 1
  var step = finest_step
  while largest_code * step < wettest { step *= 2 }
  Scale { step, top: largest_code * step }
}

// Returns the multiple of the step that's nearest to `depth`, and the larger one in a tie.
pub fn Scale.nearest(self, depth: Int) -> Int {
  claim @is_whole_steps(result)

  @round_down(depth + @step / 2)
}

pub fn Scale.round_down(self, depth: Int) -> Int {
  claim @is_whole_steps(result) and result <= depth
  claim every other: Int {
    if @is_whole_steps(other) and other <= depth { other <= result }
  }

  depth.floor_div(@step) * @step
}

pub fn Scale.round_up(self, depth: Int) -> Int {
  claim @is_whole_steps(result) and result >= depth
  claim every other: Int {
    if @is_whole_steps(other) and other >= depth { other >= result }
  }

  depth.round_up(@step)
}

pub spec fn Scale.is_whole_steps(self, depth: Int) -> Bool { depth % @step == 0 }

// Formats the step in millimetres, with every digit that it has.
pub fn Scale.step_text(self) -> Text {
  var text = "{@step / units_per_mm}", rest = @step % units_per_mm
  if rest > 0 { text.push('.') }
  while rest > 0 {
    text.add_int(rest * 10 / units_per_mm)
    rest = rest * 10 % units_per_mm
  }

  text
}
