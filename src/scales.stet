// A scale turns an hour's depths into small integers, called codes: depth = code * step.
//
// Every step is a power of two of a millimetre. So the scales are nested: a finer one can express
// any depth of a coarser one that's in its range. Decoded depths are also exact in floating point,
// where a user's subtraction can't bring back an error.
import ./depths { max_depth, units_per_mm }

pub const max_bits = 32
pub type Bits = Int where 1 <= it <= max_bits

// The finest step is 2^-20 mm, just under the last place of an input.
const finest_places = 20
const finest_step = units_per_mm >> finest_places

// The coarsest is 2^21 mm, at which one bit reaches any total.
const coarsest_power = 21

// Rain and snow together.
pub type Total = Int where 0 <= it <= 2 * max_depth
pub type Step = Int where 1 <= it <= 4 * max_depth

pub data Scale {
  step: Step,
  top: Int,  // the depth of the largest code
} where top % step == 0

// Returns the finest scale that reaches `wettest`.
pub fn fitting(wettest: Total, bits: Bits) -> Scale {
  claim result.top == ((1 << bits) - 1) * result.step and result.top >= wettest
  claim is_power_of_two(result.step) and result.top <= 4 * max_depth
  claim every other: Int {
    if is_power_of_two(other) and ((1 << bits) - 1) * other >= wettest { result.step <= other }
  }

  claim never panics
  claim terminates

  largest_code = (1 << bits) - 1
  var step = finest_step
  while largest_code * step < wettest { step *= 2 }

  Scale { step, top: largest_code * step }
}

// Whether the step is 2^-20 mm, doubled any number of times.
pub spec fn is_power_of_two(step: Int) -> Bool {
  if step * 1_048_576 <= units_per_mm { return step * 1_048_576 == units_per_mm }
  step % 2 == 0 and is_power_of_two(step / 2)
}

pub proof fn powers_of_two_are_nested(fine: Int, coarse: Int) {
  require is_power_of_two(fine) and is_power_of_two(coarse) and fine <= coarse
  claim fine > 0 and coarse % fine == 0
  decreases coarse

  if fine < coarse { powers_of_two_are_nested(fine, coarse / 2) }
}

// Nothing calls this. The prover applies it wherever it has two such steps.
proof fn next_power_is_double(fine: Int, coarse: Int) {
  about is_power_of_two(fine), is_power_of_two(coarse)
  claim if is_power_of_two(fine) and is_power_of_two(coarse) and fine < coarse {
    2 * fine <= coarse
  }
}

// Returns the multiple of the step that's nearest to `depth`, and the larger one in a tie.
pub fn Scale.nearest(self, depth: Int) -> Int {
  claim @is_whole_steps(result) and -@step < 2 * (result - depth) <= @step

  @round_down(depth + @step / 2)
}

pub fn Scale.round_down(self, depth: Int) -> Int {
  claim @is_whole_steps(result) and result <= depth
  claim every other: Int {
    if @is_whole_steps(other) and other <= depth { other <= result }
  }

  depth.floor_div(@step) * @step
}

pub fn Scale.round_up(self, depth: Int) -> Int {
  claim @is_whole_steps(result) and result >= depth
  claim every other: Int {
    if @is_whole_steps(other) and other >= depth { other >= result }
  }

  depth.round_up(@step)
}

pub spec fn Scale.is_whole_steps(self, depth: Int) -> Bool { depth % @step == 0 }

// Formats the step in millimetres, with every digit that it has.
pub fn Scale.step_text(self) -> Text {
  claim depths.is_decimal_for(result, @step)

  depths.show_exact(@step)
}

// Every step that packing can choose, with its text.
const written_steps: List<(Text, Step)> = List.filled_by(finest_places + 1 + coarsest_power, at => {
  scale = Scale { step: finest_step << at, top: 0 }
  (scale.step_text(), scale.step)
})

pub const expected_step = "a power of two from 2^-20 to 2^21, such as 0.125 or 4"

// Returns none unless `step_text` writes just this for a step that packing can choose.
pub fn read_step(text: [u8]) -> Step? {
  (try written_steps.first_where(written => written.0 == text)).1
}
