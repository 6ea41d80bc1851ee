expect fitting(255 * units_per_mm, 8).step_text() == "1"
expect fitting(255 * units_per_mm + 1, 8).step_text() == "2"
expect fitting(30 * units_per_mm, 8).step_text() == "0.125"
expect fitting(0, 8).step_text() == "0.00000095367431640625"
expect fitting(2 * max_depth, 1).step_text() == "2097152"

test "a scale reaches the wettest total, and half its step wouldn't" (wettest: Total, bits: Bits) {
  scale = fitting(wettest, bits)
  expect scale.top == (2.pow(bits) - 1) * scale.step
  expect scale.top >= wettest
  expect scale.step == finest_step or scale.top / 2 < wettest
}

test "a wetter hour's step is a multiple of a drier one's" (a: Total, b: Total, bits: Bits) {
  expect fitting(max(a, b), bits).step % fitting(min(a, b), bits).step == 0
}

test "rounding to a step" {
  scale = Scale { step: 4, top: 28 }
  expect [4, 5, 6, 7].map(depth => scale.nearest(depth)) == [4, 4, 8, 8]
  expect [-1, 4, 7].map(depth => scale.round_down(depth)) == [-4, 4, 4]
  expect [-1, 4, 5].map(depth => scale.round_up(depth)) == [0, 4, 8]
}

test "each step that packing can choose reads back" {
  scale = fitting(min(finest_step << each(0..=41), 2 * max_depth), 1)
  expect read_step(scale.step_text()) == scale.step
}

test "no other step is read" {
  expect read_step(each("0.000000476837158203125", "4194304")) is none  // 2^-21 and 2^22
  expect read_step(each("", "0", "3", "0.1", "-1", "0.000001", "0.00000095367431640626")) is none
  expect read_step(each("0.50", ".5", "1.0", "01", "+1", "5e-1")) is none
}
