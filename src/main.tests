// The choice of command, and what the tests of both commands share.
import server/scenarios { CommandResult, read_file, run_command, write_file }

pub const sample_rain = "hour 1\n0 3\n1.2 0\nhour 2\n0 13\n1.2 0\n"
pub const sample_snow = "hour 1\n0.5 0\n0 0\nhour 2\n0.6 0.8\n0 0\n"

// These are the file and the report of `rain snow --bits 3 --max-error 1`.
pub const sample_packed = """
  bits 3
  rows 2
  columns 2
  hours 2

  hour 1 step 0.5
  rain
  0 6
  4 0
  snow
  0 0
  0 0
  total
  0 6
  4 0

  hour 2 step 2
  rain
  0 7
  1 0
  snow
  0 0
  0 0
  total
  0 7
  1 0

  """

pub const sample_report = """
  Packed 2 grids of 2 x 2 in 3 bits. Errors are in mm.

  field  rounding     worst error  mean error  negative hours  dry hours changed
  rain   together        1.000000    0.325000               0                  0
  rain   independent     1.000000    0.250000               0                  1
  snow   together        0.800000    0.237500               0                  0
  snow   independent     0.050000    0.009375               0                  0
  total  together        0.800000    0.362500               0                  0
  total  independent     0.800000    0.225000               1                  1

  Cells where rain + snow isn't the total: 0 together, 2 independent.

  """

// Runs the real main on a simulated machine, which has the files `rain` and `snow`.
pub fn with_tool(scene: fn()) {
  scenarios.run(
    main,
    autostart: false,
    files: [("rain", sample_rain), ("snow", sample_snow)],
    scene,
  )
}

pub fn failure(exit_code: u8, message: Str) -> CommandResult {
  CommandResult { exit_code, stderr: "rainpack: {message}\n" }
}

test "only a first argument of `amounts` means that command" with scenarios {
  with_tool(() => {
    for name in ["amounts", "help"] { write_file(name, sample_rain) }
    expect run_command("amounts snow -b 3 -e 1 -o out").exit_code == 2
    expect read_file("out") is none
    for start in ["./amounts snow -b 3", "-b 3 amounts snow", "help snow -b 3"] {
      expect run_command("{start} -e 1 -o out") == CommandResult { stdout: sample_report }
    }
  })
}
