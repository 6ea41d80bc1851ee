// These tests run the real main on a simulated machine.
import server/scenarios {
  CommandResult, check_all_or_nothing, check_concurrent, read_file, run_command, start_command,
  write_file,
}

const rain = "hour 1\n0 3\n1.2 0\nhour 2\n0 13\n1.2 0\n"
const snow = "hour 1\n0.5 0\n0 0\nhour 2\n0.6 0.8\n0 0\n"

const packed = """
  bits 3
  rows 2
  columns 2

  hour 1 step 0.5
  rain
  0 6
  4 0
  snow
  0 0
  0 0
  total
  0 6
  4 0

  hour 2 step 2
  rain
  0 7
  1 0
  snow
  0 0
  0 0
  total
  0 7
  1 0

  """

const report = """
  Packed 2 grids of 2 x 2 in 3 bits. Errors are in mm.

  field  rounding     worst error  mean error  negative hours  dry hours changed
  rain   together        1.000000    0.325000               0                  0
  rain   independent     1.000000    0.250000               0                  1
  snow   together        0.800000    0.237500               0                  0
  snow   independent     0.050000    0.009375               0                  0
  total  together        0.800000    0.362500               0                  0
  total  independent     0.800000    0.225000               1                  1

  Cells where rain + snow isn't the total: 0 together, 2 independent.

  """

fn with_tool(scene: fn()) {
  scenarios.run(main, autostart: false, files: [("rain", rain), ("snow", snow)], scene)
}

fn failure(exit_code: u8, message: Str) -> CommandResult {
  CommandResult { exit_code, stderr: "rainpack: {message}\n" }
}

test "it writes the integer grids, and compares their errors" with scenarios {
  with_tool(() => {
    expect run_command("rain snow --bits 3 --max-error 1 --out out")
      == CommandResult { stdout: report }
    expect read_file("out") == packed
  })
}

test "a budget that can't meet the limit writes nothing" with scenarios {
  with_tool(() => {
    refused = failure(
      1,
      "3 bits can't keep the error within 0.999999 mm, so nothing was written. "
        + "The least possible is 1.000000 mm, at row 1, column 2.",
    )

    expect run_command("rain snow -b 3 -e 0.999999 -o out") == refused
    expect read_file("out") is none
    write_file("out", "yesterday's")
    expect run_command("rain snow -b 3 -e 0.999999 -o out") == refused
    expect read_file("out") == "yesterday's"
  })
}

test "the least error works as a limit, even if it's more than any input" with scenarios {
  with_tool(() => {
    write_file("flood", "hour 1\n1e6\n")
    expect run_command("flood flood -b 1 -e 1e6 -o out").stderr.contains(" 1097152.000000 mm")
    expect run_command("flood flood -b 1 -e 1097152.000000 -o out").exit_code == 0
  })
}

test "a limit that 2 bits meet isn't refused with 3" with scenarios {
  with_tool(() => {
    // With 3 bits the first hour's largest code is 7 mm, so its rain can't be rounded up to 8.
    write_file("rain", "hour 1\n7 0\nhour 2\n7 24\n")
    write_file("snow", "hour 1\n0 0\nhour 2\n0 0\n")
    expect run_command("rain snow -b 2 -e 1 -o two").exit_code == 0
    expect run_command("rain snow -b 3 -e 1 -o three").exit_code == 0
    expect read_file("three") == read_file("two")
    expect run_command("rain snow -b 3 -e 0.5 -o three").stderr.contains("possible is 1.000000 mm")
  })
}

test "bad options and input write nothing" with scenarios {
  with_tool(() => {
    write_file("melting", "hour 1\n2\nhour 2\n1\n")
    write_file("short", "hour 1\n0 0\n0 0\n")
    expect run_command("rain melting -b 3 -e 1 -o out")
      == failure(2, "melting: line 4: column 1: the running total is less than in hour 1")
    expect run_command("rain short -b 3 -e 1 -o out")
      == failure(2, "the rain and the snow aren't for the same hours")
    expect run_command("x snow -b 3 -e 1 -o out") == failure(2, "x: no such file or folder")
    expect run_command("rain snow -b 3 -e -1 -o out")
      == failure(2, "--max-error: expected {amounts.expected_limit}")
    for options in ["-b 0 -e 1", "-b 33 -e 1", "-b 3", "-e 1"] {
      expect run_command("rain snow {options} -o out").exit_code == 2
    }

    expect read_file("out") is none
  })
}

test "an input is never overwritten" with scenarios {
  with_tool(() => {
    expect run_command("rain snow -b 3 -e 1 -o {each("rain", "./snow")}")
      == failure(2, "--out is one of the inputs")
    expect read_file("rain") == rain and read_file("snow") == snow
  })
}

test "output that can't be saved is reported" with scenarios {
  with_tool(() => {
    expect run_command("rain snow -b 3 -e 1 -o nowhere/out")
      == failure(3, "nowhere/out: no such file or folder")
  })
}

test "a report that's lost doesn't lose the grids" with scenarios {
  with_tool(() => {
    process = start_command("rain snow -b 3 -e 1 -o out")
    process.close_output()
    expect process.wait_for_exit(1m) == 3
    expect read_file("out") == packed
  })
}

test "whatever fails, the output is whole or absent" with scenarios {
  with_tool(() => check_all_or_nothing("rain snow -b 3 -e 1 -o out"))
}

test "two runs at once act as if one ran after the other" with scenarios {
  with_tool(() => check_concurrent("rain snow -b 3 -e 1 -o out", "rain snow -b 8 -e 1 -o out"))
}
