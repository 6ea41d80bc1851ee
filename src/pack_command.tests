import server/scenarios {
  CommandResult, check_all_or_nothing, check_concurrent, read_file, run_command, start_command,
  write_file,
}
import ./main { failure, sample_packed, sample_rain, sample_report, sample_snow, with_tool }

test "it writes the integer grids, and compares their errors" with scenarios {
  with_tool(() => {
    expect run_command("rain snow --bits 3 --max-error 1 --out out")
      == CommandResult { stdout: sample_report }
    expect read_file("out") == sample_packed
  })
}

test "a budget that can't meet the limit writes nothing" with scenarios {
  with_tool(() => {
    refused = failure(
      1,
      "3 bits can't keep the error within 0.999999 mm, so nothing was written. "
        + "The least possible is 1.000000 mm, at row 1, column 2.",
    )

    expect run_command("rain snow -b 3 -e 0.999999 -o out") == refused
    expect read_file("out") is none
    write_file("out", "yesterday's")
    expect run_command("rain snow -b 3 -e 0.999999 -o out") == refused
    expect read_file("out") == "yesterday's"
  })
}

test "the least error works as a limit, even if it's more than any input" with scenarios {
  with_tool(() => {
    write_file("flood", "hour 1\n1e6\n")
    expect run_command("flood flood -b 1 -e 1e6 -o out").stderr.contains(" 1097152.000000 mm")
    expect run_command("flood flood -b 1 -e 1097152.000000 -o out").exit_code == 0
  })
}

test "a limit that 2 bits meet isn't refused with 3" with scenarios {
  report = """
    Packed 2 grids of 1 x 2 in 2 bits. Errors are in mm.

    field  rounding     worst error  mean error  negative hours  dry hours changed
    rain   together        1.000000    0.500000               0                  0
    rain   independent     1.000000    0.500000               0                  0
    snow   together        0.000000    0.000000               0                  0
    snow   independent     0.000000    0.000000               0                  0
    total  together        1.000000    0.500000               0                  0
    total  independent     1.000000    0.500000               0                  0

    Cells where rain + snow isn't the total: 0 together, 0 independent.

    """

  with_tool(() => {
    // With 3 bits the first hour's largest code is 7 mm, so its rain can't be rounded up to 8.
    write_file("rain", "hour 1\n7 0\nhour 2\n7 24\n")
    write_file("snow", "hour 1\n0 0\nhour 2\n0 0\n")
    expect run_command("rain snow -b 2 -e 1 -o two").exit_code == 0
    expect run_command("rain snow -b 3 -e 1 -o three") == CommandResult { stdout: report }
    expect read_file("three") == read_file("two")

    refused = run_command("rain snow -b 3 -e {each("0.5", "0.999999")} -o p")
    expect refused is CommandResult { exit_code: 1, stdout: "", .. }
    expect refused.stderr.contains("possible is 1.000000 mm")
    expect run_command("amounts p") == failure(2, "p: no such file or folder")
  })
}

test "inputs may have comments, CR LF, skipped hours and no last newline" with scenarios {
  report = """
    Packed 2 grids of 1 x 3 in 3 bits. Errors are in mm.

    field  rounding     worst error  mean error  negative hours  dry hours changed
    rain   together        0.500000    0.083334               0                  0
    rain   independent     0.000000    0.000000               0                  0
    snow   together        0.750000    0.250000               0                  0
    snow   independent     0.750000    0.125000               1                  1
    total  together        0.750000    0.333334               0                  0
    total  independent     0.750000    0.208334               1                  1

    Cells where rain + snow isn't the total: 0 together, 1 independent.

    """

  with_tool(() => {
    write_file("rain", "# rain\r\nhour 1\r\n0 0 0\r\n\r\nhour 3\r\n0 2 0.5\r\n")
    write_file("snow", "hour 1\n0.75 0 0\n# a dry spell in column 1\nhour 3\n0.75 12 0")
    expect run_command("rain snow -b 3 -e 0.75 -o out") == CommandResult { stdout: report }
  })
}

test "a total that decreases by a millionth is refused, however loose the limit" with scenarios {
  with_tool(() => {
    write_file("rain", "hour 1\n0 1\nhour 2\n0 1\n")
    write_file("snow", "hour 1\n0 2\nhour 2\n0 1.999999\n")
    expect run_command("rain snow -b 8 -e 1 -o out")
      == failure(2, "snow: line 4: column 2: the running total is less than in hour 1")
  })
}

test "bad options and input write nothing" with scenarios {
  with_tool(() => {
    write_file("melting", "hour 1\n2\nhour 2\n1\n")
    write_file("short", "hour 1\n0 0\n0 0\n")
    expect run_command("rain melting -b 3 -e 1 -o out")
      == failure(2, "melting: line 4: column 1: the running total is less than in hour 1")
    expect run_command("rain short -b 3 -e 1 -o out")
      == failure(2, "the rain and the snow aren't for the same hours")
    expect run_command("x snow -b 3 -e 1 -o out") == failure(2, "x: no such file or folder")
    expect run_command("rain snow -b 3 -e -1 -o out")
      == failure(2, "--max-error: expected {depths.expected_limit}")
    expect run_command("rain snow -b 3 -e 1 -o -x").stderr.contains("write ./NAME")
    for options in ["-b 0 -e 1", "-b 33 -e 1", "-b 3", "-e 1"] {
      expect run_command("rain snow {options} -o out").exit_code == 2
    }

    expect read_file("out") is none
  })
}

test "packing doesn't take --places" with scenarios {
  with_tool(() => {
    expect run_command("rain snow -b 3 -e 1 -o out --places 2")
      is CommandResult { exit_code: 2, stdout: "", .. }
    expect read_file("out") is none
  })
}

test "an input is never overwritten" with scenarios {
  with_tool(() => {
    expect run_command("rain snow -b 3 -e 1 -o {each("rain", "./snow")}")
      == failure(2, "--out is one of the inputs")
    expect read_file("rain") == sample_rain and read_file("snow") == sample_snow
  })
}

test "output that can't be saved is reported" with scenarios {
  with_tool(() => {
    expect run_command("rain snow -b 3 -e 1 -o nowhere/out")
      == failure(3, "nowhere/out: no such file or folder")
  })
}

test "a report that's lost doesn't lose the grids" with scenarios {
  with_tool(() => {
    process = start_command("rain snow -b 3 -e 1 -o out")
    process.close_output()
    expect process.wait_for_exit(1m) == 3
    expect read_file("out") == sample_packed
  })
}

test "whatever fails, the output is whole or absent" with scenarios {
  with_tool(() => check_all_or_nothing("rain snow -b 3 -e 1 -o out"))
}

test "two runs at once act as if one ran after the other" with scenarios {
  with_tool(() => check_concurrent("rain snow -b 3 -e 1 -o out", "rain snow -b 8 -e 1 -o out"))
}
