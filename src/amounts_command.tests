import server/scenarios { CommandResult, read_file, run_command, start_command, write_file }
import ./main { failure, sample_packed, with_tool }
import ./texts { HourText, Layout, hour, packed_text, period }

// Runs the scene with the packed file `p`, once in each layout, since older files have to give the
// same answers.
fn with_packed(bits: Int, hours: [HourText], scene: fn()) {
  layout = each(Layout.all)
  with_tool(() => {
    write_file("p", packed_text(bits, hours, layout))
    scene()
  })
}

fn listed(periods: [Text]) -> CommandResult { CommandResult { stdout: periods.join("\n") } }

test "amounts reads back what was packed" with scenarios {
  with_tool(() => {
    write_file("rain", "hour 1\n0 1.5\nhour 2\n0.25 1.5\nhour 3\n0.25 6\n")
    write_file("snow", "hour 1\n0.5 0\nhour 2\n0.5 0.75\nhour 3\n2 0.75\n")
    expect run_command("rain snow --bits 5 --max-error 0 --out out").exit_code == 0
    expect run_command("amounts out") == listed([
      period("from start to hour 1", rain: "0 1.5", snow: "0.5 0", total: "0.5 1.5"),
      period("from hour 1 to hour 2", rain: "0.25 0", snow: "0 0.75", total: "0.25 0.75"),
      period("from hour 2 to hour 3", rain: "0 4.5", snow: "1.5 0", total: "1.5 4.5"),
    ])
  })
}

test "--every ends with a shorter period, and refuses a missing hour" with scenarios {
  hours = [
    hour(1, step: "0.125", rain: "3 / 0", snow: "0 / 40", total: "3 / 40"),
    hour(2, step: "0.25", rain: "2 / 0", snow: "0 / 35", total: "2 / 35"),
    hour(3, step: "0.25", rain: "9 / 0", snow: "1 / 50", total: "10 / 50"),
    hour(5, step: "0.5", rain: "5 / 0", snow: "1 / 33", total: "6 / 33"),
    hour(8, step: "0.5", rain: "25 / 0", snow: "1 / 33", total: "26 / 33"),
    hour(9, step: "1", rain: "13 / 1", snow: "1 / 40", total: "14 / 41"),
    hour(12, step: "1", rain: "20 / 1", snow: "2 / 50", total: "22 / 51"),
  ]

  with_packed(bits: 6, hours, () => {
    expect run_command("amounts p --from 2 --to 9 --every 3") == listed([
      period("from hour 2 to hour 5", rain: "2 / 0", snow: "0.5 / 7.75", total: "2.5 / 7.75"),
      period("from hour 5 to hour 8", rain: "10 / 0", snow: "0 / 0", total: "10 / 0"),
      period("from hour 8 to hour 9", rain: "0.5 / 1", snow: "0.5 / 23.5", total: "1 / 24.5"),
    ])
    expect run_command("amounts p --every 3") == failure(2, "the packed file has no hour 6")
  })
}

test "what hour 0 holds counts in the first period of --every" with scenarios {
  hours = [
    hour(0, step: "1", rain: "50", snow: "0", total: "50"),
    hour(3, step: "1", rain: "50", snow: "0", total: "50"),
    hour(6, step: "1", rain: "51", snow: "0", total: "51"),
    hour(12, step: "1", rain: "51", snow: "2", total: "53"),
  ]

  with_packed(bits: 6, hours, () => {
    expect run_command("amounts p --every 6") == listed([
      period("from start to hour 6", rain: "51", snow: "0", total: "51"),
      period("from hour 6 to hour 12", rain: "0", snow: "2", total: "2"),
    ])
  })
}

test "--running gives running totals, with every digit" with scenarios {
  hours = [
    hour(0, step: "0.00000095367431640625", rain: "1 0", snow: "0 0", total: "1 0"),
    hour(
      6,
      step: "0.00048828125",
      rain: "1 2048000000",
      snow: "2048 2048000000",
      total: "2049 4096000000",
    ),
  ]

  with_packed(bits: 32, hours, () => {
    expect run_command("amounts {each("p --running", "--running p")}") == listed([
      period(
        "from start to hour 0",
        rain: "0.00000095367431640625 0",
        snow: "0 0",
        total: "0.00000095367431640625 0",
      ),
      period(
        "from start to hour 6",
        rain: "0.00048828125 1000000",
        snow: "1 1000000",
        total: "1.00048828125 2000000",
      ),
    ])
  })
}

test "a damaged file prints nothing, even if the hours asked for are whole" with scenarios {
  hours = [
    hour(1, step: "0.0625", rain: "10", snow: "7", total: "17"),
    hour(2, step: "0.0625", rain: "20", snow: "7", total: "27"),
    hour(3, step: "0.125", rain: "40", snow: "3", total: "43"),
  ]

  with_tool(() => {
    write_file("p", packed_text(bits: 6, hours))
    write_file("older", packed_text(bits: 6, hours, :older))
    reason = "column 1: the running total of snow decreases"
    expect run_command("amounts p --to 2") == failure(2, "p: line 26: {reason}")
    expect run_command("amounts older --to 2") == failure(2, "older: line 25: {reason}")
  })
}

test "a file that lacks its last newline prints nothing" with scenarios {
  hours = [hour(1, step: "1", rain: "40", snow: "12", total: "52")]
  with_tool(() => {
    write_file("p", packed_text(bits: 6, hours).trim_end())
    write_file("older", packed_text(bits: 6, hours, :older).trim_end())
    reason = "it has no newline, so the file may have been cut short"
    expect run_command("amounts p") == failure(2, "p: line 12: {reason}")
    expect run_command("amounts older") == failure(2, "older: line 11: {reason}")
  })
}

test "a packed file that's cut just after a whole hour doesn't read as less rain" with scenarios {
  with_tool(() => {
    expect run_command("rain snow -b 6 -e 1 -o p").exit_code == 0
    whole = read_file("p") else panic("it was packed")
    cut = whole.cut_text("\nhour 2").0
    write_file("p", cut)
    expect run_command("amounts p --every 24")
      == failure(2, "p: line {cut.lines().size}: the file ends early")
  })
}

test "a file needs just the hours that it says it has, whichever are asked for" with scenarios {
  first = hour(6, step: "0.125", rain: "0 39", snow: "4 0", total: "4 39")
  second = hour(12, step: "0.25", rain: "1 39", snow: "2 3", total: "3 42")
  whole = packed_text(bits: 6, [first, second])
  with_tool(() => {
    write_file("whole", whole)
    write_file("short", packed_text(bits: 6, [first]).replace("hours 1", "hours 2"))
    write_file("long", whole.replace("hours 2", "hours 1"))
    write_file("zero", whole.replace("hours 2", "hours 0"))

    expect run_command("amounts whole --every 24") == listed([
      period("from start to hour 12", rain: "0.25 9.75", snow: "0.5 0.75", total: "0.75 10.5"),
    ])
    for options in ["", "--to 6"] {
      expect run_command("amounts short {options}")
        == failure(2, "short: line 12: the file ends early")
      expect run_command("amounts long {options}")
        == failure(2, "long: line 14: the header says that the file ends after 1 hour")
      expect run_command("amounts zero {options}")
        == failure(2, "zero: line 4: expected `hours` and a whole number above 0")
    }
  })
}

test "amounts refuses bad options, and prints nothing" with scenarios {
  with_tool(() => {
    write_file("p", sample_packed)
    expect run_command("amounts x") == failure(2, "x: no such file or folder")
    expect run_command("amounts -") == failure(2, "PACKED: has to name a file (see --help)")
    for options in ["", "p p", "p --every 0", "p --from -1", "p --to 1.5", "p --from 2", "p -b 3"] {
      expect run_command("amounts {options}") is CommandResult { exit_code: 2, stdout: "", .. }
    }
  })
}

test "amounts that can't be printed exit with 3" with scenarios {
  with_tool(() => {
    write_file("p", sample_packed)
    process = start_command("amounts p")
    process.close_output()
    expect process.wait_for_exit(1m) == 3
  })
}

fn with_inputs_and_packed(scene: fn()) {
  hours = [
    hour(1, step: "0.0625", rain: "0 8", snow: "0 1", total: "0 9"),
    hour(2, step: "0.125", rain: "3 4", snow: "0 8", total: "3 12"),
    hour(3, step: "0.5", rain: "1 6", snow: "0 2", total: "1 8"),
  ]

  with_packed(bits: 4, hours, () => {
    write_file("r", "hour 1\n0.1 0.43\nhour 2\n0.3 0.43\nhour 3\n0.399999 3.2\n")
    write_file("s", "hour 1\n0 0.06\nhour 2\n0 0.9\nhour 3\n0.05 0.9\n")
    scene()
  })
}

test "given the inputs, it prints only the accuracy of the chosen periods" with scenarios {
  with_inputs_and_packed(() => {
    hourly = "rain: worst error 0.270000 mm, wet 4, lost 1\n"
      + "snow: worst error 0.097500 mm, wet 1, lost 0\n"
      + "total: worst error 0.270000 mm, wet 6, lost 1\n"
    expect run_command("amounts p --rain r --snow s") == CommandResult { stdout: hourly }

    running = "rain: worst error 0.270000 mm, wet 3, lost 0\n"
      + "snow: worst error 0.097500 mm, wet 2, lost 0\n"
      + "total: worst error 0.175000 mm, wet 4, lost 0\n"
    expect run_command("amounts --rain r --snow s --from 1 --running p")
      == CommandResult { stdout: running }
  })
}

test "the inputs have to be valid, and have the packed file's hours and shape" with scenarios {
  with_inputs_and_packed(() => {
    write_file("melting", "hour 1\n2 0\nhour 2\n2 0\nhour 3\n1 0\n")
    write_file("later", "hour 1\n0 0\nhour 2\n0 0\nhour 4\n0 0\n")
    write_file("turned", "hour 1\n0\n0\nhour 2\n0\n0\nhour 3\n0\n0\n")
    expect run_command("amounts p --to 1 --rain r --snow melting")
      == failure(2, "melting: line 6: column 1: the running total is less than in hour 2")
    expect run_command("amounts p --to 1 --rain later --snow later")
      == failure(2, "the inputs don't have the packed file's hours")
    expect run_command("amounts p --rain turned --snow turned")
      == failure(2, "the inputs don't have the packed file's rows and columns")
    for option in ["--rain r", "--snow s"] {
      expect run_command("amounts p {option}")
        == failure(2, "--rain and --snow have to be given together (see --help)")
    }
  })
}

test "--places shortens the amounts" with scenarios {
  hours = [
    hour(
      1,
      step: "0.0001220703125",
      rain: "0 6964 9830",
      snow: "3522 0 2458",
      total: "3522 6964 12288",
    ),
    hour(
      2,
      step: "0.000244140625",
      rain: "0 3482 24289",
      snow: "1843 0 1229",
      total: "1843 3482 25518",
    ),
  ]

  with_packed(bits: 16, hours, () => {
    expect run_command("amounts p --places 2") == listed([
      period(
        "from start to hour 1",
        rain: "0 0.85 1.2",
        snow: "0.43 0 0.3",
        total: "0.43 0.85 1.5",
      ),
      period("from hour 1 to hour 2", rain: "0 0 4.73", snow: "0.02 0 0", total: "0.02 0 4.73"),
    ])
  })
}

test "--places takes a half up, and leaves no trailing zeros or bare point" with scenarios {
  hours = [
    hour(
      1,
      step: "0.00390625",
      rain: "32 1 / 2559 0",
      snow: "0 0 / 0 160",
      total: "32 1 / 2559 160",
    ),
  ]

  with_packed(bits: 12, hours, () => {
    expect run_command("amounts p --places 2") == listed([
      period(
        "from start to hour 1",
        rain: "0.13 0 / 10 0",
        snow: "0 0 / 0 0.63",
        total: "0.13 0 / 10 0.63",
      ),
    ])
  })
}

test "--places works with --from and --every" with scenarios {
  hours = [
    hour(3, step: "0.0625", rain: "16 0", snow: "0 32", total: "16 32"),
    hour(6, step: "0.0625", rain: "49 0", snow: "0 47", total: "49 47"),
    hour(9, step: "0.0625", rain: "178 0", snow: "0 79", total: "178 79"),
    hour(12, step: "0.0625", rain: "178 32", snow: "0 79", total: "178 111"),
    hour(15, step: "0.0625", rain: "1619 32", snow: "16 350", total: "1635 382"),
  ]

  with_packed(bits: 12, hours, () => {
    expect run_command("amounts p --from 3 --every 6 --places 0") == listed([
      period("from hour 3 to hour 9", rain: "10 0", snow: "0 3", total: "10 3"),
      period("from hour 9 to hour 15", rain: "90 2", snow: "1 17", total: "91 19"),
    ])
  })
}

test "--places works with --running and --to" with scenarios {
  hours = [
    hour(1, step: "0.00390625", rain: "77", snow: "0", total: "77"),
    hour(2, step: "0.0078125", rain: "141", snow: "64", total: "205"),
    hour(3, step: "0.0078125", rain: "256", snow: "90", total: "346"),
  ]

  with_packed(bits: 12, hours, () => {
    expect run_command("amounts p --running --to 2 --places 1") == listed([
      period("from start to hour 1", rain: "0.3", snow: "0", total: "0.3"),
      period("from start to hour 2", rain: "1.1", snow: "0.5", total: "1.6"),
    ])
  })
}

test "--places 6 prints a trace and a flood" with scenarios {
  hours = [
    hour(0, step: "0.00000095367431640625", rain: "1 0", snow: "0 0", total: "1 0"),
    hour(
      6,
      step: "0.00048828125",
      rain: "2 2048000000",
      snow: "2048 2048000000",
      total: "2050 4096000000",
    ),
  ]

  with_packed(bits: 32, hours, () => {
    expect run_command("amounts p --places 6") == listed([
      period("from start to hour 0", rain: "0.000001 0", snow: "0 0", total: "0.000001 0"),
      period(
        "from hour 0 to hour 6",
        rain: "0.000976 1000000",
        snow: "1 1000000",
        total: "1.000976 2000000",
      ),
    ])
  })
}

test "with --places, the accuracy is that of what would be printed" with scenarios {
  hours = [
    hour(1, step: "0.015625", rain: "13 0", snow: "0 64", total: "13 64"),
    hour(2, step: "0.03125", rain: "10 93", snow: "0 32", total: "10 125"),
  ]

  with_packed(bits: 8, hours, () => {
    write_file("r", "hour 1\n0.2 0\nhour 2\n0.31 2.9\n")
    write_file("s", "hour 1\n0 1.004\nhour 2\n0 1.004\n")
    stdout = "rain: worst error 0.200000 mm, wet 3, lost 2\n"
      + "snow: worst error 0.004000 mm, wet 1, lost 0\n"
      + "total: worst error 0.200000 mm, wet 4, lost 2\n"
    expect run_command("amounts p --places 0 --rain r --snow s") == CommandResult { stdout }
  })
}

test "rounded amounts add up, where rounding each on its own wouldn't" with scenarios {
  // Each hour has 0.125 mm of rain, and as much snow.
  hours = [
    hour(1, step: "0.125", rain: "1", snow: "1", total: "2"),
    hour(2, step: "0.125", rain: "2", snow: "2", total: "4"),
  ]

  with_packed(bits: 4, hours, () => {
    first = period("from start to hour 1", rain: "0.13", snow: "0.13", total: "0.26")
    second = period("from hour 1 to hour 2", rain: "0.12", snow: "0.12", total: "0.24")
    both = period("from start to hour 2", rain: "0.25", snow: "0.25", total: "0.5")
    expect run_command("amounts p --places 2") == listed([first, second])
    expect run_command("amounts --places 2 p --from 1") == listed([second])
    expect run_command("amounts p --places 2 --every 2") == listed([both])
  })
}

test "--places takes only 0 to 6" with scenarios {
  with_tool(() => {
    write_file("p", sample_packed)
    for value in ["7", "-1", "1.5", "2.0", "1e0", "two", "99999999999999999999", ""] {
      refused = run_command("amounts p --places {value}")
      expect refused is CommandResult { exit_code: 2, stdout: "", .. }
      expect refused.stderr.contains("--places")
    }
  })
}
