// These tests run the real main on a simulated machine.
import server/scenarios {
  CommandResult, check_all_or_nothing, check_concurrent, read_file, run_command, start_command,
  write_file,
}

const rain = "hour 1\n0 3\n1.2 0\nhour 2\n0 13\n1.2 0\n"
const snow = "hour 1\n0.5 0\n0 0\nhour 2\n0.6 0.8\n0 0\n"

const packed = """
  bits 3
  rows 2
  columns 2
  hours 2

  hour 1 step 0.5
  rain
  0 6
  4 0
  snow
  0 0
  0 0
  total
  0 6
  4 0

  hour 2 step 2
  rain
  0 7
  1 0
  snow
  0 0
  0 0
  total
  0 7
  1 0

  """

const report = """
  Packed 2 grids of 2 x 2 in 3 bits. Errors are in mm.

  field  rounding     worst error  mean error  negative hours  dry hours changed
  rain   together        1.000000    0.325000               0                  0
  rain   independent     1.000000    0.250000               0                  1
  snow   together        0.800000    0.237500               0                  0
  snow   independent     0.050000    0.009375               0                  0
  total  together        0.800000    0.362500               0                  0
  total  independent     0.800000    0.225000               1                  1

  Cells where rain + snow isn't the total: 0 together, 2 independent.

  """

fn with_tool(scene: fn()) {
  scenarios.run(main, autostart: false, files: [("rain", rain), ("snow", snow)], scene)
}

fn failure(exit_code: u8, message: Str) -> CommandResult {
  CommandResult { exit_code, stderr: "rainpack: {message}\n" }
}

test "it writes the integer grids, and compares their errors" with scenarios {
  with_tool(() => {
    expect run_command("rain snow --bits 3 --max-error 1 --out out")
      == CommandResult { stdout: report }
    expect read_file("out") == packed
  })
}

test "a budget that can't meet the limit writes nothing" with scenarios {
  with_tool(() => {
    refused = failure(
      1,
      "3 bits can't keep the error within 0.999999 mm, so nothing was written. "
        + "The least possible is 1.000000 mm, at row 1, column 2.",
    )

    expect run_command("rain snow -b 3 -e 0.999999 -o out") == refused
    expect read_file("out") is none
    write_file("out", "yesterday's")
    expect run_command("rain snow -b 3 -e 0.999999 -o out") == refused
    expect read_file("out") == "yesterday's"
  })
}

test "the least error works as a limit, even if it's more than any input" with scenarios {
  with_tool(() => {
    write_file("flood", "hour 1\n1e6\n")
    expect run_command("flood flood -b 1 -e 1e6 -o out").stderr.contains(" 1097152.000000 mm")
    expect run_command("flood flood -b 1 -e 1097152.000000 -o out").exit_code == 0
  })
}

test "a limit that 2 bits meet isn't refused with 3" with scenarios {
  with_tool(() => {
    // With 3 bits the first hour's largest code is 7 mm, so its rain can't be rounded up to 8.
    write_file("rain", "hour 1\n7 0\nhour 2\n7 24\n")
    write_file("snow", "hour 1\n0 0\nhour 2\n0 0\n")
    expect run_command("rain snow -b 2 -e 1 -o two").exit_code == 0
    expect run_command("rain snow -b 3 -e 1 -o three").exit_code == 0
    expect read_file("three") == read_file("two")
    expect run_command("rain snow -b 3 -e 0.5 -o three").stderr.contains("possible is 1.000000 mm")
  })
}

test "bad options and input write nothing" with scenarios {
  with_tool(() => {
    write_file("melting", "hour 1\n2\nhour 2\n1\n")
    write_file("short", "hour 1\n0 0\n0 0\n")
    expect run_command("rain melting -b 3 -e 1 -o out")
      == failure(2, "melting: line 4: column 1: the running total is less than in hour 1")
    expect run_command("rain short -b 3 -e 1 -o out")
      == failure(2, "the rain and the snow aren't for the same hours")
    expect run_command("x snow -b 3 -e 1 -o out") == failure(2, "x: no such file or folder")
    expect run_command("rain snow -b 3 -e -1 -o out")
      == failure(2, "--max-error: expected {amounts.expected_limit}")
    expect run_command("rain snow -b 3 -e 1 -o -x").stderr.contains("write ./NAME")
    for options in ["-b 0 -e 1", "-b 33 -e 1", "-b 3", "-e 1"] {
      expect run_command("rain snow {options} -o out").exit_code == 2
    }

    expect read_file("out") is none
  })
}

test "an input is never overwritten" with scenarios {
  with_tool(() => {
    expect run_command("rain snow -b 3 -e 1 -o {each("rain", "./snow")}")
      == failure(2, "--out is one of the inputs")
    expect read_file("rain") == rain and read_file("snow") == snow
  })
}

test "output that can't be saved is reported" with scenarios {
  with_tool(() => {
    expect run_command("rain snow -b 3 -e 1 -o nowhere/out")
      == failure(3, "nowhere/out: no such file or folder")
  })
}

test "a report that's lost doesn't lose the grids" with scenarios {
  with_tool(() => {
    process = start_command("rain snow -b 3 -e 1 -o out")
    process.close_output()
    expect process.wait_for_exit(1m) == 3
    expect read_file("out") == packed
  })
}

test "whatever fails, the output is whole or absent" with scenarios {
  with_tool(() => check_all_or_nothing("rain snow -b 3 -e 1 -o out"))
}

test "two runs at once act as if one ran after the other" with scenarios {
  with_tool(() => check_concurrent("rain snow -b 3 -e 1 -o out", "rain snow -b 8 -e 1 -o out"))
}

test "amounts reads back what was packed" with scenarios {
  with_tool(() => {
    write_file("rain", "hour 1\n0 1.5\nhour 2\n0.25 1.5\nhour 3\n0.25 6\n")
    write_file("snow", "hour 1\n0.5 0\nhour 2\n0.5 0.75\nhour 3\n2 0.75\n")
    expect run_command("rain snow --bits 5 --max-error 0 --out out").exit_code == 0
    stdout = "from start to hour 1\nrain\n0 1.5\nsnow\n0.5 0\ntotal\n0.5 1.5\n\n"
      + "from hour 1 to hour 2\nrain\n0.25 0\nsnow\n0 0.75\ntotal\n0.25 0.75\n\n"
      + "from hour 2 to hour 3\nrain\n0 4.5\nsnow\n1.5 0\ntotal\n1.5 4.5\n"
    expect run_command("amounts out") == CommandResult { stdout }
  })
}

const uneven = "bits 6\nrows 2\ncolumns 1\n"
  + "\nhour 1 step 0.125\nrain\n3\n0\nsnow\n0\n40\ntotal\n3\n40\n"
  + "\nhour 2 step 0.25\nrain\n2\n0\nsnow\n0\n35\ntotal\n2\n35\n"
  + "\nhour 3 step 0.25\nrain\n9\n0\nsnow\n1\n50\ntotal\n10\n50\n"
  + "\nhour 5 step 0.5\nrain\n5\n0\nsnow\n1\n33\ntotal\n6\n33\n"
  + "\nhour 8 step 0.5\nrain\n25\n0\nsnow\n1\n33\ntotal\n26\n33\n"
  + "\nhour 9 step 1\nrain\n13\n1\nsnow\n1\n40\ntotal\n14\n41\n"
  + "\nhour 12 step 1\nrain\n20\n1\nsnow\n2\n50\ntotal\n22\n51\n"

test "--every ends with a shorter period, and refuses a missing hour" with scenarios {
  with_tool(() => {
    write_file("p", uneven)
    stdout = "from hour 2 to hour 5\nrain\n2\n0\nsnow\n0.5\n7.75\ntotal\n2.5\n7.75\n\n"
      + "from hour 5 to hour 8\nrain\n10\n0\nsnow\n0\n0\ntotal\n10\n0\n\n"
      + "from hour 8 to hour 9\nrain\n0.5\n1\nsnow\n0.5\n23.5\ntotal\n1\n24.5\n"
    expect run_command("amounts p --from 2 --to 9 --every 3") == CommandResult { stdout }
    expect run_command("amounts p --every 3") == failure(2, "the packed file has no hour 6")
  })
}

test "--running gives running totals, with every digit" with scenarios {
  with_tool(() => {
    write_file(
      "p",
      "bits 32\nrows 1\ncolumns 2\n"
        + "\nhour 0 step 0.00000095367431640625\nrain\n1 0\nsnow\n0 0\ntotal\n1 0\n"
        + "\nhour 6 step 0.00048828125\n"
        + "rain\n1 2048000000\nsnow\n2048 2048000000\ntotal\n2049 4096000000\n",
    )

    stdout = "from start to hour 0\n"
      + "rain\n0.00000095367431640625 0\nsnow\n0 0\ntotal\n0.00000095367431640625 0\n\n"
      + "from start to hour 6\n"
      + "rain\n0.00048828125 1000000\nsnow\n1 1000000\ntotal\n1.00048828125 2000000\n"
    expect run_command("amounts {each("p --running", "--running p")}") == CommandResult { stdout }
  })
}

test "a damaged file prints nothing, even if the hours asked for are whole" with scenarios {
  with_tool(() => {
    write_file(
      "p",
      "bits 6\nrows 1\ncolumns 1\n"
        + "\nhour 1 step 0.0625\nrain\n10\nsnow\n7\ntotal\n17\n"
        + "\nhour 2 step 0.0625\nrain\n20\nsnow\n7\ntotal\n27\n"
        + "\nhour 3 step 0.125\nrain\n40\nsnow\n3\ntotal\n43\n",
    )

    expect run_command("amounts p --to 2")
      == failure(2, "p: line 25: column 1: the running total of snow decreases")
    write_file("p", "bits 6\nrows 1\ncolumns 1\n\nhour 1 step 1\nrain\n40\nsnow\n12\ntotal\n52")
    expect run_command("amounts p")
      == failure(2, "p: line 11: it has no newline, so the file may have been cut short")
  })
}

test "a packed file that's cut just after a whole hour doesn't read as less rain" with scenarios {
  with_tool(() => {
    expect run_command("rain snow -b 6 -e 1 -o p").exit_code == 0
    whole = read_file("p") else panic("it was packed")
    cut = whole.cut_text("\nhour 2").0
    write_file("p", cut)
    expect run_command("amounts p --every 24")
      == failure(2, "p: line {cut.lines().size}: the file ends early")
  })
}

test "a file needs just the hours that it says it has, whichever are asked for" with scenarios {
  with_tool(() => {
    shape = "bits 6\nrows 1\ncolumns 2\n"
    first = "\nhour 6 step 0.125\nrain\n0 39\nsnow\n4 0\ntotal\n4 39\n"
    second = "\nhour 12 step 0.25\nrain\n1 39\nsnow\n2 3\ntotal\n3 42\n"
    write_file("whole", "{shape}hours 2\n{first}{second}")
    write_file("short", "{shape}hours 2\n{first}")
    write_file("long", "{shape}hours 1\n{first}{second}")
    write_file("zero", "{shape}hours 0\n{first}{second}")

    stdout = "from start to hour 12\nrain\n0.25 9.75\nsnow\n0.5 0.75\ntotal\n0.75 10.5\n"
    expect run_command("amounts whole --every 24") == CommandResult { stdout }
    for options in ["", "--to 6"] {
      expect run_command("amounts short {options}")
        == failure(2, "short: line 12: the file ends early")
      expect run_command("amounts long {options}")
        == failure(2, "long: line 14: the header says that the file ends after 1 hour")
      expect run_command("amounts zero {options}")
        == failure(2, "zero: line 4: expected `hours` and a whole number above 0")
    }
  })
}

test "amounts refuses bad options, and prints nothing" with scenarios {
  with_tool(() => {
    write_file("p", packed)
    expect run_command("amounts x") == failure(2, "x: no such file or folder")
    expect run_command("amounts -") == failure(2, "PACKED: has to name a file (see --help)")
    for options in ["", "p p", "p --every 0", "p --from -1", "p --to 1.5", "p --from 2", "p -b 3"] {
      expect run_command("amounts {options}") is CommandResult { exit_code: 2, stdout: "", .. }
    }
  })
}

test "a repeated option isn't silently dropped" with scenarios {
  with_tool(() => {
    write_file("r", "hour 1\n0.3 3\n")
    write_file("s", "hour 1\n0.5 0\n")
    write_file("packed", packed)
    expect run_command("r s --bits 4 --max-error 1 --out a --out b")
      == failure(2, "--out was given twice (see --help)")
    expect run_command("r s --bits 4 -e 0 --max-error 1 --out p")
      == failure(2, "--max-error was given twice (see --help)")
    expect run_command("amounts packed --places 9 --places 2")
      == failure(2, "--places was given twice (see --help)")
    expect ["a", "b", "p"].all(name => read_file(name) is none)
  })
}

// `forms` has each way to give the option, with a value that suits any that takes one.
data ListedOption { name: Text, forms: List<Text> }

// Reads a line of help, such as `  -b, --bits N  the bits that each integer may take`.
fn listed_option(line: Str) -> ListedOption? {
  if not line.starts_with("  -") { return none }
  words = line.trim().cut_text("  ").0.words().list()
  name = try words.first_where(word => word.starts_with("--") and word != "--help")
  if words.last() == name { return ListedOption { name, forms: [name] } }

  var forms: List<Text> = ["{name} 1", "{name}=1", "{name} 2"]
  if words[0].strip_suffix(",") is some(letter) { forms.append(["{letter} 1", "{letter}1"]) }
  ListedOption { name, forms }
}

test "each option that the help lists is refused if it's given twice, in any form" with scenarios {
  with_tool(() => {
    write_file("p", packed)
    command = each("rain snow", "amounts p")
    help = run_command("{command} --help")
    options = help.stdout.lines().filter_map(line => listed_option(line))
    expect options.size >= 3
    for option in options {
      others = options.filter(other => other != option).map(other => other.forms[0]).join(" ")
      for first in option.forms {
        for second in option.forms {
          expect run_command("{command} {first} {others} {second}")
            == failure(2, "{option.name} was given twice (see --help)")
        }

        expect run_command("{command} {first} {first} --help -h") == help
      }
    }

    expect read_file("1") is none and read_file("2") is none
  })
}

test "the help says what each option takes" with scenarios {
  with_tool(() => {
    help = run_command("--help").stdout + run_command("amounts --help").stdout
    for option in ["--out", "--rain", "--snow"] { expect help.contains("{option} FILE") }

    // That's what cli shows for a value that has no name, and no option takes just any text.
    expect not help.contains("TEXT")
  })
}

test "only a first argument of `amounts` means that command" with scenarios {
  with_tool(() => {
    for name in ["amounts", "help"] { write_file(name, rain) }
    expect run_command("amounts snow -b 3 -e 1 -o out").exit_code == 2
    expect read_file("out") is none
    for start in ["./amounts snow -b 3", "-b 3 amounts snow", "help snow -b 3"] {
      expect run_command("{start} -e 1 -o out") == CommandResult { stdout: report }
    }

    expect run_command("--help").stdout.contains("rainpack amounts")
    expect run_command("amounts --help").stdout.contains("--every N")
  })
}

test "amounts that can't be printed exit with 3" with scenarios {
  with_tool(() => {
    write_file("p", packed)
    process = start_command("amounts p")
    process.close_output()
    expect process.wait_for_exit(1m) == 3
  })
}

fn with_inputs_and_packed(scene: fn()) {
  with_tool(() => {
    write_file("r", "hour 1\n0.1 0.43\nhour 2\n0.3 0.43\nhour 3\n0.399999 3.2\n")
    write_file("s", "hour 1\n0 0.06\nhour 2\n0 0.9\nhour 3\n0.05 0.9\n")
    write_file(
      "p",
      "bits 4\nrows 1\ncolumns 2\n"
        + "\nhour 1 step 0.0625\nrain\n0 8\nsnow\n0 1\ntotal\n0 9\n"
        + "\nhour 2 step 0.125\nrain\n3 4\nsnow\n0 8\ntotal\n3 12\n"
        + "\nhour 3 step 0.5\nrain\n1 6\nsnow\n0 2\ntotal\n1 8\n",
    )

    scene()
  })
}

test "given the inputs, it prints only the accuracy of the chosen periods" with scenarios {
  with_inputs_and_packed(() => {
    hourly = "rain: worst error 0.270000 mm, wet 4, lost 1\n"
      + "snow: worst error 0.097500 mm, wet 1, lost 0\n"
      + "total: worst error 0.270000 mm, wet 6, lost 1\n"
    expect run_command("amounts p --rain r --snow s") == CommandResult { stdout: hourly }

    running = "rain: worst error 0.270000 mm, wet 3, lost 0\n"
      + "snow: worst error 0.097500 mm, wet 2, lost 0\n"
      + "total: worst error 0.175000 mm, wet 4, lost 0\n"
    expect run_command("amounts --rain r --snow s --from 1 --running p")
      == CommandResult { stdout: running }
  })
}

test "the inputs have to be valid, and have the packed file's hours and shape" with scenarios {
  with_inputs_and_packed(() => {
    write_file("melting", "hour 1\n2 0\nhour 2\n2 0\nhour 3\n1 0\n")
    write_file("later", "hour 1\n0 0\nhour 2\n0 0\nhour 4\n0 0\n")
    write_file("turned", "hour 1\n0\n0\nhour 2\n0\n0\nhour 3\n0\n0\n")
    expect run_command("amounts p --to 1 --rain r --snow melting")
      == failure(2, "melting: line 6: column 1: the running total is less than in hour 2")
    expect run_command("amounts p --to 1 --rain later --snow later")
      == failure(2, "the inputs don't have the packed file's hours")
    expect run_command("amounts p --rain turned --snow turned")
      == failure(2, "the inputs don't have the packed file's rows and columns")
    for option in ["--rain r", "--snow s"] {
      expect run_command("amounts p {option}")
        == failure(2, "--rain and --snow have to be given together (see --help)")
    }
  })
}

test "--places shortens the amounts" with scenarios {
  with_tool(() => {
    write_file(
      "p",
      "bits 16\nrows 1\ncolumns 3\n"
        + "\nhour 1 step 0.0001220703125\nrain\n0 6964 9830\nsnow\n3522 0 2458\ntotal\n3522 6964 12288\n"
        + "\nhour 2 step 0.000244140625\nrain\n0 3482 24289\nsnow\n1843 0 1229\ntotal\n1843 3482 25518\n",
    )

    stdout = "from start to hour 1\nrain\n0 0.85 1.2\nsnow\n0.43 0 0.3\ntotal\n0.43 0.85 1.5\n\n"
      + "from hour 1 to hour 2\nrain\n0 0 4.73\nsnow\n0.02 0 0\ntotal\n0.02 0 4.73\n"
    expect run_command("amounts p --places 2") == CommandResult { stdout }
  })
}

test "--places takes a half up, and leaves no trailing zeros or bare point" with scenarios {
  with_tool(() => {
    write_file(
      "p",
      "bits 12\nrows 2\ncolumns 2\n"
        + "\nhour 1 step 0.00390625\nrain\n32 1\n2559 0\nsnow\n0 0\n0 160\ntotal\n32 1\n2559 160\n",
    )

    stdout = "from start to hour 1\nrain\n0.13 0\n10 0\nsnow\n0 0\n0 0.63\ntotal\n0.13 0\n10 0.63\n"
    expect run_command("amounts p --places 2") == CommandResult { stdout }
  })
}

test "--places works with --from and --every" with scenarios {
  with_tool(() => {
    write_file(
      "p",
      "bits 12\nrows 1\ncolumns 2\n"
        + "\nhour 3 step 0.0625\nrain\n16 0\nsnow\n0 32\ntotal\n16 32\n"
        + "\nhour 6 step 0.0625\nrain\n49 0\nsnow\n0 47\ntotal\n49 47\n"
        + "\nhour 9 step 0.0625\nrain\n178 0\nsnow\n0 79\ntotal\n178 79\n"
        + "\nhour 12 step 0.0625\nrain\n178 32\nsnow\n0 79\ntotal\n178 111\n"
        + "\nhour 15 step 0.0625\nrain\n1619 32\nsnow\n16 350\ntotal\n1635 382\n",
    )

    stdout = "from hour 3 to hour 9\nrain\n10 0\nsnow\n0 3\ntotal\n10 3\n\n"
      + "from hour 9 to hour 15\nrain\n90 2\nsnow\n1 17\ntotal\n91 19\n"
    expect run_command("amounts p --from 3 --every 6 --places 0") == CommandResult { stdout }
  })
}

test "--places works with --running and --to" with scenarios {
  with_tool(() => {
    write_file(
      "p",
      "bits 12\nrows 1\ncolumns 1\n"
        + "\nhour 1 step 0.00390625\nrain\n77\nsnow\n0\ntotal\n77\n"
        + "\nhour 2 step 0.0078125\nrain\n141\nsnow\n64\ntotal\n205\n"
        + "\nhour 3 step 0.0078125\nrain\n256\nsnow\n90\ntotal\n346\n",
    )

    stdout = "from start to hour 1\nrain\n0.3\nsnow\n0\ntotal\n0.3\n\n"
      + "from start to hour 2\nrain\n1.1\nsnow\n0.5\ntotal\n1.6\n"
    expect run_command("amounts p --running --to 2 --places 1") == CommandResult { stdout }
  })
}

test "--places 6 prints a trace and a flood" with scenarios {
  with_tool(() => {
    write_file(
      "p",
      "bits 32\nrows 1\ncolumns 2\n"
        + "\nhour 0 step 0.00000095367431640625\nrain\n1 0\nsnow\n0 0\ntotal\n1 0\n"
        + "\nhour 6 step 0.00048828125\nrain\n2 2048000000\nsnow\n2048 2048000000\ntotal\n2050 4096000000\n",
    )

    stdout = "from start to hour 0\nrain\n0.000001 0\nsnow\n0 0\ntotal\n0.000001 0\n\n"
      + "from hour 0 to hour 6\nrain\n0.000976 1000000\nsnow\n1 1000000\ntotal\n1.000976 2000000\n"
    expect run_command("amounts p --places 6") == CommandResult { stdout }
  })
}

test "with --places, the accuracy is that of what would be printed" with scenarios {
  with_tool(() => {
    write_file(
      "p",
      "bits 8\nrows 1\ncolumns 2\n"
        + "\nhour 1 step 0.015625\nrain\n13 0\nsnow\n0 64\ntotal\n13 64\n"
        + "\nhour 2 step 0.03125\nrain\n10 93\nsnow\n0 32\ntotal\n10 125\n",
    )

    write_file("r", "hour 1\n0.2 0\nhour 2\n0.31 2.9\n")
    write_file("s", "hour 1\n0 1.004\nhour 2\n0 1.004\n")
    stdout = "rain: worst error 0.200000 mm, wet 3, lost 2\n"
      + "snow: worst error 0.004000 mm, wet 1, lost 0\n"
      + "total: worst error 0.200000 mm, wet 4, lost 2\n"
    expect run_command("amounts p --places 0 --rain r --snow s") == CommandResult { stdout }
  })
}

test "rounded amounts add up, where rounding each on its own wouldn't" with scenarios {
  with_tool(() => {
    // Each hour has 0.125 mm of rain, and as much snow.
    write_file(
      "p",
      "bits 4\nrows 1\ncolumns 1\n"
        + "\nhour 1 step 0.125\nrain\n1\nsnow\n1\ntotal\n2\n"
        + "\nhour 2 step 0.125\nrain\n2\nsnow\n2\ntotal\n4\n",
    )

    first = "from start to hour 1\nrain\n0.13\nsnow\n0.13\ntotal\n0.26\n"
    second = "from hour 1 to hour 2\nrain\n0.12\nsnow\n0.12\ntotal\n0.24\n"
    both = "from start to hour 2\nrain\n0.25\nsnow\n0.25\ntotal\n0.5\n"
    expect run_command("amounts p --places 2") == CommandResult { stdout: "{first}\n{second}" }
    expect run_command("amounts --places 2 p --from 1") == CommandResult { stdout: second }
    expect run_command("amounts p --places 2 --every 2") == CommandResult { stdout: both }
  })
}

test "--places takes only 0 to 6, and only for amounts" with scenarios {
  with_tool(() => {
    write_file(
      "p",
      "bits 8\nrows 1\ncolumns 2\n"
        + "\nhour 1 step 0.015625\nrain\n13 0\nsnow\n0 64\ntotal\n13 64\n"
        + "\nhour 2 step 0.03125\nrain\n10 93\nsnow\n0 32\ntotal\n10 125\n",
    )

    for value in ["7", "-1", "1.5", "2.0", "1e0", "two", "99999999999999999999", ""] {
      refused = run_command("amounts p --places {value}")
      expect refused is CommandResult { exit_code: 2, stdout: "", .. }
      expect refused.stderr.contains("--places")
    }

    expect run_command("rain snow -b 3 -e 1 -o out --places 2")
      is CommandResult { exit_code: 2, stdout: "", .. }
    expect read_file("out") is none
    expect run_command("amounts --help").stdout.contains("--places N")
    expect not run_command("--help").stdout.contains("--places")
  })
}
