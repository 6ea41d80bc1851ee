import server/scenarios { CommandResult, read_file, run_command, start_command, write_file }
import ./main { failure, sample_packed, with_tool }

test "amounts reads back what was packed" with scenarios {
  with_tool(() => {
    write_file("rain", "hour 1\n0 1.5\nhour 2\n0.25 1.5\nhour 3\n0.25 6\n")
    write_file("snow", "hour 1\n0.5 0\nhour 2\n0.5 0.75\nhour 3\n2 0.75\n")
    expect run_command("rain snow --bits 5 --max-error 0 --out out").exit_code == 0
    stdout = "from start to hour 1\nrain\n0 1.5\nsnow\n0.5 0\ntotal\n0.5 1.5\n\n"
      + "from hour 1 to hour 2\nrain\n0.25 0\nsnow\n0 0.75\ntotal\n0.25 0.75\n\n"
      + "from hour 2 to hour 3\nrain\n0 4.5\nsnow\n1.5 0\ntotal\n1.5 4.5\n"
    expect run_command("amounts out") == CommandResult { stdout }
  })
}

const uneven = "bits 6\nrows 2\ncolumns 1\n"
  + "\nhour 1 step 0.125\nrain\n3\n0\nsnow\n0\n40\ntotal\n3\n40\n"
  + "\nhour 2 step 0.25\nrain\n2\n0\nsnow\n0\n35\ntotal\n2\n35\n"
  + "\nhour 3 step 0.25\nrain\n9\n0\nsnow\n1\n50\ntotal\n10\n50\n"
  + "\nhour 5 step 0.5\nrain\n5\n0\nsnow\n1\n33\ntotal\n6\n33\n"
  + "\nhour 8 step 0.5\nrain\n25\n0\nsnow\n1\n33\ntotal\n26\n33\n"
  + "\nhour 9 step 1\nrain\n13\n1\nsnow\n1\n40\ntotal\n14\n41\n"
  + "\nhour 12 step 1\nrain\n20\n1\nsnow\n2\n50\ntotal\n22\n51\n"

test "--every ends with a shorter period, and refuses a missing hour" with scenarios {
  with_tool(() => {
    write_file("p", uneven)
    stdout = "from hour 2 to hour 5\nrain\n2\n0\nsnow\n0.5\n7.75\ntotal\n2.5\n7.75\n\n"
      + "from hour 5 to hour 8\nrain\n10\n0\nsnow\n0\n0\ntotal\n10\n0\n\n"
      + "from hour 8 to hour 9\nrain\n0.5\n1\nsnow\n0.5\n23.5\ntotal\n1\n24.5\n"
    expect run_command("amounts p --from 2 --to 9 --every 3") == CommandResult { stdout }
    expect run_command("amounts p --every 3") == failure(2, "the packed file has no hour 6")
  })
}

test "--running gives running totals, with every digit" with scenarios {
  with_tool(() => {
    write_file(
      "p",
      "bits 32\nrows 1\ncolumns 2\n"
        + "\nhour 0 step 0.00000095367431640625\nrain\n1 0\nsnow\n0 0\ntotal\n1 0\n"
        + "\nhour 6 step 0.00048828125\n"
        + "rain\n1 2048000000\nsnow\n2048 2048000000\ntotal\n2049 4096000000\n",
    )

    stdout = "from start to hour 0\n"
      + "rain\n0.00000095367431640625 0\nsnow\n0 0\ntotal\n0.00000095367431640625 0\n\n"
      + "from start to hour 6\n"
      + "rain\n0.00048828125 1000000\nsnow\n1 1000000\ntotal\n1.00048828125 2000000\n"
    expect run_command("amounts {each("p --running", "--running p")}") == CommandResult { stdout }
  })
}

test "a damaged file prints nothing, even if the hours asked for are whole" with scenarios {
  with_tool(() => {
    write_file(
      "p",
      "bits 6\nrows 1\ncolumns 1\n"
        + "\nhour 1 step 0.0625\nrain\n10\nsnow\n7\ntotal\n17\n"
        + "\nhour 2 step 0.0625\nrain\n20\nsnow\n7\ntotal\n27\n"
        + "\nhour 3 step 0.125\nrain\n40\nsnow\n3\ntotal\n43\n",
    )

    expect run_command("amounts p --to 2")
      == failure(2, "p: line 25: column 1: the running total of snow decreases")
    write_file("p", "bits 6\nrows 1\ncolumns 1\n\nhour 1 step 1\nrain\n40\nsnow\n12\ntotal\n52")
    expect run_command("amounts p")
      == failure(2, "p: line 11: it has no newline, so the file may have been cut short")
  })
}

test "a packed file that's cut just after a whole hour doesn't read as less rain" with scenarios {
  with_tool(() => {
    expect run_command("rain snow -b 6 -e 1 -o p").exit_code == 0
    whole = read_file("p") else panic("it was packed")
    cut = whole.cut_text("\nhour 2").0
    write_file("p", cut)
    expect run_command("amounts p --every 24")
      == failure(2, "p: line {cut.lines().size}: the file ends early")
  })
}

test "a file needs just the hours that it says it has, whichever are asked for" with scenarios {
  with_tool(() => {
    shape = "bits 6\nrows 1\ncolumns 2\n"
    first = "\nhour 6 step 0.125\nrain\n0 39\nsnow\n4 0\ntotal\n4 39\n"
    second = "\nhour 12 step 0.25\nrain\n1 39\nsnow\n2 3\ntotal\n3 42\n"
    write_file("whole", "{shape}hours 2\n{first}{second}")
    write_file("short", "{shape}hours 2\n{first}")
    write_file("long", "{shape}hours 1\n{first}{second}")
    write_file("zero", "{shape}hours 0\n{first}{second}")

    stdout = "from start to hour 12\nrain\n0.25 9.75\nsnow\n0.5 0.75\ntotal\n0.75 10.5\n"
    expect run_command("amounts whole --every 24") == CommandResult { stdout }
    for options in ["", "--to 6"] {
      expect run_command("amounts short {options}")
        == failure(2, "short: line 12: the file ends early")
      expect run_command("amounts long {options}")
        == failure(2, "long: line 14: the header says that the file ends after 1 hour")
      expect run_command("amounts zero {options}")
        == failure(2, "zero: line 4: expected `hours` and a whole number above 0")
    }
  })
}

test "amounts refuses bad options, and prints nothing" with scenarios {
  with_tool(() => {
    write_file("p", sample_packed)
    expect run_command("amounts x") == failure(2, "x: no such file or folder")
    expect run_command("amounts -") == failure(2, "PACKED: has to name a file (see --help)")
    for options in ["", "p p", "p --every 0", "p --from -1", "p --to 1.5", "p --from 2", "p -b 3"] {
      expect run_command("amounts {options}") is CommandResult { exit_code: 2, stdout: "", .. }
    }
  })
}

test "amounts that can't be printed exit with 3" with scenarios {
  with_tool(() => {
    write_file("p", sample_packed)
    process = start_command("amounts p")
    process.close_output()
    expect process.wait_for_exit(1m) == 3
  })
}

fn with_inputs_and_packed(scene: fn()) {
  with_tool(() => {
    write_file("r", "hour 1\n0.1 0.43\nhour 2\n0.3 0.43\nhour 3\n0.399999 3.2\n")
    write_file("s", "hour 1\n0 0.06\nhour 2\n0 0.9\nhour 3\n0.05 0.9\n")
    write_file(
      "p",
      "bits 4\nrows 1\ncolumns 2\n"
        + "\nhour 1 step 0.0625\nrain\n0 8\nsnow\n0 1\ntotal\n0 9\n"
        + "\nhour 2 step 0.125\nrain\n3 4\nsnow\n0 8\ntotal\n3 12\n"
        + "\nhour 3 step 0.5\nrain\n1 6\nsnow\n0 2\ntotal\n1 8\n",
    )

    scene()
  })
}

test "given the inputs, it prints only the accuracy of the chosen periods" with scenarios {
  with_inputs_and_packed(() => {
    hourly = "rain: worst error 0.270000 mm, wet 4, lost 1\n"
      + "snow: worst error 0.097500 mm, wet 1, lost 0\n"
      + "total: worst error 0.270000 mm, wet 6, lost 1\n"
    expect run_command("amounts p --rain r --snow s") == CommandResult { stdout: hourly }

    running = "rain: worst error 0.270000 mm, wet 3, lost 0\n"
      + "snow: worst error 0.097500 mm, wet 2, lost 0\n"
      + "total: worst error 0.175000 mm, wet 4, lost 0\n"
    expect run_command("amounts --rain r --snow s --from 1 --running p")
      == CommandResult { stdout: running }
  })
}

test "the inputs have to be valid, and have the packed file's hours and shape" with scenarios {
  with_inputs_and_packed(() => {
    write_file("melting", "hour 1\n2 0\nhour 2\n2 0\nhour 3\n1 0\n")
    write_file("later", "hour 1\n0 0\nhour 2\n0 0\nhour 4\n0 0\n")
    write_file("turned", "hour 1\n0\n0\nhour 2\n0\n0\nhour 3\n0\n0\n")
    expect run_command("amounts p --to 1 --rain r --snow melting")
      == failure(2, "melting: line 6: column 1: the running total is less than in hour 2")
    expect run_command("amounts p --to 1 --rain later --snow later")
      == failure(2, "the inputs don't have the packed file's hours")
    expect run_command("amounts p --rain turned --snow turned")
      == failure(2, "the inputs don't have the packed file's rows and columns")
    for option in ["--rain r", "--snow s"] {
      expect run_command("amounts p {option}")
        == failure(2, "--rain and --snow have to be given together (see --help)")
    }
  })
}

test "--places shortens the amounts" with scenarios {
  with_tool(() => {
    write_file(
      "p",
      "bits 16\nrows 1\ncolumns 3\n"
        + "\nhour 1 step 0.0001220703125\nrain\n0 6964 9830\nsnow\n3522 0 2458\ntotal\n3522 6964 12288\n"
        + "\nhour 2 step 0.000244140625\nrain\n0 3482 24289\nsnow\n1843 0 1229\ntotal\n1843 3482 25518\n",
    )

    stdout = "from start to hour 1\nrain\n0 0.85 1.2\nsnow\n0.43 0 0.3\ntotal\n0.43 0.85 1.5\n\n"
      + "from hour 1 to hour 2\nrain\n0 0 4.73\nsnow\n0.02 0 0\ntotal\n0.02 0 4.73\n"
    expect run_command("amounts p --places 2") == CommandResult { stdout }
  })
}

test "--places takes a half up, and leaves no trailing zeros or bare point" with scenarios {
  with_tool(() => {
    write_file(
      "p",
      "bits 12\nrows 2\ncolumns 2\n"
        + "\nhour 1 step 0.00390625\nrain\n32 1\n2559 0\nsnow\n0 0\n0 160\ntotal\n32 1\n2559 160\n",
    )

    stdout = "from start to hour 1\nrain\n0.13 0\n10 0\nsnow\n0 0\n0 0.63\ntotal\n0.13 0\n10 0.63\n"
    expect run_command("amounts p --places 2") == CommandResult { stdout }
  })
}

test "--places works with --from and --every" with scenarios {
  with_tool(() => {
    write_file(
      "p",
      "bits 12\nrows 1\ncolumns 2\n"
        + "\nhour 3 step 0.0625\nrain\n16 0\nsnow\n0 32\ntotal\n16 32\n"
        + "\nhour 6 step 0.0625\nrain\n49 0\nsnow\n0 47\ntotal\n49 47\n"
        + "\nhour 9 step 0.0625\nrain\n178 0\nsnow\n0 79\ntotal\n178 79\n"
        + "\nhour 12 step 0.0625\nrain\n178 32\nsnow\n0 79\ntotal\n178 111\n"
        + "\nhour 15 step 0.0625\nrain\n1619 32\nsnow\n16 350\ntotal\n1635 382\n",
    )

    stdout = "from hour 3 to hour 9\nrain\n10 0\nsnow\n0 3\ntotal\n10 3\n\n"
      + "from hour 9 to hour 15\nrain\n90 2\nsnow\n1 17\ntotal\n91 19\n"
    expect run_command("amounts p --from 3 --every 6 --places 0") == CommandResult { stdout }
  })
}

test "--places works with --running and --to" with scenarios {
  with_tool(() => {
    write_file(
      "p",
      "bits 12\nrows 1\ncolumns 1\n"
        + "\nhour 1 step 0.00390625\nrain\n77\nsnow\n0\ntotal\n77\n"
        + "\nhour 2 step 0.0078125\nrain\n141\nsnow\n64\ntotal\n205\n"
        + "\nhour 3 step 0.0078125\nrain\n256\nsnow\n90\ntotal\n346\n",
    )

    stdout = "from start to hour 1\nrain\n0.3\nsnow\n0\ntotal\n0.3\n\n"
      + "from start to hour 2\nrain\n1.1\nsnow\n0.5\ntotal\n1.6\n"
    expect run_command("amounts p --running --to 2 --places 1") == CommandResult { stdout }
  })
}

test "--places 6 prints a trace and a flood" with scenarios {
  with_tool(() => {
    write_file(
      "p",
      "bits 32\nrows 1\ncolumns 2\n"
        + "\nhour 0 step 0.00000095367431640625\nrain\n1 0\nsnow\n0 0\ntotal\n1 0\n"
        + "\nhour 6 step 0.00048828125\nrain\n2 2048000000\nsnow\n2048 2048000000\ntotal\n2050 4096000000\n",
    )

    stdout = "from start to hour 0\nrain\n0.000001 0\nsnow\n0 0\ntotal\n0.000001 0\n\n"
      + "from hour 0 to hour 6\nrain\n0.000976 1000000\nsnow\n1 1000000\ntotal\n1.000976 2000000\n"
    expect run_command("amounts p --places 6") == CommandResult { stdout }
  })
}

test "with --places, the accuracy is that of what would be printed" with scenarios {
  with_tool(() => {
    write_file(
      "p",
      "bits 8\nrows 1\ncolumns 2\n"
        + "\nhour 1 step 0.015625\nrain\n13 0\nsnow\n0 64\ntotal\n13 64\n"
        + "\nhour 2 step 0.03125\nrain\n10 93\nsnow\n0 32\ntotal\n10 125\n",
    )

    write_file("r", "hour 1\n0.2 0\nhour 2\n0.31 2.9\n")
    write_file("s", "hour 1\n0 1.004\nhour 2\n0 1.004\n")
    stdout = "rain: worst error 0.200000 mm, wet 3, lost 2\n"
      + "snow: worst error 0.004000 mm, wet 1, lost 0\n"
      + "total: worst error 0.200000 mm, wet 4, lost 2\n"
    expect run_command("amounts p --places 0 --rain r --snow s") == CommandResult { stdout }
  })
}

test "rounded amounts add up, where rounding each on its own wouldn't" with scenarios {
  with_tool(() => {
    // Each hour has 0.125 mm of rain, and as much snow.
    write_file(
      "p",
      "bits 4\nrows 1\ncolumns 1\n"
        + "\nhour 1 step 0.125\nrain\n1\nsnow\n1\ntotal\n2\n"
        + "\nhour 2 step 0.125\nrain\n2\nsnow\n2\ntotal\n4\n",
    )

    first = "from start to hour 1\nrain\n0.13\nsnow\n0.13\ntotal\n0.26\n"
    second = "from hour 1 to hour 2\nrain\n0.12\nsnow\n0.12\ntotal\n0.24\n"
    both = "from start to hour 2\nrain\n0.25\nsnow\n0.25\ntotal\n0.5\n"
    expect run_command("amounts p --places 2") == CommandResult { stdout: "{first}\n{second}" }
    expect run_command("amounts --places 2 p --from 1") == CommandResult { stdout: second }
    expect run_command("amounts p --places 2 --every 2") == CommandResult { stdout: both }
  })
}

test "--places takes only 0 to 6" with scenarios {
  with_tool(() => {
    write_file(
      "p",
      "bits 8\nrows 1\ncolumns 2\n"
        + "\nhour 1 step 0.015625\nrain\n13 0\nsnow\n0 64\ntotal\n13 64\n"
        + "\nhour 2 step 0.03125\nrain\n10 93\nsnow\n0 32\ntotal\n10 125\n",
    )

    for value in ["7", "-1", "1.5", "2.0", "1e0", "two", "99999999999999999999", ""] {
      refused = run_command("amounts p --places {value}")
      expect refused is CommandResult { exit_code: 2, stdout: "", .. }
      expect refused.stderr.contains("--places")
    }
  })
}
