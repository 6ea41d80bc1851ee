// The help and repeated options, for both commands. Each command's own tests try its values.
import server/scenarios { read_file, run_command, write_file }
import ./main { failure, sample_packed, with_tool }

test "the help says what each option takes" with scenarios {
  with_tool(() => {
    help = run_command("--help").stdout + run_command("amounts --help").stdout
    for option in ["--out", "--rain", "--snow"] { expect help.contains("{option} FILE") }

    // That's what cli shows for a value that has no name, and no option takes just any text.
    expect not help.contains("TEXT")
  })
}

test "packing's help points to amounts, whose options are in its own help" with scenarios {
  with_tool(() => {
    pack_help = run_command("--help").stdout
    amounts_help = run_command("amounts --help").stdout
    expect pack_help.contains("rainpack amounts") and not pack_help.contains("--places")
    expect amounts_help.contains("--every N") and amounts_help.contains("--places N")
  })
}

test "a repeated option isn't silently dropped" with scenarios {
  with_tool(() => {
    write_file("r", "hour 1\n0.3 3\n")
    write_file("s", "hour 1\n0.5 0\n")
    write_file("packed", sample_packed)
    expect run_command("r s --bits 4 --max-error 1 --out a --out b")
      == failure(2, "--out was given twice (see --help)")
    expect run_command("r s --bits 4 -e 0 --max-error 1 --out p")
      == failure(2, "--max-error was given twice (see --help)")
    expect run_command("amounts packed --places 9 --places 2")
      == failure(2, "--places was given twice (see --help)")
    expect ["a", "b", "p"].all(name => read_file(name) is none)
  })
}

// `forms` has each way to give the option, with a value that suits any that takes one.
data ListedOption { name: Text, forms: List<Text> }

// Reads a line of help, such as `  -b, --bits N  the bits that each integer may take`.
fn listed_option(line: Str) -> ListedOption? {
  if not line.starts_with("  -") { return none }
  words = line.trim().cut_text("  ").0.words().list()
  name = try words.first_where(word => word.starts_with("--") and word != "--help")
  if words.last() == name { return ListedOption { name, forms: [name] } }

  var forms: List<Text> = ["{name} 1", "{name}=1", "{name} 2"]
  if words[0].strip_suffix(",") is some(letter) { forms.append(["{letter} 1", "{letter}1"]) }
  ListedOption { name, forms }
}

test "each option that the help lists is refused if it's given twice, in any form" with scenarios {
  with_tool(() => {
    write_file("p", sample_packed)
    command = each("rain snow", "amounts p")
    help = run_command("{command} --help")
    options = help.stdout.lines().filter_map(line => listed_option(line))
    expect options.size >= 3
    for option in options {
      others = options.filter(other => other != option).map(other => other.forms[0]).join(" ")
      for first in option.forms {
        for second in option.forms {
          expect run_command("{command} {first} {others} {second}")
            == failure(2, "{option.name} was given twice (see --help)")
        }

        expect run_command("{command} {first} {first} --help -h") == help
      }
    }

    expect read_file("1") is none and read_file("2") is none
  })
}
