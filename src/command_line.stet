// Reads each command's options.
//
// The limits in package.stet can only name arguments, as `may edit $--out` does, if every file
// comes from one type. That's `Files`. Each command also has a type of its own, with text in place
// of files, which gives its help, its errors and its other values.
import cli
import ./depths { Places }
import ./periods { HourNumber, Interval, Request }
import ./scales { Bits }

pub data PackOptions { rain: cli.File, snow: cli.File, bits: Bits, max_error: Text, out: cli.File }
pub data AmountsOptions { packed: cli.File, request: Request, places: Places?, inputs: Inputs? }
pub data Inputs { rain: cli.File, snow: cli.File }

// Rounds running totals of rain and snow to small integers that never decode to negative rain.
// To read a packed file back, see `rainpack amounts --help`.
data PackLine {
  rain: Text,       // the exact running totals of rain
  snow: Text,       // the exact running totals of snow, as water
  bits: Bits,       // the bits that each integer may take
  max_error: Text,  // how many millimetres a decoded total may be off by
  out: Text,        // where to write the integer grids
}

PackLine is cli.Cli {
  rain as "RAIN"
  snow as "SNOW"
  bits as "-b --bits N"
  max_error as "-e --max-error MM"
  out as "-o --out FILE"
}

type AmountsCommand =
  // Prints what fell between the hours of a packed file, in millimetres.
  | amounts(AmountsLine)

data AmountsLine {
  packed: FileName,     // a file that rainpack wrote
  from: HourNumber?,    // the hour to begin at, instead of the start
  to: HourNumber?,      // the hour to end at, instead of the last
  interval: Interval?,  // end a period each N hours, instead of at each hour of the file
  running: Bool,        // begin every period at --from, which gives running totals
  places: Places?,      // round to N decimal places, so that the amounts still add up
  rain: Text?,          // the rain that was packed: print the amounts' accuracy instead
  snow: Text?,          // the snow that was packed, which goes with --rain
} where (rain is none) == (snow is none), "--rain and --snow have to be given together"

// `Files` would refuse these too, but under packing's name for the operand.
type FileName = Text where it != "" and it != "-", "has to name a file"

AmountsCommand is cli.Cli

AmountsLine is cli.Cli {
  packed as "PACKED"
  from as "--from H"
  to as "--to H"
  interval as "--every N"
  places as "--places N"
  rain as "--rain FILE"
  snow as "--snow FILE"
}

// It needs every option of both commands, to tell their values from the operands. Repeated options
// are refused here too, since `cli.parse` can't do that.
data Files {
  first: cli.File,
  second: cli.File,
  bits: Text?,
  max_error: Text?,
  out: cli.File?,
  from: Text?,
  to: Text?,
  interval: Text?,
  running: List<Bool>,  // `reject_repeats` lets a flag repeat, so its uses are counted
  places: Text?,
  rain: cli.File?,
  snow: cli.File?,
}

Files is cli.Cli {
  first as "RAIN"
  second as "SNOW"
  bits as "-b --bits N"
  max_error as "-e --max-error MM"
  out as "-o --out FILE"
  interval as "--every N"
}

// Only the first argument chooses. As a subcommand of cli's, `amounts` would also be taken after an
// option, and `help` would be too, where both are the names of inputs.
pub fn is_amounts() -> Bool { Env.args().first() is some(word) and word == "amounts" }

pub fn read_pack_options() -> PackOptions {
  claim if succeeds {
    last cli.read<Files> returned files
      and (result.rain, result.snow) == (files.first, files.second)
      and files.out == result.out
  }

  claim if succeeds {
    last cli.parse<PackLine> returned parsed
      and result.bits == parsed.bits
      and result.max_error == parsed.max_error
  }

  line = parse<PackLine>() catch e {
    // If that value is a file's name, `Files` fails too, with better advice.
    if e.reason is :value_starts_with_dash { _ = cli.read<Files>("rainpack") }
    fail e
  }

  files = cli.read<Files>("rainpack", reject_repeats: true)
  out = files.out else panic("PackLine requires --out")
  PackOptions {
    rain: files.first,
    snow: files.second,
    bits: line.bits,
    max_error: line.max_error,
    out,
  }
}

pub fn read_amounts_options() -> AmountsOptions {
  :amounts(line) = parse<AmountsCommand>()
  files = cli.read<Files>("rainpack", reject_repeats: true)
  if files.running.size > 1 { fail cli.invalid("rainpack", "--running was given twice") }

  request = Request {
    from: line.from,
    to: line.to,
    interval: line.interval,
    is_running: line.running,
  }

  inputs: Inputs? = if files.rain is some(rain) and files.snow is some(snow) {
    Inputs { rain, snow }
  } else {
    none
  }

  AmountsOptions { packed: files.second, request, places: line.places, inputs }
}

fn parse<T: cli.Cli + Owned>() -> T {
  words = Env.args()
  cli.parse<T>("rainpack", words.map(word => word[..]))
}
