// Reads each command's options. The comments on PackLine, AmountsCommand and AmountsLine are the
// help. Files come from file_arguments.stet, which says why, and has to list any new option too.
import cli
import ./depths { Places }
import ./file_arguments { AmountsFiles, FileName, Inputs, PackFiles }
import ./periods { HourNumber, Interval, Request }
import ./scales { Bits }

pub data PackOptions { rain: cli.File, snow: cli.File, bits: Bits, max_error: Text, out: cli.File }
pub data AmountsOptions { packed: cli.File, request: Request, places: Places?, inputs: Inputs? }

// These are shared with file_arguments.stet. Each other option is spelled as its field is.
pub const bits_option = "-b --bits N"
pub const max_error_option = "-e --max-error MM"
pub const out_option = "-o --out FILE"
pub const every_option = "--every N"

// Rounds running totals of rain and snow to small integers that never decode to negative rain.
// To read a packed file back, see `rainpack amounts --help`.
data PackLine {
  rain: Text,       // the exact running totals of rain
  snow: Text,       // the exact running totals of snow, as water
  bits: Bits,       // the bits that each integer may take
  max_error: Text,  // how many millimetres a decoded total may be off by
  out: Text,        // where to write the integer grids
}

PackLine is cli.Cli {
  rain as "RAIN"
  snow as "SNOW"
  bits as bits_option
  max_error as max_error_option
  out as out_option
}

type AmountsCommand =
  // Prints what fell between the hours of a packed file, in millimetres.
  | amounts(AmountsLine)

data AmountsLine {
  packed: FileName,     // a file that rainpack wrote
  from: HourNumber?,    // the hour to begin at, instead of the start
  to: HourNumber?,      // the hour to end at, instead of the last
  interval: Interval?,  // end a period each N hours, instead of at each hour of the file
  running: Bool,        // begin every period at --from, which gives running totals
  places: Places?,      // round to N decimal places, so that the amounts still add up
  rain: Text?,          // the rain that was packed: print the amounts' accuracy instead
  snow: Text?,          // the snow that was packed, which goes with --rain
} where (rain is none) == (snow is none), "--rain and --snow have to be given together"

AmountsCommand is cli.Cli

AmountsLine is cli.Cli {
  packed as "PACKED"
  from as "--from H"
  to as "--to H"
  interval as every_option
  places as "--places N"
  rain as "--rain FILE"
  snow as "--snow FILE"
}

// Only the first argument chooses. As a subcommand of cli's, `amounts` would also be taken after an
// option, and `help` would be too, where both are the names of inputs.
pub fn is_amounts() -> Bool { Env.args().first() is some(word) and word == "amounts" }

pub fn read_pack_options() -> PackOptions {
  claim if succeeds {
    last cli.read<file_arguments.AllArguments> returned arguments
      and (result.rain, result.snow) == (arguments.rain_or_command, arguments.snow_or_packed)
      and arguments.out == result.out
  }

  claim if succeeds {
    last cli.parse<PackLine> returned parsed
      and result.bits == parsed.bits
      and result.max_error == parsed.max_error
  }

  line = parse<PackLine>() catch e { fail file_arguments.with_file_advice(e) }
  PackFiles { rain, snow, out } = file_arguments.for_packing()
  PackOptions { rain, snow, bits: line.bits, max_error: line.max_error, out }
}

pub fn read_amounts_options() -> AmountsOptions {
  :amounts(line) = parse<AmountsCommand>()
  AmountsFiles { packed, inputs } = file_arguments.for_amounts()
  request = Request {
    from: line.from,
    to: line.to,
    interval: line.interval,
    is_running: line.running,
  }

  AmountsOptions { packed, request, places: line.places, inputs }
}

fn parse<T: cli.Cli + Owned>() -> T {
  words = Env.args()
  cli.parse<T>("rainpack", words.map(word => word[..]))
}
