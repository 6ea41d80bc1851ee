// Gets the files from a command line that command_line.stet has parsed, by parsing it again.
//
// The limits on access force this. They can only name arguments, as `may edit $--out` does in
// package.stet, if the whole program reads every `cli.File` through one type. But each command
// needs a type of its own for its help and its errors, so those hold text in place of files.
import cli
import ./command_line { bits_option, every_option, max_error_option, out_option }

pub data PackFiles { rain: cli.File, snow: cli.File, out: cli.File }
pub data AmountsFiles { packed: cli.File, inputs: Inputs? }
pub data Inputs { rain: cli.File, snow: cli.File }

// It needs every option of both commands, to tell their values from the operands.
pub data AllArguments {
  rain_or_command: cli.File,  // RAIN, or the word `amounts`
  snow_or_packed: cli.File,   // SNOW, or PACKED
  bits: Text?,
  max_error: Text?,
  out: cli.File?,
  from: Text?,
  to: Text?,
  interval: Text?,
  running: List<Bool>,
  places: Text?,
  rain: cli.File?,
  snow: cli.File?,
}

AllArguments is cli.Cli {
  rain_or_command as "RAIN"
  snow_or_packed as "SNOW"
  bits as bits_option
  max_error as max_error_option
  out as out_option
  interval as every_option
}

// The text for PACKED. A `cli.File` refuses these names too, but the message would say SNOW.
pub type FileName = Text where it != "" and it != "-", "has to name a file"

pub fn for_packing() -> PackFiles {
  arguments = read_all()
  PackFiles {
    rain: arguments.rain_or_command,
    snow: arguments.snow_or_packed,
    out: arguments.out else panic("PackLine requires --out"),
  }
}

pub fn for_amounts() -> AmountsFiles {
  arguments = read_all()
  inputs: Inputs? = if arguments.rain is some(rain) and arguments.snow is some(snow) {
    Inputs { rain, snow }
  } else {
    none
  }

  AmountsFiles { packed: arguments.snow_or_packed, inputs }
}

// For `--out -x`, cli only advises writing ./NAME if it knows that the value is a file.
pub fn with_file_advice(take error: cli.Error) -> cli.Error {
  if error.reason is :value_starts_with_dash {
    _ = cli.read<AllArguments>("rainpack") catch advised { return advised }
  }

  error
}

// Repeated options are refused here, since `cli.parse` can't do that.
fn read_all() -> AllArguments {
  arguments = cli.read<AllArguments>("rainpack", reject_repeats: true)

  // `reject_repeats` lets a flag repeat.
  if arguments.running.size > 1 { fail cli.invalid("rainpack", "--running was given twice") }
  arguments
}
