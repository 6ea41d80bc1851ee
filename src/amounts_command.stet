// rainpack amounts PACKED [--from H] [--to H] [--every N] [--running] [--places N]
//   [--rain FILE --snow FILE]
import cli
import io
import ./accuracy
import ./command_line { AmountsOptions, read_amounts_options }
import ./failures { Failure, bad_input }
import ./input_files { read_forecast, read_packed }
import ./listing
import ./periods
import ./unpacking

// Returns the exit code.
pub fn run() -> u8 {
  claim never uses files except [files.read]

  options = read_amounts_options() catch e {
    if e.reason is not :help { return cli.report(e) }

    // This command exits with 3 whenever it can't print, so its help goes through `print` too.
    // Packing only promises that for its grids and its report, and leaves its help to cli.
    print(e.help.map(line => "{line}\n").join("")) catch failure { return failure.report() }
    return 0
  }

  list_or_measure(options) catch failure { return failure.report() }
  0
}

fn list_or_measure(options: AmountsOptions) {
  // Nothing is printed until the whole file has been checked, or if anything is refused.
  claim before print(_) { unpacking.read returned _ and periods.choose returned _ }
  claim if fails Failure { cause: :bad_input, .. } { print never called }
  claim never uses Stdout except [print]

  // It lists the periods that were asked for, of the file that it read, to the places asked for.
  claim before listing.write(file, chosen, places, _) {
    unpacking.read returned file
      and periods.choose(file.hour_numbers(), options.request) returned chosen
      and places == options.places
  }

  file = read_packed(options.packed)
  chosen = periods.choose(file.hour_numbers(), options.request) catch e {
    fail bad_input(e.message)
  }

  if options.inputs is some(inputs) {
    forecast = read_forecast(inputs.rain, inputs.snow)
    report = accuracy.report(file, forecast, chosen, options.places) catch e {
      fail bad_input(e.message)
    }

    print(report)
  } else {
    listing.write(file, chosen, options.places, text => print(text))
  }
}

fn print(text: [u8]) {
  io.write_stdout(text) catch e {
    fail Failure { cause: :write_failed, message: "the output couldn't be printed: {e}" }
  }
}
