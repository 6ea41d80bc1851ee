// rainpack RAIN SNOW --bits N --max-error MM --out FILE
// rainpack amounts PACKED [--from H] [--to H] [--every N] [--running] [--places N]
//   [--rain FILE --snow FILE]
part main_amounts

import cli
import io
import system
import ./accuracy
import ./command_line { AmountsOptions, Options, read_amounts_options, read_options }
import ./comparison
import ./depths
import ./forecast { Forecast }
import ./grids
import ./listing
import ./output
import ./packing { OverLimit, Packing }
import ./periods
import ./promises
import ./unpacking { Unpacked }

table Cause    | exit_code: u8 {
  over_limit   | 1
  bad_input    | 2
  write_failed | 3
}

data Failure { cause: Cause, message: Text }

fn bad_input(take message: Text) -> Failure { Failure { cause: :bad_input, message } }

fn Failure.report(self) -> u8 {
  io.report(@cause.exit_code, "rainpack: {system.unquoted_line(@message)}")
}

fn read_series(path: Path, name: Str) -> grids.Series {
  claim before io.reader(opened) { opened == path }
  claim never uses files except [io.reader, io.Reader.each_line]

  {
    var reader = grids.Reader.new()
    io.reader(path).each_line(line => reader.add_line(line))
    reader.finish()
  } catch e {
    fail match e {
      grids.Invalid(invalid) => bad_input("{name}: {invalid.message}")
      io.Error(error) => bad_input("{error.unquoted()}")
    }
  }
}

fn read_forecast(rain_file: cli.File, snow_file: cli.File) -> Forecast {
  claim before Forecast.new(rain, snow) {
    read_series(rain_file.path(), _) returned rain
      and read_series(snow_file.path(), _) returned snow
  }

  claim if succeeds { last Forecast.new returned made and made == result }

  rain = read_series(rain_file.path(), "{rain_file}")
  snow = read_series(snow_file.path(), "{snow_file}")
  Forecast(rain, snow) catch e { fail bad_input(e.message) }
}

fn refusal(forecast: Forecast, options: Options, over: OverLimit) -> Failure {
  claim result.cause == :over_limit and names_least_error(result.message, forecast, over)

  row = over.location / forecast.columns + 1
  column = over.location % forecast.columns + 1
  message = "{options.bits.with_noun("bit")} can't keep the error within {options.max_error} mm, "
    + "so nothing was written. The least possible is {depths.show(over.least_error)} mm, "
    + "at row {row}, column {column}."
  Failure { cause: :over_limit, message }
}

// The message ends with the least error, and the row and column that have it, counting from 1.
spec fn names_least_error(message: [u8], forecast: Forecast, over: OverLimit) -> Bool {
  opaque
  (row, column) = (over.location / forecast.columns + 1, over.location % forecast.columns + 1)
  message.ends_with("{depths.show(over.least_error)} mm, at row {row}, column {column}.")
}

fn check_out_is_no_input(options: Options) {
  out = options.out.path()
  is_input = (io.is_same_file(out, options.rain.path())
      or io.is_same_file(out, options.snow.path())) catch e {
    fail bad_input("{e.unquoted()}")
  }

  if is_input { fail bad_input("--out is one of the inputs") }
}

// Saving would replace that file, and lose both what it held and the report. A device or a pipe is
// never replaced.
fn is_report_file(out: Path) -> Bool {
  claim never uses files except [io.stat, io.is_same_file]

  (io.stat(out)?.kind == :file and io.is_same_file(out, "/dev/stdout")) catch e {
    fail bad_input("{e.unquoted()}")
  }
}

fn save(out: Path, forecast: Forecast, packing: Packing) {
  claim before io.save_with(path) { path == out }
  claim before output.write(written_forecast, written, _) {
    written_forecast == forecast and written == packing
  }

  claim if succeeds { io.save_with never failed and output.write returned _ }
  claim output.write.calls.size <= 1
  claim never uses files except [io.save_with]

  io.save_with(out, add => output.write(forecast, packing, add)) catch e {
    fail Failure { cause: :write_failed, message: "{e.unquoted()}" }
  }
}

fn run(options: Options) {
  // Nothing is saved unless it keeps every promise, within the budget and the limit that were
  // given.
  claim before save(_, saved_forecast, saved) {
    saved.bits <= options.bits
      and promises.are_finest_nested(saved_forecast, saved.bits, saved.scales)
      and depths.read_limit(options.max_error) is some(max_error)
      and promises.are_kept(saved_forecast, saved, max_error)
  }

  // It packs the forecast that it read, as it was asked to, and saves that where it was asked to.
  claim before packing.pack(forecast, bits, limit) {
    read_forecast(options.rain, options.snow) returned forecast
      and bits == options.bits
      and depths.read_limit(options.max_error) == limit
  }

  claim before save(out, forecast, packed) {
    out == options.out.path() and packing.pack(forecast, _, _) returned packed
  }

  claim before save(out, _, _) {
    io.is_same_file(out, options.rain.path()) returned false
      and io.is_same_file(out, options.snow.path()) returned false
      and is_report_file(out) returned false
  }

  // It doesn't stop partway, unless something fails.
  claim after read_forecast returned _ { packing.pack called }
  claim after packing.pack returned _ { save called }
  claim if succeeds { save returned _ }

  // It refuses a budget just when `pack` does, with the error that `pack` found, and saves nothing.
  claim (fails Failure { cause: :over_limit, .. }) == (packing.pack failed _)
  claim if fails Failure { cause: :over_limit, message } {
    save never called and any packing.pack(forecast, _, _) failed over {
      names_least_error(message, forecast, over)
    }
  }

  claim if fails Failure { cause: :bad_input, .. } { save never called }
  claim never uses files except [read_series, io.is_same_file, is_report_file, save]

  limit = depths.read_limit(options.max_error)
    else fail bad_input("--max-error: expected {depths.expected_limit}")

  check_out_is_no_input(options)
  if is_report_file(options.out.path()) {
    fail bad_input("--out is the file that standard output goes to")
  }

  forecast = read_forecast(options.rain, options.snow)
  packed = packing.pack(forecast, options.bits, limit) catch over {
    fail refusal(forecast, options, over)
  }

  save(options.out.path(), forecast, packed)
  io.write_stdout(comparison.report(forecast, packed)) catch e {
    fail Failure {
      cause: :write_failed,
      message: "the grids were written, but not the report: {e}",
    }
  }
}

fn pack_command() -> u8 {
  claim never uses files except [run]
  claim read_options called
  claim before run(options) { read_options returned options }
  claim after read_options returned _ { run called }

  // Once the options are read, 1 means just that the budget was refused, and 0 that all was saved.
  claim read_options failed _ or (result == 1) == (packing.pack failed _)
  claim read_options failed _ or result != 0 or save returned _

  options = read_options() catch e { return cli.report(e) }
  run(options) catch failure { return failure.report() }
  0
}

fn main() -> u8 {
  // It runs just the command that was asked for, and exits with that one's code.
  claim never uses files except [pack_command, amounts_command]
  claim before pack_command() { command_line.is_amounts returned false }
  claim before amounts_command() { command_line.is_amounts returned true }
  claim pack_command returned result or amounts_command returned result

  if command_line.is_amounts() { amounts_command() } else { pack_command() }
}
