// rainpack RAIN SNOW --bits N --max-error MM --out FILE
import cli
import io
import ./command_line { PackOptions, read_pack_options }
import ./comparison
import ./depths
import ./failures { Failure, bad_input }
import ./forecast { Forecast }
import ./input_files { read_forecast, read_series }
import ./output
import ./packing { OverLimit, Packing }
import ./promises

// Returns the exit code.
pub fn run() -> u8 {
  claim never uses files except [pack_files]
  claim read_pack_options called
  claim before pack_files(options) { read_pack_options returned options }
  claim after read_pack_options returned _ { pack_files called }

  // Once the options are read, 1 means just that the budget was refused, and 0 that all was saved.
  claim read_pack_options failed _ or (result == 1) == (packing.pack failed _)
  claim read_pack_options failed _ or result != 0 or save returned _

  options = read_pack_options() catch e { return cli.report(e) }
  pack_files(options) catch failure { return failure.report() }
  0
}

fn pack_files(options: PackOptions) {
  // Nothing is saved unless it keeps every promise, within the budget and the limit that were
  // given.
  claim before save(_, saved_forecast, saved) {
    saved.bits <= options.bits
      and promises.are_finest_nested(saved_forecast, saved.bits, saved.scales)
      and depths.read_limit(options.max_error) is some(max_error)
      and promises.are_kept(saved_forecast, saved, max_error)
  }

  // It packs the forecast that it read, as it was asked to, and saves that where it was asked to.
  claim before packing.pack(forecast, bits, limit) {
    read_forecast(options.rain, options.snow) returned forecast
      and bits == options.bits
      and depths.read_limit(options.max_error) == limit
  }

  claim before save(out, forecast, packed) {
    out == options.out.path() and packing.pack(forecast, _, _) returned packed
  }

  claim before save(out, _, _) {
    io.is_same_file(out, options.rain.path()) returned false
      and io.is_same_file(out, options.snow.path()) returned false
      and is_report_file(out) returned false
  }

  // It doesn't stop partway, unless something fails.
  claim after read_forecast returned _ { packing.pack called }
  claim after packing.pack returned _ { save called }
  claim if succeeds { save returned _ }

  // It refuses a budget just when `pack` does, with the error that `pack` found, and saves nothing.
  claim (fails Failure { cause: :over_limit, .. }) == (packing.pack failed _)
  claim if fails Failure { cause: :over_limit, message } {
    save never called and any packing.pack(forecast, _, _) failed over {
      names_least_error(message, forecast, over)
    }
  }

  claim if fails Failure { cause: :bad_input, .. } { save never called }
  claim never uses files except [read_series, io.is_same_file, is_report_file, save]

  limit = depths.read_limit(options.max_error)
    else fail bad_input("--max-error: expected {depths.expected_limit}")

  check_out(options)
  forecast = read_forecast(options.rain, options.snow)
  packed = packing.pack(forecast, options.bits, limit) catch over {
    fail refusal(forecast, options, over)
  }

  save(options.out.path(), forecast, packed)
  io.write_stdout(comparison.report(forecast, packed)) catch e {
    fail Failure {
      cause: :write_failed,
      message: "the grids were written, but not the report: {e}",
    }
  }
}

fn refusal(forecast: Forecast, options: PackOptions, over: OverLimit) -> Failure {
  claim result.cause == :over_limit and names_least_error(result.message, forecast, over)

  row = over.location / forecast.columns + 1
  column = over.location % forecast.columns + 1
  message = "{options.bits.with_noun("bit")} can't keep the error within {options.max_error} mm, "
    + "so nothing was written. The least possible is {depths.show(over.least_error)} mm, "
    + "at row {row}, column {column}."
  Failure { cause: :over_limit, message }
}

// The message ends with the least error, and the row and column that have it, counting from 1.
spec fn names_least_error(message: [u8], forecast: Forecast, over: OverLimit) -> Bool {
  opaque
  (row, column) = (over.location / forecast.columns + 1, over.location % forecast.columns + 1)
  message.ends_with("{depths.show(over.least_error)} mm, at row {row}, column {column}.")
}

// Fails if saving at --out would replace a file that this run uses for something else.
fn check_out(options: PackOptions) {
  out = options.out.path()
  {
    if is_input(out, options) { fail bad_input("--out is one of the inputs") }
    if is_report_file(out) {
      fail bad_input("--out is the file that standard output goes to")
    }
  } catch io.Error(error) {
    fail bad_input("{error.unquoted()}")
  }
}

fn is_input(out: Path, options: PackOptions) -> Bool {
  io.is_same_file(out, options.rain.path()) or io.is_same_file(out, options.snow.path())
}

// Saving would replace that file, and lose both what it held and the report. A device or a pipe is
// never replaced.
fn is_report_file(out: Path) -> Bool {
  claim never uses files except [io.stat, io.is_same_file]

  io.stat(out)?.kind == :file and io.is_same_file(out, "/dev/stdout")
}

fn save(out: Path, forecast: Forecast, packing: Packing) {
  claim before io.save_with(path) { path == out }
  claim before output.write(written_forecast, written, _) {
    written_forecast == forecast and written == packing
  }

  claim if succeeds { io.save_with never failed and output.write returned _ }
  claim output.write.calls.size <= 1
  claim never uses files except [io.save_with]

  io.save_with(out, add => output.write(forecast, packing, add)) catch e {
    fail Failure { cause: :write_failed, message: "{e.unquoted()}" }
  }
}
