// Opens and reads the files that the commands are given.
import cli
import io
import ./failures { bad_input }
import ./forecast { Forecast }
import ./grids
import ./unpacked { Unpacked }
import ./unpacking

pub fn read_forecast(rain_file: cli.File, snow_file: cli.File) -> Forecast {
  claim before Forecast.new(rain, snow) {
    read_series(rain_file) returned rain and read_series(snow_file) returned snow
  }

  claim if succeeds { last Forecast.new returned made and made == result }

  rain = read_series(rain_file)
  snow = read_series(snow_file)
  Forecast(rain, snow) catch e { fail bad_input(e.message) }
}

pub fn read_series(file: cli.File) -> grids.Series {
  claim before io.reader(opened) { opened == file.path() }
  claim never uses files except [io.reader, io.Reader.each_line]

  read_with(file, (take input) => {
    var reader = grids.Reader.new()
    input.each_line(line => reader.add_line(line))
    reader.finish()
  })
}

pub fn read_packed(file: cli.File) -> Unpacked {
  read_with(file, (take input) => unpacking.read(input))
}

// A file that can't be read, or that `parse` refuses, is bad input, and the message names it.
fn read_with<T>(
  file: cli.File,
  parse: fn(take io.Reader) -> T fails grids.Invalid | io.Error,
) -> T {
  parse(io.reader(file.path())) catch e {
    fail match e {
      grids.Invalid(invalid) => bad_input("{file}: {invalid.message}")
      io.Error(error) => bad_input("{error.unquoted()}")
    }
  }
}
