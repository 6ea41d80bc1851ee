// Opens and reads the files that the commands are given.
import cli
import io
import ./failures { bad_input }
import ./forecast { Forecast }
import ./grids
import ./unpacking { Unpacked }

pub fn read_series(path: Path, name: Str) -> grids.Series {
  claim before io.reader(opened) { opened == path }
  claim never uses files except [io.reader, io.Reader.each_line]

  {
    var reader = grids.Reader.new()
    io.reader(path).each_line(line => reader.add_line(line))
    reader.finish()
  } catch e {
    fail match e {
      grids.Invalid(invalid) => bad_input("{name}: {invalid.message}")
      io.Error(error) => bad_input("{error.unquoted()}")
    }
  }
}

pub fn read_forecast(rain_file: cli.File, snow_file: cli.File) -> Forecast {
  claim before Forecast.new(rain, snow) {
    read_series(rain_file.path(), _) returned rain
      and read_series(snow_file.path(), _) returned snow
  }

  claim if succeeds { last Forecast.new returned made and made == result }

  rain = read_series(rain_file.path(), "{rain_file}")
  snow = read_series(snow_file.path(), "{snow_file}")
  Forecast(rain, snow) catch e { fail bad_input(e.message) }
}

pub fn read_packed(path: Path, name: Str) -> Unpacked {
  unpacking.read(io.reader(path)) catch e {
    fail match e {
      grids.Invalid(invalid) => bad_input("{name}: {invalid.message}")
      io.Error(error) => bad_input("{error.unquoted()}")
    }
  }
}
