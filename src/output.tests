import ./depths
import ./helpers { forecast_of }

test "a grid that isn't square keeps its rows, and a total's code can take all 32 bits" {
  forecast = forecast_of("hour 6\n0 1 2\n3 4 2048", "hour 6\n0 0 1\n0 0 2047.999999")
  expect whole_text(forecast, packing.pack(forecast, 32, depths.max_depth)).utf8() == """
    bits 32
    rows 2
    columns 3
    hours 1

    hour 6 step 0.00000095367431640625
    rain
    0 1048576 2097152
    3145728 4194304 2147483648
    snow
    0 0 1048576
    0 0 2147483647
    total
    0 1048576 3145728
    3145728 4194304 4294967295

    """
}
