// Why text that's built a piece at a time reads back.
part of output

proof fn lines_join(text: [u8], more: [u8]) {
  require is_whole_lines(text)
  claim lines_of(text + more) == lines_of(text) + lines_of(more)
}

proof fn one_more_hour(text: [u8], more: [u8], forecast: Forecast, packing: Packing, hour: Int) {
  require is_whole_lines(text) and layout.are_first_hours(lines_of(text), forecast, packing, hour)
  require layout.is_hour(lines_of(more), forecast, packing, hour)
  claim layout.are_first_hours(lines_of(text + more), forecast, packing, hour + 1)

  lines_join(text, more)
}
