// Why text that's built a piece at a time reads back.
part of output

proof fn one_line(line: [u8]) {
  require not line.has('\n')
  claim lines_of(line + "\n") == [line]

  parts_join(line, '\n', [])
}

proof fn lines_join(text: [u8], more: [u8]) {
  require is_whole_lines(text)
  claim lines_of(text + more) == lines_of(text) + lines_of(more)

  if text.size > 0 {
    start = text[..text.size - 1]
    prove text == start + ['\n']
    parts_join(start, '\n', [])
    parts_join(start, '\n', more)
  }
}

proof fn one_more_code(
  text: [u8],
  packing: Packing,
  hour: Int,
  field: Field,
  first: Int,
  count: Int,
) {
  spec word = signed_decimal(layout.code(packing, first + count, hour, field))

  require count == 0 or layout.is_row(text, packing, hour, field, first, count)

  claim not word.has('\n')
  claim layout.is_row(
    if count == 0 { word } else { text + " " + word },
    packing,
    hour,
    field,
    first,
    count + 1,
  )

  int_reads_back(layout.code(packing, first + count, hour, field), 0)
  prove not word.has(' ')
  parts_join(text, ' ', word)
}

proof fn one_more_hour(text: [u8], more: [u8], forecast: Forecast, packing: Packing, hour: Int) {
  require is_whole_lines(text) and layout.are_first_hours(lines_of(text), forecast, packing, hour)
  require layout.is_hour(lines_of(more), forecast, packing, hour)
  claim layout.are_first_hours(lines_of(text + more), forecast, packing, hour + 1)

  lines_join(text, more)
}
