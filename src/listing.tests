import system { FakeDisk }
import ./helpers { unpacked_of }
import ./texts { Layout, hour, packed_text }

with Fs, Disk, FileInfo, FileControl = FakeDisk.new()

test "each period has a heading and three grids, which keep their rows" {
  hours = [
    hour(6, step: "0.25", rain: "0 1 2 / 3 4 5", snow: "8 0 0 / 0 0 1", total: "8 1 2 / 3 4 6"),
    hour(12, step: "1", rain: "0 1 2 / 1 1 20", snow: "2 0 0 / 10 0 1", total: "2 1 2 / 11 1 21"),
  ]

  file = unpacked_of(packed_text(bits: 5, hours, each(Layout.all)))
  var text = List<u8>()
  write(
    file,
    [Period { from: 0, to: 1 }, Period { from: 1, to: 2 }],
    none,
    piece => text.extend(piece),
  )
  expect text.utf8() == """
    from start to hour 6
    rain
    0 0.25 0.5
    0.75 1 1.25
    snow
    2 0 0
    0 0 0.25
    total
    2 0.25 0.5
    0.75 1 1.5

    from hour 6 to hour 12
    rain
    0 0.75 1.5
    0.25 0 18.75
    snow
    0 0 0
    10 0 0.75
    total
    0 0.75 1.5
    10.25 0 19.5

    """
}
