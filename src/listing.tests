import system { FakeDisk }
import ./helpers { unpacked_of }

with Fs, Disk, FileInfo, FileControl = FakeDisk.new()

test "each period has a heading and three grids, which keep their rows" {
  file = unpacked_of(
    "bits 5\nrows 2\ncolumns 3\n"
      + "hour 6 step 0.25\nrain\n0 1 2\n3 4 5\nsnow\n8 0 0\n0 0 1\ntotal\n8 1 2\n3 4 6\n"
      + "hour 12 step 1\nrain\n0 1 2\n1 1 20\nsnow\n2 0 0\n10 0 1\ntotal\n2 1 2\n11 1 21\n"
  )

  var text = List<u8>()
  write(
    file,
    [Period { from: 0, to: 1 }, Period { from: 1, to: 2 }],
    none,
    piece => text.extend(piece),
  )
  expect text.utf8() == """
    from start to hour 6
    rain
    0 0.25 0.5
    0.75 1 1.25
    snow
    2 0 0
    0 0 0.25
    total
    2 0.25 0.5
    0.75 1 1.5

    from hour 6 to hour 12
    rain
    0 0.75 1.5
    0.25 0 18.75
    snow
    0 0 0
    10 0 0.75
    total
    0 0.75 1.5
    10.25 0 19.5

    """
}
