import system { FakeDisk }

with Fs, Disk, FileInfo, FileControl = FakeDisk.new()

table Piece | text: Str {
  letter    | "a"
  lf        | "\n"
  cr        | "\r"
  mark      | "\u{feff}"
}

test "the bundles hold the lines that each_line reads" (pieces: List<Piece>, size: u8) {
  io.save("input", pieces.map(piece => piece.text).join(""))
  var expected = List<List<u8>>(), found = List<List<u8>>()
  io.reader("input").each_line(line => expected.push(line))

  var bundles = Bundles.new(io.reader("input"), 1 + size % 9)
  while bundles.next() is some(bundle) {
    var unread = bundle[..]
    while not unread.is_empty() {
      (line, rest) = cut_line(unread)
      found.push(line)
      unread = rest
    }
  }

  expect found == expected
}
