import system { FakeDisk }

with Fs, Disk, FileInfo, FileControl = FakeDisk.new()

table Piece | text: Str {
  word      | "x"
  space     | " "
  lf        | "\n"
  cr        | "\r"
  mark      | "\u{feff}"
}

test "a finished queue has the lines that an io.Reader gives" (pieces: List<Piece>) {
  Fs.files["queue"] = concat(pieces.map(piece => piece.text.bytes))
  var queue = Queue.open("queue"), reader = io.reader("queue"), number = 0
  while reader.read_line() is some(line) {
    number += 1
    expect queue.read_line() == line
    expect queue.line_number == number
  }

  expect queue.read_line() is none
}
