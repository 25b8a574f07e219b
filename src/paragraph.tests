test "words shrink to fit one line, and then wrap" {
  expect fit("basic", 700.0, 30.0, 50.0) == Paragraph { lines: ["basic"], size: 50.0 }

  shrunk = fit("the north of the old county", 700.0, 30.0, 50.0)
  expect shrunk.lines.size == 1 and 30.0 < shrunk.size < 50.0
  expect fit("the north of\nthe old county", 300.0, 30.0, 50.0)
    == Paragraph { lines: ["the north of the", "old county"], size: 30.0 }
}

test "a long word is cut up, and a very long one is cut short" {
  expect fit("x".repeat(20), 300.0, 30.0, 50.0).lines == ["x".repeat(16), "x".repeat(4)]
  expect fit("W".repeat(10), 300.0, 30.0, 50.0).lines == ["W".repeat(8), "W".repeat(2)]
  expect fit("x".repeat(9999), 300.0, 30.0, 50.0).lines.join("") == "x".repeat(159) + "…"
}

table Piece  | text: Str {
  word       | "plan"
  broad      | "WM"
  long       | "$1,234,567,890.12"
  wide       | "東京"
  space      | " "
  line_break | "\n"
}

type Pieces = List<Piece> where it.size <= 9

test "no letter is lost, no line is too wide, and none is too small" (pieces: Pieces) {
  words = pieces.map(piece => piece.text).join("")
  Paragraph { lines, size } = fit(words, 300.0, 30.0, 50.0)
  expect lines.join("").replace(" ", "") == words.replace(" ", "").replace("\n", "")
  expect 30.0 <= size <= 50.0 and lines.all(line => width(line) * size < 300.001)
}
