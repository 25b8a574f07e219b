import ./crowd
import ./helpers { Small, row, rows_of, sorted_rows }
import ./question { Answer }
import ./sections

type People = List<(Small, Answer)> where it.size > 0

test "each row is one figure, in the right pose" (
  people: People,
  start: wave.Start,
  count: sections.Count,
) {
  svg = draw(wave.roll(sorted_rows(people), start, count), 0)
  for (answer, shape, words) in [
    (Answer.stands, "stands", "standing"),
    (Answer.sits, "sits", "seated"),
    (Answer.missing, "coat", "no answer"),
  ] {
    drawn = svg.lines().filter(line => line.contains(": {words}</title>"))
    expect drawn.size == people.count(person => person.1 == answer)
    expect drawn.all(line => line.contains("href='#{shape}'"))
  }
}

test "a name can't become markup" {
  var rows: List<crowd.Row> = [row(1, :sits), row(2, :sits), row(3, :stands)]
  rows[2].name = "</text><script>&\u{1}"
  svg = draw(wave.roll(rows, :low, 1), 0)
  expect svg.contains("&lt;script&gt;&amp;")
  expect not svg.contains("<script") and not svg.contains("\u{1}")
}

test "each section is labeled with its range and its count" {
  svg = draw(wave.roll(rows_of("YYn???nnY"), each(wave.Start.all), 3), 0)
  for label in ["0 – 2", "2 of 3", "3 – 5", "no answers", "6 – 8", "1 of 3"] {
    expect svg.contains(">{label}</text>")
  }
}

test "only someone beyond the flop is labeled by name" {
  expect draw(wave.roll(rows_of("YYYnYn"), :low, 2), 0).contains(">fan 4</text>")
  expect not draw(wave.roll(rows_of(each("YYYnnn", "YYYYYn")), :low, 2), 0).contains("loneliest")
}
