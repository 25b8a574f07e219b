import ./clay
import ./helpers { People, alone, by_spend, row, rows_of, sorted_rows }
import ./question { Answer }
import ./ruler { outline, rows_drawn, svg_for }
import ./sections
import ./wave

test "each row is one figure, in the right pose" (
  people: People,
  start: wave.Start,
  count: sections.Count,
) {
  svg = svg_for(wave.roll(sorted_rows(people), start, count))
  for (answer, shape, words) in [
    (Answer.stands, "stands", "standing"),
    (Answer.sits, "sits", "seated"),
    (Answer.missing, "coat", "no answer"),
  ] {
    drawn = svg.lines().filter(line => line.contains(": {words}</title>"))
    expect drawn.size == people.count(person => person.1 == answer)
    expect drawn.all(line => line.contains("href='#{shape}'"))
  }
}

test "a name can't become markup" {
  var rows: List<crowd.Row> = [row(1, :sits), row(2, :sits), row(3, :stands)]
  rows[2].name = "</text><script>&\u{1}"
  svg = svg_for(wave.roll(rows, :low, 1))
  expect svg.contains("&lt;script&gt;&amp;")
  expect not svg.contains("<script") and not svg.contains("\u{1}")
}

test "each section is labeled with its range and its count" {
  svg = svg_for(wave.roll(rows_of("YYn???nnY"), each(wave.Start.all), 3))
  for label in ["0 – 2", "2 of 3", "3 – 5", "no answers", "6 – 8", "1 of 3"] {
    expect svg.contains(">{label}</text>")
  }
}

test "only someone beyond the flop is labeled by name" {
  expect svg_for(wave.roll(rows_of("YYYnYn"), :low, 2)).contains(">fan 4</text>")
  expect not svg_for(wave.roll(rows_of(each("YYYnnn", "YYYYYn")), :low, 2)).contains("loneliest")
}

test "a large crowd is grouped, says so, and still adds up" {
  rows = List.filled_by(2500, at => row(u8(at / 10), match at % 7 {
    0 => :missing
    1..=2 => :stands
    else => :sits
  }))

  svg = svg_for(wave.roll(rows, :low, 12), 13)
  expect svg.contains(">Each figure is up to 5 rows")
  elements = ruler.elements_of(svg)
  expect rows_drawn(elements, ": standing") == 714
  expect rows_drawn(elements, ": seated") == 1428
  expect rows_drawn(elements, ": no answer") == 358
  expect rows_drawn(elements, " with no place") == 13
}

test "the caption says what was asked, and accounts for every row" {
  svg = svg_for(wave.roll(rows_of("YYn?"), :low, 2), 2)
  expect svg.contains(">The wave dies at 2</text>")
  expect svg.contains("Seated by “spend”") and svg.contains("Standing if “back”")
  expect svg.contains(">6 rows: 2 standing, 1 seated, 1 with no answer, 2 with no value")
  expect svg.count(" with no place</title>") == 2
  expect not svg.contains("Each figure is up to")
}

test "the lines for those at home have room of their own in the caption, however long the test" {
  (typed, unplaced) = (each("paid", "note != " + "very long ".repeat(30) + "end"), each(0, 2))
  home = Home { test: typed, failing: 1240, unanswered: 2 }
  page =
    ruler.elements_of(draw(alone(wave.roll(rows_of("YYn?"), :low, 2), unplaced), by_spend, home))
  first = page.find_where(each => each.words.starts_with("{4 + unplaced} rows: "))
  lines = page[(first else panic("it has a count"))..].filter(each => each.is_a("text"))
  expect lines[1..4].map(line => line.words) == [
    "1,240 rows stayed home, failing \"{typed}\".",
    "2 rows stayed home, with no answer to \"{typed}\".",
    "Each figure is one row.",
  ]

  slab = page.last_where(each => each.is_a("rect")) else panic("the caption has a slab")
  for at, line in lines {
    expect at == 0 or line.center().y - lines[at - 1].center().y > 40.0
    expect line.center().y + 20.0 < slab.center().y + slab.number("height") / 2.0
    expect clay.text_width(line.words, line.number("font-size")) < slab.number("width")
  }
}

test "grouping is stated as soon as it begins, counting the coats outside" {
  (seated, unplaced, group) =
    each((1000, 0, 1), (1001, 0, 2), (990, 10, 1), (990, 11, 2), (3, 2000, 5))
  rolled = wave.roll(List.filled_by(seated, at => row(u8(at / 4), :stands)), :low, 12)
  svg = svg_for(rolled, unplaced)
  elements = ruler.elements_of(svg)
  expect rows_drawn(elements, ": standing") == seated
    and rows_drawn(elements, " with no place") == unplaced

  note = if group == 1 { "Each figure is one row." } else { "Each figure is up to {group} rows" }
  expect svg.contains(">{note}")
  summary = story.summary(alone(rolled, unplaced), by_spend, none, Home {})
  expect summary.any(line => line.starts_with(note)) == (group > 1)
  expect ([2, 5, 10].last_where(size => svg.contains("<title>{size} rows")) else 1) == group
}

test "nothing in the file changes the shape of the markup" (extra: Text) {
  text = each("</svg>", "<!--", "]]>", "'/><g a='", "\"", "&lt;", "\u{0}\u{1b}\u{ffff}") + extra
  svg = drawn_with(text)
  expect svg.chars.all(c => c is '\t' | '\n' | '\r' | ' '..='\u{fffd}' or c > '\u{ffff}')
  expect outline(svg) == outline(drawn_with("plain"))
}

// Puts the text in each place that the file or the command line can reach.
fn drawn_with(text: Str) -> Text {
  rows = rows_of("YYYnYn").map(each => crowd.Row { ..each, written: text, name: text })
  home = Home { test: text, failing: 1, unanswered: 1 }
  draw(alone(wave.roll(rows, :low, 2), 1), crowd.Request { by: text, stand: text }, home)
}
