import ./beads
import ./helpers { rows_of }
import ./sections

fn drawn(pattern: Str, count: sections.Count) -> Text {
  rolled = wave.roll(rows_of(pattern), :low, count)
  plan = bowl.plan(rolled.sections.map(section => section.to - section.from), :low)
  beads.draw(rolled, plan).xml() + draw(rolled, plan).xml()
}

fn lettering(svg: Str) -> List<Text> {
  parts = svg.split_text("</text>").map(part => part)
  parts[..parts.size - 1].map(part => "{part.cut_last('>').1 else panic("a tag opens the text")}")
}

test "the beads give each share, and the flag gives the value" {
  expect lettering(drawn("YYYYYnYnnYYn", 4)) == ["100%", "100%", "25%", "66%", "died at", "5"]
}

test "a wave that survives has no flag" { expect lettering(drawn("YYYn", 2)) == ["100%", "50%"] }

test "a section of coats has no bead, and its ribbon is gray" {
  svg = drawn(each("??YYYY", "YY??YY", "YYYY??"), 3)
  expect lettering(svg) == ["100%", "100%"] and svg.contains("#c9c4cc")
}
