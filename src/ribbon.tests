import ./beads
import ./helpers { rows_of }
import ./scene
import ./sections

fn drawn(pattern: Str, count: sections.Count) -> Text {
  rolled = wave.roll(rows_of(pattern), :low, count)
  layout = scene.lay_out(rolled, 1)
  beads.draw(rolled, layout.beads).xml() + draw(rolled, layout.plan, layout.measurement).xml()
}

fn lettering(svg: Str) -> List<Text> {
  parts = svg.split_text("</text>").map(part => part)
  parts[..parts.size - 1].map(part => "{part.cut_last('>').1 else panic("a tag opens the text")}")
}

test "the beads give each share, and the flag gives the value" {
  expect lettering(drawn("YYYYYnYnnYYn", 4)) == ["100%", "100%", "25%", "66%", "died at", "5"]
}

test "a wave that survives has no flag" { expect lettering(drawn("YYYn", 2)) == ["100%", "50%"] }

test "a section of coats has no bead, and its ribbon is gray" {
  svg = drawn(each("??YYYY", "YY??YY", "YYYY??"), 3)
  expect lettering(svg) == ["100%", "100%"] and svg.contains("#c9c4cc")
}
