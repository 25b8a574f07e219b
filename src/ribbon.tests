import ./helpers { plan_for, rows_of }
import ./ruler { Element, words_in }
import ./sections

// Draws the ribbon with nothing else around it.
fn drawn(pattern: Str, count: sections.Count) -> List<Element> {
  rolled = wave.roll(rows_of(pattern), :low, count)
  plan = plan_for(rolled)
  ruler.elements_in(draw(rolled, plan, place(rolled, plan)))
}

test "the flag gives the value at which the wave died" {
  expect words_in(drawn("YYYYYnYnnYYn", 4)) == ["died at", "5"]
}

test "a wave that survives has no flag" { expect words_in(drawn("YYYn", 2)).is_empty() }

test "the ribbon is gray over a section of coats, and has no flag there" {
  elements = drawn(each("??YYYY", "YY??YY", "YYYY??"), 3)
  expect words_in(elements).is_empty() and elements.any(each => each.get("stroke") == "#c9c4cc")
}
