// Finds the beads in the finished picture, and checks that each can be read.
import ./helpers { rows_of }
import ./ribbon
import ./ruler { Element, stadium_for }
import ./wave

fn is_bead(element: Element) -> Bool {
  element.is_a("rect") and element.get("stroke") == ribbon.thread_color
}

fn covers(bead: Element, other: Element) -> Bool {
  outline = bead.number("stroke-width")
  (bead.center().x - other.center().x).abs() < bead.number("width") + outline
    and (bead.center().y - other.center().y).abs() < bead.number("height") + outline
}

test "the bead after the flop doesn't cover the one before it" {
  standing = each(25, 23, 22)
  rows = rows_of("Y".repeat(standing) + "n".repeat(100 - standing))
  beads = stadium_for(wave.roll(rows, :low, 24)).filter(is_bead)
  expect beads.size == 24
  for at, bead in beads { expect not beads[..at].any(earlier => covers(bead, earlier)) }
}
