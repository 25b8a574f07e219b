// Finds the beads in the finished picture, and checks that each can be read.
import ./helpers { random_wave, rows_of }
import ./ruler { Element, beads_in, distance, is_at, posts_in, stadium_for, strings_in, strokes }
import ./scene
import ./sections

// Returns each section's label, which is where its string begins.
fn labels_in(stadium: [Element]) -> List<Element> {
  plaques = stadium.filter(each => each.is_a("rect"))
  strings_in(stadium).map(string => {
    copy (plaques.first_where(each => is_at(each.center(), string[0])) else panic("it's untied"))
  })
}

fn covers(bead: Element, other: Element) -> Bool {
  outlines = 2.0 * bead.number("stroke-width")
  (across, down) = (bead.center().x - other.center().x, bead.center().y - other.center().y)
  2.0 * across.abs() < bead.number("width") + other.number("width") + outlines
    and 2.0 * down.abs() < bead.number("height") + other.number("height") + outlines
}

fn shares_on_beads(pattern: Str, count: sections.Count) -> List<Text> {
  rolled = wave.roll(rows_of(pattern), :low, count)
  ruler.words_in(ruler.elements_in(draw(rolled, scene.lay_out(rolled, 1).beads)))
}

test "the beads give each share, whether the wave dies or survives" {
  expect shares_on_beads("YYYYYnYnnYYn", 4) == ["100%", "100%", "25%", "66%"]
  expect shares_on_beads("YYYn", 2) == ["100%", "50%"]
}

test "a section of coats has no bead" {
  expect shares_on_beads(each("??YYYY", "YY??YY", "YYYY??"), 3) == ["100%", "100%"]
}

test "the bead after the flop doesn't cover the one before it" {
  standing = each(25, 23, 22)
  rows = rows_of("Y".repeat(standing) + "n".repeat(100 - standing))
  beads = beads_in(stadium_for(wave.roll(rows, :low, 24)))
  expect beads.size == 24
  for at, bead in beads { expect not beads[..at].any(earlier => covers(bead, earlier)) }
}

fn expect_readable_beads(rolled: Wave) {
  stadium = stadium_for(rolled)
  (beads, posts) = (beads_in(stadium), posts_in(stadium))
  living = strokes(stadium, ribbon.red, "54")[0]
  expect beads.size == rolled.sections.size
  for at, bead in beads {
    expect not beads[..at].any(earlier => covers(bead, earlier))

    tally = rolled.sections[at].tally
    expect ruler.words_at(stadium, bead.center()) == ["{100 * tally.standing / tally.answered()}%"]
    level = posts[at][0].toward(posts[at][1], F64(tally.standing) / F64(tally.answered()))
    expect is_at(bead.center(), level.moved(bead.center().x - level.x, 0.0))
    expect 36.0 < bead.center().x < F64(bowl.width) - 36.0

    // It only leaves its post to make way, and never gives the living ribbon a dead share.
    is_dead = rolled.flop is some(flop) and at >= flop
    expect not (is_dead and living.any(point => distance(point, bead.center()) < 27.0))
    expect is_at(bead.center(), level)
      or beads[..at].any(earlier => distance(earlier.center(), level) < 95.0)
      or (is_dead and living.any(point => distance(point, level) < 70.0))
  }

  // No bead covers a label, and nothing is drawn after the beads and their words.
  expect labels_in(stadium).all(label => not beads.any(bead => covers(bead, label)))
  expect stadium.find_where(ruler.is_bead) == stadium.size - 2 * beads.size
}

test "with any sections, every bead can be read, and is level with its share" (seed: u64) {
  expect_readable_beads(random_wave(seed))
}

test "a bead is on its own post alone, or has a color that only its label has nearby" (seed: u64) {
  stadium = stadium_for(random_wave(seed))
  (labels, posts) = (labels_in(stadium), posts_in(stadium))
  for at, bead in beads_in(stadium) {
    Point { x, y } = bead.center()
    touched =
      posts.filter(post => (post[0].x - x).abs() < 39.0 and post[1].y - 20.0 < y < post[0].y + 20.0)
    if touched == [posts[at]] { continue }
    nearby = labels[max(at - 5, 0)..min(at + 6, labels.size)]
    expect labels[at].get("fill") == bead.get("fill")
    expect nearby.count(label => label.get("fill") == bead.get("fill")) == 1
  }
}
