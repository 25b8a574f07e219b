// Finds each spectator in the finished picture, and checks where they sit and what points at them.
import math { tau }
import ./bowl { Point }
import ./caption
import ./crowd { Row }
import ./figures
import ./helpers { People, plan_for, row, rows_of, sorted_rows }
import ./question { Answer }
import ./ruler { Element, distance, is_at, posts_in, stadium_for, strings_in, strokes }
import ./sections
import ./spectators { Seat }
import ./wave { Wave }

// `shapes` names the parts that the figure is made of, such as "#bench" and "#sits".
data Drawn { title: Text, feet: Point, chest: Point, shapes: List<Text> }

fn figures_in(stadium: [Element]) -> List<Drawn> {
  var drawn = List<Drawn>()
  for at, title in stadium {
    if not title.is_a("title") { continue }
    shapes = ruler.inside(stadium, at - 1).map(part => "{part.get("href")}")
    (feet, chest) = (title.at(0.0, 0.0), title.at(0.0, -38.0))
    drawn.push(Drawn { title: title.words, feet, chest, shapes })
  }

  drawn
}

fn titled(drawn: [Drawn], beginning: Str) -> Drawn {
  found = drawn.filter(figure => figure.title.starts_with(beginning))
  [figure] = found else panic("{found.size} figures have a title that begins with {beginning}")
  figure
}

// Works out how far around the bowl a seat is, from the terrace that runs through it.
fn angle_of(feet: Point, plan: bowl.Plan) -> F64 {
  seat = feet.moved(0.0, -F64(caption.header_room) - 40.0 / F64(plan.tiers))
  var inner = 0.0, outer = 1.0, left = 0.0, front = 0.0
  for _ in 0..30 {
    part = (inner + outer) / 2.0
    ring = bowl.terrace(part)
    left = (bowl.middle - seat.x) / ring.half_width
    front = (seat.y - ring.y) / ring.half_depth
    if left.hypot(front) > 1.0 { inner = part } else { outer = part }
  }

  left.atan2(front).floor_mod(tau)
}

// Two seats that are level can seem this far out of order, once their positions are rounded.
const angle_rounding = 0.001

fn is_around_from(start: wave.Start, angles: [F64]) -> Bool {
  turn = if start is :low { 1.0 } else { -1.0 }
  every at in 1..angles.size { (angles[at] - angles[at - 1]) * turn > -angle_rounding }
}

// Gives people who have the same value different names.
fn named(take rows: List<Row>) -> List<Row> {
  for at, edit each in rows { each.name = "fan {at}" }
  rows
}

table pose(answer: Answer) -> Str {
  :stands  => "#stands"
  :sits    => "#sits"
  :missing => "#coat"
}

fn expect_seated_in_order(rolled: Wave) {
  drawn = figures_in(stadium_for(rolled))
  plan = plan_for(rolled)
  expect drawn.size == rolled.rows.size
  for at, section in rolled.sections {
    var angles: List<F64> = [plan.wedges[at].from]
    for person in rolled.rows[section.from..section.to] {
      figure = titled(drawn, "{person.name}, {person.written}: ")
      angles.push(angle_of(figure.feet, plan))
      expect Answer.all.filter(answer => figure.shapes.has(pose(answer))) == [person.answer]
      expect Seat.all.filter(seat => figure.shapes.has("#{seat}"))
        == [spectators.seat_of(rolled, at)]
    }

    expect is_around_from(rolled.start, angles + [plan.wedges[at].to])
  }
}

// The tag has the name, its string ends on a ring, and the ring is around that person.
fn expect_name_tied_to_its_owner(rolled: Wave) {
  stadium = stadium_for(rolled)
  rings = stadium.filter(each => each.is_a("circle") and each.get("stroke") == "#ffe14d")
  strings = strokes(stadium, "#ffe14d", "5")
  expect rings.size == strings.size and rings.size == if rolled.loneliest is none { 0 } else { 1 }

  person = rolled.rows[rolled.loneliest else return]
  owner = titled(figures_in(stadium), "{person.name}, {person.written}: standing")
  (tag, knot) = (strings[0][0], strings[0][1])
  expect ruler.words_at(stadium, tag.moved(0.0, -15.0)) == [person.name]
  expect ruler.words_at(stadium, tag.moved(0.0, 24.0)) == ["stands loneliest, at {person.written}"]
  expect distance(rings[0].center(), knot).is_near(rings[0].number("r"), 0.25)

  // A figure's scale is rounded to a hundredth, which moves its chest by up to 0.19 more.
  expect distance(rings[0].center(), owner.chest) < 0.35
}

test "the crowd is drawn in order around the bowl, each in their own section" (
  people: People,
  start: wave.Start,
  count: sections.Count,
) {
  expect_seated_in_order(wave.roll(named(sorted_rows(people)), start, count))
}

test "the name is tied to the loneliest, and to nobody else" (
  people: People,
  start: wave.Start,
  count: sections.Count,
) {
  expect_name_tied_to_its_owner(wave.roll(named(sorted_rows(people)), start, count))
}

test "everyone is drawn in their own section on both sides of an added aisle" {
  rolled =
    wave.roll(rows_of(each("YYnYYY" + "n".repeat(94), "Y".repeat(94) + "nnnYnn")), :low, none)
  expect rolled.sections.size == 8
  expect_seated_in_order(rolled)
  expect_name_tied_to_its_owner(rolled)
}

test "a packed stadium is in order, and the name finds its owner" {
  rows = List.filled_by(1000, at => row(u8(at / 4), match at {
    0..=299 | 611 | 800..=999 => :stands
    else => if at % 9 == 0 { :missing } else { :sits }
  }))

  rolled = wave.roll(named(rows), each(wave.Start.all), each(1, 24))
  expect_seated_in_order(rolled)
  expect_name_tied_to_its_owner(rolled)
}

test "groups sit in order, and the name is tied to one person among them" {
  // The loneliest is first in their section, inside it, or last.
  lonely = each(1500, 1733, 1999)
  rows = List.filled_by(3000, at => Row {
    key: u64(at),
    written: "{at}",
    name: "fan {at}",
    answer: if at < 1000 or at == lonely or at >= 2997 { :stands } else { :sits },
  })

  rolled = wave.roll(rows, :low, 6)
  expect rolled.loneliest == lonely
  expect_name_tied_to_its_owner(rolled)

  counts: List<Size> = rolled.sections.map(section => figures.of_section(rolled, section, 5).size)
  plan = bowl.plan(counts, :low)
  drawn = figures_in(stadium_for(rolled)).sorted_by(figure => {
    figure.title.cut(':').0.cut_last(' ').1?.to_int() else panic("a title gives a value")
  })

  expect is_around_from(:low, drawn.map(figure => angle_of(figure.feet, plan)))

  // A full group is as tall as the loneliest, and a group that isn't full is shorter.
  tall = titled(drawn, "fan {lonely},")
  for figure in drawn {
    is_full = figure == tall or figure.title.starts_with("5 rows")
    expect (distance(figure.feet, figure.chest) > distance(tall.feet, tall.chest) - 0.01) == is_full
  }
}

test "each label is tied to the post of the section that it describes" {
  start = each(wave.Start.all)
  stadium = stadium_for(wave.roll(rows_of("YYn???YYYYY?"), start, 4))
  (strings, posts) = (strings_in(stadium), posts_in(stadium))
  var labels = List<(F64, Text)>()
  for string in strings {
    (plaque, knot) = (string[0], string[1])
    post = posts.first_where(each => ruler.passes_through(each, knot)) else panic("it's untied")
    words = ruler.words_at(stadium, plaque.moved(0.0, -15.0))
      + ruler.words_at(stadium, plaque.moved(0.0, 15.0))
    front = post[0].y - F64(caption.header_room) - bowl.rim.y
    labels.push(((bowl.middle - post[0].x).atan2(front).floor_mod(tau), words.join(": ")))
  }

  expect labels.sorted_by(label => label.0).map(label => label.1)
    == ["0 – 2: 2 of 3", "3 – 5: no answers", "6 – 8: 3 of 3", "9 – 11: 2 of 2"]
}
