// The people, their seats and the coats. The shapes that are named here are in art/spectators.svg.
import markup
import random
import ./bowl { Point }
import ./clay
import ./figures { Figure }
import ./question { Answer }
import ./sections { Section }
import ./wave { Wave }

pub type Seat = bench | chair | padded | lounger | armchair

type Shape =
  | footing
  | stands
  | sits
  | coat
  | hands
  | head
  | roaring
  | singing
  | bored
  | glum
  | asleep
  | fringe
  | curls
  | bun
  | bobble
  | cap
  | topper
  | pie
  | popcorn
  | tea

// Those who stand wear warm colors and those who sit wear cool ones, so a share shows from afar.
const warm: List<Text> = ["#f0482c", "#ff7f1f", "#ffb31a", "#f2513f", "#fa6a22"]
const cool: List<Text> = ["#4679b8", "#3f93a8", "#5b8fd0", "#3c6499"]
const skins: List<Text> = ["#ffd9b8", "#f4bd92", "#dc9f6e", "#b97a4e", "#8e5a3a"]
const excited: List<Shape> = [:roaring, :roaring, :singing]
const unmoved: List<Shape> = [:bored, :glum, :asleep]
const hats: List<Shape> = [:fringe, :fringe, :curls, :bun, :bobble, :cap]

// Everyone in a section has the same kind of seat, since equal values shouldn't look different.
pub fn seat_of(rolled: Wave, section: Size) -> Seat {
  last = rolled.sections.size - 1
  if last == 0 { return :padded }
  from_low = if rolled.start is :low { section } else { last - section }
  Seat.all[(from_low * (Seat.all.size - 1) + last / 2) / last]
}

// The lowest values get benches, the highest get armchairs, and no seat is barer than a lower one.
pub proof fn comfort_rises_with_value(rolled: Wave, lower: Size, higher: Size) {
  last = rolled.sections.size - 1
  lowest = if rolled.start is :low { 0 } else { last }

  require lower <= last, higher <= last
  require if rolled.start is :low { lower < higher } else { lower > higher }

  claim Int(seat_of(rolled, lower)) <= Int(seat_of(rolled, higher))
  claim if lower == lowest { seat_of(rolled, lower) is :bench }
  claim if higher == last - lowest { seat_of(rolled, higher) is :armchair }
}

// Draws from the back to the front. `crowd` has each section's figures.
pub fn draw(rolled: Wave, crowd: [List<Figure>], plan: bowl.Plan, group: Size) -> Html {
  var drawn = List<(F64, Html)>()
  for section, wedge in plan.wedges {
    for at, figure in crowd[section] {
      shapes = model(figure.answer, seat_of(rolled, section), figure.first_row)

      // A lone exception stays full size, to be found by its label.
      size = if rolled.loneliest == figure.first_row { 1.0 } else { size_of(figure.count, group) }
      seat = wedge.seats[at]
      drawn.push((seat.y, placed(shapes, seat, plan.scale * size, tooltip(rolled, figure))))
    }
  }

  Html.join(drawn.sorted_by(each => each.0).map(each => each.1))
}

// A group that isn't full is modeled smaller.
pub fn size_of(count: Size, group: Size) -> F64 { bowl.between(0.6, 1.0, F64(count) / F64(group)) }

table verb(answer: Answer) -> Str {
  :stands  => "standing"
  :sits    => "seated"
  :missing => "no answer"
}

fn tooltip(rolled: Wave, figure: Figure) -> Text {
  row = rolled.rows[figure.first_row]
  if figure.count == 1 { return "{row.name}, {row.written}: {verb(figure.answer)}" }
  "{figure.count.with_commas()} rows, from {row.written}: {verb(figure.answer)}"
}

// A coat that's in no section.
pub data Coat { size: F64, title: Text }

pub fn unplaced_coats(unplaced: Size, group: Size) -> List<Coat> {
  figures.of_unplaced(unplaced, group).map(count => Coat {
    size: size_of(count, group),
    title: "{count.with_noun("row", "rows")} with no place",
  })
}

// Returns the coats of a crowd in which nobody answered.
pub fn coats_of(rolled: Wave, group: Size) -> List<Coat> {
  if rolled.rows.is_empty() { return [] }
  everyone = Section { from: 0, to: rolled.rows.size, tally: sections.tally(rolled.rows) }
  figures.of_section(rolled, everyone, group)
    .map(figure => Coat { size: size_of(figure.count, group), title: tooltip(rolled, figure) })
}

pub const coat_room = 52.0

// Centers the coats in lines below `y`, and moves it past them.
pub fn lines_of_coats(coats: [Coat], per_line: Size, scale: F64, edit y: F64) -> Html {
  var drawn = List<Html>()
  for line in coats.chunks(per_line) {
    y += coat_room * scale
    for at, coat in line {
      x = bowl.middle + (F64(at) - F64(line.size - 1) / 2.0) * coat_room * scale
      drawn.push(placed(model(:missing, :chair, at), Point { x, y }, scale * coat.size, coat.title))
    }
  }

  Html.join(drawn)
}

pub fn placed(shapes: Html, at: Point, scale: F64, title: Str) -> Html {
  place = "translate({clay.pair(at)}) scale({scale.round_to(2)})"
  "<g transform='{place}'><title>{title}</title>{shapes}</g>\n"
}

fn shape(name: Shape) -> Html { "<use href='#{name}'/>" }

fn tinted(name: Shape, color: Str) -> Html { "<use href='#{name}' fill='{color}'/>" }

fn pick<T: Copy>(choices: [T], edit rng: random.Rng) -> T { choices[rng.below(choices.size)] }

// The same seed always makes the same face, hat and snack.
pub fn model(answer: Answer, seat: Seat, seed: Int) -> Html {
  var rng = random.stream(7, seed)
  occupant = match answer {
    :stands => stander(seat, edit rng)
    :sits => sitter(seat, edit rng)
    :missing => shape(:coat)
  }

  lean = rng.between(-6, 6)
  "{shape(:footing)}<use href='#{seat}'/><g transform='rotate({lean})'>{occupant}</g>"
}

fn stander(seat: Seat, edit rng: random.Rng) -> Html {
  (shirt, skin) = (pick(warm, edit rng), pick(skins, edit rng))
  face = pick(excited, edit rng)
  top = head(skin, face, tinted(hat(seat, edit rng), shirt), 52)
  Html.join([tinted(:stands, shirt), tinted(:hands, skin), top])
}

fn sitter(seat: Seat, edit rng: random.Rng) -> Html {
  (shirt, skin) = (pick(cool, edit rng), pick(skins, edit rng))
  face = pick(unmoved, edit rng)
  var parts: List<Html> = [tinted(:sits, shirt)]
  parts.push(head(skin, face, tinted(hat(seat, edit rng), shirt), 40))
  if rng.chance(0.35) { parts.push(shape(snack(seat))) }
  Html.join(parts)
}

fn head(skin: Str, face: Shape, headwear: Html, height: Int) -> Html {
  "<g transform='translate(0 {-height})'>{tinted(:head, skin)}{shape(face)}{headwear}</g>"
}

fn hat(seat: Seat, edit rng: random.Rng) -> Shape {
  if seat is :armchair and rng.chance(0.4) { :topper } else { pick(hats, edit rng) }
}

table snack(seat: Seat) -> Shape {
  :bench or :chair      => :pie
  :padded               => :popcorn
  :lounger or :armchair => :tea
}
