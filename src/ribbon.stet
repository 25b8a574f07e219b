// The railing, the ribbon that rolls above it, its flop and flag, and the thread that goes on.
import markup
import math { tau }
import random
import ./bowl { Area, Point, rim }
import ./clay
import ./gauge { Knot, above }
import ./stadium
import ./wave { Wave }

pub const red = "#ee3f2b"
pub const thread_color = "#a3172b"
const thickness = 54.0
pub const railing_color = "#2f9aa3"
const wood = "#e2b877"

// Where the clay lies. The two curves are smooth, and a wave that survives has no `death`.
pub type Layout { ribbon: List<Knot>, thread: List<Knot>, death: Death? }

data Death { fall: Flop, flag: Flag }

// The measurement makes way for nothing, so this is placed first.
pub fn place(rolled: Wave, plan: bowl.Plan) -> Layout {
  course = gauge.course(rolled, plan)
  (ribbon, thread) = (gauge.eased(course.ribbon), gauge.eased(course.thread))
  row = rolled.died_at() else return Layout { ribbon, thread, death: none }
  fall = flop_at(ribbon[ribbon.size - 1].angle, rolled.start)
  Layout { ribbon, thread, death: Death { fall, flag: plant_flag(fall, row.written) } }
}

// Returns a chain of small areas along the middle of the ribbon.
pub fn Layout.spine(self) -> List<Area> {
  points(@ribbon).map(center => Area { center, width: thickness / 2.0, height: thickness / 2.0 })
}

// Returns the areas of the flag and the fallen clay, which labels and moved beads keep out of.
pub fn Layout.obstacles(self) -> List<Area> {
  Death { fall, flag } = @death else return []
  Flag { foot, top, side, width, .. } = flag
  [
    Area { center: top.moved(side * width / 2.0, 44.0), width: width + 16.0, height: 124.0 },
    Area { center: foot.toward(top, 0.5), width: 24.0, height: foot.y - top.y },
    Area { center: fall.puddle, width: 170.0, height: 60.0 },
    Area {
      center: fall.fold.toward(fall.puddle, 0.5).moved(fall.direction.x * 20.0, 0.0),
      width: (fall.puddle.x - fall.fold.x).abs() + 80.0,
      height: fall.puddle.y - fall.fold.y,
    },
  ]
}

pub fn draw(rolled: Wave, plan: bowl.Plan, layout: Layout) -> Html {
  Layout { ribbon, thread, death } = layout
  var rng = random.new(2)
  var sausage: List<Html> = [clay.stroke(points(ribbon), red, thickness), arrows(ribbon, edit rng)]
  var flags = List<Html>()
  if death is some(died) {
    sausage.insert(0, tongue(died.fall, edit rng))
    sausage.push(coil(points(ribbon)[0]))
    flags.push(died.flag.draw())
  }

  Html.join([
    curtain(ribbon, 0.5),
    curtain(thread, 0.35),
    railing(plan),
    if thread.is_empty() { "" } else { clay.stroke(points(thread), thread_color, 5.0) },
    clay.plump(sausage),
    unmeasured(rolled, plan, ribbon + thread),
    Html.join(flags),
  ])
}

fn points(curve: [Knot]) -> List<Point> { curve.map(knot => above(knot.angle, knot.lift)) }

// A tint from the rim up to the measurement shows what its height is measured from. It's in strips
// because it folds over itself at the sides.
fn curtain(curve: [Knot], opacity: F64) -> Html {
  var strips = List<Html>()
  for side in curve.chunks_by(knot => knot.angle.cos() > 0.0) {
    strips.push(
      clay.slab(points(side) + side.reversed().map(knot => rim.at(knot.angle)), "#ffc247")
    )
  }

  "<g opacity='{opacity}'>{strips}</g>"
}

fn railing(plan: bowl.Plan) -> Html {
  half = F64(gauge.railing)
  var bars = List<Html>(), posts = List<Html>()
  for bar in 0..72 {
    angle = (F64(bar) + 0.5) * tau / 72.0
    bars.push(clay.stroke([rim.at(angle), above(angle, half)], railing_color, 5.0))
  }

  bars.push(clay.stroke(clay.arc(rim, 0.0, tau), railing_color, 9.0))
  bars.push(clay.stroke(clay.sweep(0.0, tau).map(angle => above(angle, half)), railing_color, 12.0))
  for wedge in plan.wedges {
    (foot, top) = gauge.post(wedge)
    posts.push(clay.stroke([foot, top], clay.purple, 7.0))
    posts.push(clay.stroke([top.moved(-10.0, 0.0), top.moved(10.0, 0.0)], clay.purple, 6.0))
  }

  Html.join([clay.molded(bars), Html.join(posts)])
}

// Yellow arrowheads are pressed into the ribbon, to show which way it rolls.
fn arrows(curve: [Knot], edit rng: random.Rng) -> Html {
  path = points(curve)
  var marks = List<Html>(), since_last = 0.0
  for at in 1..path.size {
    (right, down) = (path[at].x - path[at - 1].x, path[at].y - path[at - 1].y)
    since_last += right.hypot(down)
    if since_last < 62.0 { continue }
    since_last = 0.0
    pose = "translate({clay.pair(path[at])}) rotate({clay.number(down.atan2(right).to_degrees())})"
    marks.push("<path d='M-9-15L6 0L-9 15L-4 0z' transform='{pose}'/>")
    if rng.chance(0.3) { marks.push(clay.thumbprint(path[at], 0.62, edit rng)) }
  }

  "<g fill='#ffb31a' stroke='#ffb31a' stroke-width='5'>{marks}</g>"
}

// The ribbon unrolls from this.
fn coil(at: Point) -> Html {
  """
    <g transform='translate({clay.pair(at)})'><circle r='44' fill='{red}'/>
    <path d='M0 0a5 5 0 0 1 10 0a11 11 0 0 1-22 0a17 17 0 0 1 34 0a24 24 0 0 1-48 0'
      fill='none' stroke='#ffb31a' stroke-width='5'/></g>
    """
}

// The ribbon folds over the railing at `fold`, heading in `direction`, and lands in a `puddle`.
data Flop { fold: Point, direction: Point, puddle: Point, is_at_back: Bool }

// It always falls toward the viewer: onto the concourse at the back, and elsewhere down the wall.
fn flop_at(angle: F64, start: wave.Start) -> Flop {
  turn = if start is :low { 1.0 } else { -1.0 }
  fold = above(angle, F64(gauge.railing))
  direction = Point { x: -angle.cos() * turn, y: -0.6 * angle.sin() * turn }
  is_at_back = angle.cos() < -0.4
  puddle = if is_at_back {
    rim.at(angle).moved(direction.x * 34.0, 26.0)
  } else {
    rim.grown(84.0).at(angle).moved(direction.x * 30.0, stadium.wall_height + 90.0 * angle.cos())
  }

  Flop { fold, direction, puddle, is_at_back }
}

// The clay goes limp: it sags from the fold, thins, and spreads where it lands.
fn tongue(fall: Flop, edit rng: random.Rng) -> Html {
  Flop { fold, direction, puddle, .. } = fall
  over = Point { x: puddle.x + direction.x * 70.0, y: fold.y + direction.y * 40.0 - 14.0 }
  var lumps = List<Html>()
  for step in 0..=60 {
    part = F64(step) / 60.0
    at = fold.toward(over, part).toward(over.toward(puddle, part), part)
    radius = thickness / 2.0 * (1.0 + 0.16 * (part * 7.0).sin())
    (x, y) = (clay.number(at.x + 7.0 * part * (part * tau * 1.5).sin()), clay.number(at.y))
    lumps.push("<circle cx='{x}' cy='{y}' r='{clay.number(radius)}'/>")
  }

  """
    <g fill='{red}'>{lumps}<g transform='translate({clay.pair(puddle)}) scale(1.15)'>
    <path d='M-30-20q-36 2-34 17q-14 16 16 19q14 14 44 6q30 10 42-4q34-4 22-20q2-16-34-18z'/>
    <ellipse cx='-82' cy='14' rx='11' ry='7'/><ellipse cx='78' cy='16' rx='9' ry='6'/>
    <path d='M-20-12l11 11M-9-12l-11 11M9-12l11 11M20-12l-11 11M-9 12q9-7 18 0'
      fill='none' stroke='#6b1424' stroke-width='4'/>
    </g></g>{clay.thumbprint(fold.toward(over, 0.3), 0.62, edit rng)}
    """
}

// The toothpick runs from `foot` to `top`, and the paper flies to one `side`, which is -1 or 1.
data Flag { foot: Point, top: Point, side: F64, width: F64, value: Text }

// The flag flies away from the stadium, so that it covers no measurement.
fn plant_flag(fall: Flop, value: Str) -> Flag {
  side = if fall.fold.x < bowl.middle { -1.0 } else { 1.0 }
  foot = if fall.is_at_back { fall.fold } else { fall.puddle.moved(side * 40.0, 4.0) }
  top = foot.moved(side * 12.0, if fall.is_at_back { -290.0 } else { -130.0 })
  room = bowl.middle - (top.x - bowl.middle).abs() - 12.0
  width = min(max(clay.text_width(value, 54.0) + 56.0, 190.0), room)
  Flag { foot, top, side, width, value }
}

fn Flag.draw(self) -> Html {
  Flag { foot, top, side, width, value } = self
  (far, center) = (top.moved(side * width, 0.0), top.moved(side * (width / 2.0 - 6.0), 0.0))
  paper = [top, far.moved(0.0, -4.0), far.moved(-side * 20.0, 48.0), far.moved(0.0, 100.0)]
  outline = clay.line(paper + [top.moved(-side * 5.0, 98.0)])
  Html.join([
    "<path d='{outline}Z' fill='#fffdf6' stroke='{clay.ink}' stroke-width='3'/>",
    clay.stroke([foot, top.moved(side, -14.0)], "#8a6232", 10.0),
    clay.stroke([foot, top.moved(side, -14.0)], wood, 6.0),
    clay.lettering("died at", center.moved(0.0, 22.0), 25.0, width - 40.0),
    clay.lettering(value, center.moved(0.0, 65.0), 54.0, width - 40.0, thread_color),
  ])
}

// Over a section where nobody answered, the line only gets from one side to the other.
fn unmeasured(rolled: Wave, plan: bowl.Plan, curve: [Knot]) -> Html {
  var patches = List<Html>()
  for at, wedge in plan.wedges {
    if rolled.sections[at].tally.answered() > 0 { continue }
    (low, high) = (min(wedge.from, wedge.to), max(wedge.from, wedge.to))
    width = if rolled.is_dead_in(at) { 7.0 } else { thickness }

    // A loop that's closed runs on into a second lap.
    for run in curve.chunks_by(knot => low < knot.angle.floor_mod(tau) < high) {
      if not (low < run[0].angle.floor_mod(tau) < high) { continue }
      patches.push(clay.stroke(points(run), "#c9c4cc", width))
    }
  }

  clay.molded(patches)
}
