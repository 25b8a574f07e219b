// The beads that give each section's share as a percentage.
import markup
import ./bowl { Area, Point }
import ./clay
import ./gauge
import ./ribbon { thread_color }
import ./wave { Wave }

const white = "#fffdf6"
const tints: List<Text> = ["#ffd95e", "#8fdcff", "#ffb3d1", "#a5e88f", "#cdb8ff", "#ffb680"]

// A bead is this large, and its ends are half circles.
const width = 68.0
const height = 36.0

// `level` is the point on the section's post that's as high as its share. The bead is threaded
// there if there's room, and is otherwise straight to one side of it. If the post alone doesn't
// show whose it is, it has a `tint`, which its section's label has too.
pub data Bead { section: Size, level: Point, center: Point, tint: Text? = none }

// A bead's outline, and a little space around it.
fn room_at(center: Point) -> Area { Area { center, width: width + 16.0, height: height + 6.0 } }

pub fn Bead.room(self) -> Area { room_at(@center) }

// At the sides of the bowl the posts line up, so the top of one can be at the foot of the next. The
// earlier bead then stays on its post, and one of the thread's never lies on the ribbon.
pub fn place(rolled: Wave, plan: bowl.Plan, measurement: ribbon.Layout) -> List<Bead> {
  var beads = List<Bead>()
  for section, wedge in plan.wedges {
    lift = gauge.height(rolled.sections[section].tally) else continue
    level = gauge.above(wedge.angle(0.5), F64(lift))
    beads.push(Bead { section, level, center: level })
  }

  spine = measurement.spine()
  obstacles = measurement.obstacles() + spine
  for at in 0..beads.size {
    bead = beads[at]
    if beads[..at].any(earlier => earlier.room().overlaps(bead.room()))
        or (rolled.is_dead_in(bead.section) and is_on_ribbon(bead, spine)) {
      beads[at].center = free_place_beside(bead, beads, obstacles)
    }
  }

  var tinted = 0
  for edit bead in beads {
    if is_on_its_post_alone(bead, plan) { continue }
    bead.tint = tints[tinted % tints.size]
    tinted += 1
  }

  beads
}

// A bead whose end just touches the ribbon doesn't count.
fn is_on_ribbon(bead: Bead, spine: [Area]) -> Bool {
  middle = Area { center: bead.center, width: height, height }
  spine.any(area => area.overlaps(middle))
}

fn is_on_its_post_alone(bead: Bead, plan: bowl.Plan) -> Bool {
  posts = plan.wedges.map(wedge => {
    (foot, top) = gauge.post(wedge)
    Area { center: foot.toward(top, 0.5), width: 0.0, height: foot.y - top.y }
  })

  bead.center == bead.level and posts.count(post => post.overlaps(bead.room())) == 1
}

// Returns the nearest, and of two, the one toward the pitch.
fn free_place_beside(bead: Bead, beads: [Bead], obstacles: [Area]) -> Point {
  step = if bead.level.x < bowl.middle { 5.0 } else { -5.0 }
  var inward = 0.0
  loop {
    inward += step
    for center in [bead.level.moved(inward, 0.0), bead.level.moved(-inward, 0.0)] {
      room = room_at(center)
      if beads.any(other => other != bead and other.room().overlaps(room)) { continue }
      if not obstacles.any(area => area.overlaps(room)) { return center }
    }
  }
}

pub fn draw(rolled: Wave, beads: [Bead]) -> Html {
  (left, top, radius) = (-width / 2.0, -height / 2.0, height / 2.0)
  var pins = List<Html>(), drawn = List<Html>()
  for bead in beads {
    if bead.center != bead.level { pins.push(pin(bead)) }
    color = bead.tint else white
    drawn.push("""
      <rect x='{left}' y='{top}' width='{width}' height='{height}' rx='{radius}' fill='{color}'
        transform='translate({clay.pair(bead.center)})' stroke='{thread_color}' stroke-width='3'/>
      """)

    percent = gauge.percent(rolled.sections[bead.section].tally)
    drawn.push(clay.lettering(percent, bead.center, 25.0, width - 12.0))
  }

  Html.join(pins + drawn)
}

// Holds a bead that has moved aside to its place on the post.
fn pin(bead: Bead) -> Html {
  (x, y) = (clay.number(bead.level.x), clay.number(bead.level.y))
  """
    {clay.stroke([bead.level, bead.center], clay.ink, 4.0)}
    <circle cx='{x}' cy='{y}' r='8' fill='{bead.tint else white}' stroke='{clay.ink}' stroke-width='3'/>
    """
}
