// Turns shares into heights. A post is 100% tall, and the railing is halfway up it.
import math { tau }
import ./bowl { Point }
import ./sections { Tally }
import ./wave { Wave }

// Heights are in tenths of the picture's unit.
pub const full = 1700
pub const railing = 850

// Returns none if nobody answered.
pub fn height(tally: Tally) -> Int? {
  claim (result is none) == (tally.standing + tally.sitting == 0)
  claim if result is some(lift) {
    lift * (tally.standing + tally.sitting) <= full * tally.standing
      and full * tally.standing < (lift + 1) * (tally.standing + tally.sitting)
  }

  // Rounding never puts a living wave under the railing, or a dead one on it.
  claim if result is some(lift) { (lift < railing) == (tally.standing < tally.sitting) }

  if tally.answered() == 0 { return none }
  full * tally.standing / tally.answered()
}

// Rounds down, so that 50% is never a dead wave and 100% is always everyone.
pub fn percent(tally: Tally) -> Text {
  require tally.answered() > 0

  whole = 100 * tally.standing / tally.answered()
  if whole == 0 and tally.standing > 0 { "<1%" } else { "{whole}%" }
}

// Every height in the picture goes through here: straight up from the rim, at one scale.
pub fn above(angle: F64, lift: F64) -> Point { bowl.rim.at(angle).moved(0.0, -lift / 10.0) }

// Returns the foot and the top of the post in the middle of a section.
pub fn post(wedge: bowl.Wedge) -> (Point, Point) {
  (bowl.rim.at(wedge.angle(0.5)), above(wedge.angle(0.5), F64(full)))
}

// A point that the measurement passes through.
pub data Knot { angle: F64, lift: F64 }

// The measurement is a ribbon while the wave lives, and a thread after that. If the wave dies, the
// ribbon ends and the thread begins at one knot on the railing. If it doesn't, the ribbon is a
// loop.
pub data Course { ribbon: List<Knot>, thread: List<Knot> }

pub fn course(rolled: Wave, plan: bowl.Plan) -> Course {
  flop = rolled.flop else {
    knots = levels(rolled, plan, 0, rolled.sections.size)
    lap = if rolled.start is :low { tau } else { -tau }
    again = knots.first_items(1).map(knot => Knot { ..knot, angle: knot.angle + lap })
    return Course { ribbon: knots + again, thread: [] }
  }

  fold = Knot { angle: plan.wedges[flop].from, lift: F64(railing) }
  alive = levels(rolled, plan, 0, flop)
  dead = levels(rolled, plan, flop, rolled.sections.size)

  // A wave that never gets going still needs a stub of ribbon to flop with.
  gate = if rolled.start is :low { 0.0 } else { tau }
  lift = alive.first()?.lift else F64(railing + 300)
  beginning = Knot { angle: bowl.between(gate, plan.wedges[0].from, 0.1), lift }
  ending = Knot { angle: plan.wedges[plan.wedges.size - 1].to, lift: dead[dead.size - 1].lift }
  Course { ribbon: [beginning] + alive + [fold], thread: [fold] + dead + [ending] }
}

// The measurement is level across the middle of each section that has answers.
fn levels(rolled: Wave, plan: bowl.Plan, from: Size, to: Size) -> List<Knot> {
  var knots = List<Knot>()
  for at in from..to {
    lift = height(rolled.sections[at].tally) else continue
    wedge = plan.wedges[at]
    slope = min(0.14 / (wedge.to - wedge.from).abs(), 0.3)
    for part in [slope, 1.0 - slope] {
      knots.push(Knot { angle: wedge.angle(part), lift: F64(lift) })
    }
  }

  knots
}

// Fills in a smooth curve, which never overshoots the knots on either side.
pub fn eased(knots: [Knot]) -> List<Knot> {
  var curve = copy knots.first_items(1)
  for at in 1..knots.size {
    (from, to) = (knots[at - 1], knots[at])
    steps = ((to.angle - from.angle).abs() / 0.008).ceil().to_int_clamped(8, 1000)
    for step in 1..=steps {
      part = F64(step) / F64(steps)
      lift = bowl.between(from.lift, to.lift, part * part * (3.0 - 2.0 * part))
      curve.push(Knot { angle: bowl.between(from.angle, to.angle, part), lift })
    }
  }

  curve
}
