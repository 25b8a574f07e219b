// Where things go in the picture. The view is a parallel projection, so nothing shrinks with
// distance. An angle is 0 at the gate in front, and grows by the left side to the back.
import math { pi, tau }
import ./wave

pub data Point { x: F64, y: F64 }

pub fn Point.moved(self, right: F64, down: F64) -> Point { Point { x: @x + right, y: @y + down } }

pub fn Point.toward(self, other: Point, part: F64) -> Point {
  Point { x: between(@x, other.x, part), y: between(@y, other.y, part) }
}

pub data Area { center: Point, width: F64, height: F64 }

pub fn Area.overlaps(self, other: Area) -> Bool {
  (@center.x - other.center.x).abs() * 2.0 < @width + other.width
    and (@center.y - other.center.y).abs() * 2.0 < @height + other.height
}

pub const width = 2560
pub const middle = 1280.0

// An ellipse around the middle of the picture.
pub data Ring { y: F64, half_width: F64, half_depth: F64 }

pub const touchline = Ring { y: 1022.0, half_width: 410.0, half_depth: 158.0 }
pub const back_row = Ring { y: 1020.0, half_width: 810.0, half_depth: 425.0 }

// The railing stands on this. It's far enough out in front that the ribbon never hides the crowd.
pub const rim = Ring { y: 1067.0, half_width: 965.0, half_depth: 577.0 }

pub fn Ring.at(self, angle: F64) -> Point {
  Point { x: middle - @half_width * angle.sin(), y: @y + @half_depth * angle.cos() }
}

pub fn Ring.grown(self, margin: F64, down: F64 = 0.0) -> Ring {
  Ring { y: @y + down, half_width: @half_width + margin, half_depth: @half_depth + margin * 0.6 }
}

pub fn between(from: F64, to: F64, part: F64) -> F64 { from + (to - from) * part }

// Returns the ring that's this part of the way up the stands.
pub fn terrace(part: F64) -> Ring {
  Ring {
    y: between(touchline.y, back_row.y, part),
    half_width: between(touchline.half_width, back_row.half_width, part),
    half_depth: between(touchline.half_depth, back_row.half_depth, part),
  }
}

pub const gate_angle = 0.085

// A section's slice of the bowl. The wave enters at the angle `from`, and leaves at `to`. The seats
// are in that order too.
pub data Wedge { from: F64, to: F64, seats: List<Point> }

pub fn Wedge.angle(self, part: F64) -> F64 { between(@from, @to, part) }

// `scale` is the size of the figures.
pub data Plan { wedges: List<Wedge>, tiers: Size, scale: F64 }

// Makes exactly as many seats as each section has figures, so the only empty ones are under coats.
pub fn plan(figure_counts: [Size], start: wave.Start) -> Plan {
  // A tiny section still needs room for its label.
  least = F64(figure_counts.sum()) / 30.0
  weights = figure_counts.map(count => max(F64(count), least))
  total = weights.sum()

  spacing = (stands_area / total).sqrt()
  tiers = (310.0 / spacing).round().to_int_clamped(3, 16)
  var wedges = List<Wedge>(), done = 0.0
  for at, weight in weights {
    (from, to) = (angle_after(done / total, start), angle_after((done + weight) / total, start))
    wedges.push(Wedge { from, to, seats: seats(from, to, figure_counts[at], tiers) })
    done += weight
  }

  Plan { wedges, tiers, scale: min(spacing / 59.0, 2.0) }
}

const stands_area =
  pi * (back_row.half_width * back_row.half_depth - touchline.half_width * touchline.half_depth)

// Returns the angle that's this part of the way around. The stands look narrower at the sides, so
// a section there takes more of an angle to hold the same crowd.
fn angle_after(part: F64, start: wave.Start) -> F64 {
  even = between(gate_angle, tau - gate_angle, part)
  angle = even - 0.05 * (tau * 2.0 * part).sin()
  if start is :low { angle } else { tau - angle }
}

fn seats(from: F64, to: F64, count: Size, tiers: Size) -> List<Point> {
  aisle = min(0.025 / (to - from).abs(), 0.1)
  var places = List<(F64, Point)>()
  for tier in 0..tiers {
    // The back row is about twice as long as the front row.
    up = F64(tier + 1) / F64(tiers)
    through_tier = (F64(count) * up * (2.0 + up) / 3.0).round().to_int_clamped(0, count)
    in_tier = through_tier - places.size
    ring = terrace((F64(tier) + 0.5) / F64(tiers))
    for seat in 0..in_tier {
      // Staggered rows let each face show between the two in front.
      part = (F64(seat) + if tier % 2 == 0 { 0.4 } else { 0.6 }) / F64(in_tier)
      angle = between(from, to, between(aisle, 1.0 - aisle, part))
      places.push((part, ring.at(angle).moved(0.0, 40.0 / F64(tiers))))
    }
  }

  places.sorted_by(place => place.0).map(place => place.1)
}
