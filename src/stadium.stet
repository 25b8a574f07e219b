// The empty stadium: its wall, concourse, stands and pitch.
import markup
import math { pi, tau }
import random
import ./bowl { Point, back_row, middle, rim, touchline }
import ./clay

pub const wall_height = 84.0

const edge = rim.grown(26.0)
const stand_colors: List<Text> = ["#e4d3ee", "#f6e6c4"]

pub fn draw(plan: bowl.Plan) -> Html {
  var rng = random.new(1)
  Html.join([
    floodlights(),
    wall(edit rng),
    concourse(plan, edit rng),
    stands(plan),
    pitch(edit rng),
  ])
}

fn floodlights() -> Html {
  var masts = List<Html>(), lamps = List<Html>()
  for side in [-1.0, 1.0] {
    head = Point { x: middle + side * 1090.0, y: 250.0 }
    foot = Point { x: middle + side * 965.0, y: 960.0 }
    masts.push(clay.stroke([foot, head], "#8fa3bd", 24.0))
    place = "translate({clay.pair(head)}) rotate({side * 10.0})"
    masts.push(
      "<rect x='-76' y='-52' width='152' height='104' rx='26' fill='#7489a8' transform='{place}'/>"
    )
    for bulb in 0..6 {
      (x, y) = (bulb % 3 * 44 - 44, bulb / 3 * 44 - 22)
      lamps.push("<circle cx='{x}' cy='{y}' r='17' fill='#fff2a8' transform='{place}'/>")
    }
  }

  Html.join([clay.molded(masts), clay.molded(lamps)])
}

fn wall(edit rng: random.Rng) -> Html {
  top = clay.lumpy_arc(edge, -pi / 2.0, pi / 2.0)
  foot = clay.lumpy_arc(edge.grown(6.0, wall_height), pi / 2.0, -pi / 2.0)
  var parts: List<Html> = [clay.slab(top + foot, "#8f78c2")]
  for arch in -17..=17 {
    angle = F64(arch) * 0.085
    (half, tall) = if arch == 0 { (40.0, 26) } else { (19.0 * angle.cos(), 20) }
    corner = clay.pair(edge.at(angle).moved(-half, wall_height - 8.0))
    curve = "a{clay.number(half)} 22 0 0 1 {clay.number(half * 2.0)} 0"
    path = "M{corner}v-{tall}{curve}v{tall}z"
    parts.push("<path d='{path}' fill='{clay.purple}'/>")
  }

  for _ in 0..8 {
    parts.push(clay.thumbprint(edge.at(rng.float() * 2.4 - 1.2).moved(0.0, 44.0), 1.0, edit rng))
  }

  shadow = clay.line(clay.arc(edge.grown(22.0, wall_height + 18.0), 0.0, tau))
  "<path d='{shadow}' fill='#27455c' opacity='.45' filter='url(#soft)'/>{clay.molded(parts)}"
}

// Each section's color runs out to the railing, to tie its crowd to its stretch of the ribbon.
fn concourse(plan: bowl.Plan, edit rng: random.Rng) -> Html {
  var parts: List<Html> = [clay.slab(clay.lumpy_arc(edge, 0.0, tau), "#d9c3a5")]
  for at, wedge in plan.wedges {
    outline = clay.arc(back_row, wedge.from, wedge.to) + clay.lumpy_arc(edge, wedge.to, wedge.from)
    parts.push(clay.slab(outline, stand_colors[at % 2]))
  }

  for print in 0..34 {
    angle = (F64(print) + rng.float()) * tau / 34.0
    at = back_row.at(angle).toward(rim.at(angle), 0.4 + rng.float() * 0.35)
    parts.push(clay.thumbprint(at, 1.05 + rng.float() * 0.4, edit rng))
  }

  clay.molded(parts)
}

fn stands(plan: bowl.Plan) -> Html {
  var floor: List<Html> = [clay.slab(clay.lumpy_arc(back_row, 0.0, tau), "#a8937c")]
  var steps = List<Html>(), aisles = List<Html>()
  for at, wedge in plan.wedges {
    outline =
      clay.arc(touchline, wedge.from, wedge.to) + clay.lumpy_arc(back_row, wedge.to, wedge.from)
    floor.push(clay.slab(outline, if at % 2 == 0 { "#b9a2cf" } else { "#d6bd8c" }))
    for tier in 0..plan.tiers {
      ring = bowl.terrace((F64(tier) + 0.55) / F64(plan.tiers))
      step = clay.line(clay.lumpy_arc(ring, wedge.from, wedge.to))
      (color, depth) = (stand_colors[at % 2], clay.number(185.0 / F64(plan.tiers)))
      steps.push(
        "<path d='{step}' fill='none' stroke='{color}' stroke-width='{depth}' stroke-linecap='butt'/>"
      )
    }

    for angle in [wedge.from, wedge.to] {
      aisles.push(clay.stroke([touchline.at(angle), back_row.at(angle)], "#8f78c2", 9.0))
    }
  }

  aisles.push(clay.stroke(clay.lumpy_arc(back_row, 0.0, tau), "#8f78c2", 14.0))
  Html.join([clay.molded(floor), clay.molded(steps), clay.molded(aisles)])
}

fn pitch(edit rng: random.Rng) -> Html {
  var grass: List<Html> = [clay.slab(clay.lumpy_arc(touchline, 0.0, tau), "#62b254")]
  center = Point { x: middle, y: touchline.y }
  for stripe in 0..5 {
    left = clay.pair(center.moved(F64(stripe * 121 - 272), -94.0))
    grass.push("<path d='M{left}h60v188h-60z' fill='#76c263'/>")
  }

  for print in 0..9 {
    at = touchline.grown(-80.0 - rng.float() * 150.0).at(F64(print) * tau / 9.0)
    grass.push(clay.thumbprint(at, 1.3, edit rng))
  }

  markings: Html = """
    <g transform='translate({clay.pair(center)}) scale(.9)' fill='none' stroke='#fffaf0' stroke-width='7'>
    <path d='M-304-104Q0-109 303-103Q308 0 304 105Q0 100-303 104Q-308 0-304-104M1-105Q-3 0 1 102'/>
    <path d='M-304-56h82q4 56 0 112h-82M304-56h-82q-4 56 0 112h82'/><ellipse rx='66' ry='36'/>
    <path d='M-306 30l-22-34v-62l22 34M306 30l22-34v-62l-22 34' stroke-width='9'/>
    <circle cx='118' cy='38' r='14' fill='#fffaf0' stroke='none'/>
    <path d='M117 37h1M108 33h1M123 29h1M125 45h1M112 47h1' stroke='#35203f' stroke-width='6'/></g>
    """

  Html.join([clay.molded(grass), clay.molded([markings])])
}
