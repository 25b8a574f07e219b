// The labels in the stadium: one for each section, and the loneliest one's name.
import markup
import unicode
import ./beads { Bead }
import ./bowl { Area, Point, rim }
import ./clay
import ./figures { Figure }
import ./gauge
import ./story
import ./wave { Wave }

const label_height = 74.0

// Draws each label in its area. It's tied to its section's post, and has any tint that its bead
// has.
pub fn of_sections(rolled: Wave, plan: bowl.Plan, areas: [Area], threaded: [Bead]) -> Html {
  var strings = List<Html>(), plaques = List<Html>(), words = List<Html>()
  for at, area in areas {
    (section, angle) = (rolled.sections[at], plan.wedges[at].angle(0.5))
    strings.push(clay.stroke([area.center, outline_at(angle)], clay.purple, 3.0))
    tint = threaded.first_where(bead => bead.section == at)?.tint
    plaques.push(clay.plaque(area, tint else clay.cream))
    (range, count) = (story.range(rolled, section, " – "), story.fraction(section.tally))
    room = area.width - 20.0
    words.push(clay.lettering(range, area.center.moved(0.0, -15.0), 28.0, room))
    words.push(clay.lettering(count, area.center.moved(0.0, 15.0), 22.0, room, clay.purple))
  }

  Html.join([Html.join(strings), clay.molded(plaques), Html.join(words)])
}

// The stadium's outline follows the tops of the posts at the back, and their feet in front.
fn outline_at(angle: F64) -> Point {
  gauge.above(angle, F64(gauge.full) * (0.5 - 2.0 * angle.cos()).clamp(0.0, 1.0))
}

// Each label takes the nearest free place outside the outline, clear of what's `taken` already.
pub fn place(rolled: Wave, plan: bowl.Plan, take taken: List<Area>) -> List<Area> {
  for at, wedge in plan.wedges {
    section = rolled.sections[at]
    wanted = max(
      clay.text_width(story.range(rolled, section, " – "), 28.0),
      clay.text_width(story.fraction(section.tally), 22.0),
    )

    width = min(wanted + 28.0, if plan.wedges.size > 12 { 210.0 } else { 265.0 })
    places = places_near(wedge.angle(0.5), width)
    free = places.find_where(each => not taken.any(area => area.overlaps(each)))

    // If every place is taken, a crowded label is better than none.
    taken.push(places[free else 0])
  }

  copy taken.last_items(plan.wedges.size)
}

fn places_near(angle: F64, width: F64) -> List<Area> {
  var places = List<(F64, Area)>()
  for layer in 0..3 {
    for slide in -32..=32 {
      slid = angle + F64(slide) * 0.025
      outward = Point { x: -slid.sin() * rim.half_depth, y: slid.cos() * rim.half_width }
      length = outward.x.hypot(outward.y)
      (right, down) = (outward.x / length, outward.y / length)
      reach = (right.abs() * width + down.abs() * label_height) / 2.0 + 34.0 + F64(layer) * 80.0
      center = outline_at(slid).moved(right * reach, down * reach)
      if (center.x - bowl.middle).abs() + width / 2.0 > bowl.middle - 8.0 { continue }
      places.push((F64(slide.abs() + layer * 4), Area { center, width, height: label_height }))
    }
  }

  places.sorted_by(each => each.0).map(each => each.1)
}

// The tag lies on the pitch, where it hides nobody, and a string leads to a ring around its owner.
pub fn of_loneliest(rolled: Wave, crowd: [List<Figure>], plan: bowl.Plan) -> Html {
  lonely = rolled.loneliest else return ""
  section = rolled.sections.find_where(each => lonely < each.to) else panic("every row is seated")
  figure = crowd[section].find_where(each => each.first_row == lonely)
    else panic("the loneliest has a figure")
  owner = plan.wedges[section].seats[figure].moved(0.0, -38.0 * plan.scale)
  radius = 46.0 * plan.scale

  name = unicode.truncate(rolled.rows[lonely].name, 40)
  note = "stands loneliest, at {rolled.rows[lonely].written}"
  width = min(max(clay.text_width(name, 36.0), clay.text_width(note, 23.0)) + 36.0, 500.0)
  center = Point { x: bowl.middle, y: bowl.touchline.y - 14.0 }.toward(owner, 0.14)
  knot = owner.toward(center, radius / (owner.x - center.x).hypot(owner.y - center.y))
  (x, y, r) = (clay.number(owner.x), clay.number(owner.y), clay.number(radius))
  """
    {clay.stroke([center, knot], clay.ink, 9.0)}
    <circle cx='{x}' cy='{y}' r='{r}' fill='none' stroke='{clay.ink}' stroke-width='10'/>
    <circle cx='{x}' cy='{y}' r='{r}' fill='none' stroke='#ffe14d' stroke-width='6'/>
    {clay.stroke([center, knot], "#ffe14d", 5.0)}
    {clay.molded([clay.plaque(Area { center, width, height: 96.0 }, "#ffe14d")])}
    {clay.lettering(name, center.moved(0.0, -15.0), 36.0, width - 30.0)}
    {clay.lettering(note, center.moved(0.0, 24.0), 23.0, width - 30.0)}
    """
}
