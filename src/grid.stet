// The picture for --each: a stadium for each crowd, under one title and above one key.
import markup
import ./bowl { Area, Point }
import ./caption
import ./clay
import ./crowd
import ./outcome { Outcome }
import ./page
import ./paragraph { Paragraph }
import ./scene
import ./spectators
import ./story

const grid_top = 250.0

// At 1,600 pixels wide, this is 20 pixels.
const smallest_heading = 32.0

// Every cell of the grid is `width` wide, and draws its stadium at the one `scale`. `zoom` is how
// much larger its words are than in three columns.
data Cell { width: F64, scale: F64, zoom: F64 }

fn Cell.room(self) -> F64 { @width * 0.84 }

pub fn draw(
  outcomes: [Outcome],
  request: crowd.Request,
  column: Str,
  counts: [Text],
  group: Size,
) -> Text {
  columns = if outcomes.size <= 4 { min(outcomes.size, 2) } else { 3 }
  scale = 1.0 / F64(columns)
  cell = Cell { width: F64(bowl.width) * scale, scale, zoom: (3.0 * scale).sqrt() }
  var parts = List<Html>(), y = grid_top
  for line in outcomes.chunks(columns) { parts.push(side_by_side(line, cell, group, edit y)) }

  title = story.title_of_crowds(column)
  footer = caption.shared_footer(y, counts, group)
  header = caption.title(title, clay.purple, request, outcomes[0].rolled.start)
  headlines = outcomes.map(each => "{each.name}: {story.headline(each)}.").join(" ")

  // The clay's filters reach down as far as the page is high, but in a stadium's own units.
  height = max(footer.bottom, caption.stadium_room)
  page.draw(title, "{headlines} {counts.join(" ")}", height, "{header}\n{parts}{footer.drawing}")
}

// Draws one line of the grid, with its stadiums level, and moves `y` past it.
fn side_by_side(outcomes: [Outcome], cell: Cell, group: Size, edit y: F64) -> Html {
  headings = outcomes.map(each => heading_of(each, cell))
  stadium_top = y + (headings.map(each => each.height()).max() else panic("a line has a crowd"))
  plaque_top = stadium_top + F64(caption.stadium_room) * cell.scale
  var parts = List<Html>()
  for at, each in outcomes {
    left = F64(at) * cell.width
    middle = left + cell.width / 2.0
    words = headings[at].draw(Point { x: middle, y: stadium_top - headings[at].height() })
    drawing = if each.has_wave() { scene.draw(each.rolled, group) } else { only_coats(each, group) }
    var bottom = plaque_top
    notes = plaque(each, story.census(outcomes[at..=at]), cell, group, middle, edit bottom)
    y = max(y, bottom + 60.0)
    parts.push(
      "<g>{words}\n{scaled(drawing, Point { x: left, y: stadium_top }, cell)}{notes}</g>\n"
    )
  }

  Html.join(parts)
}

// Puts something that was drawn for a page of its own in a cell.
fn scaled(drawing: Html, corner: Point, cell: Cell) -> Html {
  "<g transform='translate({clay.pair(corner)}) scale({cell.scale})'>\n{drawing}</g>\n"
}

data Heading { name: Paragraph, headline: Paragraph, color: Text }

fn heading_of(each: Outcome, cell: Cell) -> Heading {
  Heading {
    name: paragraph.fit(each.name, cell.room(), smallest_heading, 56.0 * cell.zoom),
    headline: paragraph.fit(story.headline(each), cell.room(), smallest_heading, 40.0 * cell.zoom),
    color: caption.color_of(each),
  }
}

fn Heading.height(self) -> F64 { @name.height() + @headline.height() }

fn Heading.draw(self, top: Point) -> Html {
  Html.join([@name.draw(top), @headline.draw(top.moved(0.0, @name.height()), @color)])
}

// A crowd with no wave has its coats in a block, where its stadium would be.
fn only_coats(each: Outcome, group: Size) -> Html {
  coats = spectators.coats_of(each.rolled, group) + spectators.unplaced_coats(each.unplaced, group)
  per_line = max(coats.size.isqrt() * 3 / 2, 8)
  scale = min(40.0 / F64(per_line), 3.0)
  var y = bowl.rim.y - F64(coats.size.ceil_div(per_line)) * spectators.coat_room * scale / 2.0
  spectators.lines_of_coats(coats, per_line, scale, edit y)
}

// What's said under a stadium, with its lost property. This moves `y` past it.
fn plaque(each: Outcome, census: Str, cell: Cell, group: Size, middle: F64, edit y: F64) -> Html {
  has_lost_property = each.has_wave() and each.unplaced > 0
  var notes: List<Text> = if each.has_wave() { [story.evidence(each.rolled)] } else { [] }
  notes.push(census)
  if has_lost_property { notes.push("Lost property") }

  (top, size) = (y, 22.0 * cell.zoom)
  var parts = List<Html>()
  y += 18.0
  for note in notes {
    words = paragraph.fit(note, cell.room(), size, size)
    parts.push(words.draw(Point { x: middle, y }))
    y += words.height() + 8.0
  }

  if has_lost_property {
    var depth = 0.0
    coats = caption.lost_coats(each.unplaced, group, edit depth)
    parts.push(scaled(coats, Point { x: middle - cell.width / 2.0, y }, cell))
    y += depth * cell.scale + 8.0
  }

  y += 10.0
  center = Point { x: middle, y: (top + y) / 2.0 }
  area = Area { center, width: cell.width * 0.92, height: y - top }
  Html.join([clay.molded([clay.plaque(area, caption.slab_color)])] + parts)
}
