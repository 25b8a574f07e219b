// The words above the stadium, and the key below it.
import markup
import unicode
import ./bowl { Area, Point, middle }
import ./clay
import ./crowd
import ./outcome { Outcome }
import ./question { Answer }
import ./ribbon
import ./spectators { Seat }
import ./story
import ./wave

// The stadium is moved down by this much, so that its flag can't reach the title.
pub const header_room = 130

// A stadium and its labels end above this, in their own units.
pub const stadium_room = 1945

pub const slab_color = "#f6ead0"

const room = 2240.0
const footer_top = F64(header_room + stadium_room)

pub fn color_of(each: Outcome) -> Str {
  if not each.has_wave() { return "#6c6470" }
  if each.rolled.flop is none { "#23855a" } else { "#d5301f" }
}

pub fn header(only: Outcome, request: crowd.Request) -> Html {
  title(story.headline(only), color_of(only), request, only.rolled.start)
}

pub fn title(words: Str, color: Str, request: crowd.Request, start: wave.Start) -> Html {
  letters = clay.lettering(words, Point { x: middle, y: 92.0 }, 104.0, room, color)
  (by, stand) = (unicode.truncate(request.by, 60), unicode.truncate(request.stand, 80))
  order = if start is :low { "lowest" } else { "highest" }
  asked = "Seated by “{by}”, {order} first. Standing if “{stand}”."
  rounded: Html = "<g stroke='{color}' stroke-width='5'>{letters}</g>"
  Html.join([clay.molded([rounded]), centered(asked, 192.0, 38.0)])
}

fn centered(words: Str, y: F64, size: F64) -> Html {
  clay.lettering(words, Point { x: middle, y }, size, room)
}

// The picture ends at `bottom`, which depends on how much there is to say.
pub data Footer { drawing: Html, bottom: Int }

// `counts` are the lines that account for every row.
pub fn footer(only: Outcome, counts: [Text], group: Size) -> Footer {
  var parts: List<Html> = [centered(story.evidence(only.rolled), footer_top + 58.0, 38.0)]
  var y = footer_top + 200.0
  parts.push(key_and_count(counts, group, edit y))
  if only.unplaced > 0 { parts.push(lost_property(only.unplaced, group, edit y)) }
  on_slab(parts, footer_top, y)
}

// The footer that several crowds share.
pub fn shared_footer(top: F64, counts: [Text], group: Size) -> Footer {
  var y = top + 135.0
  drawing = key_and_count(counts, group, edit y)
  on_slab([drawing], top, y)
}

// The key stands on the line `y`, which this moves to the last line of words.
fn key_and_count(counts: [Text], group: Size, edit y: F64) -> Html {
  var parts: List<Html> = [key(y)]
  y += 120.0
  for line in counts {
    parts.push(centered(line, y, 28.0))
    y += 44.0
  }

  parts.push(centered(story.grouping(group) else "Each figure is one row.", y, 28.0))
  Html.join(parts)
}

fn on_slab(parts: [Html], top: F64, last_line: F64) -> Footer {
  height = last_line + 52.0 - top
  center = Point { x: middle, y: top + height / 2.0 }
  slab = clay.molded([clay.plaque(Area { center, width: room + 120.0, height }, slab_color)])
  bottom = (last_line + 100.0).ceil().to_int() else panic("the coats fill only a few lines")
  Footer { drawing: "{slab}{parts}", bottom }
}

// The samples stand on the line `y`, with their words below.
fn key(y: F64) -> Html {
  var parts = List<Html>()
  samples: List<(F64, Answer, Text)> = [
    (230.0, :stands, "passes"),
    (350.0, :sits, "fails"),
    (500.0, :missing, "no answer"),
  ]

  for (x, answer, words) in samples {
    parts.push(spectators.placed(spectators.model(answer, :chair, 3), Point { x, y }, 1.3, words))
    parts.push(under(words, x, y))
  }

  for at, seat in Seat.all {
    place = "translate({720 + at * 78} {clay.number(y)}) scale(1.3)"
    parts.push("<use href='#{seat}' transform='{place}'/>")
  }

  parts.push(under("lowest values to highest", 876.0, y))
  parts.push(clay.plump([clay.stroke(squiggle(1370.0, y), ribbon.red, 44.0)]))
  parts.push(under("height = share standing", 1370.0, y))
  parts.push(clay.molded([fence(1810.0, y)]))
  parts.push(under("railing = 50%, post = 100%", 1810.0, y))
  parts.push(clay.stroke(squiggle(2210.0, y), ribbon.thread_color, 5.0))
  parts.push(under("after the flop", 2210.0, y))
  Html.join(parts)
}

fn under(words: Str, x: F64, y: F64) -> Html {
  clay.lettering(words, Point { x, y: y + 38.0 }, 26.0, 390.0, clay.purple)
}

fn squiggle(x: F64, y: F64) -> List<Point> {
  clay.sweep(-3.0, 3.0).map(turn => Point { x: x + turn * 40.0, y: y - 42.0 + 16.0 * turn.sin() })
}

fn fence(x: F64, y: F64) -> Html {
  """
    <g transform='translate({clay.pair(Point { x, y })})' fill='none' stroke-width='7'>
    <path d='M-100 0h200M-100-44h200M-80 0v-44M-40 0v-44M40 0v-44M80 0v-44'
      stroke='{ribbon.railing_color}'/>
    <path d='M0 0v-88m-10 0h20' stroke='{clay.purple}'/></g>
    """
}

// Rows with no value have no place in the bowl, so their coats wait here. This moves `y` past them.
fn lost_property(unplaced: Size, group: Size, edit y: F64) -> Html {
  y += 62.0
  words = centered("Lost property: the rows with no value to seat them by", y, 26.0)
  y += 24.0
  Html.join([words, lost_coats(unplaced, group, edit y)])
}

pub fn lost_coats(unplaced: Size, group: Size, edit y: F64) -> Html {
  coats = spectators.unplaced_coats(unplaced, group)
  (per_line, scale) = if coats.size <= 108 { (36, 1.15) } else { (72, 0.6) }
  spectators.lines_of_coats(coats, per_line, scale, edit y)
}
