// Words that have to stay readable, and so take more lines where a label would shrink.
import markup
import unicode
import unicode/wrapping
import ./bowl { Point }
import ./clay

// A cell can be of any length, but the picture can't give it any more than this.
const max_letters = 160

const line_spacing = 1.25

pub data Paragraph { lines: List<Text>, size: F64 }

// Uses letters of up to `largest` if the words fit on one line, and else wraps them at `smallest`.
pub fn fit(words: Str, room: F64, smallest: F64, largest: F64) -> Paragraph {
  shown = unicode.truncate(unicode.words(words).join(" "), max_letters)
  size = min(largest, room / max(width(shown), 1.0))
  if size >= smallest { return Paragraph { lines: [shown], size } }
  rows = wrapping.at_spaces(shown, room / smallest, word => width(word))
  Paragraph { lines: rows.flat_map(row => broken(row, room / smallest)), size: smallest }
}

// Cuts up a word that's wider than a line.
fn broken(row: Str, room: F64) -> List<Text> {
  if row.has(' ') { return [row] }
  var lines: List<Text> = [""]
  for letter in unicode.graphemes(row) {
    if width(lines[lines.size - 1] + letter) > room { lines.push("") }
    lines[lines.size - 1].add(letter)
  }

  lines
}

// Estimates the width at size 1. It allows for broad letters, since another crowd is next door.
fn width(words: Str) -> F64 {
  var total = clay.text_width(words, 1.0)
  for c in words.chars {
    if unicode.is_upper(c) { total += 0.15 }
    if c is 'm' | 'w' | 'M' | 'W' | '%' | '@' { total += 0.35 }
  }

  total
}

pub fn Paragraph.height(self) -> F64 { F64(@lines.size) * @size * line_spacing }

// The lines are centered under `top`.
pub fn Paragraph.draw(self, top: Point, color: Str = clay.ink) -> Html {
  var drawn = List<Html>()
  for at, line in @lines {
    center = top.moved(0.0, (F64(at) + 0.5) * @size * line_spacing)
    drawn.push(clay.lettering(line, center, @size, F64.infinity(), color))
  }

  Html.join(drawn)
}
