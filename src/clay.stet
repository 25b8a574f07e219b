// The modeler's tools: lines, sausages, thumbprints and lettering.
import markup
import random
import unicode
import ./bowl { Point, Ring }

pub const ink = "#35203f"
pub const purple = "#5b468e"
pub const cream = "#fff6e0"

pub fn number(value: F64) -> Text { "{value.round_to(1)}" }

pub fn pair(point: Point) -> Text { "{number(point.x)} {number(point.y)}" }

// Returns an SVG path through the points.
pub fn line(points: [Point]) -> Text { "M{points.map(point => pair(point)).join("L")}" }

// Returns evenly spaced angles, including both ends, close enough to draw a curve through.
pub fn sweep(from: F64, to: F64) -> List<F64> {
  steps = ((to - from).abs() / 0.015).ceil().to_int_clamped(1, 1000)
  List.filled_by(steps + 1, step => bowl.between(from, to, F64(step) / F64(steps)))
}

pub fn arc(ring: Ring, from: F64, to: F64) -> List<Point> {
  sweep(from, to).map(angle => ring.at(angle))
}

// Like `arc`, but pushed about a little, as if by hand.
pub fn lumpy_arc(ring: Ring, from: F64, to: F64) -> List<Point> {
  sweep(from, to).map(angle => {
    lump = 2.2 * (angle * 13.0 + ring.half_width).sin() + 1.3 * (angle * 31.0 + ring.y).sin()
    ring.grown(lump * 1.5).at(angle)
  })
}

pub fn slab(outline: [Point], color: Str) -> Html { "<path d='{line(outline)}Z' fill='{color}'/>" }

pub fn stroke(points: [Point], color: Str, width: F64) -> Html {
  "<path d='{line(points)}' fill='none' stroke='{color}' stroke-width='{number(width)}'/>"
}

pub fn plaque(area: bowl.Area, color: Str) -> Html {
  corner = area.center.moved(-area.width / 2.0, -area.height / 2.0)
  (x, y, width, height) =
    (number(corner.x), number(corner.y), number(area.width), number(area.height))
  "<rect x='{x}' y='{y}' width='{width}' height='{height}' rx='18' fill='{color}'/>"
}

// Lights the parts as one lump of clay.
pub fn molded(parts: [Html]) -> Html { "<g filter='url(#clay)'>{Html.join(parts)}</g>\n" }

// The same, for something as fat as the ribbon.
pub fn plump(parts: [Html]) -> Html { "<g filter='url(#sausage)'>{Html.join(parts)}</g>\n" }

pub fn thumbprint(at: Point, size: F64, edit rng: random.Rng) -> Html {
  place = "translate({pair(at)}) rotate({rng.below(360)}) scale({size.round_to(2)})"
  "<use href='#thumbprint' transform='{place}'/>"
}

// Estimates generously, since the viewer chooses the font.
pub fn text_width(words: Str, size: F64) -> F64 { F64(unicode.display_width(words)) * size * 0.62 }

// Writes a line that's centered on `at`, in smaller letters if it would be wider than `room`.
pub fn lettering(words: Str, at: Point, size: F64, room: F64, color: Str = ink) -> Html {
  fitted = size * min(1.0, room / max(text_width(words, size), 1.0))
  (x, y) = (number(at.x), number(at.y + fitted * 0.35))
  "<text x='{x}' y='{y}' font-size='{number(fitted)}' fill='{color}'>{words}</text>"
}
