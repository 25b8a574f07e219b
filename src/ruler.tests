// Reads a finished picture back, so that a test can measure what a viewer would see.
import html
import markup
import ./attendance { Home }
import ./bowl { Point }
import ./clay
import ./helpers { alone, by_spend }
import ./picture
import ./ribbon
import ./wave { Wave }

// Where an element's origin and its two unit steps land on the page.
data Frame { origin: Point, right: Point, down: Point }

const page = Frame {
  origin: Point { x: 0.0, y: 0.0 },
  right: Point { x: 1.0, y: 0.0 },
  down: Point { x: 0.0, y: 1.0 },
}

fn Frame.step(self, x: F64, y: F64) -> Point {
  Point { x: x * @right.x + y * @down.x, y: x * @right.y + y * @down.y }
}

fn Frame.at(self, x: F64, y: F64) -> Point { @origin.moved(@step(x, y).x, @step(x, y).y) }

fn Frame.transformed(self, transforms: Str) -> Frame {
  var frame = copy self
  for transform in transforms.split(')') {
    (name, some(arguments)) = transform.cut('(') else continue
    frame = match (name.trim(), numbers(arguments)[..]) {
      ("translate", [x, y]) => Frame { ..frame, origin: frame.at(x, y) }
      ("scale", [by]) => Frame { ..frame, right: frame.step(by, 0.0), down: frame.step(0.0, by) }
      ("rotate", [degrees]) => {
        (sin, cos) = (degrees.to_radians().sin(), degrees.to_radians().cos())
        Frame { ..frame, right: frame.step(cos, sin), down: frame.step(-sin, cos) }
      }
      else => panic("the ruler can't follow {transform})")
    }
  }

  frame
}

fn numbers(text: Str) -> List<F64> {
  text.words().map(word => word.to_float() else panic("{word} isn't a number"))
}

// `depth` counts the elements around this one, and `words` is the text that's directly in it.
pub type Element { tag: html.Tag, frame: Frame, pub depth: Size, pub words: Text = "" }

pub fn Element.is_a(self, name: Str) -> Bool { @tag.name == name }

// Returns the tag's name and the names of its attributes.
pub fn Element.signature(self) -> Text { "{@tag.name} {@tag.attributes.map(each => each.0)}" }

pub fn Element.get(self, attribute: Str) -> Str { @tag.get(attribute) else "" }

// Returns where a point in the element's own units lands on the page.
pub fn Element.at(self, x: F64, y: F64) -> Point { @frame.at(x, y) }

pub fn Element.number(self, attribute: Str) -> F64 { numbers(@get(attribute))[0] }

// For a line of text, this is the middle of its letters.
pub fn Element.center(self) -> Point {
  if @is_a("circle") { return @at(@number("cx"), @number("cy")) }
  (x, y) = (@number("x"), @number("y"))
  if @is_a("text") { return @at(x, y - 0.35 * @number("font-size")) }
  @at(x + @number("width") / 2.0, y + @number("height") / 2.0)
}

// Returns the corners of a path that's made of straight lines.
pub fn Element.corners(self) -> List<Point> {
  @get("d").trim_chars(ascii_set("MZ")).split('L').map(pair => {
    xy = numbers(pair)
    @at(xy[0], xy[1])
  })
}

// Returns the elements in the order that they're drawn, leaving out the definitions.
pub fn elements_of(svg: Str) -> List<Element> {
  (head, some(rest)) = svg.cut_text("<defs>") else panic("the picture has definitions")
  body = rest.cut_text("</defs>").1 else panic("the definitions end")
  var elements = List<Element>(), open = List<Size>()
  for token in html.tokens("{head}{body}") {
    match token {
      :start(tag) => {
        around = if open.last() is some(parent) { elements[parent].frame } else { page }
        frame = around.transformed(tag.get("transform") else "")
        elements.push(Element { tag, frame, depth: open.size })
        if not tag.is_self_closing { open.push(elements.size - 1) }
      }
      :end(name) => {
        closed = open.pop() else panic("nothing is open")
        if not elements[closed].is_a(name) { panic("{name} isn't what's open") }
      }
      :text(words) => if open.last() is some(parent) { elements[parent].words.add(words) }
      :comment(_) => {}
    }
  }

  elements
}

// Reads a part of a picture on its own.
pub fn elements_in(drawing: Html) -> List<Element> { elements_of("<defs></defs>{drawing.xml()}") }

// Returns all that's inside the element at this position.
pub fn inside(elements: [Element], at: Size) -> [Element] {
  later = elements[at + 1..]
  later[..later.find_where(each => each.depth <= elements[at].depth) else later.size]
}

// Draws the picture of one crowd, from a file in which nobody stayed home.
pub fn svg_for(rolled: Wave, unplaced: Size = 0) -> Text {
  picture.draw(alone(rolled, unplaced), by_spend, Home {})
}

// Draws the picture, and returns the stadium without its title or its key. It's the group that has
// been moved down.
pub fn stadium_for(rolled: Wave) -> List<Element> {
  elements = elements_of(svg_for(rolled))
  at = elements.find_where(each => each.depth == 1 and not each.get("transform").is_empty())
  copy inside(elements, at else panic("the picture has a stadium"))
}

// Returns each line that's drawn with this pen.
pub fn strokes(elements: [Element], color: Str, width: Str) -> List<List<Point>> {
  elements
    .filter(each => each.is_a("path") and each.get("stroke") == color)
    .filter(path => path.get("stroke-width") == width)
    .map(path => path.corners())
}

// Returns each section's post, from its foot to its top.
pub fn posts_in(elements: [Element]) -> List<List<Point>> { strokes(elements, clay.purple, "7") }

// Returns each section's string, from its label to its post.
pub fn strings_in(elements: [Element]) -> List<List<Point>> { strokes(elements, clay.purple, "3") }

pub fn is_bead(element: Element) -> Bool {
  element.is_a("rect") and element.get("stroke") == ribbon.thread_color
}

pub fn beads_in(elements: [Element]) -> List<Element> { elements.filter(is_bead) }

pub fn words_in(elements: [Element]) -> List<Text> {
  elements.filter(each => each.is_a("text")).map(text => text.words)
}

// Adds up the rows that the figures with this ending in their tooltips stand for.
pub fn rows_drawn(elements: [Element], ending: Str) -> Int {
  elements
    .filter(each => each.is_a("title") and each.words.ends_with(ending))
    .sum(title => title.words.cut_text(" row").0.replace(",", "").to_int() else 1)
}

// Returns the shape of the markup, without its words or its attributes' values.
pub fn outline(svg: Str) -> List<(Size, Text)> {
  elements_of(svg).map(element => (element.depth, element.signature()))
}

pub fn distance(one: Point, other: Point) -> F64 { (one.x - other.x).hypot(one.y - other.y) }

// Heights and positions are each rounded to a tenth of a unit, which is 1/1700 of a post.
const rounding = 0.25

pub fn is_at(one: Point, other: Point) -> Bool { distance(one, other) < rounding }

pub fn passes_through(line: [Point], point: Point) -> Bool {
  for at in 1..line.size {
    (from, to) = (line[at - 1], line[at])
    along = (point.x - from.x) * (to.x - from.x) + (point.y - from.y) * (to.y - from.y)
    part = along / max(distance(from, to).powi(2), 1e-9)
    if is_at(from.toward(to, part.clamp(0.0, 1.0)), point) { return true }
  }

  false
}

// Returns the words that are centered on a point.
pub fn words_at(elements: [Element], point: Point) -> List<Text> {
  elements.filter(each => each.is_a("text") and is_at(each.center(), point)).map(each => each.words)
}

test "the ruler follows the transforms of every group around a shape" {
  elements = elements_of("""
    <svg><defs></defs><g transform='translate(10 20) scale(2)'><g transform='rotate(90)'>
    <path d='M0 0L3 0'/></g></g><text x='1' y='7' font-size='20'>a &amp; b</text></svg>
    """)
  line = elements[3].corners()
  expect is_at(line[0], Point { x: 10.0, y: 20.0 }) and is_at(line[1], Point { x: 10.0, y: 26.0 })
  expect passes_through(line, Point { x: 10.0, y: 23.0 })
  expect not passes_through(line, Point { x: 10.0, y: 27.0 })
  expect inside(elements, 1).size == 2
  expect words_at(elements, Point { x: 1.0, y: 0.0 }) == ["a & b"]
}
