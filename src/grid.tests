// Reads the finished grid back, and measures each crowd's part of it.
import ./attendance { Home }
import ./helpers { Member, by_plan, file_of_members, outcomes_of }
import ./picture
import ./ruler { Element, beads_in, is_at, outline, posts_in, rows_drawn, strokes, words_in }

fn page_for(outcomes: [Outcome]) -> List<Element> {
  ruler.elements_of(picture.draw(outcomes, by_plan, Home {}))
}

// Each crowd is a group with no attributes, directly on the page.
fn cells_in(page: [Element]) -> List<List<Element>> {
  var cells = List<List<Element>>()
  for at, each in page {
    if each.depth == 1 and each.signature() == "g []" { cells.push(copy ruler.inside(page, at)) }
  }

  cells
}

// Returns the place of the group that has the stadium, or the coats in place of one.
fn scene_in(cell: [Element]) -> Size {
  cell.find_where(each => each.is_a("g")) else panic("a cell has a scene")
}

// Every crowd has shares of 100%, 75% and 25%, but no two have as many rows.
fn crowds_named(names: [Text]) -> List<Outcome> {
  var file = "plan,spend,back\n"
  for at, name in names {
    for seat, answer in "yyyyyyynynnn".char_list() {
      file.add("{name},{seat / 4},{answer}\n".repeat(at + 1))
    }
  }

  outcomes_of(file, by_plan, outcome.Rules { start: :low, count: 3, aisles: [] })
}

fn numbered(count: Size) -> List<Outcome> { crowds_named(List.filled_by(count, at => "{at}")) }

test "each row is drawn once, in its own crowd" (others: List<Member>) {
  members = [Member { id: 0, plan: :pro, value: 7, answer: :sits }] + others
  ranks = Set.of(members.map(member => member.plan.rank)).keys().sorted()
  cells = cells_in(page_for(outcomes_of(file_of_members(members), by_plan)))
  expect cells.size == ranks.size
  for at, cell in cells {
    own = members.filter(member => member.plan.rank == ranks[at])
    placed = own.filter(member => member.value is not none)
    expect words_in(cell)[0] == own[0].plan.shown
    expect rows_drawn(cell, ": standing") == placed.count(member => member.answer is :stands)
    expect rows_drawn(cell, ": seated") == placed.count(member => member.answer is :sits)
    expect rows_drawn(cell, ": no answer") == placed.count(member => member.answer is :missing)
    expect rows_drawn(cell, " with no place") == own.size - placed.size
  }
}

test "a crowd's stadium is the very one that it has alone" {
  outcomes = numbered(3)
  svg = picture.draw(outcomes, by_plan, Home {})
  for each in outcomes {
    alone = ruler.svg_for(each.rolled).cut_text("translate(0 130)'>").1
    stadium = alone?.cut_text("\n</g>\n<g filter='url(#clay)'><rect x='100'").0
    expect svg.count(stadium else panic("it has a stadium")) == 1
  }
}

test "the same share is the same height in every stadium" {
  cells = cells_in(page_for(numbered(each(1, 2, 4, 5, 12))))
  first = posts_in(cells[0])[0]
  height = first[0].y - first[1].y
  expect height > 56.0
  for cell in cells {
    (posts, beads) = (posts_in(cell), beads_in(cell))
    expect posts.size == 3
    for at, share in [1.0, 0.75, 0.25] {
      (foot, line) = (posts[at][0], if at < 2 { ("#ee3f2b", "54") } else { ("#a3172b", "5") })
      level = foot.moved(0.0, -height * share)
      expect is_at(posts[at][1], foot.moved(0.0, -height))
      expect beads.any(bead => is_at(bead.center(), level))
      expect ruler.passes_through(strokes(cell, line.0, line.1)[0], level)
    }
  }
}

test "the stadiums are one size, in a grid, each under a name and a headline that can be read" {
  count = each(1, 2, 3, 4, 5, 12)
  ending = each("", " and its very long name".repeat(5), "W".repeat(99))
  outcomes =
    crowds_named(List.filled_by(count, at => "plan {at}{if at % 2 == 0 { ending } else { "" }}"))
  page = page_for(outcomes)
  page_height = page[0].get("viewBox").cut_last(' ').1?.to_float() else panic("it has a height")
  var stadiums = List<Area>()
  var taken = List<Area>()
  for at, cell in cells_in(page) {
    scene = cell[scene_in(cell)]
    (corner, far) = (scene.at(0.0, 0.0), scene.at(2560.0, 1945.0))
    area = Area {
      center: corner.toward(far, 0.5),
      width: far.x - corner.x,
      height: far.y - corner.y,
    }

    stadiums.push(area)

    heading = cell[..scene_in(cell)]
    expect words_in(heading).join("").replace(" ", "")
      == "{outcomes[at].name}The wave dies at 2".replace(" ", "")
    for line in heading {
      size = line.number("font-size")
      expect (line.at(0.0, size).y - line.at(0.0, 0.0).y) * 1600.0 / 2560.0 >= 20.0
      expect clay.text_width(line.words, size) < area.width
      expect (line.center().x - area.center.x).abs() < 0.25 and line.center().y < corner.y
    }

    // The whole cell runs from its name to the foot of its plaque.
    plaque = cell.last_where(each => each.is_a("rect")) else panic("it has a plaque")
    top = heading[0].center().y - heading[0].number("font-size") / 2.0
    bottom = plaque.center().y + plaque.number("height") / 2.0
    center = Point { x: area.center.x, y: (top + bottom) / 2.0 }
    whole = Area { center, width: area.width - 1.0, height: bottom - top }
    expect not taken.any(other => other.overlaps(whole))
    expect corner.x >= 0.0 and far.x < 2560.25 and top > 220.0 and bottom < page_height - 400.0
    taken.push(whole)
  }

  columns = Set.of(stadiums.map(area => clay.number(area.center.x))).size
  expect stadiums.size == count and columns == [1, 2, 2, 2, 3][min(count, 5) - 1]
  for at, area in stadiums {
    expect area.width.is_near(stadiums[0].width, 0.01)
    expect area.height.is_near(stadiums[0].height, 0.01)
    expect is_at(area.center, Point {
      x: stadiums[at % columns].center.x,
      y: stadiums[at - at % columns].center.y,
    })
  }
}

test "the stadiums share one key, and a title that names the column" {
  words = words_in(page_for(numbered(3)))
  expect words[0] == "Where the wave dies, for each “plan”"
  for once in ["railing = 50%, post = 100%", "72 rows: 48 standing, 24 seated."] {
    expect words.count(each => each == once) == 1
  }
}

test "a figure stands for as many rows in a small crowd as in the largest" {
  file =
    "plan,spend,back\n" + "a,1,yes\n".repeat(12) + "a,,no\n".repeat(7) + "b,1,no\n".repeat(2001)
  page = page_for(outcomes_of(file + "c,1,\n".repeat(6), by_plan))
  titles = cells_in(page).map(
    cell => cell.filter(each => each.is_a("title")).map(title => copy title.words.first_bytes(6))
  )
  expect titles[0].sorted() == ["2 rows", "2 rows", "5 rows", "5 rows", "5 rows"]
  expect titles[1].size == 401 and titles[2] == ["5 rows", "line 2"]
  expect words_in(page).count(line => line.starts_with("Each figure is up to 5 rows")) == 1
}

test "a crowd with no wave has just its coats and its count" {
  file = "plan,spend,back\nbusy,1,yes\nquiet,1,\nquiet,,yes\n"
  quiet = cells_in(page_for(outcomes_of(file, by_plan)))[1]
  expect words_in(quiet).join(" ")
    == "quiet No wave to measure "
      + "2 rows: 0 standing, 0 seated, 1 with no answer, 1 with no value to seat them by."
  expect quiet.count(each => each.get("href") == "#coat") == 2
  expect not quiet.any(each => each.is_a("path"))
}

test "however many coats a crowd with no wave has, they stay where its stadium would be" {
  file = "plan,spend,back\nbusy,1,yes\n" + "quiet,,\n".repeat(each(1, 48, 99, 1000))
  quiet = cells_in(page_for(outcomes_of(file, by_plan)))[1]
  scene = quiet[scene_in(quiet)]
  for coat in quiet.filter(each => each.is_a("title")) {
    (corner, far) = (coat.at(-26.0, -52.0), coat.at(26.0, 6.0))
    expect scene.at(0.0, 0.0).x < corner.x and far.x < scene.at(2560.0, 0.0).x
    expect scene.at(0.0, 0.0).y < corner.y and far.y < scene.at(0.0, 1945.0).y
  }
}

test "neither a crowd's name nor its column can become markup" (extra: Text) {
  set_time_limit(120s)
  text = each("</svg>", "<!--", "]]>", "'/><g a='", "&lt;", "\u{0}\u{1b}\u{ffff}") + extra
  var outcomes = numbered(1)
  plain = picture.draw(outcomes, by_plan, Home {})
  outcomes[0].name = text
  svg = picture.draw(outcomes, crowd.Request { ..by_plan, each: text }, Home {})
  expect svg.chars.all(c => c is '\t' | '\n' | '\r' | ' '..='\u{fffd}' or c > '\u{ffff}')
  expect without_repeats(outline(svg)) == without_repeats(outline(plain))
}

// A name may take any number of lines.
fn without_repeats(take shape: List<(Size, Text)>) -> List<(Size, Text)> {
  shape.dedup()
  shape
}
