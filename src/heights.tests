// Measures the heights in the finished picture, against the posts that are drawn there.
import math { tau }
import ./bowl { Point, rim }
import ./caption
import ./clay
import ./gauge
import ./helpers { PeopleWithAnAnswer, plan_for, rows_of, sorted_rows }
import ./ribbon
import ./ruler { beads_in, is_at, passes_through, posts_in, stadium_for, strokes }
import ./sections
import ./wave { Wave }

const post_height = 170.0

// Returns the point on the page that's this part of a post above the rim. It doesn't use
// `gauge.above`, since that's among what's being tested.
fn over_rim(angle: F64, share: F64) -> Point {
  rim.at(angle).moved(0.0, F64(caption.header_room) - post_height * share)
}

fn expect_true_heights(rolled: Wave) {
  stadium = stadium_for(rolled)
  plan = plan_for(rolled)
  posts = posts_in(stadium)
  beads = beads_in(stadium)
  pins = strokes(stadium, clay.ink, "4")
  ribbons = strokes(stadium, ribbon.red, "54")
  threads = strokes(stadium, ribbon.thread_color, "5")
  expect posts.size == rolled.sections.size
  expect beads.size == rolled.sections.count(section => section.tally.answered() > 0)
  expect ribbons.size == 1 and threads.size == if rolled.flop is none { 0 } else { 1 }

  for at, section in rolled.sections {
    (foot, top) = (posts[at][0], posts[at][1])
    expect is_at(foot, over_rim(plan.wedges[at].angle(0.5), 0.0))
    expect is_at(top, foot.moved(0.0, -post_height))

    (standing, answered) = (section.tally.standing, section.tally.standing + section.tally.sitting)
    if answered == 0 { continue }
    level = foot.toward(top, F64(standing) / F64(answered))
    is_dead = rolled.flop is some(flop) and at >= flop
    expect passes_through(if is_dead { threads[0] } else { ribbons[0] }, level)

    // A bead that has moved aside is just as high, and is pinned to its place on the post.
    bead = beads[rolled.sections[..at].count(earlier => earlier.tally.answered() > 0)].center()
    expect is_at(bead, Point { x: bead.x, y: level.y })
    expect is_at(bead, level) or pins.any(pin => is_at(pin[0], level) and is_at(pin[1], bead))
    expect beads.count(each => is_at(each.center(), bead)) == 1

    percent = if 0 < 100 * standing < answered { "<1%" } else { "{100 * standing / answered}%" }
    expect ruler.words_at(stadium, bead) == [percent]
  }

  // Between the posts too, each point is straight above the rim, at the same scale.
  course = gauge.course(rolled, plan)
  expect follows(ribbons[0], gauge.eased(course.ribbon))
  expect threads.all(thread => follows(thread, gauge.eased(course.thread)))

  end = ribbons[0][ribbons[0].size - 1]
  if rolled.flop is some(flop) {
    // The fallen clay is a row of lumps, which begins where the ribbon gives way to the thread.
    expect is_at(end, over_rim(plan.wedges[flop].from, 0.5)) and is_at(end, threads[0][0])
    expect stadium.any(
      each => each.is_a("circle") and each.get("cx") != "" and is_at(each.center(), end)
    )
  } else {
    expect is_at(end, ribbons[0][0])
  }
}

fn follows(line: [Point], curve: [gauge.Knot]) -> Bool {
  expected = curve.map(knot => over_rim(knot.angle, knot.lift / 1700.0))
  line.size == expected.size and every at in 0..line.size { is_at(line[at], expected[at]) }
}

test "the ribbon, the thread and the beads are drawn as high as each share" (
  people: PeopleWithAnAnswer,
  start: wave.Start,
  count: sections.Count,
) {
  expect_true_heights(wave.roll(sorted_rows(people), start, count))
}

test "the same share is the same height all the way around the bowl" {
  pattern = each("YYYY", "YYnY", "YnYn", "nYnn", "nnnn")
  expect_true_heights(wave.roll(rows_of(pattern.repeat(24)), each(wave.Start.all), 24))
}

test "both sides of an added aisle are drawn as any other section is" {
  (standing, start) = (each(6, 94), each(wave.Start.all))
  (first, last) = if start is :low { ("Y", "n") } else { ("n", "Y") }
  rolled = wave.roll(rows_of(first.repeat(standing) + last.repeat(100 - standing)), start, none)
  expect rolled.sections.size == 8
  expect_true_heights(rolled)
}

test "the railing is half as high as the posts, all the way around" {
  stadium = stadium_for(wave.roll(rows_of(each("YYYn", "Ynnn")), :low, 2))
  bottoms = strokes(stadium, ribbon.railing_color, "9")
  rails = strokes(stadium, ribbon.railing_color, "12")
  expect bottoms.size == 1 and rails.size == 1
  for degree in 0..360 {
    angle = F64(degree) * tau / 360.0
    expect passes_through(bottoms[0], over_rim(angle, 0.0))
    expect passes_through(rails[0], over_rim(angle, 0.5))
  }

  bars = strokes(stadium, ribbon.railing_color, "5")
  expect not bars.is_empty()
  for bar in bars {
    expect passes_through(bottoms[0], bar[0])
    expect is_at(bar[1], bar[0].moved(0.0, -post_height / 2.0))
  }
}

test "the tint reaches from the rim up to the measurement" {
  stadium = stadium_for(wave.roll(rows_of("YYYYnYnnYnnn"), each(wave.Start.all), 4))
  bottom = strokes(stadium, ribbon.railing_color, "9")[0]
  measurement =
    strokes(stadium, ribbon.red, "54")[0] + strokes(stadium, ribbon.thread_color, "5")[0]
  var tops = List<Point>()
  for strip in stadium.filter(each => each.get("fill") == "#ffc247") {
    outline = strip.corners()
    tops.extend(outline[..outline.size / 2])
    expect outline[outline.size / 2..].all(foot => passes_through(bottom, foot))
  }

  expect tops == measurement
}

test "the flag is planted where the ribbon falls, and can be read wherever that is" {
  start = each(wave.Start.all)
  dead = each(0..12)
  rolled = wave.roll(rows_of("Y".repeat(dead) + "n" + "Y".repeat(11 - dead)), start, 12)
  stadium = stadium_for(rolled)
  fold = strokes(stadium, ribbon.thread_color, "5")[0][0]
  splash = stadium.last_where(each => each.is_a("ellipse")) else panic("the clay splashes")
  puddle = splash.at(0.0, 0.0)
  foot = strokes(stadium, "#e2b877", "6")[0][0]
  expect is_at(foot, fold) or ruler.distance(foot, puddle) < 45.0
  expect puddle.y > fold.y + post_height / 2.0 and (puddle.x - fold.x).abs() < 120.0

  texts = stadium.filter(each => each.is_a("text"))
  value = texts[(texts.find_where(each => each.words == "died at") else panic("it dies")) + 1]
  expect value.words == "{dead}" and value.number("font-size") == 54.0
  expect 30.0 < value.center().x < F64(bowl.width) - 30.0
}

test "the measurement is gray over a section of coats, and only there" {
  (pattern, ribbon_posts, thread_posts): (Str, List<Int>, List<Int>) =
    each(("??Y?YY??n???", [0, 3], [5]), ("??Y?YY??Yn??", [0, 3, 5], []), ("Y?Y?Y?n?n?n?", [], []))

  stadium = stadium_for(wave.roll(rows_of(pattern), :low, 6))
  posts = posts_in(stadium)
  for (width, expected) in [("54", ribbon_posts), ("7", thread_posts)] {
    patches = strokes(stadium, "#c9c4cc", width)
    for at, post in posts {
      is_gray = patches.any(patch => patch.any(point => is_over(point, post)))
      expect is_gray == expected.has(at)
    }
  }
}

// A line's points are up to 8 units apart, so one of them is this near a post that it crosses.
fn is_over(point: Point, post: [Point]) -> Bool {
  (point.x - post[0].x).abs() < 5.0 and post[1].y - 5.0 < point.y < post[0].y + 5.0
}
