// Puts what the wave did into words.
import unicode
import ./attendance { Home }
import ./bands
import ./crowd
import ./outcome { Outcome }
import ./sections { Section, Tally }
import ./wave { Wave }

// Returns the section's band, or else its lowest and highest values, whichever way the wave goes.
pub fn range(rolled: Wave, section: Section, dash: Str = " to ") -> Text {
  (first, last) = (rolled.rows[section.from], rolled.rows[section.to - 1])
  if not rolled.aisles.is_empty() { return bands.name(rolled.aisles, first) }
  if first.key == last.key { return first.written }
  (low, high) = if first.key < last.key { (first, last) } else { (last, first) }
  "{low.written}{dash}{high.written}"
}

pub fn fraction(tally: Tally) -> Text {
  if tally.answered() == 0 { return "no answers" }
  "{tally.standing.with_commas()} of {tally.answered().with_commas()}"
}

pub fn headline(each: Outcome) -> Text {
  if not each.has_wave() { return "No wave to measure" }
  row = each.rolled.died_at() else return "The wave goes all the way around"
  "The wave dies at {row.written}"
}

pub fn title_of_crowds(column: Str) -> Text {
  "Where the wave dies, for each “{unicode.truncate(column, 60)}”"
}

pub fn evidence(rolled: Wave) -> Text {
  flop = rolled.flop else return "At least half stand in every section that answered."
  section = rolled.sections[flop]
  found = "In the section for {range(rolled, section)}, {fraction(section.tally)} stand"
  if rolled.sections[..flop].all(earlier => earlier.tally.answered() == 0) {
    return "{found}, so it never gets going."
  }

  "{found}: the first share below half."
}

// Counts the rows of all these crowds together.
pub fn census(outcomes: [Outcome]) -> Text {
  tallies = outcomes.map(each => sections.tally(each.rolled.rows))
  total = Tally {
    standing: tallies.sum(tally => tally.standing),
    sitting: tallies.sum(tally => tally.sitting),
    missing: tallies.sum(tally => tally.missing),
  }

  unplaced = outcomes.sum(each => each.unplaced)
  var counts: List<Text> = ["{total.standing.with_commas()} standing"]
  counts.push("{total.sitting.with_commas()} seated")
  if total.missing > 0 { counts.push("{total.missing.with_commas()} with no answer") }
  if unplaced > 0 {
    counts.push("{unplaced.with_commas()} with no value to seat them by")
  }

  "{(total.answered() + total.missing + unplaced).with_noun("row", "rows")}: {counts.join(", ")}."
}

// The lines that account for every row of the file.
pub fn counts(outcomes: [Outcome], home: Home) -> List<Text> {
  [census(outcomes)] + stayed_home(home)
}

// The lines that follow the count of rows. Without --where, there are none.
fn stayed_home(home: Home) -> List<Text> {
  test = home.test else return []
  var lines: List<Text> = [
    "{home.failing.with_noun("row", "rows")} stayed home, failing \"{test}\".",
  ]
  if home.unanswered > 0 {
    lines.push(
      "{home.unanswered.with_noun("row", "rows")} stayed home, with no answer to \"{test}\"."
    )
  }

  lines
}

// Returns none if every figure is one row.
pub fn grouping(group: Size) -> Text? {
  if group == 1 { return none }
  "Each figure is up to {group.with_commas()} rows of one section with the same answer, "
    + "and is smaller if it has fewer. Heights count every row."
}

// Says whether the wave died at once, and would have got going from the other end.
fn is_backward(rolled: Wave) -> Bool {
  last = rolled.sections[rolled.sections.size - 1].tally
  rolled.flop == 0 and last.answered() > 0 and not last.is_below_half()
}

// With --each, every crowd has its lines under its name, and the totals follow. Without it, the
// totals are the one crowd's own count.
pub fn summary(
  outcomes: [Outcome],
  request: crowd.Request,
  absent: attendance.Absent?,
  home: Home,
) -> List<Text> {
  proved require request.each is not none or outcomes.size == 1

  var totals = counts(outcomes, home)
  if grouping(outcome.group_size(outcomes)) is some(note) { totals.push(note) }
  var lines = if request.each is none {
    crowd_lines(outcomes[0], totals)
  } else {
    by_name(outcomes) + totals
  }

  if absent is some(named) {
    lines.push("No row has \"{named.typed}\" for {named.column}.")
  }

  lines
}

fn by_name(outcomes: [Outcome]) -> List<Text> {
  var lines = List<Text>()
  for at, each in outcomes {
    for line in crowd_lines(each, [census(outcomes[at..=at])]) { lines.push("{each.name}: {line}") }
  }

  lines
}

fn crowd_lines(each: Outcome, counted: [Text]) -> List<Text> {
  if not each.has_wave() { return ["{headline(each)}."] + counted }
  rolled = each.rolled
  var lines: List<Text> = ["{headline(each)}. {evidence(rolled)}"] + counted
  if rolled.loneliest is some(at) {
    lines.push(
      "The loneliest one standing is {rolled.rows[at].name}, at {rolled.rows[at].written}."
    )
  }

  if is_backward(rolled) {
    other = if rolled.start is :low { "high" } else { "low" }
    lines.push("The other end is on its feet: try --from {other}.")
  }

  lines
}
