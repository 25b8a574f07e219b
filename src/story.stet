// Puts what the wave did into words.
import unicode
import ./attendance { Home }
import ./bands
import ./figures
import ./outcome { Outcome }
import ./sections { Section, Tally }
import ./wave { Wave }

// Returns the section's band, or else its lowest and highest values, whichever way the wave goes.
pub fn range(rolled: Wave, section: Section, dash: Str = " to ") -> Text {
  (first, last) = (rolled.rows[section.from], rolled.rows[section.to - 1])
  if not rolled.aisles.is_empty() { return bands.name(rolled.aisles, first) }
  if first.key == last.key { return first.written }
  (low, high) = if first.key < last.key { (first, last) } else { (last, first) }
  "{low.written}{dash}{high.written}"
}

pub fn fraction(tally: Tally) -> Text {
  if tally.answered() == 0 { return "no answers" }
  "{tally.standing.with_commas()} of {tally.answered().with_commas()}"
}

pub fn headline(rolled: Wave) -> Text {
  if rolled.sections.is_empty() { return "No wave to measure" }
  row = rolled.died_at() else return "The wave goes all the way around"
  "The wave dies at {row.written}"
}

pub fn title_of_crowds(column: Str) -> Text {
  "Where the wave dies, for each “{unicode.truncate(column, 60)}”"
}

pub fn evidence(rolled: Wave) -> Text {
  flop = rolled.flop else return "At least half stand in every section that answered."
  section = rolled.sections[flop]
  found = "In the section for {range(rolled, section)}, {fraction(section.tally)} stand"
  if rolled.sections[..flop].all(earlier => earlier.tally.answered() == 0) {
    return "{found}, so it never gets going."
  }

  "{found}: the first share below half."
}

pub fn census(rolled: Wave, unplaced: Size) -> Text {
  counted(sections.tally(rolled.rows), unplaced)
}

pub fn census_of_crowds(outcomes: [Outcome]) -> Text {
  tallies = outcomes.map(each => sections.tally(each.rolled.rows))
  total = Tally {
    standing: tallies.sum(tally => tally.standing),
    sitting: tallies.sum(tally => tally.sitting),
    missing: tallies.sum(tally => tally.missing),
  }

  counted(total, outcomes.sum(each => each.unplaced))
}

fn counted(total: Tally, unplaced: Size) -> Text {
  var counts: List<Text> = ["{total.standing.with_commas()} standing"]
  counts.push("{total.sitting.with_commas()} seated")
  if total.missing > 0 { counts.push("{total.missing.with_commas()} with no answer") }
  if unplaced > 0 {
    counts.push("{unplaced.with_commas()} with no value to seat them by")
  }

  "{(total.answered() + total.missing + unplaced).with_noun("row", "rows")}: {counts.join(", ")}."
}

// The picture's lines that account for every row of the file.
pub fn counts(census: Str, home: Home) -> List<Text> { ["{census}"] + stayed_home(home) }

// The lines that follow the count of rows. Without --where, there are none.
fn stayed_home(home: Home) -> List<Text> {
  test = home.test else return []
  var lines: List<Text> = [
    "{home.failing.with_noun("row", "rows")} stayed home, failing \"{test}\".",
  ]
  if home.unanswered > 0 {
    lines.push(
      "{home.unanswered.with_noun("row", "rows")} stayed home, with no answer to \"{test}\"."
    )
  }

  lines
}

// Returns none if every figure is one row.
pub fn grouping(group: Size) -> Text? {
  if group == 1 { return none }
  "Each figure is up to {group.with_commas()} rows of one section with the same answer, "
    + "and is smaller if it has fewer. Heights count every row."
}

// Says whether the wave died at once, and would have got going from the other end.
fn is_backward(rolled: Wave) -> Bool {
  last = rolled.sections[rolled.sections.size - 1].tally
  rolled.flop == 0 and last.answered() > 0 and not last.is_below_half()
}

pub fn summary(
  rolled: Wave,
  unplaced: Size,
  absent: attendance.Absent? = none,
  home: Home = Home {},
) -> List<Text> {
  var notes = stayed_home(home)
  if grouping(figures.group_size(rolled.rows.size + unplaced)) is some(note) { notes.push(note) }
  var lines = crowd_lines(rolled, unplaced, notes)
  if absent is some(named) { lines.push(absence(named)) }
  lines
}

// The summary for --each. Its notes are about the whole file.
pub fn summary_of_crowds(
  outcomes: [Outcome],
  absent: attendance.Absent?,
  home: Home = Home {},
) -> List<Text> {
  var lines = List<Text>()
  for each in outcomes {
    for line in crowd_lines(each.rolled, each.unplaced, []) { lines.push("{each.name}: {line}") }
  }

  lines.push(census_of_crowds(outcomes))
  lines.append(stayed_home(home))
  if grouping(outcome.group_size(outcomes)) is some(note) { lines.push(note) }
  if absent is some(named) { lines.push(absence(named)) }
  lines
}

fn absence(named: attendance.Absent) -> Text { "No row has \"{named.typed}\" for {named.column}." }

fn crowd_lines(rolled: Wave, unplaced: Size, count_notes: [Text]) -> List<Text> {
  if rolled.sections.is_empty() { return ["{headline(rolled)}.", census(rolled, unplaced)] }
  var lines: List<Text> = ["{headline(rolled)}. {evidence(rolled)}", census(rolled, unplaced)]
  lines.extend(count_notes)
  if rolled.loneliest is some(at) {
    lines.push(
      "The loneliest one standing is {rolled.rows[at].name}, at {rolled.rows[at].written}."
    )
  }

  if is_backward(rolled) {
    other = if rolled.start is :low { "high" } else { "low" }
    lines.push("The other end is on its feet: try --from {other}.")
  }

  lines
}
