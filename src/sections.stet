// Divides a crowd into sections, and counts who stands in each.
import ./crowd { Row }

// Each section needs room on the rim for its label.
pub type Count = Int where 1 <= it <= 24

pub data Tally { standing: Size, sitting: Size, missing: Size }

pub fn Tally.answered(self) -> Int { @standing + @sitting }

pub fn Tally.is_below_half(self) -> Bool {
  // A section where nobody answered isn't below half, and nor is a dead heat.
  claim result == (2 * @standing < @standing + @sitting)

  @standing < @sitting
}

pub fn tally(rows: [Row]) -> Tally {
  claim is_tally_of(result, rows)
  claim result.standing + result.sitting + result.missing == rows.size

  Tally {
    standing: rows.count(row => row.answer is :stands),
    sitting: rows.count(row => row.answer is :sits),
    missing: rows.count(row => row.answer is :missing),
  }
}

pub spec fn is_tally_of(counted: Tally, rows: [Row]) -> Bool {
  counted.standing == rows.count(row => row.answer is :stands)
    and counted.sitting == rows.count(row => row.answer is :sits)
    and counted.missing == rows.count(row => row.answer is :missing)
}

// The section holds `rows[from..to]`.
pub data Section { from: Size, to: Size, tally: Tally } where from < to

// A small crowd gets fewer sections, so that one person doesn't decide a share.
pub fn usual_count(answers: Size) -> Count { (answers.isqrt() * 3 / 4).clamp(2, 12) }

// Makes at most `wanted` sections, as even as ties allow. The rows may rise or fall.
pub fn divide(rows: [Row], wanted: Count) -> List<Section> {
  claim is_division_of(result, rows)

  has_few_values = rows.chunks_by(row => row.key).size <= wanted
  var sections = List<Section>(), from = 0
  while from < rows.size {
    size = if has_few_values { 1 } else { (rows.size - from).ceil_div(wanted - sections.size) }
    to = nearest_break(rows, from, from + size)
    sections.push(Section { from, to, tally: tally(rows[from..to]) })
    from = to
  }

  sections
}

// An even division seldom falls just where the crowd stops standing. This moves the aisle before
// section `flop` to the place where those standing have their greatest lead over those sitting.
pub fn move_aisle(take sections: List<Section>, rows: [Row], flop: Size) -> List<Section> {
  proved require is_division_of(sections, rows)
  require 0 < flop < sections.size and sections[flop].tally.is_below_half()
  claim is_division_of(result, rows)

  (from, to) = (sections[flop - 1].from, sections[flop].to)
  aisle =
    greatest_lead(rows, from, to, sections[flop].from) else panic("the old aisle is between these")
  sections[flop - 1] = Section { from, to: aisle, tally: tally(rows[from..aisle]) }
  sections[flop] = Section { from: aisle, to, tally: tally(rows[aisle..to]) }
  sections
}

// Of equally good places, this takes the one that's closest to `near`.
fn greatest_lead(rows: [Row], from: Size, to: Size, near: Size) -> Size? {
  require from < to <= rows.size
  claim if result is some(at) { from < at < to and rows[at - 1].key != rows[at].key }

  var best: Size? = none, best_score = (0, 0), lead = 0
  for at in from + 1..to {
    lead += match rows[at - 1].answer {
      :stands => 1
      :sits => -1
      :missing => 0
    }

    score = (lead, -(at - near).abs())
    if is_break(rows, at) and (best is none or score > best_score) {
      best = at
      best_score = score
    }
  }

  best
}

// The sections follow each other from the first row to the last, each is counted correctly, and
// none ends between equal values.
pub spec fn is_division_of(sections: [Section], rows: [Row]) -> Bool {
  end_of(sections) == rows.size
    and every at in 0..sections.size { sections[at].from == end_of(sections[..at]) }
    and every section in sections {
      section.to <= rows.size
        and is_tally_of(section.tally, rows[section.from..section.to])
        and (section.to == rows.size or rows[section.to - 1].key != rows[section.to].key)
    }
}

spec fn end_of(sections: [Section]) -> Int {
  if sections.size == 0 { 0 } else { sections[sections.size - 1].to }
}

// Returns the place after `from` that's nearest to `ideal` and doesn't part equal values.
fn nearest_break(rows: [Row], from: Size, ideal: Size) -> Size {
  require from < ideal <= rows.size
  claim from < result <= rows.size
  claim result == rows.size or rows[result - 1].key != rows[result].key

  var before = ideal, after = ideal
  while before > from and not is_break(rows, before) { before -= 1 }
  while not is_break(rows, after) { after += 1 }
  if before > from and ideal - before < after - ideal { before } else { after }
}

fn is_break(rows: [Row], at: Size) -> Bool { at == rows.size or rows[at - 1].key != rows[at].key }
