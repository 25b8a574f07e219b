// Divides a crowd into sections, and counts who stands in each. An aisle runs between two sections,
// and there's room for one wherever the value changes. A break is where people stop standing.
import ./crowd { Row }
import ./question { Answer }

part proofs/sections

// Each section needs room on the rim for its label.
pub type Count = Int where 1 <= it <= 24

pub data Tally { standing: Size, sitting: Size, missing: Size }

pub fn Tally.answered(self) -> Int { @standing + @sitting }

pub fn Tally.is_below_half(self) -> Bool {
  // A section where nobody answered isn't below half, and nor is a dead heat.
  claim result == (2 * @standing < @standing + @sitting)

  @standing < @sitting
}

pub fn tally(rows: [Row]) -> Tally {
  claim is_tally_of(result, rows)
  claim result.standing + result.sitting + result.missing == rows.size

  Tally {
    standing: rows.count(row => row.answer is :stands),
    sitting: rows.count(row => row.answer is :sits),
    missing: rows.count(row => row.answer is :missing),
  }
}

pub spec fn is_tally_of(counted: Tally, rows: [Row]) -> Bool {
  counted.standing == rows.count(row => row.answer is :stands)
    and counted.sitting == rows.count(row => row.answer is :sits)
    and counted.missing == rows.count(row => row.answer is :missing)
}

// The section holds `rows[from..to]`.
pub data Section { from: Size, to: Size, tally: Tally } where from < to

// A small crowd gets fewer sections, so that one person doesn't decide a share.
pub fn usual_count(rows: [Row]) -> Count {
  answers = rows.count(row => row.answer is not :missing)
  (answers.isqrt() * 3 / 4).clamp(2, 12)
}

// Makes at most `wanted` sections, as even as ties allow. The rows may rise or fall.
pub fn divide(rows: [Row], wanted: Count) -> List<Section> {
  claim is_division_of(result, rows)
  claim result.size <= wanted
  claim if value_count(rows) <= wanted {
    every section in result { has_one_value(rows, section.from, section.to) }
  } else {
    every at, section in result { is_even(section, rows, wanted - at) }
  }

  claim if wanted > 1 and value_count(rows) > 1 { result.size > 1 }

  has_few_values = rows.chunks_by(row => row.key).size <= wanted
  var sections = List<Section>(), from = 0
  while from < rows.size {
    invariant from <= rows.size
      and is_division_of(sections, rows[..from])
      and from == end_of(sections)
    invariant from == 0 or has_room_for_aisle(rows, from)
    invariant if has_few_values {
      sections.size + value_count(rows[from..]) <= wanted
    } else {
      sections.size <= wanted and (sections.size < wanted or from == rows.size)
    }

    invariant if has_few_values {
      every section in sections { has_one_value(rows, section.from, section.to) }
    }

    invariant if not has_few_values {
      every at, section in sections { is_even(section, rows, wanted - at) }
    }

    size = if has_few_values { 1 } else { (rows.size - from).ceil_div(wanted - sections.size) }
    to = nearest_value_boundary(rows, from, from + size)
    prove if has_few_values { has_one_value(rows, from, to) }

    // The section uses up just one value, so those that are left can still have a section each.
    proof if has_few_values { one_value_fewer(rows, from, to) }
    sections.push(Section { from, to, tally: tally(rows[from..to]) })
    from = to
  }

  proof if sections.size == 1 and wanted > 1 { whole_crowd_section(rows, sections[0], wanted) }
  sections
}

// An even division seldom falls just where the crowd stops standing. This moves the aisle before
// section `flop` to the place where those standing have their greatest lead over those sitting.
pub fn move_aisle(take sections: List<Section>, rows: [Row], flop: Size) -> List<Section> {
  proved require is_division_of(sections, rows)
  require 0 < flop < sections.size and sections[flop].tally.is_below_half()
  claim is_division_of(result, rows)
  claim differs_only_at(result, old sections, flop)
  claim has_greatest_lead(rows, result[flop - 1].from, result[flop].from, result[flop].to)

  // Moving the aisle neither revives the wave nor kills it sooner.
  claim result[flop].tally.is_below_half()
  claim if not (old sections)[flop - 1].tally.is_below_half() {
    not result[flop - 1].tally.is_below_half()
  }

  (from, to) = (sections[flop - 1].from, sections[flop].to)
  aisle =
    greatest_lead(rows, from, to, sections[flop].from) else panic("the old aisle is between these")
  sections[flop - 1] = Section { from, to: aisle, tally: tally(rows[from..aisle]) }
  sections[flop] = Section { from: aisle, to, tally: tally(rows[aisle..to]) }
  sections
}

// A break near an end of the crowd has no aisle to move there. This parts section `end` in two if
// it holds such a break.
pub fn add_aisle(take sections: List<Section>, rows: [Row], end: Size) -> List<Section> {
  proved require is_division_of(sections, rows)
  require end < sections.size
  claim is_division_of(result, rows)
  claim if result.size == (old sections).size {
    result == old sections and has_no_end_break(rows, result[end])
  } else {
    is_parted_at(result, old sections, end)
      and is_end_break(rows, (old sections)[end], result[end].to)
      and not result[end].tally.is_below_half()
      and result[end + 1].tally.is_below_half()
  }

  Section { from, to, .. } = sections[end]
  aisle = end_break(rows, sections[end]) else return sections
  sections[end] = Section { from, to: aisle, tally: tally(rows[from..aisle]) }
  sections.insert(end + 1, Section { from: aisle, to, tally: tally(rows[aisle..to]) })
  sections
}

// Finds where a piece that goes against its section's share can be cut off: those who stand at the
// start of a section that's below half, or those who sit at the end of one that isn't.
fn end_break(rows: [Row], section: Section) -> Size? {
  require section.to <= rows.size
  proved require is_tally_of(section.tally, rows[section.from..section.to])
  claim match result {
    some(at) => is_end_break(rows, section, at)
    none => has_no_end_break(rows, section)
  }

  at = try greatest_lead(rows, section.from, section.to, near: section.from)
  (before, after) = (tally(rows[section.from..at]), tally(rows[at..section.to]))
  (agreeing, answered) = if section.tally.is_below_half() {
    (before.standing, before.answered())
  } else {
    (after.sitting, after.answered())
  }

  // Any fewer, and a few rows would decide a share.
  if agreeing >= 5 and 5 * agreeing >= 4 * answered { at } else { none }
}

// Of equally good places, this takes the one that's closest to `near`.
fn greatest_lead(rows: [Row], from: Size, to: Size, near: Size) -> Size? {
  require from < to <= rows.size
  claim if result is some(at) { from < at < to and rows[at - 1].key != rows[at].key }
  claim if result is some(at) { has_greatest_lead(rows, from, at, to) }
  claim if result is some(at) and near == from { is_new_lead(rows, from, at) }
  claim if result is none {
    every other in from + 1..to { not has_room_for_aisle(rows, other) }
  }

  var best: Size? = none, best_score = (0, 0), lead = 0
  for at in from + 1..to {
    invariant lead == lead_in(rows[from..at - 1])
    invariant match best {
      some(place) => from < place < at
        and best_score.0 == lead_in(rows[from..place])
        and has_greatest_lead(rows, from, place, at)
        and if near == from {
          best_score.1 == from - place and is_new_lead(rows, from, place)
        }
      none => every other in from + 1..at { not has_room_for_aisle(rows, other) }
    }

    lead += match rows[at - 1].answer {
      :stands => 1
      :sits => -1
      :missing => 0
    }

    score = (lead, -(at - near).abs())
    if is_value_boundary(rows, at) and (best is none or score > best_score) {
      best = at
      best_score = score
    }
  }

  best
}

// The sections follow each other from the first row to the last, each is counted correctly, and
// none ends between equal values.
pub spec fn is_division_of(sections: [Section], rows: [Row]) -> Bool {
  end_of(sections) == rows.size
    and every at in 0..sections.size { sections[at].from == end_of(sections[..at]) }
    and every section in sections {
      section.to <= rows.size
        and is_tally_of(section.tally, rows[section.from..section.to])
        and (section.to == rows.size or rows[section.to - 1].key != rows[section.to].key)
    }
}

// A section may end here without parting equal values.
pub spec fn has_room_for_aisle(rows: [Row], at: Int) -> Bool {
  0 < at <= rows.size and (at == rows.size or rows[at - 1].key != rows[at].key)
}

// In rows that are in order, this is the number of different values.
pub spec fn value_count(rows: [Row]) -> Int { rows.chunks_by(row => row.key).size }

pub spec fn has_one_value(rows: [Row], from: Int, to: Int) -> Bool {
  0 <= from < to <= rows.size and every at in from..to { rows[at].key == rows[from].key }
}

// No other place for an aisle would bring the section nearer to an equal share of the rows that are
// left, when those are shared among `left` sections.
pub spec fn is_even(section: Section, rows: [Row], left: Int) -> Bool {
  if left < 1 { return false }
  ideal = section.from + (rows.size - section.from + left - 1) / left
  every other in section.from + 1..=rows.size {
    if has_room_for_aisle(rows, other) { (section.to - ideal).abs() <= (other - ideal).abs() }
  }
}

// The two divisions are the same, apart from the aisle before section `moved`.
pub spec fn differs_only_at(one: [Section], other: [Section], moved: Int) -> Bool {
  one.size == other.size and every at in 0..one.size {
    (at == moved or one[at].from == other[at].from)
      and (at == moved - 1 or one[at].to == other[at].to)
  }
}

// `parted` is `whole`, but with two sections in place of section `end`.
pub spec fn is_parted_at(parted: [Section], whole: [Section], end: Int) -> Bool {
  0 <= end < whole.size
    and parted.size == whole.size + 1
    and every at in 0..end { parted[at] == whole[at] }
    and every at in end + 1..whole.size { parted[at + 1] == whole[at] }
}

// This is the first place in the section where those standing have their greatest lead, and the end
// piece that it cuts off goes clearly against the section's share.
pub spec fn is_end_break(rows: [Row], section: Section, aisle: Int) -> Bool {
  has_greatest_lead(rows, section.from, aisle, section.to)
    and has_room_for_aisle(rows, aisle)
    and is_new_lead(rows, section.from, aisle)
    and if lead_in(rows[section.from..section.to]) < 0 {
      is_clear_piece(rows[section.from..aisle], :stands)
    } else {
      is_clear_piece(rows[aisle..section.to], :sits)
    }
}

pub spec fn has_no_end_break(rows: [Row], section: Section) -> Bool {
  every aisle in section.from + 1..section.to { not is_end_break(rows, section, aisle) }
}

// At least five gave this answer, and at least 80% of those who gave any.
spec fn is_clear_piece(piece: [Row], answer: Answer) -> Bool {
  standing = piece.count(row => row.answer is :stands)
  sitting = piece.count(row => row.answer is :sits)
  agreeing = if answer is :stands { standing } else { sitting }
  agreeing >= 5 and 100 * agreeing >= 80 * (standing + sitting)
}

// Those standing are further ahead here than at any earlier place for an aisle since `from`.
spec fn is_new_lead(rows: [Row], from: Int, aisle: Int) -> Bool {
  0 <= from < aisle <= rows.size and every other in from + 1..aisle {
    if has_room_for_aisle(rows, other) { lead_in(rows[from..other]) < lead_in(rows[from..aisle]) }
  }
}

// No other place for an aisle between `from` and `to` leaves those standing further ahead of those
// sitting.
pub spec fn has_greatest_lead(rows: [Row], from: Int, aisle: Int, to: Int) -> Bool {
  0 <= from < aisle < to <= rows.size and every other in from + 1..to {
    if has_room_for_aisle(rows, other) { lead_in(rows[from..other]) <= lead_in(rows[from..aisle]) }
  }
}

spec fn lead_in(rows: [Row]) -> Int {
  rows.count(row => row.answer is :stands) - rows.count(row => row.answer is :sits)
}

pub spec fn end_of(sections: [Section]) -> Int {
  if sections.size == 0 { 0 } else { sections[sections.size - 1].to }
}

// Returns the place after `from` that's nearest to `ideal` and doesn't part equal values.
fn nearest_value_boundary(rows: [Row], from: Size, ideal: Size) -> Size {
  require from < ideal <= rows.size
  claim from < result <= rows.size
  claim result == rows.size or rows[result - 1].key != rows[result].key
  claim every other in from + 1..=rows.size {
    if has_room_for_aisle(rows, other) { (result - ideal).abs() <= (other - ideal).abs() }
  }

  var before = ideal, after = ideal
  while before > from and not is_value_boundary(rows, before) { before -= 1 }
  while not is_value_boundary(rows, after) { after += 1 }
  if before > from and ideal - before < after - ideal { before } else { after }
}

// The row before this place is the last one with its value.
fn is_value_boundary(rows: [Row], at: Size) -> Bool {
  at == rows.size or rows[at - 1].key != rows[at].key
}
