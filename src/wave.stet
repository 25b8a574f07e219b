// Sends the wave around the crowd, and finds where it dies and who is left standing.
import ./bands { Aisle }
import ./crowd { Row }
import ./sections { Section }

part proofs/wave

// The end of the seating order that the wave starts from.
pub type Start = low | high

// The rows and the sections are in the order that the wave meets them. `flop` is the section where
// it dies, and `loneliest` is a row. `aisles` is empty unless the user set them.
pub data Wave {
  start: Start,
  rows: List<Row>,
  sections: List<Section>,
  flop: Size?,
  loneliest: Size?,
  aisles: List<Aisle> = [],
}

// `asked` is the number of sections that the user asked for, if any.
pub fn roll(take seated: List<Row>, start: Start, asked: sections.Count?) -> Wave {
  proved require crowd.is_rising(seated)
  spec section_count = asked else sections.usual_count(result.rows)
  spec even = sections.divide(result.rows, section_count)
  spec has_added_aisle = result.sections.size > even.size
  claim result.start == start
  claim result.rows == if start is :low { old seated } else { (old seated).reversed() }
  claim sections.is_division_of(result.sections, result.rows)

  // Every value in a section comes strictly before every value beyond it, so equal values are never
  // in different sections.
  claim every section in result.sections {
    every inside in section.from..section.to {
      every beyond in section.to..result.rows.size {
        comes_before(result.rows[inside], result.rows[beyond], start)
      }
    }
  }

  // There are no more sections than were asked for, and the crowd is never lumped into one.
  claim result.sections.size <= (asked else section_count + 1)
  claim if section_count > 1 and sections.value_count(result.rows) > 1 { result.sections.size > 1 }
  claim if sections.value_count(result.rows) <= section_count {
    every section in result.sections {
      sections.has_one_value(result.rows, section.from, section.to)
    }
  }

  // Unless an aisle was added, the sections are the even ones, and the wave dies where it would in
  // those. Only the aisle before the flop has moved, to where those standing have their greatest
  // lead.
  claim if not has_added_aisle {
    sections.differs_only_at(result.sections, even, result.flop else 0)
      and result.flop == first_below_half(even)
  }

  claim if result.flop is some(at) and at > 0 {
    sections.has_greatest_lead(
      result.rows,
      result.sections[at - 1].from,
      result.sections[at].from,
      result.sections[at].to,
    )
  }

  // An aisle is only added at a break near an end. The wave dies just after it, and no other moves.
  claim if has_added_aisle {
    asked is none
      and result.flop is some(at)
      and is_end_section(even, at - 1)
      and sections.is_parted_at(result.sections, even, at - 1)
      and sections.is_end_break(result.rows, even[at - 1], result.sections[at].from)
  }

  // No such break is missed.
  claim if asked is none and not has_added_aisle {
    every at, section in even {
      if is_end_section(even, at) { sections.has_no_end_break(result.rows, section) }
    }
  }

  claim dies_at_first_chance(result) and names_the_loneliest(result)
  claim result.aisles.is_empty()

  rows = if start is :low { seated } else { seated.reversed() }
  var divided = sections.divide(rows, asked else sections.usual_count(rows))
  if first_below_half(divided) is some(at) and at > 0 {
    divided = sections.move_aisle(divided, rows, at)
  } else if asked is none and end_section(divided) is some(end) {
    divided = sections.add_aisle(divided, rows, end)
  }

  send(start, rows, divided)
}

// Like `roll`, but the sections are the bands between the user's own aisles.
pub fn roll_in_bands(take seated: List<Row>, start: Start, aisles: [Aisle]) -> Wave {
  proved require crowd.is_rising(seated)
  claim result.start == start and result.aisles == aisles
  claim result.rows == if start is :low { old seated } else { (old seated).reversed() }
  claim sections.is_division_of(result.sections, result.rows)

  // No aisle runs through a section, and there's one between it and every row beyond it. So none
  // has moved, none is added, and no band has two sections.
  claim every section in result.sections {
    every inside in section.from..section.to {
      not bands.are_parted(result.rows[section.from], result.rows[inside], aisles)
        and every beyond in section.to..result.rows.size {
          bands.are_parted(result.rows[inside], result.rows[beyond], aisles)
        }
    }
  }

  claim dies_at_first_chance(result) and names_the_loneliest(result)

  rows = if start is :low { seated } else { seated.reversed() }
  divided = bands.divide(rows, aisles)
  Wave { ..send(start, rows, divided), aisles }
}

fn send(start: Start, take rows: List<Row>, take divided: List<Section>) -> Wave {
  flop = first_below_half(divided)
  lonely = if flop is some(at) { loneliest(rows, divided[at].from) } else { none }
  Wave { start, rows, sections: divided, flop, loneliest: lonely }
}

// The wave gets past every section where at least half stand, and no other.
spec fn dies_at_first_chance(wave: Wave) -> Bool {
  if wave.flop is some(at)
      and not (at < wave.sections.size and wave.sections[at].tally.is_below_half()) {
    return false
  }

  every section in wave.sections[..wave.flop else wave.sections.size] {
    2 * section.tally.standing >= section.tally.standing + section.tally.sitting
  }
}

spec fn names_the_loneliest(wave: Wave) -> Bool {
  flop = wave.flop else return wave.loneliest is none
  if flop >= wave.sections.size { return false }
  from = wave.sections[flop].from

  // Nobody is singled out who sat, or didn't answer, or stood while the wave was alive.
  is_an_exception: Bool = if wave.loneliest is some(row) {
    from <= row < wave.rows.size and wave.rows[row].answer is :stands
  } else {
    true
  }

  // If anyone stands beyond the flop, someone is named who is at least as lonely.
  is_an_exception and every other in from..wave.rows.size {
    if wave.rows[other].answer is :stands {
      wave.loneliest is some(row) and is_as_lonely(wave.rows, row, other)
    }
  }
}

// This is the first section and the wave dies in it, or it's the last with answers and the wave
// survives.
spec fn is_end_section(even: [Section], end: Int) -> Bool {
  if not 0 <= end < even.size { return false }
  if even[end].tally.standing < even[end].tally.sitting { return end == 0 }
  every at, section in even {
    section.tally.standing >= section.tally.sitting
      and if at >= end {
        (section.tally.standing + section.tally.sitting > 0) == (at == end)
      }
  }
}

spec fn comes_before(one: Row, other: Row, start: Start) -> Bool {
  if start is :low { one.key < other.key } else { one.key > other.key }
}

// However many people sit between `other` and everyone else who stands, at least as many do for
// `person`.
spec fn is_as_lonely(rows: [Row], person: Int, other: Int) -> Bool {
  every sitting in 0..=rows.size {
    if is_cut_off(rows, other, sitting) { is_cut_off(rows, person, sitting) }
  }
}

spec fn is_cut_off(rows: [Row], person: Int, sitting: Int) -> Bool {
  0 <= person < rows.size and every other in 0..rows.size {
    if other != person and rows[other].answer is :stands {
      sitting_in(rows[min(person, other)..max(person, other)]) >= sitting
    }
  }
}

spec fn sitting_in(rows: [Row]) -> Int { rows.count(row => row.answer is :sits) }

fn first_below_half(divided: [Section]) -> Size? {
  divided.find_where(section => section.tally.is_below_half())
}

// Returns the section that the wave would die in, or else the last one that has answers.
fn end_section(divided: [Section]) -> Size? {
  first_below_half(divided) else divided.find_last_where(section => section.tally.answered() > 0)
}

// The wave is dead from the section of its flop onward, even where the share recovers.
pub fn Wave.is_dead_in(self, section: Size) -> Bool { @flop is some(flop) and section >= flop }

// Returns the row whose value goes on the flag.
pub fn Wave.died_at(self) -> read Row? {
  claim (result is none) == (@flop is none)

  // In any wave from `roll`, it's someone in the flop's section who answered, and the wave met only
  // coats there before them.
  claim if sections.is_division_of(@sections, @rows)
      and @flop is some(flop)
      and @sections[flop].tally.is_below_half() {
    any seat in @sections[flop].from..@sections[flop].to {
      result == @rows[seat]
        and @rows[seat].answer is not :missing
        and every earlier in @sections[flop].from..seat { @rows[earlier].answer is :missing }
    }
  }

  section = @sections[try @flop]
  coats = @rows[section.from..section.to].find_where(row => row.answer is not :missing)
    else panic("someone sits in a section that's below half")
  @rows[section.from + coats]
}

// Someone standing, with the number of people who sit between them and the one who stands before.
data Stander { row: Size, gap: Int }

// The loneliest has the most people sitting between them and the nearest other person standing. A
// tie goes to whoever has more sitting on both sides together, and then to the later seat.
fn loneliest(rows: [Row], from: Size) -> Size? {
  claim if result is some(row) { from <= row < rows.size and rows[row].answer is :stands }
  claim every other in from..rows.size {
    if rows[other].answer is :stands { result is some(row) and is_as_lonely(rows, row, other) }
  }

  var standers = List<Stander>(), gap = 0
  for at, row in rows {
    // The list misses nobody so far, and `gap` counts from the last person in it.
    invariant lists_standers(standers, rows, at)
      and gap == sitting_in(rows[row_after(standers, standers.size)..at])

    match row.answer {
      :stands => standers.push(Stander { row: at, gap: replace(edit gap, 0) })
      :sits => gap += 1
      :missing => {}
    }
  }

  var best: Size? = none, best_score = (0, 0)
  for at, stander in standers {
    invariant if best is none { best_score == (0, 0) }
    invariant if best is some(row) { standers.size == 1 or is_cut_off(rows, row, best_score.0) }
    invariant every other in from..row_after(standers, at) {
      if rows[other].answer is :stands {
        best is some(row)
          and if standers.size == 1 {
            other == row
          } else {
            not is_cut_off(rows, other, best_score.0 + 1)
          }
      }
    }

    after = standers.get(at + 1)?.gap else gap

    // Nobody stands beyond the ends of the bowl, so an end is never the nearer side.
    nearest = if at == 0 {
      after
    } else if at == standers.size - 1 {
      stander.gap
    } else {
      min(stander.gap, after)
    }

    proof if standers.size > 1 { nearest_is_a_neighbor(standers, rows, at, nearest) }
    score = (nearest, stander.gap + after)
    if stander.row >= from and score >= best_score {
      best = stander.row
      best_score = score
    }
  }

  best
}
