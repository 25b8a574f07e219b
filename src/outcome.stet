// Sends a wave around each crowd, on its own.
import ./bands
import ./crowd
import ./figures
import ./sections
import ./split { Part }
import ./wave { Wave }

// What the user asked of every wave. `count` is the number of sections.
pub data Rules { start: wave.Start, count: sections.Count?, aisles: List<bands.Aisle> }

// What became of one crowd. If nobody in it answered, `rolled` has its coats and no sections.
pub data Outcome { name: Text, rolled: Wave, unplaced: Size }

pub fn Outcome.has_wave(self) -> Bool { not @rolled.sections.is_empty() }

// The sections hold every row of the bowl, unless there are none and the rows are all coats.
pub spec fn is_accounted_for(rolled: Wave) -> Bool {
  sections.is_division_of(rolled.sections, rolled.rows)
    or (rolled.sections.size == 0 and every row in rolled.rows { row.answer is :missing })
}

pub fn of_parts(take parts: List<Part>, rules: Rules) -> List<Outcome> {
  proved require every part in parts { crowd.is_rising(part.rows) }

  // What becomes of a crowd depends on nothing but its own rows and the rules.
  claim result.size == (old parts).size
  claim every at, part in old parts { result[at] == of_part(part, rules) }
  claim every each in result { is_accounted_for(each.rolled) }

  var outcomes = List<Outcome>()
  for part in take parts { outcomes.push(of_part(part, rules)) }
  outcomes
}

fn of_part(take part: Part, rules: Rules) -> Outcome {
  proved require crowd.is_rising(part.rows)
  spec seated = (old part).rows
  spec has_answers = seated.any(row => row.answer is not :missing)
  claim result.name == (old part).name and result.unplaced == (old part).unplaced
  claim is_accounted_for(result.rolled) and result.rolled.rows.size == seated.size
  claim if not has_answers {
    result.rolled.rows == seated
      and result.rolled.sections.is_empty()
      and result.rolled.flop is none
      and result.rolled.loneliest is none
  }

  // No aisle can be added to sections or bands that the user asked for.
  claim if has_answers and rules.aisles.is_empty() {
    result.rolled == wave.roll(seated, rules.start, rules.count)
  }

  claim if has_answers and not rules.aisles.is_empty() {
    result.rolled == wave.roll_in_bands(seated, rules.start, rules.aisles)
  }

  Part { name, rows, unplaced, .. } = take part
  rolled = if rows.all(row => row.answer is :missing) {
    Wave { start: rules.start, rows, sections: [], flop: none, loneliest: none }
  } else if rules.aisles.is_empty() {
    wave.roll(rows, rules.start, rules.count)
  } else {
    wave.roll_in_bands(rows, rules.start, rules.aisles)
  }

  Outcome { name, rolled, unplaced }
}

// Returns how many rows a figure stands for in all of these crowds.
pub fn group_size(outcomes: [Outcome]) -> Size {
  largest = outcomes.map(each => each.rolled.rows.size + each.unplaced).max()
    else panic("a file has a crowd")
  figures.group_size(largest)
}
