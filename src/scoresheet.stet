// The table that --table prints.
import ./crowd { Row }
import ./outcome { Outcome }
import ./sections { Tally }
import ./story

type State = alive | dies | dead

// The line for the rows in no section has an empty `section`, and no `state`.
data Line { section: Text, tally: Tally, state: State? }

pub fn write(outcomes: [Outcome]) -> Text {
  proved require every each in outcomes { outcome.is_accounted_for(each.rolled) }

  var text = "crowd,section,standing,seated,coats,wave\n"
  for each in outcomes {
    for line in lines_of(each) {
      Tally { standing, sitting, missing } = line.tally
      state = line.state?.name else ""
      text.add("{field(each.name)},{field(line.section)},{standing},{sitting},{missing},{state}\n")
    }
  }

  text
}

fn lines_of(each: Outcome) -> List<Line> {
  proved require outcome.is_accounted_for(each.rolled)

  // The columns add up to the crowd's own count.
  claim result.sum(line => line.tally.standing)
    == each.rolled.rows.count(row => row.answer is :stands)
  claim result.sum(line => line.tally.sitting) == each.rolled.rows.count(row => row.answer is :sits)
  claim result.sum(line => line.tally.missing)
    == each.rolled.rows.count(row => row.answer is :missing) + each.unplaced

  // Each section has its line, which says `dies` just at the flop, and `dead` just after it.
  claim each.rolled.sections.size <= result.size <= each.rolled.sections.size + 1
  claim every at, section in each.rolled.sections {
    result[at].tally == section.tally
      and result[at].state is some(state)
      and (state is :dies) == (each.rolled.flop == at)
      and (state is :dead) == (each.rolled.flop is some(flop) and flop < at)
  }

  Outcome { rolled, unplaced, .. } = each
  var lines = List<Line>()
  for at, section in rolled.sections {
    invariant lines.size == at and every done, line in lines {
      line.tally == rolled.sections[done].tally and line.state == state_of(done, rolled.flop)
    }

    invariant adds_up(lines, rolled.rows[..sections.end_of(rolled.sections[..at])])

    state = state_of(at, rolled.flop)
    lines.push(Line { section: story.range(rolled, section), tally: section.tally, state })
  }

  left_out = unplaced + if each.has_wave() { 0 } else { rolled.rows.size }
  if left_out > 0 {
    coats = Tally { standing: 0, sitting: 0, missing: left_out }
    lines.push(Line { section: "", tally: coats, state: none })
  }

  lines
}

spec fn adds_up(lines: [Line], rows: [Row]) -> Bool {
  lines.sum(line => line.tally.standing) == rows.count(row => row.answer is :stands)
    and lines.sum(line => line.tally.sitting) == rows.count(row => row.answer is :sits)
    and lines.sum(line => line.tally.missing) == rows.count(row => row.answer is :missing)
}

fn state_of(section: Size, flop: Size?) -> State {
  at = flop else return :alive
  if section < at { :alive } else if section == at { :dies } else { :dead }
}

const needs_quotes = ascii_set(",\"\r\n")

// The csv package would also quote a field that begins with a byte-order mark.
fn field(text: Str) -> Text {
  if text.find_in(needs_quotes) is none { text } else { "\"{text.replace("\"", "\"\"")}\"" }
}
