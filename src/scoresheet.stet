// The table that --table prints.
import ./outcome { Outcome }
import ./sections { Tally }
import ./story
import ./wave { Wave }

type State = alive | dies | dead

// The line for the rows in no section has an empty `section`, and no `state`.
data Line { section: Text, tally: Tally, state: State? }

pub fn write(outcomes: [Outcome]) -> Text {
  var text = "crowd,section,standing,seated,coats,wave\n"
  for each in outcomes {
    for line in lines_of(each.rolled, each.unplaced) {
      Tally { standing, sitting, missing } = line.tally
      state = line.state?.name else ""
      text.add("{field(each.name)},{field(line.section)},{standing},{sitting},{missing},{state}\n")
    }
  }

  text
}

fn lines_of(rolled: Wave, unplaced: Size) -> List<Line> {
  var lines = List<Line>()
  for at, section in rolled.sections {
    state = state_of(at, rolled.flop)
    lines.push(Line { section: story.range(rolled, section), tally: section.tally, state })
  }

  left_out = unplaced + if rolled.sections.is_empty() { rolled.rows.size } else { 0 }
  if left_out > 0 {
    coats = Tally { standing: 0, sitting: 0, missing: left_out }
    lines.push(Line { section: "", tally: coats, state: none })
  }

  lines
}

fn state_of(section: Size, flop: Size?) -> State {
  at = flop else return :alive
  if section < at { :alive } else if section == at { :dies } else { :dead }
}

const needs_quotes = ascii_set(",\"\r\n")

// The csv package would also quote a field that begins with a byte-order mark.
fn field(text: Str) -> Text {
  if text.find_in(needs_quotes) is none { text } else { "\"{text.replace("\"", "\"\"")}\"" }
}
