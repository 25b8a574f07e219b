// The table that --table prints.
import ./sections { Tally }
import ./story
import ./wave { Wave }

type State = alive | dies | dead

// The line for the rows in no section has an empty `section`, and no `state`.
data Line { section: Text, tally: Tally, state: State? }

pub fn write(rolled: Wave, unplaced: Size) -> Text {
  var text = "crowd,section,standing,seated,coats,wave\n"
  for line in lines_of(rolled, unplaced) {
    Tally { standing, sitting, missing } = line.tally
    state = line.state?.name else ""
    text.add(",{field(line.section)},{standing},{sitting},{missing},{state}\n")
  }

  text
}

fn lines_of(rolled: Wave, unplaced: Size) -> List<Line> {
  var lines = List<Line>()
  for at, section in rolled.sections {
    state = state_of(at, rolled.flop)
    lines.push(Line { section: story.range(rolled, section), tally: section.tally, state })
  }

  if unplaced > 0 {
    coats = Tally { standing: 0, sitting: 0, missing: unplaced }
    lines.push(Line { section: "", tally: coats, state: none })
  }

  lines
}

fn state_of(section: Size, flop: Size?) -> State {
  at = flop else return :alive
  if section < at { :alive } else if section == at { :dies } else { :dead }
}

const needs_quotes = ascii_set(",\"\r\n")

// The csv package would also quote a field that begins with a byte-order mark.
fn field(text: Str) -> Text {
  if text.find_in(needs_quotes) is none { text } else { "\"{text.replace("\"", "\"\"")}\"" }
}
