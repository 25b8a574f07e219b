import ./attendance
import ./helpers { by_spend }

// The pieces of a heading or a cell that could mislead a guess at the separator.
table Scrap | text: Str {
  comma     | ", a"
  semicolon | "; b"
  tab       | "\tc"
  bar       | "|d"
  line      | "\ne"
  quote     | "\"f"
}

// A spreadsheet only quotes a cell where it has to.
fn note_of(scraps: [Scrap], separator: Str) -> Text {
  note = "note" + scraps.map(scrap => scrap.text).join("")
  if not (note.contains(separator) or note.has('\n') or note.has('"')) { return note }
  "\"{note.replace("\"", "\"\"")}\""
}

test "if one separator gives the header the column of --by, no other text can hide it" (
  heading: List<Scrap>,
  first: List<Scrap>,
  rest: List<List<Scrap>>,
) {
  (separator, ending) = (each(",", ";", "\t", "|"), each("\n", "\r\n", "\r"))
  notes = [first] + rest
  var lines: List<Text> = [[" Spend", "back", note_of(heading, separator)].join(separator)]
  for at, note in notes {
    lines.push(["{at}", "yes", note_of(note, separator)].join(separator))
  }

  for before in ["", "\u{feff}", ending] {
    expect attendance.read(before + lines.join(ending), by_spend).rows.map(row => row.written)
      == List.filled_by(notes.size, at => "{at}")
  }
}

test "if several separators give the header that column, or none does, the rows decide" {
  header = "spend,back,note;back;spend\n"
  expect attendance.read(header + "1,yes,a\n2,no,b\n", by_spend).rows.size == 2
  expect attendance.read(header + "a;yes;1\nb;no;2\n", by_spend).rows.size == 2
  expect attendance.read("cost;back\n1;yes\n", by_spend) fails question.UnknownColumn {
    names: ["cost", "back"],
    ..,
  }
}

test "a row that fits another separator is refused, and doesn't change which is used" {
  expect attendance.read("spend;back;a,b\n1,yes\n2,no\n", by_spend) fails csv.ParseError {
    line: 2,
    ..,
  }
}
