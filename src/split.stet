// Parts a file's rows into the crowds that --each asks for.
import ./crowd { Row }
import ./roster

// One crowd, in seating order. `number` is the one that its rows have.
pub data Part { number: Size, name: Text, rows: List<Row>, unplaced: Size }

// Returns the crowds in the order that they're shown. Without --each, there's one, with no name.
pub fn into_parts(take whole: crowd.Crowd) -> List<Part> {
  crowd.Crowd { rows, unplaced, entries, .. } = take whole
  if entries.is_empty() { return [Part { number: 0, name: "", rows, unplaced }] }
  var parts = List<Part>()
  for number, entry in entries {
    parts.push(Part { number, name: entry.name, rows: [], unplaced: entry.unplaced })
  }

  for row in take rows { parts[row.crowd].rows.push(row) }
  parts.sort_by(part => roster.sort_key(part.name))
  parts
}
