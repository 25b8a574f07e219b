// Parts a file's rows into the crowds that --each asks for.
import ./attendance
import ./crowd { Row }
import ./roster

// One crowd, in seating order. `number` is the one that its rows have.
pub data Part { number: Size, name: Text, rows: List<Row>, unplaced: Size }

// Returns the crowds in the order that they're shown. Without --each, there's one, with no name.
pub fn into_parts(take whole: attendance.Attendance) -> List<Part> {
  proved require crowd.is_rising(whole.rows)
  proved require whole.entries.is_empty()
    or attendance.is_enrolled(whole.rows, whole.unplaced, whole.entries)
  claim every part in result { crowd.is_rising(part.rows) }

  // Every row is counted once.
  claim result.sum(part => part.rows.size) == (old whole).rows.size
  claim result.sum(part => part.unplaced) == (old whole).unplaced
  claim if (old whole).entries.is_empty() {
    result.size == 1 and result[0].rows == (old whole).rows
  }

  // Each crowd is there once, with its own name and all of its own rows, and no others.
  claim if not (old whole).entries.is_empty() {
    result.size == (old whole).entries.size
      and every part in result { is_crowd_of(part, (old whole).rows, (old whole).entries) }
      and every number in 0..result.size { result.any(part => part.number == number) }
  }

  attendance.Attendance { rows, unplaced, entries, .. } = take whole
  if entries.is_empty() { return [Part { number: 0, name: "", rows, unplaced }] }
  var parts = List<Part>()
  for number, entry in entries {
    parts.push(Part { number, name: entry.name, rows: [], unplaced: entry.unplaced })
  }

  for at, row in take rows {
    invariant parts.size == entries.size and every number, part in parts {
      part.number == number and is_crowd_of(part, (old whole).rows[..at], entries)
    }

    // Each crowd stays in order, since no row is lower than those that were handed out before it.
    invariant every part in parts {
      crowd.is_rising(part.rows)
        and every seated in part.rows { at > 0 and seated.key <= (old whole).rows[at - 1].key }
    }

    parts[row.crowd].rows.push(row)
  }

  parts.sort_by(part => roster.sort_key(part.name))
  parts
}

spec fn is_crowd_of(part: Part, rows: [Row], entries: [roster.Entry]) -> Bool {
  part.number < entries.size
    and part.name == entries[part.number].name
    and part.unplaced == entries[part.number].unplaced
    and part.rows == rows.filter(row => row.crowd == part.number)
}
