// Reads the seating values, and keeps them to one kind and to units that go together.
import ./cell { Unreadable }

// The first seating value in some unit. Whatever clashes with a later one clashes with this too.
pub data Sample { value: cell.Value, written: Text }

// Returns the cell's value, if it can be seated with all the values before it. `samples` stands for
// those, and gains this one if its unit is new.
pub fn read(written: Str, mark: cell.DecimalMark, edit samples: List<Sample>) -> cell.Value {
  kind = samples.first()?.value.kind
  value = cell.value(written, mark)
    else fail Unreadable { expected: kind?.noun else "a number or a date like 2026-12-31" }
  if kind is some(first) and first != value.kind { fail Unreadable { expected: first.noun } }
  if samples.first_where(sample => sample.value.clashes_with(value)) is some(earlier) {
    fail Unreadable { expected: "the same unit as the earlier \"{earlier.written}\"" }
  }

  if samples.all(sample => sample.value.unit != value.unit) {
    samples.push(Sample { value, written })
  }

  value
}
