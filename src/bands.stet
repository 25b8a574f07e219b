// The aisles that the user sets, and the bands of values between them.
import unicode
import ./cell
import ./crowd { Row }
import ./sections { Section }
import ./units

// That makes 24 bands, which is as many as have room for their labels.
pub const max_aisles = 23

pub data Aisle { value: cell.Value, typed: Text }

// Each text is an aisle as it was typed, or a seating value as the file spells it.
pub type Problem =
  | too_many(Size)
  | unreadable(Text)
  | repeated(aisle: Text, earlier: Text)
  | unlike_aisle(aisle: Text, earlier: Text)
  | unlike_value(aisle: Text, value: Text)

// Returns the aisles from the lowest to the highest.
pub fn read(given: [Text], mark: cell.DecimalMark) -> List<Aisle> {
  if given.size > max_aisles { fail Problem.too_many(given.size) }
  var aisles = List<Aisle>()
  for text in given {
    typed = unicode.trim(text)
    value = cell.value(typed, mark) else fail Problem.unreadable(typed)
    for earlier in aisles {
      if not can_compare(value, earlier.value) { fail Problem.unlike_aisle(typed, earlier.typed) }
      if value.key == earlier.value.key { fail Problem.repeated(typed, earlier.typed) }
    }

    aisles.push(Aisle { value, typed })
  }

  aisles.sorted_by(aisle => aisle.value.key)
}

// Fails unless every aisle can be compared with every seating value.
pub fn check(aisles: [Aisle], samples: [units.Sample]) {
  for aisle in aisles {
    unlike = samples.first_where(sample => not can_compare(aisle.value, sample.value)) else continue
    fail Problem.unlike_value(aisle.typed, unlike.written)
  }
}

fn can_compare(one: cell.Value, other: cell.Value) -> Bool {
  one.kind == other.kind and not one.clashes_with(other)
}

// Makes a section of each band that has rows. The rows may rise or fall.
pub fn divide(rows: [Row], aisles: [Aisle]) -> List<Section> {
  claim sections.is_division_of(result, rows)
  claim every section in result { is_whole_band(section, rows, aisles) }

  var divided = List<Section>(), from = 0
  while from < rows.size {
    var to = from + 1
    while to < rows.size and share_a_band(rows[from], rows[to], aisles) { to += 1 }
    divided.push(Section { from, to, tally: sections.tally(rows[from..to]) })
    from = to
  }

  divided
}

fn share_a_band(one: Row, other: Row, aisles: [Aisle]) -> Bool {
  aisles.all(aisle => (one.key < aisle.value.key) == (other.key < aisle.value.key))
}

// Some aisle is above one of the rows, and at or below the other.
pub spec fn are_parted(one: Row, other: Row, aisles: [Aisle]) -> Bool {
  any aisle in aisles {
    min(one.key, other.key) < aisle.value.key <= max(one.key, other.key)
  }
}

// The section ends at the first row that's in another band.
pub spec fn is_whole_band(section: Section, rows: [Row], aisles: [Aisle]) -> Bool {
  section.to <= rows.size
    and every at in section.from..section.to {
      not are_parted(rows[section.from], rows[at], aisles)
    }
    and (section.to == rows.size or are_parted(rows[section.from], rows[section.to], aisles))
}

// Names the band that the row is in. The aisles are from `read`.
pub fn name(aisles: [Aisle], row: Row) -> Text {
  require not aisles.is_empty()

  above = aisles.find_where(aisle => row.key < aisle.value.key)
    else return "{aisles[aisles.size - 1].typed} and up"
  if above == 0 { return "under {aisles[0].typed}" }
  "{aisles[above - 1].typed} to under {aisles[above].typed}"
}
