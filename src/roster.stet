// The names of the crowds that --each makes, and their order.
import unicode
import ./cell

const blank = "(blank)"

// `unplaced` counts the crowd's rows that have no value to be seated by.
pub data Entry { name: Text, unplaced: Size = 0 }

// A crowd's number is its place in `entries`, which are in the order that the file first has them.
pub type Roster { pub readonly entries: List<Entry> = [], numbers: Map<Text, Size> = Map() }
  claim every _, number in @numbers { number < @entries.size }

pub fn Roster.new() -> Roster { Roster {} }

// Returns the number of the crowd that this cell names, and adds the crowd if it's new.
pub fn Roster.enroll(edit self, text: Str, is_unplaced: Bool) -> Size {
  claim result < @entries.size and @entries.size >= (old @entries).size
  claim total_unplaced(@entries) == total_unplaced(old @entries) + if is_unplaced { 1 } else { 0 }

  trimmed = unicode.trim(text)
  name = if trimmed.is_empty() { blank } else { trimmed }
  number = @numbers.get_or_insert(cell.folded(name), @entries.size)
  if number == @entries.size { @entries.push(Entry { name }) }
  if is_unplaced { @entries[number].unplaced += 1 }
  number
}

pub spec fn total_unplaced(entries: [Entry]) -> Int { entries.sum(entry => entry.unplaced) }

// Crowds are shown in the order of these keys.
pub fn sort_key(name: Str) -> (Int, Size, Text, Text) {
  word = cell.folded(name)
  if word == blank { return (2, 0, "", "") }

  // A number may be too long for any type, but of two without leading zeros, the longer is greater.
  if word.bytes.all(byte => byte.is_digit()) {
    digits = word[word.skip(0, "0")..]
    return (0, digits.size, digits, word)
  }

  (1, 0, without_accents(word), word)
}

fn without_accents(word: Str) -> Text {
  var plain = ""
  for c in unicode.nfd(word).chars {
    if unicode.category(c) is not :nonspacing_mark { plain.push_char(c) }
  }

  plain
}
