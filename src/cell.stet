// Reads single cells as people write them.
import time
import unicode

// A mark that's `unstated` is read as a point. It's kept apart so that a file in which that would
// be a guess can refuse the numbers that depend on it.
pub type DecimalMark = point | comma | unstated

pub table Kind | noun: Str {
  number       | "a number"
  date         | "a date"
}

const mark_bytes = ascii_set(".,")
const digit_bytes = ascii_set("0123456789")
const currency_signs: List<Char> = ['$', '£', '€', '¥', '₹']

// The signs that a number is written with. `currencies` has a bit for each of `currency_signs`.
pub data Unit { is_percentage: Bool, currencies: u8 }

// Values of one kind compare by their keys, so 5 and $5.00 are equal. A date has no unit, and nor
// has zero, which is the same in all of them.
pub data Value { kind: Kind, key: u64, unit: Unit? = none }

// A percentage only goes with a percentage, and a bare number goes with any currency.
pub fn Value.clashes_with(self, other: Value) -> Bool {
  (some(mine), some(theirs)) = (@unit, other.unit) else return false
  mine.is_percentage != theirs.is_percentage
    or (mine.currencies != 0 and theirs.currencies != 0 and mine.currencies != theirs.currencies)
}

const missing_marks: List<Text> = [
  "",
  "na",
  "n/a",
  "#n/a",
  "<na>",
  "nan",
  "null",
  `\n`,
  "?",
  "-",
  "--",
  "–",
  "—",
]

const yes_words: List<Text> = ["yes", "y", "true", "t", "1", "1.0"]
const no_words: List<Text> = ["no", "n", "false", "f", "0", "0.0"]

// Returns the form in which cells and column names are compared.
pub fn folded(text: Str) -> Text {
  key = unicode.name_key(text)
  if key.is_ascii() or not (key.contains("ı") or key.contains("\u{307}")) { return key }

  // Turkish pairs i with İ and ı with I, so all four are one letter. The key of İ is i and a dot.
  unicode.nfc(key.replace("ı", "i").replace("i\u{307}", "i"))
}

pub fn is_missing(text: Str) -> Bool { missing_marks.has(folded(text)) }

// Spreadsheets write a formula that failed as #DIV/0!, #NAME? or the like, in each language.
pub fn is_error(text: Str) -> Bool {
  word = unicode.trim(text)
  word.starts_with("#")
    and (word.ends_with("!") or word.ends_with("?"))
    and word == word.upper_ascii()
}

pub fn yes_or_no(text: Str) -> Bool? {
  word = folded(text)
  if yes_words.has(word) { true } else if no_words.has(word) { false } else { none }
}

pub fn value(text: Str, mark: DecimalMark) -> Value? {
  trimmed = unicode.trim(text)
  if time.Date.parse(trimmed) is some(date) {
    return Value { kind: :date, key: F64(date.day_number()).ordered_bits() }
  }

  amount = try number(trimmed, mark)

  // Minus zero has bits of its own, but has to tie with zero.
  if amount == 0.0 { return Value { kind: :number, key: F64(0).ordered_bits() } }
  Value { kind: :number, key: amount.ordered_bits(), unit: unit_of(trimmed) }
}

// Says whether the two decimal marks make two different numbers of the text, as they do of 1.200.
pub fn is_two_numbers(text: Str) -> Bool {
  // This spares most cells a second reading: a mark can only part thousands if three digits follow.
  mark = text.find_in(mark_bytes) else return false
  text.skip(mark + 1, digit_bytes) == mark + 4
    and value(text, :comma) is some(one)
    and value(text, :point) is some(other)
    and one.key != other.key
}

fn unit_of(text: Str) -> Unit {
  var currencies: u8 = 0
  for c in text.chars {
    if currency_signs.find(c) is some(bit) { currencies |= 1 << bit }
  }

  Unit { is_percentage: text.has('%'), currencies }
}

// Says whether the text may be a value of this kind, even if it's in a form that `value` refuses.
pub fn could_be(text: Str, kind: Kind) -> Bool {
  match kind {
    :number => [DecimalMark.point, :comma].any(mark => value(text, mark)?.kind == Kind.number)
    :date => text.bytes.any(byte => byte.is_digit())
  }
}

fn is_unit(c: Char) -> Bool { currency_signs.has(c) or c == '%' or c.is_space() }

fn number(text: Str, mark: DecimalMark) -> F64? {
  // A minus may come before the currency or after it, as in -$5 and $-5.
  before_unit = text.strip_prefix("-")
  bare = unicode.trim_where(before_unit else text, is_unit)
  signed = if before_unit is none { "{bare}" } else { "-{bare}" }
  (point, grouping): (Str, Str) = match mark {
    :point | :unstated => (".", ",")
    :comma => (",", ".")
  }

  (whole, fraction) = signed.cut_text(point)
  if not is_well_grouped(whole, grouping) { return none }
  digits = whole.replace(grouping, "")
  if fraction is some(decimals) { "{digits}.{decimals}".to_float() } else { digits.to_float() }
}

// Thousands come in threes. Anything else, such as 1,5 or 0,125, is probably a decimal comma.
fn is_well_grouped(whole: Str, grouping: Str) -> Bool {
  if not whole.contains(grouping) { return true }
  groups = whole.trim_prefix("-").trim_prefix("+").split_text(grouping).map(group => group)
  1 <= groups[0].size <= 3
    and not groups[0].starts_with("0")
    and groups[1..].all(group => group.size == 3)
    and groups.all(group => group.bytes.all(byte => byte.is_digit()))
}

// A cell that can't be read as what it's needed for.
pub data Unreadable { expected: Text }
