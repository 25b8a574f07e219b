test "numbers are read with their currency and thousands" {
  expect number("$1,234.50", :point) == 1234.5
  expect number("-£5", :point) == -5.0
  expect number("£-5", :point) == -5.0
  expect number("12 %", :point) == 12.0
  expect number("1e3", :point) == 1000.0
  expect number("1.234,5 €", :comma) == 1234.5
}

test "a doubtful number is refused" {
  text = each("1,5", "0,125", "1234,567", "1.234,5", "--5", "$", "12 apples", "inf", "1e999", "")
  expect value(text, :point) is none
  expect value("1.5", :comma) is none
}

fn key(text: Str) -> u64 { (value(text, :point) else panic("that's a value")).key }

test "keys are in the order of the numbers" (a: i32, b: i32) {
  expect (key("{a}") < key("{Int(b).with_commas()}.0")) == (a < b)
}

// Writes an amount as a spreadsheet would, as in -$1,234.50 or -1.234,50 €.
fn money(cents: Int, mark: DecimalMark) -> Text {
  sign = if cents < 0 { "-" } else { "" }
  (whole, fraction) = ((cents.abs() / 100).with_commas(), (cents.abs() % 100).zero_pad(2))
  match mark {
    :point | :unstated => "{sign}${whole}.{fraction}"
    :comma => "{sign}{whole.replace(",", ".")},{fraction} €"
  }
}

// Numbers are only promised to differ in their first 15 digits.
type Cents = Int where -999_999_999_999_998 <= it <= 999_999_999_999_998

test "a cent is enough to tell amounts apart, however they're written" (
  cents: Cents,
  mark: DecimalMark,
) {
  amount = value(money(cents, mark), mark) else panic("that's a value")
  expect amount.kind is :number and amount.key == key("{cents}e-2")
  expect key("{cents - 1}e-2") < amount.key < key("{cents + 1}e-2")
}

test "equal values tie however they're written" {
  expect key("-0") == key("0")
  expect key(" 5 ") == key("$5.00")
}

test "dates are in the order of the calendar" {
  expect key("1969-12-31") < key("1970-01-01") < key("2026-02-10")
  expect value("2026-02-10", :point)?.kind == Kind.date
  expect value("2026-02-30", :point) is none
}

test "each day comes after the one before, through leap years and centuries" {
  year = each(1899, 1969, 1999, 2027)
  var before = key("{year - 1}-12-31"), days = 0
  for month in 0..24 {
    for day in 1..=31 {
      text = "{year + month / 12}-{(month % 12 + 1).zero_pad(2)}-{day.zero_pad(2)}"
      date = value(text, :point) else continue
      expect date.kind is :date and date.key > before
      before = date.key
      days += 1
    }
  }

  expect days == if year is 1999 | 2027 { 731 } else { 730 }
}

test "every mark for a missing answer is known, and is nothing else" {
  text = each("", "NA", "N/A", "#N/A", "<NA>", "NaN", "null", `\N`, "?", "-", "--", "–", "—")
  expect is_missing(text) and is_missing(" {text} ")
  expect yes_or_no(text) is none and value(text, each(DecimalMark.all)) is none
}

test "each word for yes or no means just that" {
  (yes, no) =
    each(("yes", "no"), ("Y", "N"), ("true", "false"), ("T", "F"), ("1", "0"), ("1.0", "0.0"))
  expect yes_or_no(yes) == true and yes_or_no(no) == false
  expect not is_missing(yes) and not is_missing(no)
}

test "a missing answer isn't a no" {
  text = each("", "  ", "NA", "n/a", "NULL", "?")
  expect is_missing(text) and yes_or_no(text) is none
  expect not is_missing("0") and not is_missing("none")
  expect yes_or_no(" Yes") == true and yes_or_no("FALSE") == false
}
