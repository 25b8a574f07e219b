test "numbers are read with their currency and thousands" {
  expect number("$1,234.50", :point) == 1234.5
  expect number("-£5", :point) == -5.0
  expect number("£-5", :point) == -5.0
  expect number("12 %", :point) == 12.0
  expect number("1e3", :point) == 1000.0
  expect number("1.234,5 €", :comma) == 1234.5
}

test "a doubtful number is refused" {
  text = each("1,5", "0,125", "1234,567", "1.234,5", "--5", "$", "12 apples", "inf", "1e999", "")
  expect value(text, :point) is none
  expect value("1.5", :comma) is none
}

fn key(text: Str) -> u64 { (value(text, :point) else panic("that's a value")).key }

test "keys are in the order of the numbers" (a: i32, b: i32) {
  expect (key("{a}") < key("{Int(b).with_commas()}.0")) == (a < b)
}

test "equal values tie however they're written" {
  expect key("-0") == key("0")
  expect key(" 5 ") == key("$5.00")
}

test "dates are in the order of the calendar" {
  expect key("1969-12-31") < key("1970-01-01") < key("2026-02-10")
  expect value("2026-02-10", :point)?.kind == Kind.date
  expect value("2026-02-30", :point) is none
}

test "a missing answer isn't a no" {
  text = each("", "  ", "NA", "n/a", "NULL", "?")
  expect is_missing(text) and yes_or_no(text) is none
  expect not is_missing("0") and not is_missing("none")
  expect yes_or_no(" Yes") == true and yes_or_no("FALSE") == false
}
