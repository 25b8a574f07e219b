import csv
import ./helpers { alone, rows_of }
import ./wave

fn lines_for(pattern: Str, start: wave.Start, unplaced: Size) -> List<Text> {
  rolled = wave.roll(rows_of(pattern), start, 4)
  write(alone(rolled, unplaced)).lines()[1..].map(line => "{line}")
}

test "each section has a line, in the order that the wave meets them" {
  expect lines_for("??YYnnY?", :low, 0)
    == [",0 to 1,0,0,2,alive", ",2 to 3,2,0,0,alive", ",4 to 5,0,2,0,dies", ",6 to 7,1,0,1,dead"]
  expect lines_for("??YYnnY?", :high, 0)
    == [",6 to 7,1,0,1,alive", ",4 to 5,0,2,0,dies", ",2 to 3,2,0,0,dead", ",0 to 1,0,0,2,dead"]
}

test "lost property has the last line, in plain digits" {
  expect lines_for("Y", :low, 1200) == [",0,1,0,0,alive", ",,0,0,1200,"]
}

test "a field is quoted only for a comma, a quote or a line break" {
  expect ["a,b", "a\"b", "a\nb", "a\rb"].map(text => field(text))
    == ["\"a,b\"", "\"a\"\"b\"", "\"a\nb\"", "\"a\rb\""]
  for plain in ["", "a b", "a;b\t", "=1", "it's", "\u{feff}a"] { expect field(plain) == plain }
}

test "any field is read back as it was" (text: Text) {
  expect csv.rows("a,{field(text)},b\n", ',') == [["a", text, "b"]]
}
