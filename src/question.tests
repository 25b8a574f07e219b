const columns: List<Text> = ["Came back", "score", "age>18", "région"]

fn ask(question: Str, text: Str) -> Answer { parse(question, columns, :point).ask(text) }

test "a column alone asks for yes or no" {
  expect ask("came back", "Yes") == :stands
  expect ask("came back", "0") == :sits
  expect ask("came back", "maybe") fails Unreadable { expected: "yes or no" }
}

test "asking for no finds those who wrote FALSE" {
  expect ask("came back = no", "FALSE") == :stands
}

test "a yes/no column divides the crowd the same way, however it's asked" {
  text = each("yes", "Y", "TRUE", "t", "1", "1.0", "No", "n", "false", "F", "0", "0.0")
  plain = ask("came back", text)
  for same in ["= yes", "== TRUE", "!= no", "!= false"] {
    expect ask("came back {same}", text) == plain
  }

  for opposite in ["= No", "== false", "!= yes", "!= true"] {
    expect ask("came back {opposite}", text)
      == if plain is :stands { Answer.sits } else { Answer.stands }
  }
}

test "a letter or a digit matches only itself, since it may be a code" {
  expect ask("région = F", each("N", "0", "no")) == :sits
  expect ask("région = 1", each("T", "yes")) == :sits
  expect ask("région = no", each("maybe", "2")) == :sits
}

test "each comparison means what it says" {
  score = each(-1, 9, 10, 11, 100)
  for (symbol, holds) in [
    ("<", score < 10),
    ("<=", score <= 10),
    (">", score > 10),
    (">=", score >= 10),
    ("=", score == 10),
    ("==", score == 10),
    ("!=", score != 10),
  ] {
    expect ask("score {symbol} 10.0", "{score}") == if holds { Answer.stands } else { Answer.sits }
  }
}

test "words match in any case" {
  expect ask("RÉGION=côte", " CÔTE ") == :stands
  expect ask("région != côte", "nord") == :stands
  expect ask("région = 3", "3b") == :sits
}

test "an accent matches whether it's one character or two" {
  expect ask("région = côte", "Co\u{302}te") == :stands
  expect ask("re\u{301}gion = co\u{302}te", "CÔTE") == :stands
  expect ask("région = côte", "cote") == :sits
  expect ask("région = Straße", "STRASSE") == :stands
}

test "a missing answer neither stands nor sits" {
  question = each("came back", "score < 5", "score != 5", "région = nord", "région != nord")
  expect ask(question, each("", " ", "NA")) == :missing
}

test "a missing mark is an answer if the question names it" {
  expect ask("région = NA", "NA") == :stands
  expect ask("région = NA", "") == :missing
}

test "only values of one kind have an order" {
  expect ask("score < 2026-01-01", "2025-12-31") == :stands
  expect ask("score < 2026-01-01", "7") fails Unreadable { expected: "a date" }
  expect ask("score < 5", "low") fails Unreadable { expected: "a number" }
}

test "a number with the wrong decimal mark isn't taken for a different answer" {
  symbol = each("=", "!=", "<")
  expect ask("score {symbol} 1", "1,0") fails Unreadable { expected: "a number" }
  expect parse("score {symbol} 1,5", columns, :comma).ask("1.5") fails Unreadable {
    expected: "a number",
  }
}

test "a spreadsheet's error isn't taken for an answer" {
  expect ask("score = 1", "#DIV/0!") fails Unreadable { .. }
}

test "a refusal spells the test's word as it was typed" {
  expect ask("région = Iğdır", "#REF!") fails Unreadable { expected: "something like Iğdır" }
}

test "a date in another form isn't taken for a different day" {
  expect ask("score = 2026-01-05", "2026-01-05 00:00:00") fails Unreadable { .. }
}

test "the question's own number can't have the wrong decimal mark" {
  expect parse("score = 1,5", columns, :point) fails BadQuestion.unreadable_target("1,5")
}

test "no question gets an answer from a broken cell, unless it names that error" {
  error = each("#DIV/0!", "#VALUE!", "#REF!", "#NAME?", "#NUM!", " #SPILL! ", "#¡VALOR!")
  for operator in Operator.all {
    for target in ["1", "2026-01-05"] {
      expect ask("score {operator.symbol} {target}", error) fails Unreadable { .. }
    }
  }

  expect ask(each("score", "score = yes", "score != nord"), error) fails Unreadable { .. }
  expect ask("score = {error}", error) == :stands
}

// Returns none if the question or the cell is refused.
fn answer_to(question: Str, text: Str, mark: cell.DecimalMark) -> Answer? {
  parse(question, columns, mark).ask(text) catch _ { return none }
}

test "a number never differs from itself, however each side writes it" (
  whole: i16,
  mark: cell.DecimalMark,
) {
  grouped = Int(whole).with_commas()
  spellings: List<Text> = [
    "{whole}.5",
    "{whole},50",
    "{grouped}.50 €",
    "{grouped}.50 %",
    "{whole},5%",
    "{grouped.replace(",", ".")},5 €",
  ]
  for target in spellings {
    for text in spellings {
      is_readable = cell.value(target, mark) is not none and cell.value(text, mark) is not none
      is_alike = target.ends_with("%") == text.ends_with("%")
      expected: Answer? = if is_readable and is_alike { :stands } else { none }
      expect answer_to("score = {target}", text, mark) == expected
    }
  }
}

test "a day never differs from itself, however each side writes it" (
  month: u8,
  day: u8,
  mark: cell.DecimalMark,
) {
  (m, d) = (month % 12 + 1, day % 28 + 1)
  date = "2026-{m.zero_pad(2)}-{d.zero_pad(2)}"
  for other in ["{date} 00:00", "{date}T09:30Z", "{d}/{m}/2026", "{d}.{m}.26", "Day {d} of 2026"] {
    for symbol in ["=", "!="] {
      expect answer_to("score {symbol} {date}", other, mark) is none
      expect answer_to("score {symbol} {other}", date, mark) is none
    }

    expect answer_to("score = {other}", other, mark) == Answer.stands
  }
}

test "a word that can't be the same value still differs from it" {
  (one, other) = each(("2026-01-05", "never"), ("3", "3b"), ("3", "#3"), ("nord", "#yay!"))
  expect ask("score = {one}", other) == :sits and ask("score = {other}", one) == :sits
}

test "a column's name may hold a symbol" {
  expect parse("age>18", columns, :point).column == 2
  expect ask("age>18 = no", "no") == :stands
}

test "a mistyped symbol isn't read as an equals sign and a word" {
  expect parse("score => 50", columns, :point) fails BadQuestion.unknown_symbol("=>")
}

test "a comparison with no column isn't asked of a column with no name" {
  expect parse(">= 50", ["", "score"], :point) fails BadQuestion.no_column
}

test "a column's name isn't cut short at another column's" {
  expect parse("city=Paris = 1", ["city", "city=Paris"], :point).column == 1
}

test "of all the runs of symbols, just the seven comparisons are taken, and only after a name" {
  symbols: List<Text> = ["", "<", ">", "=", "!"]
  run = each(symbols[1..]) + each(symbols) + each(symbols)
  (name, space) = (each("score", ""), each("", " "))
  question = "{name}{space}{run}{space}10"
  if name == "score" and run is "<" | "<=" | ">" | ">=" | "=" | "==" | "!=" {
    expect parse(question, ["", "score"], :point).check is :compare(operator, target)
      and operator.symbol == run
      and target.folded == "10"
  } else {
    expect parse(question, ["", "score"], :point) fails _
  }
}

test "any column can be asked about, however the others are named" (spellings: List<List<u8>>) {
  // Each name grows out of the one before, so that they begin alike.
  var names: List<Text> = ["a"]
  for spelling in spellings.first_items(5) {
    ending = spelling.map(pick => ["a", "1", "<", ">", "=", "!"][pick % 6]).join("")
    names.push_unique(names[names.size - 1] + ending)
  }

  for column, name in names {
    for operator in Operator.all {
      question = parse("{name} {operator.symbol} 10", names, :point)
      expect question.column == column
      expect question.check is :compare(found, target)
        and found == operator
        and target.folded == "10"
    }
  }
}

test "a word may begin with a symbol, after a space" {
  expect ask("score = >50K", ">50K") == :stands
  expect ask("score != <=50K", "<=50K") == :sits
}

test "a question that can't be asked is refused" {
  expect parse("height > 3", columns, :point) fails UnknownColumn { wanted: "height", .. }
  expect parse("score >", columns, :point) fails BadQuestion.no_target
  expect parse("score > high", columns, :point) fails BadQuestion.unreadable_target("high")
}

test "no question panics" (question: Text, text: Text) {
  _ = ask("score{question}", text) catch _ { Answer.missing }
}
