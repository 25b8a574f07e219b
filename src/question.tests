const columns: List<Text> = ["Came back", "score", "age>18", "région"]

fn ask(question: Str, text: Str) -> Answer { parse(question, columns, :point).ask(text) }

test "a column alone asks for yes or no" {
  expect ask("came back", "Yes") == :stands
  expect ask("came back", "0") == :sits
  expect ask("came back", "maybe") fails Unreadable { expected: "yes or no" }
}

test "each comparison means what it says" {
  score = each(-1, 9, 10, 11, 100)
  for (symbol, holds) in [
    ("<", score < 10),
    ("<=", score <= 10),
    (">", score > 10),
    (">=", score >= 10),
    ("=", score == 10),
    ("==", score == 10),
    ("!=", score != 10),
  ] {
    expect ask("score {symbol} 10.0", "{score}") == if holds { Answer.stands } else { Answer.sits }
  }
}

test "words match in any case" {
  expect ask("RÉGION=côte", " CÔTE ") == :stands
  expect ask("région != côte", "nord") == :stands
  expect ask("région = 3", "3b") == :sits
}

test "a missing answer neither stands nor sits" {
  question = each("came back", "score < 5", "score != 5", "région = nord", "région != nord")
  expect ask(question, each("", " ", "NA")) == :missing
}

test "a missing mark is an answer if the question names it" {
  expect ask("région = NA", "NA") == :stands
  expect ask("région = NA", "") == :missing
}

test "only values of one kind have an order" {
  expect ask("score < 2026-01-01", "2025-12-31") == :stands
  expect ask("score < 2026-01-01", "7") fails Unreadable { expected: "a date" }
  expect ask("score < 5", "low") fails Unreadable { expected: "a number" }
}

test "a number with the wrong decimal mark isn't taken for a different answer" {
  symbol = each("=", "!=", "<")
  expect ask("score {symbol} 1", "1,0") fails Unreadable { expected: "a number" }
  expect parse("score {symbol} 1,5", columns, :comma).ask("1.5") fails Unreadable {
    expected: "a number",
  }
}

test "a column's name may hold a symbol" {
  expect parse("age>18", columns, :point).column == 2
  expect ask("age>18 = no", "no") == :stands
}

test "a mistyped symbol isn't read as an equals sign and a word" {
  expect parse("score => 50", columns, :point) fails _
}

test "a comparison with no column isn't asked of a column with no name" {
  expect parse(">= 50", ["", "score"], :point) fails _
}

test "a column's name isn't cut short at another column's" {
  expect parse("city=Paris = 1", ["city", "city=Paris"], :point).column == 1
}

test "a question that can't be asked is refused" {
  expect parse("height > 3", columns, :point) fails BadQuestion.unknown_column("height")
  expect parse("score >", columns, :point) fails BadQuestion.no_target
  expect parse("score > high", columns, :point) fails BadQuestion.target_has_no_order("high")
}

test "no question panics" (question: Text, text: Text) {
  _ = ask("score{question}", text) catch _ { Answer.missing }
}
