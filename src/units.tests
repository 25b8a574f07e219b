// Tries numbers in every unit against each other, in the test and among the seating values.
import ./attendance { Problem }
import ./crowd { Request }
import ./question { Answer }
import ./cell

table Unit | before: Str | after: Str {
  bare     | ""          | ""
  percent  | ""          | "%"
  dollar   | "$"         | ""
  pound    | "£"         | ""
  euro     | ""          | " €"
  yen      | "¥"         | ""
  rupee    | "₹ "        | ""
}

// There are few amounts, so that zeros and ties are common.
type Amount = Int where -2 <= it <= 2

data Number { amount: Amount, unit: Unit }

fn Number.written(self) -> Text {
  "{if @amount < 0 { "-" } else { "" }}{@unit.before}{@amount.abs()}{@unit.after}"
}

table go_together(one: Unit, other: Unit) -> Bool {
  :percent | :percent => true
  :percent | _        => false
  _        | :percent => false
  :bare    | _        => true
  _        | :bare    => true
  _        | _        => one == other
}

fn clash(one: Number, other: Number) -> Bool {
  one.amount != 0 and other.amount != 0 and not go_together(one.unit, other.unit)
}

test "under every comparison, a cell is refused if it clashes with the test, and else compared" {
  target = Number { amount: each(-1, 0, 1), unit: each(Unit.all) }
  for unit in Unit.all {
    for amount in -2..=2 {
      number = Number { amount, unit }
      for (symbol, holds) in [
        ("<", amount < target.amount),
        ("<=", amount <= target.amount),
        (">", amount > target.amount),
        (">=", amount >= target.amount),
        ("=", amount == target.amount),
        ("==", amount == target.amount),
        ("!=", amount != target.amount),
      ] {
        asked = question.parse("x {symbol} {target.written()}", ["x"], :point)
        if clash(number, target) {
          expect asked.ask(number.written()) fails cell.Unreadable { .. }
        } else {
          expect asked.ask(number.written()) == if holds { Answer.stands } else { Answer.sits }
        }
      }
    }
  }
}

const by_x = Request { by: "x", stand: "ok" }

fn problem_with(file: Str) -> Problem? {
  _ = attendance.read(file, by_x) catch Problem(problem) { return problem }
  none
}

// The file has to be refused at the first value that clashes with any before it.
fn expect_seated_or_refused(numbers: [Number]) {
  file = "x,ok\n" + numbers.map(number => "{number.written()},yes\n").join("")
  for at, number in numbers {
    earlier = numbers[..at].first_where(each => clash(each, number)) else continue
    expected = "the same unit as the earlier \"{earlier.written()}\""
    expect problem_with(file) == Problem.bad_cell(at + 2, "x", number.written(), expected)
    return
  }

  expect attendance.read(file, by_x).rows.map(row => row.written)
    == numbers.sorted_by(number => number.amount).map(number => number.written())
}

test "any three units are seated together, or refused at the first that clashes" {
  units = [each(Unit.all), each(Unit.all), each(Unit.all)]
  expect_seated_or_refused(units.map(unit => Number { amount: 1, unit }))
}

test "a longer file with zeros in it is seated, or refused at the first unit that clashes" (
  first: Number,
  rest: List<Number>,
) {
  expect_seated_or_refused([first] + rest)
}

test "a unit is found wherever its sign is written, and a second sign isn't overlooked" {
  (one, other) =
    each(("%5", "5"), ("5 %", "5"), ("£-5", "5$"), ("$5%", "$5"), ("$5€", "$5"), ("$5€", "5€"))
  expect problem_with("x,ok\n{one},yes\n{one},no\n") is none
  expect problem_with("x,ok\n{one},yes\n{other},no\n") is some(:bad_cell(3, "x", _, _))
}

test "cells are compared with the test's number and not with each other, and only in the bowl" {
  request = Request { by: "x", stand: "price > 6" }
  expect attendance.read("x,price\n1,$7\n2,¥5\n,9%\n", request).rows.map(row => row.answer)
    == [:stands, :sits]
}
