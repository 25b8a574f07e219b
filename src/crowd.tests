import ./helpers { by_plan }

const by_spend = Request { by: "spend", stand: "back" }

fn names(text: Str, request: Request = by_spend) -> List<Text> {
  read(text, request).rows.map(row => row.name)
}

table Reply | text: Str | answer: Answer {
  yes       | "yes"     | :stands
  no        | "no"      | :sits
  blank     | ""        | :missing
}

test "every row is read once, and seated in order" (lines: List<(i8?, Reply)>) {
  var text = "name,spend,back\nfirst,-200,yes\n"
  for at, (spend, reply) in lines {
    text.add("n{at},{spend.map(n => "{n}") else ""},{reply.text}\n")
  }

  var expected: List<(Text, Answer)> = [("first", :stands)]
  for amount in -128..=127 {
    for at, (spend, reply) in lines {
      if spend is some(n) and n == amount { expected.push(("n{at}", reply.answer)) }
    }
  }

  crowd = read(text, by_spend)
  expect crowd.rows.map(row => (row.name, row.answer)) == expected
  expect crowd.unplaced == lines.count(line => line.0 is none)
}

test "a spreadsheet's export is read" {
  text = "\u{feff}Name;Spend;Back\r\n\"Lee; Ann\";10,5;yes\r\nBo;9,25;no\r\n\r\n"
  expect names(text, Request { ..by_spend, mark: :comma }) == ["Bo", "Lee; Ann"]
  expect names("name\tspend\tback\rAnn\t1\tyes\r") == ["Ann"]
}

test "a row is named by the best column there is" {
  expect names("id,Full name,spend,back\n7,Ann,1,yes\n") == ["Ann"]
  expect names("id,name,spend,back\n7,Ann,1,yes\n", Request { ..by_spend, name: "id" }) == ["7"]
  expect names("customer,tournament,spend,back\nAnn,cup,1,yes\n") == ["Ann"]
  expect names("spend,back\n2,yes\n1,no\n") == ["line 3", "line 2"]
  expect names("name,spend,back\n,1,yes\n") == ["line 2"]
}

test "the column of crowds is never guessed to hold names, though it can be asked for" {
  column = each("name", "Plan name", "plan")
  request = Request { ..by_spend, each: column }
  expect names("{column},spend,back\npro,1,yes\n", request) == ["line 2"]
  expect names("{column},surname,spend,back\npro,Lee,1,yes\n", request) == ["Lee"]
  expect names("id,{column},spend,back\n7,pro,1,yes\n", request) == ["7"]
  expect names("{column},spend,back\npro,1,yes\n", Request { ..request, name: column }) == ["pro"]
}

fn with_crowds(count: Size) -> Text {
  "Plan,spend,back\n,1,yes\n" + List.filled_by(count - 1, at => "p{at},,\nP{at},,\n").join("")
}

test "more than 12 crowds are refused, and all of them are counted" {
  expect read(with_crowds(12), by_plan).entries.size == 12
  expect read(with_crowds(13), by_plan) fails Problem.too_many_crowds(13, "Plan")
  expect read(with_crowds(300), by_plan) fails Problem.too_many_crowds(300, "Plan")
}

test "a file of several crowds is checked as a whole" {
  expect read("plan,spend,back\na,$1,yes\nb,£2,no\n", by_plan) fails Problem.bad_cell(3, _, _, _)
  expect read("plan,spend,back\na,1,\nb,,no\n", by_plan) fails Problem.no_answers
  expect read("spend,back\n1,yes\n", by_plan) fails Problem.unknown_column("plan", _)
}

test "a cell that can't be read is refused, with its line" {
  expect read("spend,back\n1,yes\nlots,no\n", by_spend) fails Problem.bad_cell(
    3,
    "spend",
    "lots",
    "a number",
  )
  expect read("spend,back\n2026-01-01,yes\n5,no\n", by_spend) fails Problem.bad_cell(
    3,
    "spend",
    "5",
    "a date",
  )
  expect read("spend,back\n1,maybe\n", by_spend) fails Problem.bad_cell(
    2,
    "back",
    "maybe",
    "yes or no",
  )
  expect read("spend,back\n1,yes,extra\n", by_spend) fails csv.ParseError { line: 2, .. }
}

test "a file with nothing to measure is refused" {
  expect read(each("", "spend,back\n"), by_spend) fails Problem.no_rows
  expect read("spend,back\n1,\n,yes\n", by_spend) fails Problem.no_answers
  expect read("cost,back\n1,yes\n", by_spend) fails Problem.unknown_column("spend", _)
}
