import ./helpers { by_plan, by_spend, names_in }

table Reply | text: Str | answer: Answer {
  yes       | "yes"     | :stands
  no        | "no"      | :sits
  blank     | ""        | :missing
}

test "every row is read once, and seated in order" (lines: List<(i8?, Reply)>) {
  var text = "name,spend,back\nfirst,-200,yes\n"
  for at, (spend, reply) in lines {
    text.add("n{at},{spend.map(n => "{n}") else ""},{reply.text}\n")
  }

  var expected: List<(Text, Answer)> = [("first", :stands)]
  for amount in -128..=127 {
    for at, (spend, reply) in lines {
      if spend is some(n) and n == amount { expected.push(("n{at}", reply.answer)) }
    }
  }

  whole = read(text, by_spend)
  expect whole.rows.map(row => (row.name, row.answer)) == expected
  expect whole.unplaced == lines.count(line => line.0 is none)
}

test "a spreadsheet's export is read" {
  text = "\u{feff}Name;Spend;Back\r\n\"Lee; Ann\";10,5;yes\r\nBo;9,25;no\r\n\r\n"
  expect names_in(text, Request { ..by_spend, mark: :comma }) == ["Bo", "Lee; Ann"]
  expect names_in("name\tspend\tback\rAnn\t1\tyes\r") == ["Ann"]
}

test "semicolons put the decimal mark in doubt, even if only the header shows them" {
  expect read("spend;back;a,b,c,d\n1.200;yes;a,b\n", by_spend) fails Problem.two_numbers(2, _, _)
}

// Spellings are one letter just when they have the same `letter`.
table Spelling | text: Str  | letter: Int {
  small        | "i"        | 1
  capital      | "I"        | 1
  dotted       | "İ"        | 1
  dotless      | "ı"        | 1
  dot_apart    | "I\u{307}" | 1
  lowered      | "i\u{307}" | 1
  hat          | "Î"        | 2
  hat_apart    | "ı\u{302}" | 2
  plain_z      | "z"        | 3
  dotted_z     | "Z\u{307}" | 4
  soft_g       | "ğ"        | 5
  capital_g    | "Ğ"        | 5
}

test "two spellings are one word, one crowd and one column just when their letters are the same" (
  ending: List<Spelling>,
) {
  (one, other) = (each(Spelling.all), each(Spelling.all))
  rest = ending.map(each => each.text).join("")
  (typed, written) = ("{one.text}{rest}", "{other.text}{unicode.upper(rest)}")
  is_same = one.letter == other.letter

  file = "spend,city\n1,{typed}\n2,{written}\n"
  request = Request { by: "spend", stand: "city = {typed}", each: "city" }
  whole = read(file, request)
  expect (whole.rows[1].answer is :stands) == is_same
  expect whole.entries.map(entry => entry.name).join(" ")
    == if is_same { typed } else { "{typed} {written}" }
  expect (read(file, Request { ..request, filter: request.stand }).home.failing == 0) == is_same
  expect (question.find_column([written], typed) is not none) == is_same
}

fn with_crowds(count: Size) -> Text {
  "Plan,spend,back\n,1,yes\n" + List.filled_by(count - 1, at => "p{at},,\nP{at},,\n").join("")
}

test "more than 12 crowds are refused, and all of them are counted" {
  expect read(with_crowds(12), by_plan).entries.size == 12
  expect read(with_crowds(13), by_plan) fails Problem.too_many_crowds(13, "Plan")
  expect read(with_crowds(300), by_plan) fails Problem.too_many_crowds(300, "Plan")
}

test "a file of several crowds is checked as a whole" {
  expect read("plan,spend,back\na,$1,yes\nb,£2,no\n", by_plan) fails Problem.bad_cell(3, _, _, _)
  expect read("plan,spend,back\na,1,\nb,,no\n", by_plan) fails Problem.no_answers
  expect read("spend,back\n1,yes\n", by_plan) fails question.UnknownColumn { wanted: "plan", .. }
}

test "a cell that can't be read is refused, with its line" {
  expect read("spend,back\n1,yes\nlots,no\n", by_spend) fails Problem.bad_cell(
    3,
    "spend",
    "lots",
    "a number",
  )
  expect read("spend,back\n2026-01-01,yes\n5,no\n", by_spend) fails Problem.bad_cell(
    3,
    "spend",
    "5",
    "a date",
  )
  expect read("spend,back\n1,maybe\n", by_spend) fails Problem.bad_cell(
    2,
    "back",
    "maybe",
    "yes or no",
  )
  expect read("spend,back\n1,yes,extra\n", by_spend) fails csv.ParseError { line: 2, .. }
}

test "a file with nothing to measure is refused" {
  expect read(each("", "spend,back\n"), by_spend) fails Problem.no_rows
  expect read("spend,back\n1,\n,yes\n", by_spend) fails Problem.no_answers
  expect read("cost,back\n1,yes\n", by_spend) fails question.UnknownColumn { wanted: "spend", .. }
}

const paying = Request { ..by_spend, filter: "trial = no" }

test "a row comes if it passes --where, and is named by its line in the whole file" {
  whole = read("spend,back,trial\n1,no,yes\n2,no,FALSE\n,no,yes\n,no,no\n3,,No\n", paying)
  expect whole.rows.map(row => row.name) == ["line 3", "line 6"] and whole.unplaced == 1
  expect whole.home == Home { test: "trial = no", failing: 2 }
}

test "a row with no answer to --where neither passes nor fails, unless the test names its mark" {
  file = "name,spend,back,trial\nAnn,1,no,no\nBo,2,no,yes\nCy,3,no,\nDi,4,no,NA\n"
  for (filter, came, failing, unanswered) in [
    ("trial = no", "Ann", 1, 2),
    ("trial != no", "Bo", 1, 2),
    ("trial", "Bo", 1, 2),
    ("trial = NA", "Di", 2, 1),
  ] {
    whole = read(file, Request { ..by_spend, filter })
    expect whole.rows.map(row => row.name) == [came]
    expect whole.home == Home { test: filter, failing, unanswered }
  }
}

test "nothing else is read of a row that stays home" {
  (cells, trial) =
    (each("£5,yes", "5%,yes", "2026-01-01,yes", "lots,yes", "5,maybe"), each("yes", ""))
  whole = read("spend,back,trial\n{cells},{trial}\n$1,yes,no\n{cells},{trial}\n", paying)
  expect whole.rows.size == 1 and whole.samples.map(sample => sample.written) == ["$1"]
}

test "a cell that --where can't read is refused, even in a row with no value" {
  expect read("spend,back,trial\n1,yes,yes\n,yes,maybe\n", Request {
    ..by_spend,
    filter: "trial",
  }) fails Problem.bad_cell(3, "trial", "maybe", "yes or no")

  expect read("spend,back\n$1,yes\n£2,no\n", Request {
    ..by_spend,
    filter: "spend < $2",
  }) fails Problem.bad_cell(3, "spend", "£2", _)

  expect read("spend,back,trial\n1,yes,no\n2,yes,yes,\n", paying) fails csv.ParseError {
    line: 3,
    ..,
  }
}

test "--where follows --decimal-comma" {
  request = Request { ..by_spend, filter: "spend > 1,5", mark: :comma }
  expect names_in("name;spend;back\nAnn;1,25;yes\nBo;1,75;no\n", request) == ["Bo"]
}

test "a row that stays home has no say in whether any row has what --stand names" {
  file = "spend,region,trial\n1,north,no\n2,south,yes\n"
  expect read(file, Request { ..paying, stand: "region = south" }).absent?.typed == "south"
  expect read(file, Request { ..paying, stand: "region = north", filter: "region != east" }).absent
    is none
}

test "a file is refused if every row stays home, which isn't the same as having none" {
  heading = "spend,back,trial\n"
  expect read(heading + each("1,yes,yes\n", "1,yes,\n", ",,yes\n"), paying) fails Problem.all_home
  expect read(heading, paying) fails Problem.no_rows
  expect read(
    heading + "1,yes,yes\n" + each("2,,no\n", ",yes,no\n"),
    paying,
  ) fails Problem.no_answers
}
