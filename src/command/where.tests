// The rows that --where keeps at home.
import server/scenarios { read_file, run_command }
import /src/helpers
import /src/question
import /src/ruler
import ./tool { expect_refusal, expect_table, summary_for, with_tool }

const trials = """
  name,spend,renewed,trial
  Ann,$10,yes,no
  Bo,$10,no,yes
  Cy,$10,no,TRUE
  Dee,$20,yes,false
  Eli,$30,no,no
  Flo,$30,,No
  Gus,,yes,no
  Hal,,no,yes
  """

// A member whose answer to --where is `admission`.
data Guest { member: helpers.Member, admission: question.Answer }

test "the rows that stay home are in neither the table nor the count, but follow it"
    with scenarios {
  with_tool(() => {
    summary = expect_table(trials, "--by spend --stand renewed --where 'trial = no'", [
      ",$10 to $20,2,0,0,alive",
      ",$30,0,1,1,dies",
      ",,0,0,1,",
    ])

    expect summary[1..] == [
      "5 rows: 2 standing, 1 seated, 1 with no answer, 1 with no value to seat them by.",
      `3 rows stayed home, failing "trial = no".`,
    ]
  })
}

test "one row can stay home, with cells that would have been refused" with scenarios {
  file = "spend,renewed,joined\n£5,maybe,2025-12-31\n$10,yes,2026-01-01\n$20,no,2026-03-04\n"
    + "$30,yes,2026-02-01\n"
  options = "--by spend --stand renewed --where 'joined>=2026-01-01' --sections 3"
  with_tool(() => {
    summary =
      expect_table(file, options, [",$10,1,0,0,alive", ",$20,0,1,0,dies", ",$30,1,0,0,dead"])
    expect summary[2..] == [
      `1 row stayed home, failing "joined>=2026-01-01".`,
      "The loneliest one standing is line 5, at $30.",
    ]
  })
}

test "the summary counts those at home even if there are none" with scenarios {
  file = "name,spend,renewed\nAnn,$10,no\nBo,$99.99,yes\n"
  options = "--by spend --stand renewed --where 'spend < $100' --from high"
  with_tool(() => {
    summary = expect_table(file, options, [",$99.99,1,0,0,alive", ",$10,0,1,0,dies"])
    expect summary[2..] == [`0 rows stayed home, failing "spend < $100".`]
  })
}

test "a row that stays home makes no crowd, and spells none" with scenarios {
  file = "name,spend,renewed,plan,active\nAnn,$10,no,BASIC,no\n"
    + List.filled_by(11, at => "P{at + 1},$10,yes,old{at + 1},no\n").join("")
    + "Bo,$10,yes,basic,yes\nCy,$30,no,Basic,yes\nDee,$45,yes,pro,yes\n"
  options = "--by spend --stand renewed --where active --each plan --aisle '$30'"
  with_tool(() => {
    summary = expect_table(file, options, [
      "basic,under $30,1,0,0,alive",
      "basic,$30 and up,0,1,0,dies",
      "pro,$30 and up,1,0,0,alive",
    ])

    expect summary[4..]
      == ["3 rows: 2 standing, 1 seated.", `12 rows stayed home, failing "active".`]
  })
}

test "007 and 7 are one number to --where, but two crowds to --each" with scenarios {
  file = "x,s,store\n1,yes,7\n2,no,007\n3,yes,8\n"
  options = "--by x --stand s --where 'store = 007' --each store"
  with_tool(() => {
    summary = expect_table(file, options, ["007,2,0,1,0,dies", "7,1,1,0,0,alive"])
    expect summary.last() == `1 row stayed home, failing "store = 007".`
  })
}

test "those at home come before the other notes, and don't make the groups larger" with scenarios {
  file = "v,ok,paid\n" + "1,a,yes\n".repeat(1001) + "1,b,no\n".repeat(1240) + "1,b,\n"
  with_tool(() => {
    summary = summary_for(file, "--stand 'ok = b' --where PAID {each("", "--each ok")}")
    lines = summary.lines().last_items(5)
    expect summary.count("stayed home") == 2
      and lines[..3] == [
        "1,001 rows: 0 standing, 1,001 seated.",
        `1,240 rows stayed home, failing "PAID".`,
        `1 row stayed home, with no answer to "PAID".`,
      ]

    expect lines[3].starts_with("Each figure is up to 2 rows")
    expect lines[4] == `No row has "b" for ok.`
  })
}

test "the picture has the line for those at home once, and only draws those who came"
    with scenarios {
  options = "- --by spend --stand renewed {each("", "--each renewed")}"
  (filter, failing, came) = each(
    ("trial  =  NO", "3 rows", "Ann Dee Eli Flo"),
    ("name != <b>&", "0 rows", "Ann Bo Cy Dee Eli Flo"),
  )

  line = "{failing} stayed home, failing \"{filter}\"."
  with_tool(() => {
    result = run_command("{options} --where '{filter}'", input: trials)
    expect result.stderr.lines().has(line)
    page = ruler.elements_of(result.stdout)
    said = page.filter(each => each.words.contains("stayed home"))
    expect said.size == 2 and said[0].is_a("desc") and said[0].words.ends_with(" {line}")
    expect said[1].is_a("text") and said[1].words == line

    figures = page.filter(each => each.is_a("title") and each.words.contains(", $"))
    expect figures.map(title => "{title.words.cut(',').0}").sorted().join(" ") == came

    plain = run_command(options, input: trials)
    expect not plain.stdout.contains("stayed home") and not plain.stderr.contains("stayed home")
  })
}

test "the rows that pass --where are treated just as in a file of their own" (
  guests: List<Guest>,
  by_plan: Bool,
  from_high: Bool,
) with scenarios {
  file = helpers.file_of_members(guests.map(guest => guest.member))
  var whole = "name,plan,spend,back,paid\n"
  for at, line in file.lines()[1..] {
    whole.add("{line},{helpers.cell_for(guests[at].admission)}\n")
  }

  came = guests.filter(guest => guest.admission is :stands).map(guest => guest.member)
  layout = each("", "--sections 3", "--aisle 9 --aisle 20")
  options = "- --by spend --stand back --table {layout} --from {if from_high { "high" } else { "low" }}"
    + if by_plan { " --each plan" } else { "" }
  with_tool(() => {
    if came.is_empty() and not guests.is_empty() {
      expect_refusal(
        "{options} --where paid",
        "every row stayed home, since none passes --where",
        whole,
      )
      return
    }

    filtered = run_command("{options} --where paid", input: whole)
    alone = run_command(options, input: helpers.file_of_members(came))
    expect filtered.exit_code == alone.exit_code and filtered.stdout == alone.stdout
    expect filtered.stderr.lines().filter(line => not line.contains("stayed home"))
      == alone.stderr.lines()
    if filtered.exit_code != 0 { return }
    for (admission, ending) in [
      (question.Answer.sits, "failing"),
      (question.Answer.missing, "no answer"),
    ] {
      line = filtered.stderr.lines()
        .first_where(each => each.contains("stayed home") and each.contains(ending))
      expect (line else "0").cut(' ').0 == "{guests.count(guest => guest.admission == admission)}"
    }
  })
}

test "each mistake in --where is explained" with scenarios {
  with_tool(() => {
    for (filter, message) in [
      ("'spend => 10'", `--where compares by =, !=, <, <=, > or >=, and not by "=>"`),
      ("'>= 5'", `--where needs to begin with a column, as in "score >= 50"`),
      ("'spend >'", `--where needs something to compare with, as in "score >= 50"`),
      ("'spend > lots'", `--where needs a number or a date in place of "lots"`),
      ("'free = no'", `no column is called "free". There's name, spend, renewed, trial`),
      ("'name >= 18'", `line 2: expected a number for name, but found "Ann"`),
      ("'trial = no' --where 'name != Ann'", "--where can only be given once"),
      ("trial --by spend --where=trial", "--where can only be given once"),
      ("'name = Zed'", "every row stayed home, since none passes --where"),
    ] {
      options = "--by spend --stand renewed --table -o out.svg --where {filter}"
      expect_refusal("- {options}", message, trials)
    }

    expect read_file("out.svg") is none
    expect_refusal(
      "- --by spend --stand renewed --where 'age >= 18'",
      `line 3: expected a number for age, but found "teen"`,
      "name,spend,renewed,age\nAnn,$10,yes,30\nBo,$20,no,teen\n",
    )
  })
}

test "a mistake in --stand is put down to --stand, even with --where" with scenarios {
  with_tool(() => {
    expect_refusal(
      "- --by spend --stand 'spend >' --where trial",
      `--stand needs something to compare with, as in "score >= 50"`,
      trials,
    )
  })
}
