// These tests run the real main on a simulated machine.
import server/scenarios { CommandResult, read_file, run_command }
import ./command/tool { customers, expect_refusal, expect_table, summary_for, with_tool }
import ./helpers
import ./question
import ./ruler

test "the example needs no file" with scenarios {
  with_tool(() => {
    result = run_command("--example")
    expect result.stderr.starts_with("The wave dies at £58.")
    expect result.stderr.contains("Lady Winifred Plumb")
  })
}

test "the picture has every row of the file, by the options that were given" with scenarios {
  with_tool(() => {
    file = "name;nick;spend;back\nAnn;A;10,5;no\nBo;B;9,25;yes\nCy;C;;yes\nDi;D;1.000;\n"
    options = "--by spend --stand back --name nick --decimal-comma --sections 3"
    svg = run_command("- {options}", input: file).stdout
    titles = ruler.elements_of(svg).filter(each => each.is_a("title")).map(title => title.words)
    expect titles[0] == "The wave dies at 10,5"
    expect titles[1..4].sorted() == ["A, 10,5: seated", "B, 9,25: standing", "D, 1.000: no answer"]
    expect titles[4..] == ["passes", "fails", "no answer", "1 row with no place"]
  })
}

test "each mistake in the options or the file is explained" with scenarios {
  with_tool(() => {
    expect_refusal("", "give either a CSV file or --example (see --help)")
    expect_refusal("in.csv --stand back", "say which column seats the crowd, with --by")
    expect_refusal("in.csv --by spend", "say who stands, with --stand")
    expect_refusal("x --by a --stand b", `"x": no such file or folder`)
    expect_refusal(
      "in.csv --by cost --stand back",
      `no column is called "cost". There's name, spend, back`,
    )
    expect_refusal(
      "in.csv --by spend --stand name",
      `line 2: expected yes or no for name, but found "Ann"`,
    )
    expect_refusal(
      "in.csv --by spend --stand 'spend => 5'",
      `--stand compares by =, !=, <, <=, > or >=, and not by "=>"`,
    )
    expect_refusal(
      "in.csv --by spend --stand '>= 5'",
      `--stand needs to begin with a column, as in "score >= 50"`,
    )
    expect_refusal("- --by a --stand b", "the file isn't UTF-8: save it as CSV UTF-8", [0xff])
  })
}

test "a percentage is only compared with a percentage" with scenarios {
  rates = "week,rate\n1,90%\n2,70%\n3,45%\n4,10%\n"
  with_tool(() => {
    for target in ["0.5", "50"] {
      expect_refusal(
        "- --by week --stand 'rate >= {target}' -o out.svg",
        "line 2: expected the same unit as the test's \"{target}\" for rate, but found \"90%\"",
        rates,
      )
    }

    expect read_file("out.svg") is none
    expect run_command("- --by week --stand 'rate >= 50%'", input: rates).stderr
      .starts_with("The wave dies at 3.")
  })
}

test "two currencies aren't seated in one order" with scenarios {
  with_tool(() => {
    expect_refusal(
      "- --by spend --stand ok -o out.svg",
      `line 5: expected the same unit as the earlier "$5" for spend, but found "¥600"`,
      "spend,ok\n0,yes\n$5,yes\n6,yes\n¥600,no\n",
    )
  })
}

const trials = """
  name,spend,renewed,trial
  Ann,$10,yes,no
  Bo,$10,no,yes
  Cy,$10,no,TRUE
  Dee,$20,yes,false
  Eli,$30,no,no
  Flo,$30,,No
  Gus,,yes,no
  Hal,,no,yes
  """

test "the rows that stay home are in neither the table nor the count, but follow it"
    with scenarios {
  with_tool(() => {
    summary = expect_table(trials, "--by spend --stand renewed --where 'trial = no'", [
      ",$10 to $20,2,0,0,alive",
      ",$30,0,1,1,dies",
      ",,0,0,1,",
    ])

    expect summary[1..] == [
      "5 rows: 2 standing, 1 seated, 1 with no answer, 1 with no value to seat them by.",
      `3 rows stayed home, failing "trial = no".`,
    ]
  })
}

test "one row can stay home, with cells that would have been refused" with scenarios {
  file = "spend,renewed,joined\n£5,maybe,2025-12-31\n$10,yes,2026-01-01\n$20,no,2026-03-04\n"
    + "$30,yes,2026-02-01\n"
  options = "--by spend --stand renewed --where 'joined>=2026-01-01' --sections 3"
  with_tool(() => {
    summary =
      expect_table(file, options, [",$10,1,0,0,alive", ",$20,0,1,0,dies", ",$30,1,0,0,dead"])
    expect summary[2..] == [
      `1 row stayed home, failing "joined>=2026-01-01".`,
      "The loneliest one standing is line 5, at $30.",
    ]
  })
}

test "the summary counts those at home even if there are none" with scenarios {
  file = "name,spend,renewed\nAnn,$10,no\nBo,$99.99,yes\n"
  options = "--by spend --stand renewed --where 'spend < $100' --from high"
  with_tool(() => {
    summary = expect_table(file, options, [",$99.99,1,0,0,alive", ",$10,0,1,0,dies"])
    expect summary[2..] == [`0 rows stayed home, failing "spend < $100".`]
  })
}

test "a row that stays home makes no crowd, and spells none" with scenarios {
  file = "name,spend,renewed,plan,active\nAnn,$10,no,BASIC,no\n"
    + List.filled_by(11, at => "P{at + 1},$10,yes,old{at + 1},no\n").join("")
    + "Bo,$10,yes,basic,yes\nCy,$30,no,Basic,yes\nDee,$45,yes,pro,yes\n"
  options = "--by spend --stand renewed --where active --each plan --aisle '$30'"
  with_tool(() => {
    summary = expect_table(file, options, [
      "basic,under $30,1,0,0,alive",
      "basic,$30 and up,0,1,0,dies",
      "pro,$30 and up,1,0,0,alive",
    ])

    expect summary[4..]
      == ["3 rows: 2 standing, 1 seated.", `12 rows stayed home, failing "active".`]
  })
}

test "those at home come before the other notes, and don't make the groups larger" with scenarios {
  file = "v,ok,paid\n" + "1,a,yes\n".repeat(1001) + "1,b,no\n".repeat(1240) + "1,b,\n"
  with_tool(() => {
    summary = summary_for(file, "--stand 'ok = b' --where PAID {each("", "--each ok")}")
    lines = summary.lines().last_items(5)
    expect summary.count("stayed home") == 2
      and lines[..3] == [
        "1,001 rows: 0 standing, 1,001 seated.",
        `1,240 rows stayed home, failing "PAID".`,
        `1 row stayed home, with no answer to "PAID".`,
      ]

    expect lines[3].starts_with("Each figure is up to 2 rows")
    expect lines[4] == `No row has "b" for ok.`
  })
}

test "the picture has the line for those at home once, and only draws those who came"
    with scenarios {
  options = "- --by spend --stand renewed {each("", "--each renewed")}"
  (filter, failing, came) = each(
    ("trial  =  NO", "3 rows", "Ann Dee Eli Flo"),
    ("name != <b>&", "0 rows", "Ann Bo Cy Dee Eli Flo"),
  )

  line = "{failing} stayed home, failing \"{filter}\"."
  with_tool(() => {
    result = run_command("{options} --where '{filter}'", input: trials)
    expect result.stderr.lines().has(line)
    page = ruler.elements_of(result.stdout)
    said = page.filter(each => each.words.contains("stayed home"))
    expect said.size == 2 and said[0].is_a("desc") and said[0].words.ends_with(" {line}")
    expect said[1].is_a("text") and said[1].words == line

    figures = page.filter(each => each.is_a("title") and each.words.contains(", $"))
    expect figures.map(title => "{title.words.cut(',').0}").sorted().join(" ") == came

    plain = run_command(options, input: trials)
    expect not plain.stdout.contains("stayed home") and not plain.stderr.contains("stayed home")
  })
}

// A member whose answer to --where is `admission`.
data Guest { member: helpers.Member, admission: question.Answer }

test "the rows that pass --where are treated just as in a file of their own" (
  guests: List<Guest>,
  by_plan: Bool,
  from_high: Bool,
) with scenarios {
  file = helpers.file_of_members(guests.map(guest => guest.member))
  var whole = "name,plan,spend,back,paid\n"
  for at, line in file.lines()[1..] {
    whole.add("{line},{helpers.cell_for(guests[at].admission)}\n")
  }

  came = guests.filter(guest => guest.admission is :stands).map(guest => guest.member)
  layout = each("", "--sections 3", "--aisle 9 --aisle 20")
  options = "- --by spend --stand back --table {layout} --from {if from_high { "high" } else { "low" }}"
    + if by_plan { " --each plan" } else { "" }
  with_tool(() => {
    if came.is_empty() and not guests.is_empty() {
      expect_refusal(
        "{options} --where paid",
        "every row stayed home, since none passes --where",
        whole,
      )
      return
    }

    filtered = run_command("{options} --where paid", input: whole)
    alone = run_command(options, input: helpers.file_of_members(came))
    expect filtered.exit_code == alone.exit_code and filtered.stdout == alone.stdout
    expect filtered.stderr.lines().filter(line => not line.contains("stayed home"))
      == alone.stderr.lines()
    if filtered.exit_code != 0 { return }
    for (admission, ending) in [
      (question.Answer.sits, "failing"),
      (question.Answer.missing, "no answer"),
    ] {
      line = filtered.stderr.lines()
        .first_where(each => each.contains("stayed home") and each.contains(ending))
      expect (line else "0").cut(' ').0 == "{guests.count(guest => guest.admission == admission)}"
    }
  })
}

test "each mistake in --where is explained" with scenarios {
  with_tool(() => {
    for (filter, message) in [
      ("'spend => 10'", `--where compares by =, !=, <, <=, > or >=, and not by "=>"`),
      ("'>= 5'", `--where needs to begin with a column, as in "score >= 50"`),
      ("'spend >'", `--where needs something to compare with, as in "score >= 50"`),
      ("'spend > lots'", `--where needs a number or a date in place of "lots"`),
      ("'free = no'", `no column is called "free". There's name, spend, renewed, trial`),
      ("'name >= 18'", `line 2: expected a number for name, but found "Ann"`),
      ("'trial = no' --where 'name != Ann'", "--where can only be given once"),
      ("trial --by spend --where=trial", "--where can only be given once"),
      ("'name = Zed'", "every row stayed home, since none passes --where"),
    ] {
      options = "--by spend --stand renewed --table -o out.svg --where {filter}"
      expect_refusal("- {options}", message, trials)
    }

    expect read_file("out.svg") is none
    expect_refusal(
      "- --by spend --stand renewed --where 'age >= 18'",
      `line 3: expected a number for age, but found "teen"`,
      "name,spend,renewed,age\nAnn,$10,yes,30\nBo,$20,no,teen\n",
    )
  })
}

test "a mistake in --stand is put down to --stand, even with --where" with scenarios {
  with_tool(() => {
    expect_refusal(
      "- --by spend --stand 'spend >' --where trial",
      `--stand needs something to compare with, as in "score >= 50"`,
      trials,
    )
  })
}

fn doubt_about(line: Int, column: Str, found: Str) -> Text {
  "line {line}: \"{found}\" for {column} could be either of two numbers: "
    + "give --decimal-comma or --decimal-point"
}

test "thousands aren't taken for decimals in a file of semicolons" with scenarios {
  file = "x;s\n800 €;yes\n950 €;yes\n1.200 €;no\n2.500 €;no\n"
  with_tool(() => {
    expect_refusal("- --by x --stand s --table", doubt_about(4, "x", "1.200 €"), file)
    _ = expect_table(file, "--by x --stand s --decimal-comma", [
      ",800 € to 950 €,2,0,0,alive",
      ",1.200 € to 2.500 €,0,2,0,dies",
    ])
  })
}

// Says whether a decimal point and a decimal comma make two different numbers of each ending, when
// it comes after 1 to 999.
table Ending | written: Str | is_two_numbers: Bool {
  whole      | ""           | false
  tenths     | ".5"         | false
  cents      | ".25"        | false
  point      | ".200"       | true
  zeros      | ".000"       | true
  comma      | ",200"       | true
  long       | ".2005"      | false
  both       | ",200.50"    | false
  millions   | ",200,000"   | false
}

type Whole = Int where -1100 <= it <= 1100

test "between semicolons, just the numbers that depend on the decimal mark are refused" (
  whole: Whole,
  in_euros: Bool,
) with scenarios {
  set_time_limit(120s)
  options = each(
    "--by n --stand ok",
    "--by v --stand 'n > 2'",
    "--by v --stand 'n = 1.200'",
    "--by v --stand ok --where 'n != 7'",
  )

  with_tool(() => {
    for ending in Ending.all {
      number = "{whole}{ending.written}{if in_euros { " €" } else { "" }}"
      file = "v;n;ok\n1;3;yes\n2;{number};no\n"
      with_bars = run_command("- {options} --table", input: file.replace(";", "|"))
      if ending.is_two_numbers and 1 <= whole.abs() <= 999 {
        expect with_bars.exit_code == 0
        expect_refusal("- {options} --table", doubt_about(3, "n", number), file)
        expect run_command("- {options} --table --decimal-point", input: file) == with_bars
        expect run_command("- {options} --table --decimal-comma", input: file).exit_code == 0
      } else {
        expect run_command("- {options} --table", input: file) == with_bars
      }
    }
  })
}

test "--decimal-point reads doubtful numbers, but can't go with --decimal-comma" with scenarios {
  file = "x;weight\n1.200;1.500\n2.500;1,500\n800;2.250\n"
  options = "--by x --stand 'weight < 2' --decimal-point --aisle 2"
  with_tool(() => {
    summary = expect_table(file, options, [",under 2,1,0,0,alive", ",2 and up,0,2,0,dies"])
    expect summary[0].starts_with("The wave dies at 2.500.")
    expect_refusal(
      "- {options} --decimal-comma",
      "give either --decimal-comma or --decimal-point, and not both",
      file,
    )
  })
}

test "no decimal mark is needed for an option, a word, or a cell that isn't read" with scenarios {
  file = "x;s;keep;fee\n0.125;yes;yes;1.200\n1.25;yes;yes;1,200\n2.500;no;no;3\n1,200.50;no;yes;4\n"
  with_tool(() => {
    summary = expect_table(file, "--by x --stand s --where keep --aisle 1,000", [
      `,"under 1,000",2,0,0,alive`,
      `,"1,000 and up",0,1,0,dies`,
    ])

    expect summary[0].starts_with("The wave dies at 1,200.50.")
    _ = expect_table("x;s\n1;1.200\n", "--by x --stand 's != free'", [",1,1,0,0,alive"])
    _ = expect_table("x;s\n1;3\n;1.200\n", "--by x --stand 's > 2' --each s", [
      "3,1,1,0,0,alive",
      "1.200,,0,0,1,",
    ])
  })
}

test "a database's null and a dash are coats, but None is a word" with scenarios {
  file = "x,renewed\n1,yes\n2,\\N\n3,<NA>\n4,--\n5,—\n6,–\n7,None\n\\N,yes\n"
  with_tool(() => {
    summary = expect_table(file, "--by x --stand 'renewed = yes' --aisle 7", [
      ",under 7,1,0,5,alive",
      ",7 and up,0,1,0,dies",
      ",,0,0,1,",
    ])

    expect summary[1]
      == "8 rows: 1 standing, 1 seated, 5 with no answer, 1 with no value to seat them by."
  })
}

test "a test can name a missing mark, and --where counts missing answers apart" with scenarios {
  file = "x,left,trial\n1,\\N,no\n2,--,no\n3,moved,no\n4,\\N,<NA>\n5,\\N,yes\n"
  options = `--by x --stand 'left = \N' --where 'trial != yes' --aisle 3`
  with_tool(() => {
    summary = expect_table(file, options, [",under 3,1,0,1,alive", ",3 and up,0,1,0,dies"])
    expect summary[2..] == [
      `1 row stayed home, failing "trial != yes".`,
      `1 row stayed home, with no answer to "trial != yes".`,
    ]
  })
}

test "every missing mark does just what NA does, in any column and in any test" with scenarios {
  mark = each("N/A", "#N/A", "<NA>", "NaN", "null", `\N`, "?", "-", "--", "–", "—")
  file = "v,ok,n\n1,yes,1\n2,NA,NA\nNA,yes,2\n3,no,3\n4,,\n5, NA , NA \n"
  with_tool(() => {
    for asked in ["ok", "ok = yes", "ok != yes", "n < 2", "n != 2", "ok = NA", "ok=NA", "n!=NA"] {
      for options in ["--stand '{asked}'", "--stand 'v < 3' --where '{asked}'"] {
        arguments = "- --by v --table {options}"
        usual = run_command(arguments, input: file)
        expect run_command(arguments.replace("NA", mark), input: file.replace("NA", mark))
          == CommandResult {
            exit_code: 0,
            stdout: usual.stdout,
            stderr: usual.stderr.replace("NA", mark),
          }
      }
    }
  })
}

test "commas in a heading and its cells don't hide a file's semicolons" with scenarios {
  file = "x;s;Travel (car, bus, bike, foot)\n"
    + List.filled_by(500, at => "{at + 1};yes;car, bus\n").join("")
  with_tool(() => {
    summary = expect_table(file, "--by x --stand s --aisle 251", [
      ",under 251,250,0,0,alive",
      ",251 and up,250,0,0,alive",
    ])

    expect summary[0].starts_with("The wave goes all the way around.")
  })
}

test "commas in quoted addresses of two lines don't hide a file's semicolons" with scenarios {
  file = """
    x;s;address
    1;yes;"Flat 2, 1 High St
    Leeds, UK"
    2;no;"Flat 1, 9 Low St
    York, UK"

    """
  with_tool(() => {
    summary = expect_table(file, "--by x --stand s", [",1,1,0,0,alive", ",2,0,1,0,dies"])
    expect summary[0].starts_with("The wave dies at 2.")
  })
}

test "Turkish words, crowds and columns match in any case" with scenarios {
  file = "x,ŞEHİR\n1,İzmir\n2,İZMİR\n3,izmir\n4,Iğdır\n5,IĞDIR\n"
  options = "--by x --stand 'şehir = İzmir' --each şehir --sections 1"
  with_tool(() => {
    summary = expect_table(file, options, ["Iğdır,4 to 5,0,2,0,dies", "İzmir,1 to 3,3,0,0,alive"])
    expect summary.last() == "5 rows: 3 standing, 2 seated."
  })
}

test "a damaged file is drawn or refused, and never crashes" (position: u16, new_byte: u8?)
    with scenarios {
  var input = copy customers.bytes
  at = Int(position) % input.size
  if new_byte is some(byte) { input[at] = byte } else { input.truncate(at) }
  with_tool(() => {
    for options in ["", "--each name --aisle 4"] {
      result = run_command("- --by spend --stand back {options}", input: input)
      expect result.exit_code == if result.stdout.is_empty() { 2 } else { 0 }
    }
  })
}

test "the example's table has twelve sections, and its lost property" with scenarios {
  with_tool(() => {
    result = run_command("--example --table")
    expect result.exit_code == 0 and result.stdout == """
      crowd,section,standing,seated,coats,wave
      ,£5 to £9,22,2,1,alive
      ,£10 to £14,23,1,1,alive
      ,£15 to £19,22,3,0,alive
      ,£20 to £26,19,4,2,alive
      ,£27 to £34,21,3,1,alive
      ,£35 to £44,17,8,0,alive
      ,£45 to £57,15,9,1,alive
      ,£58 to £74,6,18,1,dies
      ,£75 to £95,4,19,2,dead
      ,£96 to £130,3,22,0,dead
      ,£135 to £195,1,23,1,dead
      ,£200 to £400,1,22,2,dead
      ,,0,0,4,

      """
    expect result.stderr.contains("The loneliest one standing is Lady Winifred Plumb, at £300.")
  })
}

test "a file of tabs can have a byte-order mark, decimal commas and its own names" with scenarios {
  file = "\u{feff}id\tnick\tspend\tback\r\n1\tAnn\t9,5\tyes\r\n2\tBo\t1.200\tno\r\n"
    + "3\tCy\t1.200,00\tno\r\n4\tDi\t2.000,5\tyes\r\n"
  options = "--by spend --stand back --name nick --decimal-comma --sections 3"
  with_tool(() => {
    summary = expect_table(file, options, [
      `,"9,5",1,0,0,alive`,
      ",1.200,0,2,0,dies",
      `,"2.000,5",1,0,0,dead`,
    ])

    expect summary.last() == "The loneliest one standing is Di, at 2.000,5."
  })
}

test "007 and 7 are one number to --where, but two crowds to --each" with scenarios {
  file = "x,s,store\n1,yes,7\n2,no,007\n3,yes,8\n"
  options = "--by x --stand s --where 'store = 007' --each store"
  with_tool(() => {
    summary = expect_table(file, options, ["007,2,0,1,0,dies", "7,1,1,0,0,alive"])
    expect summary.last() == `1 row stayed home, failing "store = 007".`
  })
}

test "a date can't be seated after a zero, though zero goes with any unit" with scenarios {
  with_tool(() => {
    expect_refusal(
      "- --by x --stand s --table",
      `line 3: expected a number for x, but found "2026-01-01"`,
      "x,s\n0,yes\n2026-01-01,no\n",
    )
  })
}

test "both decimal marks at once are refused, even if no number needs one" with scenarios {
  with_tool(() => {
    expect_refusal(
      "- --by x --stand s --decimal-comma --decimal-point --table",
      "give either --decimal-comma or --decimal-point, and not both",
      "x;s\n1;yes\n",
    )
  })
}
