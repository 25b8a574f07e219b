// The crowds that --each makes.
import server/scenarios { read_file, run_command }
import ./tool { expect_refusal, expect_table, summary_for, with_tool }

const plans = """
  name,plan,spend,renewed
  Ada,Pro,$40,yes
  Bo,basic,$10,yes
  Cy,pro,$90,yes
  Di, BASIC ,$20,yes
  Ed,basic,$30,no
  Fay,PRO,$120,yes
  Gil,basic,$40,no
  Hal,basic,$50,yes
  Ivy,pro,$150,no
  Jo,basic,$60,no
  Kit,pro,$200,no
  Lu,pro,,yes
  Mo,pro,$60,
  """

test "each crowd has its lines in the table and the summary, and its stadium" with scenarios {
  with_tool(() => {
    summary = expect_table(plans, "--by spend --stand renewed --each plan -o out.svg", [
      "basic,$10 to $20,2,0,0,alive",
      "basic,$30 to $60,1,3,0,dies",
      "Pro,$40 to $120,3,0,1,alive",
      "Pro,$150 to $200,0,2,0,dies",
      "Pro,,0,0,1,",
    ])

    expect summary == [
      "basic: The wave dies at $30. In the section for $30 to $60, 1 of 4 stand: the first share below half.",
      "basic: 6 rows: 3 standing, 3 seated.",
      "basic: The loneliest one standing is Hal, at $50.",
      "Pro: The wave dies at $150. In the section for $150 to $200, 0 of 2 stand: the first share below half.",
      "Pro: 7 rows: 3 standing, 2 seated, 1 with no answer, 1 with no value to seat them by.",
      "13 rows: 6 standing, 5 seated, 1 with no answer, 1 with no value to seat them by.",
    ]

    svg = read_file("out.svg") else panic("it was saved")
    expect run_command("- --by spend --stand renewed --each plan", input: plans).stdout == svg
    for words in ["basic", "The wave dies at $30", "Hal", "Pro", "The wave dies at $150"] {
      expect svg.count(">{words}</text>") == 1
    }
  })
}

test "crowds are named and ordered by their words" with scenarios {
  file = "v,ok,region\n1,yes,\n2,no,West\n3,yes,NA\n4,yes,10\n5,no,9\n6,yes,\"east, far\"\n"
  with_tool(() => {
    summary = expect_table(file, "--by v --stand ok --each region", [
      "9,5,0,1,0,dies",
      "10,4,1,0,0,alive",
      "\"east, far\",6,1,0,0,alive",
      "NA,3,1,0,0,alive",
      "West,2,0,1,0,dies",
      "(blank),1,1,0,0,alive",
    ])

    expect summary.last() == "6 rows: 4 standing, 2 seated."
  })
}

test "every crowd has the user's bands, if it has rows in them" with scenarios {
  file = "plan,spend,renewed\na,$10,yes\na,$29.99,yes\na,$30,yes\na,$45,no\na,$59,no\na,$60,yes\n"
    + "b,$20,yes\nb,$999,yes\nb,$70,no\nb,1000,no\n"
  aisles = "--aisle '$1,000' --aisle '$30' --aisle '$60'"
  with_tool(() => {
    summary = expect_table(file, "--by spend --stand renewed --each plan {aisles} -o out.svg", [
      "a,under $30,2,0,0,alive",
      "a,$30 to under $60,1,2,0,dies",
      "a,\"$60 to under $1,000\",1,0,0,dead",
      "b,under $30,1,0,0,alive",
      "b,\"$60 to under $1,000\",1,1,0,alive",
      "b,\"$1,000 and up\",0,1,0,dies",
    ])

    expect summary[0]
      == "a: The wave dies at $30. In the section for $30 to under $60, 1 of 3 stand: "
        + "the first share below half."
  })
}

test "a crowd in which nobody answered has no sections, even with aisles" with scenarios {
  file =
    "shop,v,ok\nquiet,1,\nbusy,1,yes\nquiet,,yes\nbusy,2,no\nbusy,2,no\nbusy,2,yes\nquiet,5,NA\n"
  options = "--by v --stand ok --each shop"
  with_tool(() => {
    summary =
      expect_table(file, options, ["busy,1,1,0,0,alive", "busy,2,1,2,0,dies", "quiet,,0,0,3,"])
    expect summary[2..4]
      == ["busy: The loneliest one standing is line 7, at 2.", "quiet: No wave to measure."]
    _ = expect_table(file, "{options} --aisle 3", ["busy,under 3,2,2,0,alive", "quiet,,0,0,3,"])
  })
}

test "each crowd has its own number of sections, and its own added aisle" with scenarios {
  var file = "side,v,ok\n"
  for v in 1..=100 { file.add("home,{v},{if v <= 6 { "yes" } else { "no" }}\n") }
  for v in 1..=4 { file.add("away,{v},yes\n") }
  with_tool(() => {
    summary = expect_table(file, "--by v --stand ok --each side", [
      "away,1 to 2,2,0,0,alive",
      "away,3 to 4,2,0,0,alive",
      "home,1 to 6,6,0,0,alive",
      "home,7 to 15,0,9,0,dies",
      "home,16 to 30,0,15,0,dead",
      "home,31 to 44,0,14,0,dead",
      "home,45 to 58,0,14,0,dead",
      "home,59 to 72,0,14,0,dead",
      "home,73 to 86,0,14,0,dead",
      "home,87 to 100,0,14,0,dead",
    ])

    expect summary[0].starts_with("away: The wave goes all the way around.")
  })
}

test "a thirteenth crowd is refused" with scenarios {
  file =
    "shop,v,ok\n" + "abcdefghijkl".char_list().map(shop => "{shop},1,yes\n").join("") + ",1,no\n"
  with_tool(() => {
    expect_refusal(
      "- --by v --stand ok --each shop --table -o out.svg",
      "shop makes 13 crowds, and --each can show 12",
      file,
    )
    expect read_file("out.svg") is none
  })
}

test "whether any row has what the test names is judged on the whole file" with scenarios {
  file = "shop,v,region\na,1,north\n" + "b,1,south\n".repeat(1001)
  with_tool(() => {
    expect not summary_for(file, "--stand 'region = north' --each shop").contains("No row has")
    summary = summary_for(file, "--stand 'region = nrth' --each shop")
    lines = summary.lines()
    expect lines.size == 7 and lines[4] == "1,002 rows: 0 standing, 1,002 seated."
    expect lines[5].starts_with("Each figure is up to 2 rows")
    expect lines[6] == "No row has \"nrth\" for region."
  })
}

test "a crowd's name can't add a line to the summary or the table" with scenarios {
  with_tool(() => {
    file = "shop,v,ok\n\"a\n\"\"b\",1,yes\n"
    summary = expect_table(file, "--by v --stand ok --each shop", ["\"a\n\"\"b\",1,1,0,0,alive"])
    expect summary.size == 3 and summary[1] == `a\x0a"b: 1 row: 1 standing, 0 seated.`
  })
}
