// What the summary says of one crowd.
import server/scenarios { run_command }
import ./tool { customers, expect_table, file_of, summary_for, with_tool }

// Words mean the same just when they have the same `meaning`.
table Word | written: Str | meaning: Int {
  north    | "north"      | 1
  shouted  | "NORTH"      | 1
  typo     | "Nrth"       | 2
  quoted   | `'north'`    | 3
  yes      | "yes"        | 4
  truth    | "TRUE"       | 4
  no       | "no"         | 5
  three    | "3"          | 6
  price    | "$3.00"      | 6
  code     | "3b"         | 7
  mark     | "NA"         | 8
}

type Words = List<Word> where it.size <= 4

test "the summary says where the wave died" with scenarios {
  with_tool(() => {
    result = run_command("in.csv --by spend --stand back --sections 2")
    expect result.exit_code == 0
    expect result.stderr.lines() == [
      "The wave dies at 4. In the section for 4 to 8, 1 of 5 stand: the first share below half.",
      "9 rows: 3 standing, 4 seated, 1 with no answer, 1 with no value to seat them by.",
      "The loneliest one standing is Ed, at 5.",
    ]
  })
}

test "a wave that never gets going suggests the other end" with scenarios {
  with_tool(() => {
    result = run_command("- --by spend --stand back --sections 2 --from high", input: customers)
    expect result.stderr.starts_with(
      "The wave dies at 8. In the section for 5 to 8, 1 of 4 stand, so it never gets going."
    )
    expect result.stderr.ends_with("try --from low.\n")
  })
}

test "a wave that dies at the benches names its loneliest, and then suggests --from high"
    with scenarios {
  with_tool(() => {
    summary = expect_table("x,s\n1,no\n2,no\n3,yes\n4,yes\n", "--by x --stand s", [
      ",1 to 2,0,2,0,dies",
      ",3 to 4,2,0,0,dead",
    ])

    expect summary[2..] == [
      "The loneliest one standing is line 4, at 3.",
      "The other end is on its feet: try --from high.",
    ]
  })
}

test "a wave can survive" with scenarios {
  with_tool(() => {
    result = run_command("in.csv --by spend --stand 'name != Bo' --sections 2")
    expect result.stderr.starts_with("The wave goes all the way around.")
    expect result.stderr.contains("9 rows: 7 standing, 1 seated, 1 with no value to seat them by.")
  })
}

test "a wave survives a dead heat and a section of coats, in a file of bars" with scenarios {
  with_tool(() => {
    summary = expect_table("x|s\n1|yes\n1|no\n2|\n3|TRUE\n", "--by x --stand s --sections 3", [
      ",1,1,1,0,alive",
      ",2,0,0,1,alive",
      ",3,1,0,0,alive",
    ])

    expect summary[0].ends_with("At least half stand in every section that answered.")
  })
}

test "a name can't add a line to the summary, or color the terminal" with scenarios {
  with_tool(() => {
    file = customers.replace("Ed", "\"Ed\nThe wave goes all the way around.\u{1b}[8m\"")
    summary = run_command("- --by spend --stand back --sections 2", input: file).stderr
    expect summary.lines()[2..]
      == [`The loneliest one standing is Ed\x0aThe wave goes all the way around.\x1b[8m, at 5.`]
  })
}

test "lost property can tip a crowd into groups, which is said before the loneliest"
    with scenarios {
  file = "x,s\n" + "1,y\n".repeat(500) + "2,n\n".repeat(494) + "2,y\n" + ",y\n".repeat(6)
  with_tool(() => {
    summary =
      expect_table(file, "--by x --stand s", [",1,500,0,0,alive", ",2,1,494,0,dies", ",,0,0,6,"])
    expect summary[1..] == [
      "1,001 rows: 501 standing, 494 seated, 6 with no value to seat them by.",
      "Each figure is up to 2 rows of one section with the same answer, and is smaller if it has "
        + "fewer. Heights count every row.",
      "The loneliest one standing is line 996, at 2.",
    ]
  })
}

test "the summary ends by saying that no row has what the test names" with scenarios {
  with_tool(() => {
    expect summary_for("v,region\n1,north\n2,north\n3,south\n", "--stand 'region = nrth'")
      .ends_with("\nNo row has \"nrth\" for region.\n")
  })
}

test "the summary says that no row has a word just when nobody in the bowl has it, in any spelling" (
  words: Words,
  named: Word,
) with scenarios {
  // The row with no value is in lost property, so what it has doesn't count.
  var file = "v,Home Region\n0,south\n,{named.written}\n"
  for at, word in words { file.add("{at + 1},{word.written}\n") }
  is_absent = words.all(word => word.meaning != named.meaning)
  note = "No row has \"{named.written}\" for Home Region."
  with_tool(() => {
    for symbol in ["=", "==", "!="] {
      lines = summary_for(file, "--stand \"home region {symbol} {named.written}\"").lines()
      expect lines.count(line => line.starts_with("No row has")) == if is_absent { 1 } else { 0 }
      expect (lines.last() == note) == is_absent
    }
  })
}

test "only = and != can make the summary say that no row has what the test names" with scenarios {
  stand = each("ok", "v < 0", "v <= 0", "v > 0", "v >= 0", "v > 9", "v >= 9", "v < 9", "v <= 9")
  with_tool(() => {
    expect not summary_for(file_of("nn"), "--stand '{stand}'").contains("No row has")
  })
}
