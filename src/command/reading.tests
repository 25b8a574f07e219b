// How the rest of a file is read: its missing marks, its separator and the case of its words.
import server/scenarios { CommandResult, run_command }
import ./tool { expect_table, with_tool }

test "a database's null and a dash are coats, but None is a word" with scenarios {
  file = "x,renewed\n1,yes\n2,\\N\n3,<NA>\n4,--\n5,—\n6,–\n7,None\n\\N,yes\n"
  with_tool(() => {
    summary = expect_table(file, "--by x --stand 'renewed = yes' --aisle 7", [
      ",under 7,1,0,5,alive",
      ",7 and up,0,1,0,dies",
      ",,0,0,1,",
    ])

    expect summary[1]
      == "8 rows: 1 standing, 1 seated, 5 with no answer, 1 with no value to seat them by."
  })
}

test "a test can name a missing mark, and --where counts missing answers apart" with scenarios {
  file = "x,left,trial\n1,\\N,no\n2,--,no\n3,moved,no\n4,\\N,<NA>\n5,\\N,yes\n"
  options = `--by x --stand 'left = \N' --where 'trial != yes' --aisle 3`
  with_tool(() => {
    summary = expect_table(file, options, [",under 3,1,0,1,alive", ",3 and up,0,1,0,dies"])
    expect summary[2..] == [
      `1 row stayed home, failing "trial != yes".`,
      `1 row stayed home, with no answer to "trial != yes".`,
    ]
  })
}

test "every missing mark does just what NA does, in any column and in any test" with scenarios {
  mark = each("N/A", "#N/A", "<NA>", "NaN", "null", `\N`, "?", "-", "--", "–", "—")
  file = "v,ok,n\n1,yes,1\n2,NA,NA\nNA,yes,2\n3,no,3\n4,,\n5, NA , NA \n"
  with_tool(() => {
    for asked in ["ok", "ok = yes", "ok != yes", "n < 2", "n != 2", "ok = NA", "ok=NA", "n!=NA"] {
      for options in ["--stand '{asked}'", "--stand 'v < 3' --where '{asked}'"] {
        arguments = "- --by v --table {options}"
        usual = run_command(arguments, input: file)
        expect run_command(arguments.replace("NA", mark), input: file.replace("NA", mark))
          == CommandResult {
            exit_code: 0,
            stdout: usual.stdout,
            stderr: usual.stderr.replace("NA", mark),
          }
      }
    }
  })
}

test "commas in a heading and its cells don't hide a file's semicolons" with scenarios {
  file = "x;s;Travel (car, bus, bike, foot)\n"
    + List.filled_by(500, at => "{at + 1};yes;car, bus\n").join("")
  with_tool(() => {
    summary = expect_table(file, "--by x --stand s --aisle 251", [
      ",under 251,250,0,0,alive",
      ",251 and up,250,0,0,alive",
    ])

    expect summary[0].starts_with("The wave goes all the way around.")
  })
}

test "commas in quoted addresses of two lines don't hide a file's semicolons" with scenarios {
  file = """
    x;s;address
    1;yes;"Flat 2, 1 High St
    Leeds, UK"
    2;no;"Flat 1, 9 Low St
    York, UK"

    """
  with_tool(() => {
    summary = expect_table(file, "--by x --stand s", [",1,1,0,0,alive", ",2,0,1,0,dies"])
    expect summary[0].starts_with("The wave dies at 2.")
  })
}

test "a file of tabs can have a byte-order mark, decimal commas and its own names" with scenarios {
  file = "\u{feff}id\tnick\tspend\tback\r\n1\tAnn\t9,5\tyes\r\n2\tBo\t1.200\tno\r\n"
    + "3\tCy\t1.200,00\tno\r\n4\tDi\t2.000,5\tyes\r\n"
  options = "--by spend --stand back --name nick --decimal-comma --sections 3"
  with_tool(() => {
    summary = expect_table(file, options, [
      `,"9,5",1,0,0,alive`,
      ",1.200,0,2,0,dies",
      `,"2.000,5",1,0,0,dead`,
    ])

    expect summary.last() == "The loneliest one standing is Di, at 2.000,5."
  })
}

test "Turkish words, crowds and columns match in any case" with scenarios {
  file = "x,ŞEHİR\n1,İzmir\n2,İZMİR\n3,izmir\n4,Iğdır\n5,IĞDIR\n"
  options = "--by x --stand 'şehir = İzmir' --each şehir --sections 1"
  with_tool(() => {
    summary = expect_table(file, options, ["Iğdır,4 to 5,0,2,0,dies", "İzmir,1 to 3,3,0,0,alive"])
    expect summary.last() == "5 rows: 3 standing, 2 seated."
  })
}
