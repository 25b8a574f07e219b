// How numbers are read: their units and their decimal marks.
import server/scenarios { read_file, run_command }
import ./tool { expect_refusal, expect_table, with_tool }

fn doubt_about(line: Int, column: Str, found: Str) -> Text {
  "line {line}: \"{found}\" for {column} could be either of two numbers: "
    + "give --decimal-comma or --decimal-point"
}

// Says whether a decimal point and a decimal comma make two different numbers of each ending, when
// it comes after 1 to 999.
table Ending | written: Str | is_two_numbers: Bool {
  whole      | ""           | false
  tenths     | ".5"         | false
  cents      | ".25"        | false
  point      | ".200"       | true
  zeros      | ".000"       | true
  comma      | ",200"       | true
  long       | ".2005"      | false
  both       | ",200.50"    | false
  millions   | ",200,000"   | false
}

type Whole = Int where -1100 <= it <= 1100

test "a percentage is only compared with a percentage" with scenarios {
  rates = "week,rate\n1,90%\n2,70%\n3,45%\n4,10%\n"
  with_tool(() => {
    for target in ["0.5", "50"] {
      expect_refusal(
        "- --by week --stand 'rate >= {target}' -o out.svg",
        "line 2: expected the same unit as the test's \"{target}\" for rate, but found \"90%\"",
        rates,
      )
    }

    expect read_file("out.svg") is none
    expect run_command("- --by week --stand 'rate >= 50%'", input: rates).stderr
      .starts_with("The wave dies at 3.")
  })
}

test "two currencies aren't seated in one order" with scenarios {
  with_tool(() => {
    expect_refusal(
      "- --by spend --stand ok -o out.svg",
      `line 5: expected the same unit as the earlier "$5" for spend, but found "¥600"`,
      "spend,ok\n0,yes\n$5,yes\n6,yes\n¥600,no\n",
    )
  })
}

test "a date can't be seated after a zero, though zero goes with any unit" with scenarios {
  with_tool(() => {
    expect_refusal(
      "- --by x --stand s --table",
      `line 3: expected a number for x, but found "2026-01-01"`,
      "x,s\n0,yes\n2026-01-01,no\n",
    )
  })
}

test "thousands aren't taken for decimals in a file of semicolons" with scenarios {
  file = "x;s\n800 €;yes\n950 €;yes\n1.200 €;no\n2.500 €;no\n"
  with_tool(() => {
    expect_refusal("- --by x --stand s --table", doubt_about(4, "x", "1.200 €"), file)
    _ = expect_table(file, "--by x --stand s --decimal-comma", [
      ",800 € to 950 €,2,0,0,alive",
      ",1.200 € to 2.500 €,0,2,0,dies",
    ])
  })
}

test "between semicolons, just the numbers that depend on the decimal mark are refused" (
  whole: Whole,
  in_euros: Bool,
) with scenarios {
  set_time_limit(120s)
  options = each(
    "--by n --stand ok",
    "--by v --stand 'n > 2'",
    "--by v --stand 'n = 1.200'",
    "--by v --stand ok --where 'n != 7'",
  )

  with_tool(() => {
    for ending in Ending.all {
      number = "{whole}{ending.written}{if in_euros { " €" } else { "" }}"
      file = "v;n;ok\n1;3;yes\n2;{number};no\n"
      with_bars = run_command("- {options} --table", input: file.replace(";", "|"))
      if ending.is_two_numbers and 1 <= whole.abs() <= 999 {
        expect with_bars.exit_code == 0
        expect_refusal("- {options} --table", doubt_about(3, "n", number), file)
        expect run_command("- {options} --table --decimal-point", input: file) == with_bars
        expect run_command("- {options} --table --decimal-comma", input: file).exit_code == 0
      } else {
        expect run_command("- {options} --table", input: file) == with_bars
      }
    }
  })
}

test "--decimal-point reads doubtful numbers, but can't go with --decimal-comma" with scenarios {
  file = "x;weight\n1.200;1.500\n2.500;1,500\n800;2.250\n"
  options = "--by x --stand 'weight < 2' --decimal-point --aisle 2"
  with_tool(() => {
    summary = expect_table(file, options, [",under 2,1,0,0,alive", ",2 and up,0,2,0,dies"])
    expect summary[0].starts_with("The wave dies at 2.500.")
    expect_refusal(
      "- {options} --decimal-comma",
      "give either --decimal-comma or --decimal-point, and not both",
      file,
    )
  })
}

test "both decimal marks at once are refused, even if no number needs one" with scenarios {
  with_tool(() => {
    expect_refusal(
      "- --by x --stand s --decimal-comma --decimal-point --table",
      "give either --decimal-comma or --decimal-point, and not both",
      "x;s\n1;yes\n",
    )
  })
}

test "no decimal mark is needed for an option, a word, or a cell that isn't read" with scenarios {
  file = "x;s;keep;fee\n0.125;yes;yes;1.200\n1.25;yes;yes;1,200\n2.500;no;no;3\n1,200.50;no;yes;4\n"
  with_tool(() => {
    summary = expect_table(file, "--by x --stand s --where keep --aisle 1,000", [
      `,"under 1,000",2,0,0,alive`,
      `,"1,000 and up",0,1,0,dies`,
    ])

    expect summary[0].starts_with("The wave dies at 1,200.50.")
    _ = expect_table("x;s\n1;1.200\n", "--by x --stand 's != free'", [",1,1,0,0,alive"])
    _ = expect_table("x;s\n1;3\n;1.200\n", "--by x --stand 's > 2' --each s", [
      "3,1,1,0,0,alive",
      "1.200,,0,0,1,",
    ])
  })
}
