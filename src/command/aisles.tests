// Where the aisles go: by default, with --sections, and with --aisle.
import server/scenarios { read_file, run_command }
import /src/ruler
import ./tool { expect_refusal, file_of, summary_for, with_tool }

test "the usual number of sections goes by how many answered" with scenarios {
  with_tool(() => {
    // The 36 answers make 4 sections, where the 100 rows would make 7.
    var file = "spend,back\n"
    for spend in 0..100 { file.add("{spend},{if spend < 36 { "no" } else { "" }}\n") }
    expect run_command("- --by spend --stand back", input: file).stderr
      .contains("In the section for 0 to 24, 0 of 25 stand")
  })
}

test "a clean break near either end is found" with scenarios {
  with_tool(() => {
    expect summary_for(file_of("Y".repeat(6) + "n".repeat(94)), "--stand ok")
      .starts_with("The wave dies at 7. In the section for 7 to 15, 0 of 9 stand")
    expect summary_for(file_of("Y".repeat(94) + "n".repeat(6)), "--stand ok")
      .starts_with("The wave dies at 95. In the section for 95 to 100, 0 of 6 stand")
    expect summary_for(file_of("nYnnnn" + "Y".repeat(94)), "--stand ok --from high")
      .starts_with("The wave dies at 6. In the section for 1 to 6, 1 of 6 stand")
  })
}

test "--sections adds no aisle for a break near an end, even if it asks for the usual number"
    with scenarios {
  with_tool(() => {
    expect summary_for(file_of("Y".repeat(6) + "n".repeat(94)), "--stand ok --sections 7")
      .starts_with("The wave dies at 1. In the section for 1 to 15, 6 of 15 stand, so it never")
    expect summary_for(file_of("Y".repeat(94) + "n".repeat(6)), "--stand ok --sections 7")
      .starts_with("The wave goes all the way around.")
  })
}

test "the flag and the headline pass over the coats that begin the flop's section" with scenarios {
  with_tool(() => {
    file = file_of("Y".repeat(40) + "?".repeat(30) + "n".repeat(30))
    expect summary_for(file, "--stand ok")
      .starts_with("The wave dies at 71. In the section for 69 to 84, 0 of 14 stand")
    svg = read_file("out.svg") else panic("it was saved")
    words = ruler.words_in(ruler.elements_of(svg))
    expect words[0] == "The wave dies at 71"
    expect words[(words.find("died at") else panic("there's a flag")) + 1] == "71"
  })
}

test "the user's aisles make the bands, with a row on an aisle in the higher one" with scenarios {
  file = "day,ok\n2026-01-15,yes\n2026-02-01,no\n2026-02-20,no\n2026-02-28,\n2026-03-01,yes\n"
    + "2026-03-09,no\n,no\n"
  with_tool(() => {
    aisles = "--aisle 2026-02-01 --aisle 2026-03-01"
    result = run_command("- --by day --stand ok --from high {aisles} --table -o o", input: file)
    expect result.exit_code == 0 and result.stdout == """
      crowd,section,standing,seated,coats,wave
      ,2026-03-01 and up,1,1,0,alive
      ,2026-02-01 to under 2026-03-01,0,2,1,dies
      ,under 2026-02-01,1,0,0,dead
      ,,0,0,1,

      """
    expect result.stderr.starts_with(
      "The wave dies at 2026-02-20. In the section for 2026-02-01 to under 2026-03-01, 0 of 2 stand"
    )

    svg = read_file("o") else panic("it was saved")
    for label in ["2026-03-01 and up", "2026-02-01 to under 2026-03-01", "under 2026-02-01"] {
      expect svg.contains(">{label}</text>")
    }
  })
}

test "the user's aisles don't move to a clean break, and none is added at one" with scenarios {
  with_tool(() => {
    expect summary_for(file_of("Y".repeat(55) + "n".repeat(45)), "--stand ok --aisle 50")
      .starts_with("The wave dies at 50. In the section for 50 and up, 6 of 51 stand")
    expect summary_for(file_of("Y".repeat(6) + "n".repeat(94)), "--stand ok --aisle 50")
      .starts_with("The wave dies at 1. In the section for under 50, 6 of 49 stand")
    expect summary_for(file_of("Y".repeat(94) + "n".repeat(6)), "--stand ok --aisle 50")
      .starts_with("The wave goes all the way around.")
  })
}

test "an aisle can be negative, and follows --decimal-comma" with scenarios {
  with_tool(() => {
    expect summary_for("v;ok\n-3;yes\n-2,5;no\n", "--stand ok --decimal-comma --aisle '-€2,5'")
      .starts_with("The wave dies at -2,5. In the section for -€2,5 and up, 0 of 1 stand")
  })
}

test "each mistake in an aisle is explained" with scenarios {
  file = "discount,ok\n5%,yes\n20%,yes\n30%,no\n"
  with_tool(() => {
    for (aisles, message) in [
      ("--aisle lots", `--aisle needs a number or a date in place of "lots"`),
      ("--aisle 10% --aisle 10.0%", `--aisle "10.0%" equals --aisle "10%"`),
      ("--aisle 10% --aisle 0.25", `--aisle "0.25" can't be compared with --aisle "10%"`),
      ("--aisle 0.25", `--aisle "0.25" can't be compared with the seating value "5%"`),
      ("--aisle 10% --sections 2", "give either --aisle or --sections, and not both"),
    ] {
      expect_refusal("- --by discount --stand ok --table -o out.svg {aisles}", message, file)
    }

    many = List.filled_by(24, at => "--aisle {at}").join(" ")
    expect_refusal("--example {many}", "--aisle can be given 23 times, and not 24")
    expect read_file("out.svg") is none
  })
}
