// What's printed and what's saved, and the files that -o may replace.
import server/scenarios { CommandResult, read_file, run_command }
import ./tool { customers, expect_refusal, with_tool }

test "the picture is printed, or saved" with scenarios {
  with_tool(() => {
    printed = run_command("in.csv --by spend --stand back").stdout
    expect printed.starts_with("<svg") and printed.ends_with("</svg>\n")
    expect run_command("in.csv --by spend --stand back -o out.svg").stdout == ""
    expect read_file("out.svg") == printed
    expect run_command("in.csv --by spend --stand back -o nowhere/out.svg").exit_code == 1
  })
}

test "the table is printed in place of the picture, which can still be saved" with scenarios {
  with_tool(() => {
    arguments = "in.csv --by spend --stand back --sections 2"
    drawn = run_command(arguments)
    expected = CommandResult {
      exit_code: 0,
      stdout: "crowd,section,standing,seated,coats,wave\n"
        + ",1 to 3,2,0,1,alive\n,4 to 8,1,4,0,dies\n,,0,0,1,\n",
      stderr: drawn.stderr,
    }

    expect run_command("{arguments} --table") == expected
    expect run_command("{arguments} --table -o out.svg") == expected
    expect read_file("out.svg") == drawn.stdout
  })
}

test "there's no table if the picture is refused, or can't be saved" with scenarios {
  with_tool(() => {
    arguments = "in.csv --by spend --stand back --table"
    expect_refusal("{arguments} -o in.csv", "--out would replace the CSV file")
    result = run_command("{arguments} -o nowhere/out.svg")
    expect result.exit_code == 1 and result.stdout == ""
  })
}

test "the picture never replaces the file" with scenarios {
  with_tool(() => {
    expect_refusal("in.csv --by spend --stand back -o ./in.csv", "--out would replace the CSV file")
    expect read_file("in.csv") == customers
  })
}

test "the picture never replaces a file that came by standard input" with scenarios {
  with_tool(() => {
    arguments = "- --by spend --stand back -o in.csv"
    expect_refusal(arguments, "--out would replace the CSV file", customers)
    expect read_file("in.csv") == customers
  })
}

test "the picture never replaces a file that was changed on its way through a pipe" with scenarios {
  with_tool(() => {
    expect_refusal(
      "- --by spend --stand back -o in.csv",
      "--out would replace a file that isn't a picture, and may be what's being piped in",
      customers.replace("Ann", "Amy"),
    )
    expect read_file("in.csv") == customers
  })
}

test "whichever rows a pipe passes on, and in whatever order, their file is kept" (picks: List<u8>)
    with scenarios {
  lines = customers.lines()
  piped = (lines.first_items(2) + picks.map(pick => lines[1 + pick % 9])).join("\n")
  with_tool(() => {
    expect run_command("- --by spend --stand back -o in.csv", input: piped).exit_code == 2
    expect read_file("in.csv") == customers
  })
}

test "a file of any length is kept, however it arrives" with scenarios {
  half = each(1, 30, 500, 5000)
  var file = "v,ok\n"
  for value in 1..=2 * half {
    file.add("{value},{if value <= half { "yes" } else { "no" }}\n")
  }

  with_tool(() => {
    scenarios.write_file("in.csv", file)
    for (source, input) in [("in.csv", ""), ("-", file[..]), ("-", "v,ok\n1,yes\n")] {
      result = run_command("{source} --by v --stand ok -o in.csv", input: input)
      expect result.exit_code == 2 and result.stderr.starts_with("wave: --out would replace")
      expect read_file("in.csv") == file
    }
  })
}

test "a picture or an empty file is replaced, wherever the crowd comes from" with scenarios {
  (source, had) = (each("-", "in.csv"), each("", "<svg></svg>\n", "<?xml version='1.0'?><svg/>"))
  with_tool(() => {
    scenarios.write_file("out", had)
    printed = run_command("in.csv --by spend --stand back").stdout
    expect run_command("{source} --by spend --stand back -o out", input: customers).exit_code == 0
    expect read_file("out") == printed
  })
}

test "any file but the input is replaced, if the crowd isn't piped in" with scenarios {
  arguments = each("in.csv --by spend --stand back", "--example")
  with_tool(() => {
    scenarios.write_file("out", customers.replace("Ann", "Amy"))
    expect run_command("{arguments} -o out").exit_code == 0
    expect read_file("out")?.starts_with("<svg") == true
  })
}
