// The command as a whole. The tests of each of its subjects are in command/.
import server/scenarios { run_command }
import ./command/tool { customers, expect_refusal, with_tool }
import ./ruler

const readme: Str = embed "../README.md"
const match_file: [u8] = embed "../examples/match.csv"
const plans_file: [u8] = embed "../examples/plans.csv"

test "each example in README.md prints what's shown under it" with scenarios {
  examples = readme.split_text("```sh\nout/wave ").list()[1..]
  expect examples.size == 4
  with_tool(() => {
    scenarios.write_file("examples/match.csv", match_file)
    scenarios.write_file("examples/plans.csv", plans_file)
    for example in examples {
      (arguments, some(rest)) = example.cut_text("\n```\n```text\n") else panic("it has output")
      result = run_command(arguments)
      expect result.exit_code == 0 and result.stdout + result.stderr == rest.cut_text("```").0
    }
  })
}

test "the example needs no file" with scenarios {
  with_tool(() => {
    result = run_command("--example")
    expect result.stderr.starts_with("The wave dies at £58.")
    expect result.stderr.contains("Lady Winifred Plumb")
  })
}

test "the example's table has twelve sections, and its lost property" with scenarios {
  with_tool(() => {
    result = run_command("--example --table")
    expect result.exit_code == 0 and result.stdout == """
      crowd,section,standing,seated,coats,wave
      ,£5 to £9,22,2,1,alive
      ,£10 to £14,23,1,1,alive
      ,£15 to £19,22,3,0,alive
      ,£20 to £26,19,4,2,alive
      ,£27 to £34,21,3,1,alive
      ,£35 to £44,17,8,0,alive
      ,£45 to £57,15,9,1,alive
      ,£58 to £74,6,18,1,dies
      ,£75 to £95,4,19,2,dead
      ,£96 to £130,3,22,0,dead
      ,£135 to £195,1,23,1,dead
      ,£200 to £400,1,22,2,dead
      ,,0,0,4,

      """
    expect result.stderr.contains("The loneliest one standing is Lady Winifred Plumb, at £300.")
  })
}

test "the picture has every row of the file, by the options that were given" with scenarios {
  with_tool(() => {
    file = "name;nick;spend;back\nAnn;A;10,5;no\nBo;B;9,25;yes\nCy;C;;yes\nDi;D;1.000;\n"
    options = "--by spend --stand back --name nick --decimal-comma --sections 3"
    svg = run_command("- {options}", input: file).stdout
    titles = ruler.elements_of(svg).filter(each => each.is_a("title")).map(title => title.words)
    expect titles[0] == "The wave dies at 10,5"
    expect titles[1..4].sorted() == ["A, 10,5: seated", "B, 9,25: standing", "D, 1.000: no answer"]
    expect titles[4..] == ["passes", "fails", "no answer", "1 row with no place"]
  })
}

test "each mistake in the options or the file is explained" with scenarios {
  with_tool(() => {
    expect_refusal("", "give either a CSV file or --example (see --help)")
    expect_refusal("in.csv --stand back", "say which column seats the crowd, with --by")
    expect_refusal("in.csv --by spend", "say who stands, with --stand")
    expect_refusal("x --by a --stand b", `"x": no such file or folder`)
    expect_refusal(
      "in.csv --by cost --stand back",
      `no column is called "cost". There's name, spend, back`,
    )
    expect_refusal(
      "in.csv --by spend --stand name",
      `line 2: expected yes or no for name, but found "Ann"`,
    )
    expect_refusal(
      "in.csv --by spend --stand 'spend => 5'",
      `--stand compares by =, !=, <, <=, > or >=, and not by "=>"`,
    )
    expect_refusal(
      "in.csv --by spend --stand '>= 5'",
      `--stand needs to begin with a column, as in "score >= 50"`,
    )
    expect_refusal("- --by a --stand b", "the file isn't UTF-8: save it as CSV UTF-8", [0xff])
  })
}

test "a damaged file is drawn or refused, and never crashes" (position: u16, new_byte: u8?)
    with scenarios {
  var input = copy customers.bytes
  at = Int(position) % input.size
  if new_byte is some(byte) { input[at] = byte } else { input.truncate(at) }
  with_tool(() => {
    for options in ["", "--each name --aisle 4"] {
      result = run_command("- --by spend --stand back {options}", input: input)
      expect result.exit_code == if result.stdout.is_empty() { 2 } else { 0 }
    }
  })
}
