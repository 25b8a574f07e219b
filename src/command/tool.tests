// Runs the real main on a simulated machine, for the tests in this folder and in main.tests.
import server/scenarios { CommandResult, run_command }
import /src/helpers
import /src/main

pub const customers = """
  name,spend,back
  Ann,1,yes
  Bo,2,yes
  Cy,3,
  Di,4,no
  Ed,5,yes
  Flo,6,no
  Gus,7,no
  Hal,8,no
  Ivy,,yes
  """

pub fn with_tool(scene: fn()) {
  scenarios.run(main.main, autostart: false, files: [("in.csv", customers)], scene)
}

// Makes a file with the values 1, 2, 3 and so on, from Y for yes, n for no and ? for a blank.
pub fn file_of(pattern: Str) -> Text {
  var file = "v,ok\n"
  for at, row in helpers.rows_of(pattern) { file.add("{at + 1},{helpers.cell_for(row.answer)}\n") }
  file
}

pub fn summary_for(file: Str, options: Str) -> Text {
  result = run_command("- --by v {options} -o out.svg", input: file)
  expect result.exit_code == 0 and result.stdout == ""
  result.stderr
}

pub fn expect_refusal(arguments: Str, message: Str, input: [u8] = []) {
  expect run_command(arguments, input: input)
    == CommandResult { exit_code: 2, stderr: "wave: {message}\n" }
}

// Expects these lines after the table's header, and returns the summary.
pub fn expect_table(file: Str, options: Str, lines: [Text]) -> List<Text> {
  result = run_command("- {options} --table", input: file)
  expect result.exit_code == 0
  expect result.stdout == "crowd,section,standing,seated,coats,wave\n{lines.join("\n")}\n"
  result.stderr.lines().map(line => "{line}")
}
