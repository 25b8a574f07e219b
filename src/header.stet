// Finds the columns and the tests that the options name, among the names in a file's header.
import csv
import ./cell
import ./crowd { Request }
import ./question { BadQuestion, Question, UnknownColumn }

// The option, which is --stand or --where, was given a test that can't be asked.
pub data BadTest { option: Text, reason: BadQuestion }

// If `mark` is still unstated here, a number is only read if the mark makes no difference to it.
pub data Columns {
  by: Size,
  question: Question,
  filter: Question?,
  name: Size?,
  each: Size?,
  mark: cell.DecimalMark,
}

pub fn find_columns(names: [Text], request: Request, separator: csv.Separator) -> Columns {
  // Spreadsheets that write semicolons mostly write a decimal comma, though not all do. In any
  // other file, a mark that's unstated is a point.
  mark: cell.DecimalMark = if request.mark is :unstated and separator != ';' {
    :point
  } else {
    request.mark
  }

  by = find_column(names, request.by)
  asked = parse_test("--stand", request.stand, names, mark)
  filter = request.filter.map(text => parse_test("--where", text, names, mark))
  each = request.each.map(wanted => find_column(names, wanted))
  name = request.name.map(wanted => find_column(names, wanted))
    else guess_name_column(names, by, asked.column, each)
  Columns { by, question: asked, filter, name, each, mark }
}

fn find_column(names: [Text], wanted: Str) -> Size {
  question.find_column(names, wanted) else fail UnknownColumn { wanted, names }
}

fn parse_test(option: Str, text: Str, names: [Text], mark: cell.DecimalMark) -> Question {
  question.parse(text, names, mark) catch BadQuestion(reason) { fail BadTest { option, reason } }
}

// `by`, `stand` and `each` are the columns that those options use.
fn guess_name_column(names: [Text], by: Size, stand: Size, each: Size?) -> Size? {
  // The column of crowds is left unnamed here, so that it can't be picked.
  others: List<Text> = List.filled_by(names.size, at => if each == at { "" } else { names[at] })

  // The first column of a table usually says who a row is, unless it's one of the measurements.
  first: Size? = if by == 0 or stand == 0 or each == 0 { none } else { 0 }
  question.find_column(others, "name") else others.find_where(is_a_name) else first
}

// Accepts "Full name" and "user_name", but not "tournament".
fn is_a_name(column: Text) -> Bool { cell.folded(column).ends_with("name") }
