// Reads a whole CSV file: who came, in seating order, and how many stayed home.
import csv
import unicode
import ./cell
import ./crowd { Request, Row }
import ./header { Columns }
import ./question { Answer, Question }
import ./roster { Roster }
import ./separators
import ./units

pub const max_crowds = 12

// The whole file, before it's parted into crowds. `unplaced` counts the rows that have no value to
// be seated by, and `entries` lists the crowds by number, or is empty without --each.
pub data Attendance {
  rows: List<Row>,
  unplaced: Size,
  entries: List<roster.Entry>,
  samples: List<units.Sample>,
  home: Home,
  absent: Absent? = none,
}

// The rows that --where kept out of every crowd, and its test as it was typed. A row whose cell is
// missing hasn't passed, but nor has it failed, so it's counted apart.
pub data Home { test: Text? = none, failing: Size = 0, unanswered: Size = 0 }

// What the test names, if none of the seated rows has it. That's often a typo.
pub data Absent { typed: Text, column: Text }

pub type Problem =
  | no_rows
  | all_home
  | no_answers
  | too_many_crowds(count: Size, column: Text)
  | bad_cell(line: Int, column: Text, found: Text, expected: Text)
  | two_numbers(line: Int, column: Text, found: Text)

// With --each, every row has a crowd, even in lost property.
pub spec fn is_enrolled(rows: [Row], unplaced: Int, entries: [roster.Entry]) -> Bool {
  roster.total_unplaced(entries) == unplaced and every row in rows { row.crowd < entries.size }
}

pub fn read(text: Str, request: Request) -> Attendance {
  claim if succeeds { crowd.is_rising(result.rows) }
  claim if succeeds and request.each is none { result.entries.is_empty() }
  claim if succeeds and request.each is not none {
    is_enrolled(result.rows, result.unplaced, result.entries) and result.entries.size <= 12
  }

  // Seating the rows doesn't lose, repeat or change any.
  claim if succeeds {
    last read_rows returned listed
      and is_permutation(result.rows, listed.rows)
      and result.unplaced == listed.unplaced
      and result.home == listed.home
  }

  // Nobody stays home without --where, and with it, the test is kept for the lines that say so.
  claim if succeeds { result.home.test == request.filter }
  claim if succeeds and request.filter is none { result.home == Home {} }
  claim before read_rows(_, columns, _) { (columns.filter is none) == (request.filter is none) }

  separator = separators.pick(text, request.by)
  strict = csv.repair(text, separator, csv.Leniency { allow_lone_cr: true })
  if strict.is_blank() { fail Problem.no_rows }
  var reader = csv.named_reader(strict, separator)
  columns = header.find_columns(reader.names, request, separator)
  var whole = read_rows(edit reader, columns, request)
  if whole.rows.is_empty() and whole.unplaced == 0 {
    fail if whole.home.failing + whole.home.unanswered > 0 {
      Problem.all_home
    } else {
      Problem.no_rows
    }
  }

  if whole.rows.all(row => row.answer is :missing) { fail Problem.no_answers }
  if columns.each is some(column) and whole.entries.size > max_crowds {
    fail Problem.too_many_crowds(whole.entries.size, reader.names[column])
  }

  if columns.question.sought() is some(sought)
      and whole.rows.all(row => row.answer != sought.answer) {
    whole.absent = Absent { typed: sought.typed, column: reader.names[columns.question.column] }
  }

  whole.rows.sort_by(row => row.key)
  whole
}

// Returns the rows in the file's order.
fn read_rows(edit reader: csv.Reader, columns: Columns, request: Request) -> Attendance {
  // Each record becomes a row, is unplaced or stays home. The reader's last call finds the end of
  // the file.
  claim if succeeds {
    result.rows.size + result.unplaced + result.home.failing + result.home.unanswered
        == csv.Reader.next.calls.size - 1
      and last csv.Reader.next returned false
  }

  // Each record is asked once, and is counted by its answer, so a missing one isn't a failure.
  claim if succeeds {
    admission_of.calls.size == csv.Reader.next.calls.size - 1
      and result.home.failing == admission_of.calls.count(call => call.result == Answer.sits)
      and result.home.unanswered == admission_of.calls.count(call => call.result == Answer.missing)
  }

  claim before admission_of(_, asked) { asked == columns }
  claim if succeeds { result.home.test == request.filter }
  claim if succeeds and columns.filter is none { result.home.failing + result.home.unanswered == 0 }

  // A row that stays home can't make a crowd, or take a seat.
  claim before Roster.enroll(_, _, _) { last admission_of returned :stands }
  claim before answer_of(_, asked) { last admission_of returned :stands and asked == columns }

  claim if succeeds and columns.each is none { result.entries.is_empty() }
  claim if succeeds and columns.each is not none {
    is_enrolled(result.rows, result.unplaced, result.entries)
  }

  // An answer that can't be read is never passed over.
  claim if succeeds { question.Question.ask never failed }

  // Each row has the answer that the question gave, so a missing one can't become a no.
  claim if succeeds {
    result.rows.size == answer_of.calls.size
      and every at, row in result.rows { answer_of.calls[at].result == row.answer }
  }

  var rows = List<Row>(), unplaced = 0, samples = List<units.Sample>()
  var crowds = Roster.new(), home = Home { test: request.filter }
  while reader.next() {
    invariant rows.size + unplaced + home.failing + home.unanswered == csv.Reader.next.calls.size

    // This comes first, since no other cell of a row that stays home may be read.
    admission = admission_of(reader, columns)
    if admission is not :stands {
      if admission is :sits { home.failing += 1 } else { home.unanswered += 1 }
      continue
    }

    written = unicode.trim(reader.row[columns.by])
    is_unplaced = cell.is_missing(written)
    number = if columns.each is some(at) { crowds.enroll(reader.row[at], is_unplaced) } else { 0 }
    if is_unplaced {
      unplaced += 1
      continue
    }

    check_mark(reader, columns, columns.by)
    value = units.read(written, columns.mark, edit samples) catch e {
      fail bad_cell(reader, columns.by, e.expected)
    }

    answer = answer_of(reader, columns)
    name = name_of(reader, columns.name)
    rows.push(Row { key: value.key, written, name, answer, crowd: u32(number) })
  }

  Attendance { rows, unplaced, entries: crowds.entries, samples, home }
}

// The current row's answer to --where. Without that option, every row passes.
fn admission_of(reader: csv.Reader, columns: Columns) -> Answer {
  claim if columns.filter is none { succeeds and result is :stands }
  claim if succeeds and columns.filter is some(filter) {
    result == filter.ask(reader.row[filter.column])
  }

  if columns.filter is some(filter) { ask(reader, columns, filter) } else { :stands }
}

// The current row's answer to --stand.
fn answer_of(reader: csv.Reader, columns: Columns) -> Answer {
  claim if succeeds {
    result == columns.question.ask(reader.row[columns.question.column])
  }

  ask(reader, columns, columns.question)
}

fn ask(reader: csv.Reader, columns: Columns, asked: Question) -> Answer {
  if asked.compares_numbers() { check_mark(reader, columns, asked.column) }
  asked.ask(reader.row[asked.column]) catch e { fail bad_cell(reader, asked.column, e.expected) }
}

// Fails if reading the cell as a number would take a guess at its decimal mark.
fn check_mark(reader: csv.Reader, columns: Columns, column: Size) {
  if columns.mark is :unstated and cell.is_two_numbers(reader.row[column]) {
    fail Problem.two_numbers(reader.line, reader.names[column], reader.row[column])
  }
}

fn bad_cell(reader: csv.Reader, column: Size, expected: Str) -> Problem {
  :bad_cell(reader.line, reader.names[column], reader.row[column], expected)
}

fn name_of(reader: csv.Reader, column: Size?) -> Text {
  name = if column is some(at) { unicode.trim(reader.row[at]) } else { "" }
  if name.is_empty() { "line {reader.line}" } else { name }
}
