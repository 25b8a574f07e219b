// The command line. Only this module touches files.
import cli
import csv
import io
import system
import ./attendance
import ./bands
import ./cell
import ./crowd
import ./header
import ./outcome
import ./picture
import ./question
import ./scoresheet
import ./sections
import ./split
import ./story
import ./wave

const example_crowd: [u8] = embed "../examples/match.csv"

// The only file that's ever written is one that has been found not to be the input.
claim before io.save_or_print(out, _) { check_output(out, _, _) returned _ }
claim never uses files except [files.read, io.save_or_print]

// Seats the rows of a CSV file in a plasticine stadium, and shows where a wave dies.
data Options {
  file: cli.FileOrDash?,      // a CSV file with a header row, or - for standard input
  by: Text?,                  // the column of numbers or dates to seat the crowd by
  stand: Text?,               // who stands: a yes/no column, or a test such as "score >= 50"
  filter: Text?,              // only seat the rows that pass this test, such as "trial = no"
  out: cli.File?,             // where to save the SVG, in place of printing it
  name: Text?,                // the column that names people
  from: wave.Start = :low,    // the end that the wave starts from
  sections: sections.Count?,  // divide the crowd into at most this many sections
  each: Text?,                // give each value in this column a stadium of its own
  aisles: List<cli.AnyText>,  // start a band at this value, up to 23 times
  table: Bool,                // print each section's counts as CSV, in place of the picture
  decimal_comma: Bool,        // read 1.234,5 as a number
  decimal_point: Bool,        // read 1.200 as 1.2, even in a file of semicolons
  example: Bool,              // use a made-up match crowd in place of FILE
}

Options is cli.Cli {
  file as "FILE",
  by as "--by COLUMN",
  stand as "--stand TEST",
  filter as "--where TEST",
  out as "-o --out",
  name as "--name COLUMN",
  from as "--from",
  each as "--each COLUMN",
  aisles as "--aisle VALUE"
}

// A mistake in the command line or the file, in words for the user.
type Refusal { message: Text }

type LostTable { reason: io.Error }

fn request_of(options: Options) -> crowd.Request {
  if options.example == (options.file is not none) {
    fail Refusal { message: "give either a CSV file or --example (see --help)" }
  }

  (by, stand): (Text?, Text?) = if options.example {
    (options.by else "ticket price", options.stand else "sang along")
  } else {
    (options.by, options.stand)
  }

  crowd.Request {
    by: by else fail Refusal { message: "say which column seats the crowd, with --by" },
    stand: stand else fail Refusal { message: "say who stands, with --stand" },
    name: options.name,
    mark: mark_of(options),
    each: options.each,
    filter: options.filter,
  }
}

fn mark_of(options: Options) -> cell.DecimalMark {
  if options.decimal_comma and options.decimal_point {
    fail Refusal { message: "give either --decimal-comma or --decimal-point, and not both" }
  }

  if options.decimal_comma { :comma } else if options.decimal_point { :point } else { :unstated }
}

// cli would keep the last of two, and if the option were a list, --help would say it can be
// repeated.
fn check_one_filter() {
  args = Env.args()
  named = args[..args.find_where(arg => arg == "--") else args.size]
  if named.count(arg => arg == "--where" or arg.starts_with("--where=")) > 1 {
    fail Refusal { message: "--where can only be given once" }
  }
}

fn explain(problem: attendance.Problem) -> Text {
  match problem {
    :no_rows => "the file has no rows"
    :all_home => "every row stayed home, since none passes --where"
    :no_answers => "no row has both a value to be seated by and an answer"
    :too_many_crowds(count, column) =>
      "{column} makes {count.with_commas()} crowds, and --each can show {attendance.max_crowds}"
    :bad_cell(line, column, found, expected) =>
      "line {line}: expected {expected} for {column}, but found \"{found}\""
    :two_numbers(line, column, found) =>
      "line {line}: \"{found}\" for {column} could be either of two numbers: "
        + "give --decimal-comma or --decimal-point"
  }
}

fn explain_test(option: Str, reason: question.BadQuestion) -> Text {
  match reason {
    :no_column => "{option} needs to begin with a column, as in \"score >= 50\""
    :unknown_symbol(symbol) => "{option} compares by =, !=, <, <=, > or >=, and not by \"{symbol}\""
    :no_target => "{option} needs something to compare with, as in \"score >= 50\""
    :unreadable_target(target) => "{option} needs a number or a date in place of \"{target}\""
  }
}

fn aisles_of(options: Options, mark: cell.DecimalMark) -> List<bands.Aisle> {
  if options.sections is not none and not options.aisles.is_empty() {
    fail Refusal { message: "give either --aisle or --sections, and not both" }
  }

  bands.read(options.aisles.map(aisle => aisle.text()), mark) catch e { fail refuse_aisle(e) }
}

fn refuse_aisle(problem: bands.Problem) -> Refusal {
  Refusal {
    message: match problem {
      :too_many(count) => "--aisle can be given {bands.max_aisles} times, and not {count}"
      :unreadable(aisle) => "--aisle needs a number or a date in place of \"{aisle}\""
      :repeated(aisle, earlier) => "--aisle \"{aisle}\" equals --aisle \"{earlier}\""
      :unlike_aisle(aisle, earlier) =>
        "--aisle \"{aisle}\" can't be compared with --aisle \"{earlier}\""
      :unlike_value(aisle, value) =>
        "--aisle \"{aisle}\" can't be compared with the seating value \"{value}\""
    },
  }
}

fn read_input(file: cli.FileOrDash?) -> List<u8> {
  named = file else return copy example_crowd
  io.reader_or_stdin(named.path()).read_all() catch e { fail Refusal { message: "{e}" } }
}

// Fails if saving the picture could lose the CSV file, which held `bytes`.
fn check_output(out: Path?, file: cli.FileOrDash?, bytes: [u8]) {
  // Whatever its size, a file that's already there only passes if it isn't the input,
  claim if succeeds and out is some(path) and file?.path() is some(source) {
    io.is_same_file(source, path) returned false or any io.stat(examined) returned there {
      examined == path and there?.kind is not some(:file)
    }
  }

  // and doesn't hold the same bytes.
  claim if succeeds and out is some(path) {
    any io.read(from, _) returned held { from == path and held != bytes }
      or any io.stat(examined) returned there {
        examined == path and (there?.kind is not some(:file) or there?.size != bytes.size)
      }
  }

  // With a pipe, it also has to be empty, or begin like a picture.
  claim if succeeds and out is some(path) {
    is_piped(file) returned false
      or any io.read(from, _) returned held {
        from == path and (held.starts_with("<svg") or held.starts_with("<?xml"))
      }
      or any io.stat(examined) returned there {
        examined == path and (there?.kind is not some(:file) or (there?.size else 0) <= 0)
      }
  }

  target = out else return
  found = io.stat(target) else return
  if found.kind is not :file { return }
  is_input = (file?.path() is some(source) and io.is_same_file(source, target))
    or (found.size == bytes.size and io.read(target) == bytes)
  if is_input { fail Refusal { message: "--out would replace the CSV file" } }

  // A pipe doesn't say which file it comes from, and may have changed what was in it.
  if is_piped(file) and found.size > 0 and not is_picture(io.read(target)) {
    fail Refusal {
      message: "--out would replace a file that isn't a picture, and may be what's being piped in",
    }
  }
}

fn is_piped(file: cli.FileOrDash?) -> Bool {
  // Only the example and a regular file aren't taken for a pipe.
  claim if succeeds and not result and file is some(given) {
    given.path() is some(path)
      and any io.stat(examined) returned there { examined == path and there?.kind is some(:file) }
  }

  named = file else return false
  source = named.path() else return true
  io.stat(source)?.kind is not some(:file)
}

fn is_picture(bytes: [u8]) -> Bool { bytes.starts_with("<svg") or bytes.starts_with("<?xml") }

fn read_attendance(bytes: [u8], request: crowd.Request) -> attendance.Attendance {
  claim if succeeds { last attendance.read returned whole and result == whole }

  text = bytes.utf8() else fail Refusal { message: "the file isn't UTF-8: save it as CSV UTF-8" }
  attendance.read(text, request) catch e {
    fail Refusal {
      message: match e {
        attendance.Problem(problem) => explain(problem)
        header.BadTest(bad) => explain_test(bad.option, bad.reason)
        question.UnknownColumn(unknown) =>
          "no column is called \"{unknown.wanted}\". There's {unknown.names.join(", ")}"
        csv.ParseError(broken) => "{broken}"
      },
    }
  }
}

fn run(options: Options) {
  // The output is checked against the file that was named, and all that was read from it.
  claim before check_output(_, file, bytes) {
    file == options.file and last read_input(file) returned input and bytes == input
  }

  // The waves meet every row that was read, by the rules that the user asked for.
  claim before split.into_parts(whole) { last read_attendance returned read and whole == read }
  claim before outcome.of_parts(parts, rules) {
    last split.into_parts returned parted
      and parts == parted
      and last aisles_of returned aisles
      and rules.aisles == aisles
      and rules.count == options.sections
      and rules.start == options.from
  }

  // The picture, the table and the summary are all of those waves and those coats.
  claim before picture.draw(shown, _, _) { last outcome.of_parts returned found and shown == found }
  claim before scoresheet.write(shown) { last outcome.of_parts returned found and shown == found }
  claim before story.summary(shown, _, _, _) {
    last outcome.of_parts returned found and shown == found
  }

  // The picture and the summary are both told of the same rows at home, as they were counted.
  claim before read_attendance(_, request) { request.filter == options.filter }
  claim before picture.draw(_, _, home) { last read_attendance returned read and home == read.home }
  claim before story.summary(_, _, _, home) {
    last read_attendance returned read and home == read.home
  }

  check_one_filter()
  request = request_of(options)
  aisles = aisles_of(options, request.mark)
  out = options.out?.path()
  whole = {
    bytes = read_input(options.file)
    check_output(out, options.file, bytes)
    read_attendance(bytes, request)
  }

  bands.check(aisles, whole.samples) catch e { fail refuse_aisle(e) }
  (absent, home) = (copy whole.absent, copy whole.home)
  rules = outcome.Rules { start: options.from, count: options.sections, aisles }
  outcomes = outcome.of_parts(split.into_parts(whole), rules)
  if out is not none or not options.table {
    svg = picture.draw(outcomes, request, home)
    io.save_or_print(out, add => add(svg))
  }

  if options.table {
    sheet = scoresheet.write(outcomes)
    io.with_stdout(add => add(sheet)) catch reason { fail LostTable { reason } }
  }

  for line in story.summary(outcomes, request, absent, home) {
    io.print_error(system.unquoted_line(line))
  }
}

fn main() -> u8 {
  options = cli.read<Options>("wave") catch e { return cli.report(e) }
  run(options) catch e {
    return match e {
      Refusal(refusal) => io.report(2, "wave: {system.unquoted_line(refusal.message)}")
      io.Error(reason) => io.report(1, "wave: couldn't write the picture: {reason}")
      LostTable(lost) => io.report(1, "wave: couldn't write the table: {lost.reason}")
    }
  }

  0
}
