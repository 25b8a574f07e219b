// Checks where the aisles go when the user leaves the number of sections to the program.
import random
import ./crowd { Row }
import ./helpers { row, rows_of }
import ./question { Answer }
import ./sections
import ./wave { Wave }

// Returns the row where the flop's section begins.
fn flop_row(rolled: Wave) -> Int? { rolled.sections[try rolled.flop].from }

fn rolled_from(start: wave.Start, pattern: Str) -> Wave {
  as_seated = if start is :low { copy pattern.bytes } else { pattern.bytes.reversed() }
  wave.roll(rows_of(as_seated.utf8_lossy()), start, none)
}

test "with five on each side, a clean break is found wherever it is, in a crowd of any size" {
  start = each(wave.Start.all)
  for size in [10, 11, 15, 16, 27, 40, 100, 256] {
    for standing in 5..=size - 5 {
      rolled = rolled_from(start, "Y".repeat(standing) + "n".repeat(size - standing))
      expect flop_row(rolled) == standing
    }
  }
}

// Both crowds are 100 rows, whose first section has 15 and whose last has 14.
fn beginning_with(piece: Str, start: wave.Start) -> Int? {
  flop_row(rolled_from(start, piece + "n".repeat(100 - piece.size)))
}

fn ending_with(piece: Str, start: wave.Start) -> Int? {
  flop_row(rolled_from(start, "Y".repeat(100 - piece.size) + piece))
}

test "an end piece needs five, and coats aren't among them" {
  start = each(wave.Start.all)
  expect beginning_with("YYYYY", start) == 5 and ending_with("nnnnn", start) == 95
  expect beginning_with("YYYY", start) == 0 and ending_with("nnnn", start) is none
  expect beginning_with("YY?YY", start) == 0 and ending_with("nn?nn", start) is none
  expect beginning_with("Y???YYYY", start) == 8 and ending_with("n???nnnn", start) == 92
}

test "an end piece needs four in five" {
  // The end sections of these 256 rows have 22 and 21.
  start = each(wave.Start.all)
  expect flop_row(rolled_from(start, "YYnYYnYYYY" + "n".repeat(246))) == 10
  expect flop_row(rolled_from(start, "YYnYYnYYY" + "n".repeat(247))) == 0
  expect flop_row(rolled_from(start, "Y".repeat(246) + "nnnnYnnYnn")) == 246
  expect flop_row(rolled_from(start, "Y".repeat(247) + "nnnYnnYnn")) is none
}

test "of places with the same lead, only the first that the wave meets is tried" {
  start = each(wave.Start.all)
  expect beginning_with("YYYYYnY", start) == 5 and ending_with("nYnnnnn", start) == 93
  expect beginning_with("YYYYnY", start) == 0 and ending_with("nYnnnn", start) == 94
}

test "a wave that would survive looks past the last sections if they're all coats" {
  rolled = rolled_from(each(wave.Start.all), "Y".repeat(70) + "n".repeat(5) + "?".repeat(75))
  expect flop_row(rolled) == 70
}

// Some people in a row who gave one answer. A tied run has the same value as the one before it.
data Run { answer: Answer, size: RunSize, is_tied: Bool }

type RunSize = Size where 1 <= it <= 8
type Runs = List<Run> where it.size <= 6

// The runs are at the two ends of a crowd that's of one mind in between.
fn crowd_of(first: Runs, middle: Answer, last: Runs) -> List<Row> {
  between = List.filled(15, Run { answer: middle, size: 8, is_tied: false })
  var rows = List<Row>(), value: u8 = 0
  for run in first + between + last {
    for _ in 0..run.size {
      if not run.is_tied { value += 1 }
      rows.push(row(value, run.answer))
    }
  }

  rows
}

fn count_of(rows: [Row], answer: Answer) -> Int { rows.count(each => each.answer == answer) }

// Tries every place, as README.md describes it. `even` is the wave with no aisle added.
fn plain_added_aisle(even: Wave) -> Int? {
  if even.flop is some(flop) and flop > 0 { return none }
  dies_at_once = even.flop == 0
  section = if dies_at_once {
    even.sections[0]
  } else {
    try even.sections.last_where(each => each.tally.standing + each.tally.sitting > 0)
  }

  places = List
    .filled_by(section.to - section.from - 1, at => section.from + 1 + at)
    .filter(at => even.rows[at - 1].key != even.rows[at].key)
  place = try places.max_by(at => {
    before = even.rows[section.from..at]
    (count_of(before, :stands) - count_of(before, :sits), -at)
  })

  piece = if dies_at_once { even.rows[section.from..place] } else { even.rows[place..section.to] }
  agreeing = count_of(piece, if dies_at_once { :stands } else { :sits })
  answered = piece.size - count_of(piece, :missing)
  if agreeing >= 5 and 100 * agreeing / answered >= 80 { place } else { none }
}

test "an aisle is added just where a plain search puts one, and no other moves" (
  first: Runs,
  last: Runs,
  start: wave.Start,
) {
  for middle in Answer.all {
    rows = crowd_of(first, middle, last)
    (rolled, even) =
      (wave.roll(rows, start, none), wave.roll(rows, start, sections.usual_count(rows)))
    if plain_added_aisle(even) is some(place) {
      aisles: List<Int> = even.sections.map(section => section.from)
      expect rolled.sections.map(section => section.from) == (aisles + [place]).sorted()
      expect flop_row(rolled) == place
    } else {
      expect rolled == even
    }
  }
}

test "shuffling the file moves neither an added aisle nor the flag" (
  first: Runs,
  last: Runs,
  start: wave.Start,
  seed: Int,
) {
  var rng = random.new(seed)
  for middle in Answer.all {
    var rows = crowd_of(first, middle, last)
    one = wave.roll(rows, start, none)
    rng.shuffle(edit rows)
    other = wave.roll(rows.sorted_by(each => each.key), start, none)
    expect one.sections == other.sections and one.died_at()?.key == other.died_at()?.key
  }
}
