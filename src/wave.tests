import random
import ./attendance
import ./helpers { Small, by_spend, cell_for, rows_of, sorted_rows }
import ./question { Answer }

fn flag(pattern: Str, count: sections.Count, start: Start = :low) -> Text? {
  roll(rows_of(pattern), start, count).died_at()?.written
}

test "the flag has the first value of the first section below half" {
  expect flag("YYYYYnYnnYYYnnn", 5) == "5"
  expect flag("nnYYYY", 2) == "0"
}

test "a clean break is found exactly, wherever the even sections fell" {
  standing = each(5..35)
  expect flag("Y".repeat(standing) + "n".repeat(40 - standing), 4) == "{standing}"
}

test "moving the aisle doesn't change which section the wave dies in" (
  people: List<(Small, Answer)>,
  count: sections.Count,
) {
  rows = sorted_rows(people)
  expect roll(rows, :low, count).flop == first_below_half(sections.divide(rows, count))
}

test "no shuffle of a file can move the flag, however its values are spelled" (
  people: List<(Small, Answer)>,
  start: Start,
  count: sections.Count,
  seed: Int,
) {
  // The first line is there so that the file has an answer.
  var lines: List<Text> = [each("15,no", "15,yes")], rng = random.new(seed)
  for (value, answer) in people {
    written = rng.choice(["{value}", "${value}", "{value}.00"]) else panic("there are three")
    lines.push("{written},{cell_for(answer, missing: "NA")}")
  }

  one = roll_file(lines, start, count)
  rng.shuffle(edit lines)
  other = roll_file(lines, start, count)
  expect one.sections == other.sections and one.died_at()?.key == other.died_at()?.key
}

fn roll_file(lines: [Text], start: Start, count: sections.Count) -> Wave {
  roll(attendance.read("spend,back\n{lines.join("\n")}", by_spend).rows, start, count)
}

test "exactly half keeps the wave alive" { expect flag("YnnYYn", 3) is none }

test "a section of coats doesn't kill the wave" {
  expect flag("YY??YY", 3) is none
  expect flag("YY??nn", 3) == "4"
}

test "a wave from the high end dies at a section's highest value" {
  expect flag("nnnnYY", 3, :high) == "3"
}

test "the loneliest is the furthest from anyone else standing" {
  expect roll(rows_of("YYYYnYnnnYnnYYnnnnnn"), :low, 5).loneliest == 9
  expect roll(rows_of("YYnnnn"), :low, 3).loneliest is none
  expect roll(rows_of("YnYnYn"), :low, 3).loneliest is none
}

// Measures from one person to every other who stands.
fn plain_loneliness(rows: [Row], person: Int) -> Int {
  var nearest = rows.size
  for other, row in rows {
    if other == person or row.answer is not :stands { continue }
    between = rows[min(person, other)..max(person, other)]
    nearest = min(nearest, between.count(each => each.answer is :sits))
  }

  nearest
}

test "nobody beyond the flop is lonelier" (
  people: List<(Small, Answer)>,
  start: Start,
  count: sections.Count,
) {
  wave = roll(sorted_rows(people), start, count)
  flop = wave.flop else return
  for at in wave.sections[flop].from..wave.rows.size {
    if wave.rows[at].answer is not :stands { continue }
    named = wave.loneliest else panic("someone stands, so someone is named")
    expect plain_loneliness(wave.rows, at) <= plain_loneliness(wave.rows, named)
  }
}

// Counts those who sit on both sides of a person, as far as the next who stands or the bowl's end.
fn plain_company(rows: [Row], person: Int) -> Int {
  from = rows[..person].find_last_where(each => each.answer is :stands) else 0
  later = rows[person + 1..].find_where(each => each.answer is :stands)
  rows[from..later.map(at => person + 1 + at) else rows.size].count(each => each.answer is :sits)
}

test "in every crowd of eight, a tie goes to the most on both sides, and then to the later seat" {
  for number in 0..3.pow(8) {
    rows = rows_of(number.to_radix(3, 8).replace("0", "Y").replace("1", "n"))
    for from in [0, 3] {
      standing = List.filled_by(8 - from, at => from + at).filter(at => rows[at].answer is :stands)
      expected = standing.max_by(at => (plain_loneliness(rows, at), plain_company(rows, at), at))
      expect (loneliest(rows, from) else -1) == (expected else -1)
    }
  }
}
