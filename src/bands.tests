import ./attendance
import ./helpers { Small, cell_for }
import ./question { Answer }
import ./story
import ./wave

fn typed(given: [Text], mark: cell.DecimalMark = :point) -> List<Text> {
  read(given, mark).map(aisle => aisle.typed)
}

test "aisles come in any order, and are read like seating values" {
  expect typed(["$1,000", " 30 ", "-$5", "0"]) == ["-$5", "0", "30", "$1,000"]
  expect typed(["1.000", "2,5"], :comma) == ["2,5", "1.000"]
  expect typed(["2026-03-01", "2025-12-31"]) == ["2025-12-31", "2026-03-01"]
  expect typed(["10%", "0"]) == ["0", "10%"]
}

test "an aisle that can't be read is refused, and so is a missing mark" {
  text = each("lots", "1,5", "2026-02-30", "inf", "", "NA", "NaN", "-", "?")
  expect read(["5", text], :point) fails Problem.unreadable(found) and found == text
}

test "an aisle that equals another is refused, however it's spelled" {
  expect read(["$30", "60", "30.00"], :point) fails Problem.repeated("30.00", "$30")
  expect read(["0", "-0%"], :point) fails Problem.repeated("-0%", "0")
}

test "an aisle that can't be compared with another is refused" {
  expect read(["10%", "0.25"], :point) fails Problem.unlike_aisle("0.25", "10%")
  expect read(["$1", "2", "£3"], :point) fails Problem.unlike_aisle("£3", "$1")
  expect read(["0", "1970-01-01"], :point) fails Problem.unlike_aisle("1970-01-01", "0")
}

test "there can be 23 aisles, and no more" {
  expect read(List.filled_by(23, at => "{at}"), :point).size == 23
  expect read(List.filled_by(24, at => "{at}"), :point) fails Problem.too_many(24)
}

const by_v = crowd.Request { by: "v", stand: "ok" }

fn check_against(aisle: Str, lines: Str) {
  check(read([aisle], :point), attendance.read("v,ok\n{lines}", by_v).samples)
}

test "an aisle is compared with every seating value, even a coat's" {
  check_against(each("$5", "5", "0", "0%"), "0,yes\n7,no\n$9,\n")
  expect check_against("£5", "0,yes\n7,no\n$9,\n") fails Problem.unlike_value("£5", "$9")
  expect check_against("5%", "0,yes\n7,no\n") fails Problem.unlike_value("5%", "7")
  expect check_against("0", "2026-01-01,yes\n") fails Problem.unlike_value("0", "2026-01-01")
  expect check_against("2026-01-01", "0,yes\n") fails Problem.unlike_value("2026-01-01", "0")
}

fn plain_name(value: Small, cuts: [Small]) -> Text {
  match (cuts.filter(cut => cut <= value).max(), cuts.filter(cut => cut > value).min()) {
    (some(low), some(high)) => "{low} to under {high}"
    (some(low), none) => "{low} and up"
    (none, some(high)) => "under {high}"
    (none, none) => panic("there's an aisle")
  }
}

type Cuts = List<Small> where 1 <= it.size <= 23

test "the sections are the bands that have rows, from either end" (
  others: List<(Small, Answer)>,
  given: Cuts,
  start: wave.Start,
) {
  people: List<(Small, Answer)> = others + [(given[0], :sits)]
  cuts = Set.of(given).keys()
  file = people.map(((value, answer)) => "{value},{cell_for(answer)}\n").join("")
  aisles = read(cuts.map(cut => "{cut}"), :point)
  rolled = wave.roll_in_bands(attendance.read("v,ok\n{file}", by_v).rows, start, aisles)

  var expected = Map<Text, List<Int>>()
  in_order = people.sorted_by(person => Int(person.0) * if start is :low { 1 } else { -1 })
  for (value, answer) in in_order {
    expected.get_or_insert(plain_name(value, cuts), [0, 0, 0])[Int(answer)] += 1
  }

  expect rolled.sections.map(section => story.range(rolled, section)) == expected.keys()
  for at, counts in expected.values() {
    tally = rolled.sections[at].tally
    expect counts == [tally.standing, tally.sitting, tally.missing]
  }

  expect rolled.flop == expected.values().find_where(counts => counts[0] < counts[1])
}
