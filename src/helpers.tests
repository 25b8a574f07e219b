import random
import ./attendance
import ./bowl
import ./crowd { Row }
import ./outcome { Outcome, Rules }
import ./question { Answer }
import ./split
import ./wave { Wave }

pub fn row(value: u8, answer: Answer) -> Row {
  Row { key: value, written: "{value}", name: "fan {value}", answer }
}

// Makes rows with the values 0, 1, 2 and so on, from Y for standing, n for sitting and ? for a
// coat.
pub fn rows_of(pattern: Str) -> List<Row> {
  List.filled_by(pattern.size, at => row(u8(at), match pattern[at] {
    'Y' => :stands
    'n' => :sits
    else => :missing
  }))
}

// Returns the cell that gives this answer in a yes/no column.
pub fn cell_for(answer: Answer, missing: Str = "") -> Text {
  match answer {
    :stands => "yes"
    :sits => "no"
    :missing => missing
  }
}

// Few enough values that ties are common.
pub type Small = u8 where it < 30

pub type People = List<(Small, Answer)> where it.size > 0

// A crowd only has a wave if somebody in it answered.
pub type PeopleWithAnAnswer = List<(Small, Answer)> where it.any(person => person.1 is not :missing)

pub fn sorted_rows(people: [(Small, Answer)]) -> List<Row> {
  people.map(((value, answer)) => row(value, answer)).sorted_by(each => each.key)
}

// Cells are in one crowd just when they have the same `rank`, which is also the crowds' order.
pub table Plan | written: Str | shown: Str | rank: Int {
  ten          | "10"         | "10"       | 0
  basic        | " basic "    | "basic"    | 1
  loud         | "BASIC"      | "BASIC"    | 1
  pro          | "Pro"        | "Pro"      | 2
  blank        | ""           | "(blank)"  | 3
}

pub data Member { id: u8, plan: Plan, value: Small?, answer: Answer }

pub fn file_of_members(members: [Member]) -> Text {
  var file = "name,plan,spend,back\n"
  for member in members {
    value = member.value.map(number => "{number}") else ""
    file.add("fan {member.id},{member.plan.written},{value},{cell_for(member.answer)}\n")
  }

  file
}

pub const by_spend = crowd.Request { by: "spend", stand: "back" }
pub const by_plan = crowd.Request { ..by_spend, each: "plan" }

// Returns the rows' names, in seating order.
pub fn names_in(file: Str, request: crowd.Request = by_spend) -> List<Text> {
  attendance.read(file, request).rows.map(each => each.name)
}

// The one crowd of a file that's read without --each.
pub fn alone(rolled: Wave, unplaced: Size) -> List<Outcome> {
  [Outcome { name: "", rolled, unplaced }]
}

pub fn outcomes_of(
  file: Str,
  request: crowd.Request,
  rules: Rules = Rules { start: :low, count: none, aisles: [] },
) -> List<Outcome> {
  outcome.of_parts(split.into_parts(attendance.read(file, request)), rules)
}

// The bowl of a crowd that's small enough to have a figure for each row.
pub fn plan_for(rolled: Wave) -> bowl.Plan {
  bowl.plan(rolled.sections.map(section => section.to - section.from), rolled.start)
}

// Each section has a value of its own. One has a heap of coats, which squeezes the others together.
pub fn random_wave(seed: u64) -> Wave {
  var rng = random.new(seed), rows = List<Row>()
  count = if rng.chance(0.5) { 24 } else { 1 + rng.below(24) }
  (alive, heaped) = (rng.below(count + 1), rng.below(count))
  for at in 0..count {
    standing = if at < alive { 2 + rng.below(3) } else { rng.below(5) }
    for seat in 0..4 {
      rows.push(row(u8(at), if seat < standing { :stands } else { :sits }))
    }

    if at == heaped {
      rows.grow_by([0, 20, 100, 600][rng.below(4)], row(u8(at), :missing))
    }
  }

  wave.roll(rows, if rng.chance(0.5) { :low } else { :high }, 24)
}
