import ./attendance { Home }
import ./helpers { Member, by_plan, by_spend, file_of_members, outcomes_of }
import ./question { Answer }
import ./scoresheet
import ./story

type Cut = u8 where it < 32
type Layout = usual | counted(sections.Count) | banded(Cut, Cut)

fn rules_for(start: wave.Start, layout: Layout) -> Rules {
  match layout {
    :usual => Rules { start, count: none, aisles: [] }
    :counted(count) => Rules { start, count, aisles: [] }
    :banded(one, other) => Rules {
      start,
      count: none,
      aisles: bands.read(["{one}", "{other}.5"], :point),
    }
  }
}

// The first member is there so that the file has an answer.
fn with_an_answer(members: [Member]) -> List<Member> {
  [Member { id: 0, plan: :pro, value: 7, answer: :sits }] + members
}

test "each crowd's summary and table are those of a file with just its rows" (
  others: List<Member>,
  start: wave.Start,
  layout: Layout,
) {
  (members, rules) = (with_an_answer(others), rules_for(start, layout))
  outcomes = outcomes_of(file_of_members(members), by_plan, rules)
  var summary = List<Text>(), sheet = List<Text>()
  for rank in 0..4 {
    own = members.filter(member => member.plan.rank == rank)
    name = own.first()?.plan.shown else continue
    unplaced = own.count(member => member.value is none)
    if own.all(member => member.value is none or member.answer is :missing) {
      counted = plain_census(0, 0, own.size - unplaced, unplaced)
      summary.extend(["{name}: No wave to measure.", "{name}: {counted}"])
      sheet.push("{name},,0,0,{own.size},")
      continue
    }

    alone = outcomes_of(file_of_members(own), by_spend, rules)
    expect alone[0].unplaced == unplaced
    summary.append(story.summary(alone, by_spend, none, Home {}).map(line => "{name}: {line}"))
    sheet.append(scoresheet.write(alone).lines()[1..].map(line => "{name}{line}"))
  }

  placed = members.filter(member => member.value is not none)
  counts = Answer.all.map(answer => placed.count(each => each.answer == answer))
  summary.push(plain_census(counts[0], counts[1], counts[2], members.size - placed.size))
  expect story.summary(outcomes, by_plan, none, Home {}) == summary
  expect scoresheet.write(outcomes).lines()[1..].map(line => "{line}") == sheet
}

fn plain_census(standing: Int, seated: Int, missing: Int, unplaced: Int) -> Text {
  total = standing + seated + missing + unplaced
  "{total} {if total == 1 { "row" } else { "rows" }}: {standing} standing, {seated} seated"
    + (if missing > 0 { ", {missing} with no answer" } else { "" })
    + (if unplaced > 0 { ", {unplaced} with no value to seat them by" } else { "" })
    + "."
}

test "grouping goes by the largest crowd, with its lost property, and is noted once" {
  (seated, unplaced, group) = each((1000, 0, 1), (1001, 0, 2), (990, 11, 2), (0, 2001, 5))
  file = "plan,spend,back\n"
    + "a,1,yes\n".repeat(900)
    + "b,1,no\n".repeat(seated)
    + "b,,no\n".repeat(unplaced)
  outcomes = outcomes_of(file, by_plan)
  expect group_size(outcomes) == group

  lines = story.summary(outcomes, by_plan, none, Home {})
  expect lines.count(line => line.contains("Each figure")) == if group > 1 { 1 } else { 0 }
  expect lines[lines.size - 1].starts_with("Each figure is up to {group} rows") == (group > 1)
}
