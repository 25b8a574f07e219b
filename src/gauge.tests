import ./helpers { PeopleWithAnAnswer, plan_for, rows_of, sorted_rows }

fn tally(standing: Size, sitting: Size) -> Tally { Tally { standing, sitting, missing: 3 } }

test "a percentage never flatters" {
  expect percent(tally(499, 501)) == "49%"
  expect percent(tally(999, 1)) == "99%"
  expect percent(tally(1, 999)) == "<1%"
  expect percent(tally(0, 5)) == "0%"
}

test "over each section, the measurement is as high as its share" (
  people: PeopleWithAnAnswer,
  start: wave.Start,
  count: sections.Count,
) {
  rolled = wave.roll(sorted_rows(people), start, count)
  plan = plan_for(rolled)
  Course { ribbon, thread } = course(rolled, plan)
  expect eased(ribbon).all(knot => knot.lift >= F64(railing))
  for at, section in rolled.sections {
    if section.tally.answered() == 0 { continue }
    curve = eased(if rolled.flop is some(flop) and at >= flop { thread } else { ribbon })
    knot = curve.min_by(each => (each.angle - plan.wedges[at].angle(0.5)).abs())
      else panic("a curve has knots")
    (foot, top) = (bowl.rim.at(knot.angle), above(knot.angle, knot.lift))
    share = F64(section.tally.standing) / F64(section.tally.answered())
    expect top.x == foot.x and (foot.y - top.y).is_near(170.0 * share, 0.11)
  }
}

test "a wave that survives closes the loop" {
  rolled = wave.roll(rows_of("??YYYn"), each(wave.Start.all), 3)
  Course { ribbon, thread } = course(rolled, plan_for(rolled))
  (first, last) = (ribbon[0], ribbon[ribbon.size - 1])
  expect (last.angle - first.angle).abs().is_near(tau, 1e-9) and last.lift == first.lift
  expect thread.is_empty()
}

test "the ribbon meets the railing where the first section below half begins" {
  rolled = wave.roll(rows_of("YYnnYY"), each(wave.Start.all), 3)
  plan = plan_for(rolled)
  Course { ribbon, thread } = course(rolled, plan)
  expect ribbon.last() == Knot { angle: plan.wedges[1].from, lift: 850.0 }
  expect thread.first() == ribbon.last()
}

test "even at full height, the ribbon is clear of the stands" {
  top = above(F64(each(0..63)) / 10.0, F64(full))
  stands = bowl.back_row.grown(15.0)
  expect ((top.x - bowl.middle) / stands.half_width).hypot((top.y - stands.y) / stands.half_depth)
    > 1.0
}
