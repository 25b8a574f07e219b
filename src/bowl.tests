type Crowded = Size where 1 <= it <= 90
type Counts = List<Crowded> where 1 <= it.size <= 24

fn Ring.holds(self, point: Point) -> Bool {
  ((point.x - middle) / @half_width).hypot((point.y - @y) / @half_depth) < 1.0
}

test "every figure has a seat of its own in the stands" (counts: Counts, start: wave.Start) {
  wedges = plan(counts, start).wedges
  expect wedges.map(wedge => wedge.seats.size) == counts

  all = wedges.flat_map(wedge => wedge.seats)
  expect all.all(seat => back_row.holds(seat) and not touchline.holds(seat))
  expect Set.of(all.map(seat => (seat.x.to_fixed(0), seat.y.to_fixed(0)))).size == all.size
}

test "the sections go once around, from the gate to the gate" (counts: Counts) {
  wedges = plan(counts, :low).wedges
  expect wedges[0].from.is_near(gate_angle, 1e-9)
  expect wedges[wedges.size - 1].to.is_near(tau - gate_angle, 1e-9)
  expect wedges.all(wedge => wedge.to - wedge.from > 0.09)
  for at in 1..wedges.size { expect wedges[at].from == wedges[at - 1].to }
}

test "the lowest values are on the left, whichever end the wave starts from" {
  expect plan([5, 5], :low).wedges[0].seats.all(seat => seat.x < middle)
  expect plan([5, 5], :high).wedges[0].seats.all(seat => seat.x > middle)
}
