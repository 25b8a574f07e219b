import ./helpers { rows_of }

fn seats(pattern: Str, start: wave.Start) -> List<Seat> {
  rolled = wave.roll(rows_of(pattern), start, 24)
  List.filled_by(rolled.sections.size, section => seat_of(rolled, section))
}

test "seats run from benches for the lowest values to armchairs for the highest" {
  expect seats("YYYYY", :low) == [:bench, :chair, :padded, :lounger, :armchair]
  expect seats("YY", :low) == [:bench, :armchair]
  expect seats("YY", :high) == [:armchair, :bench]
  expect seats("Y", :low) == [:padded]
}

const art: [u8] = embed "art/spectators.svg"

test "every shape and seat has been modeled" {
  for name in Shape.all.map(each => each.name) + Seat.all.map(each => each.name) {
    expect art.contains("id=\"{name}\"")
  }
}
