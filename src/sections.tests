import ./helpers { Small, row, rows_of, sorted_rows }
import ./question { Answer }

fn sizes(values: [u8], wanted: Count) -> List<Int> {
  divide(values.map(value => row(value, :sits)), wanted).map(section => section.to - section.from)
}

test "sections are as even as ties allow" {
  expect sizes([1, 2, 3, 4, 5, 6, 7], 3) == [3, 2, 2]
  expect sizes([0, 0, 0, 0, 0, 0, 1, 2, 3, 4], 3) == [6, 2, 2]
  expect sizes([1, 2, 3, 9, 9, 9, 9, 9, 9, 9], 2) == [3, 7]
  expect sizes([5, 5, 5], 12) == [3]
}

test "if there are few values, each has its own section" {
  expect sizes([1, 2, 3, 3, 3, 3, 3, 3, 3], 3) == [1, 1, 7]
}

test "coats don't count toward a share" {
  expect not tally(rows_of("Yn????")).is_below_half()
  expect tally(rows_of("Ynn")).is_below_half()
  expect not tally(rows_of("??")).is_below_half()
}

test "the order of the file doesn't change the sections" (
  people: List<(Small, Answer)>,
  wanted: Count,
) {
  sections = divide(sorted_rows(people), wanted)
  expect sections == divide(sorted_rows(people.reversed()), wanted)
  expect sections.size <= wanted
}
