import ./helpers { Small, rows_of, sorted_rows }

test "groups are round numbers" {
  expect [1, 1000, 1001, 2001, 5001, 1_000_000, 1_000_001].map(count => group_size(count))
    == [1, 1, 2, 5, 10, 1000, 2000]
}

test "a small crowd has a figure for each row, in order" (
  people: List<(Small, Answer)>,
  count: sections.Count,
) {
  rolled = wave.roll(sorted_rows(people), :low, count)
  expect rolled.sections.flat_map(section => of_section(rolled, section, 1))
    == List.filled_by(people.size, at => Figure {
      answer: rolled.rows[at].answer,
      count: 1,
      first_row: at,
    })
}

test "a group never mixes answers, or swallows a rare one" {
  rolled = wave.roll(rows_of("YYYYnYY?Y"), :low, 1)
  expect of_section(rolled, rolled.sections[0], 5).map(figure => (figure.answer, figure.count))
    == [(:stands, 5), (:sits, 1), (:stands, 2), (:missing, 1)]
}

test "the loneliest isn't grouped" {
  rolled = wave.roll(rows_of("YYnnnYnnnYY"), :low, 1)
  expect of_section(rolled, rolled.sections[0], 10)
    .has(Figure { answer: :stands, count: 1, first_row: 5 })
}
