// The lemmas that count a crowd's values and its sections.
part of sections

proof fn one_value_fewer(rows: [Row], from: Int, to: Int) {
  require has_one_value(rows, from, to), has_room_for_aisle(rows, to)
  claim value_count(rows[from..]) == 1 + value_count(rows[to..])
}

// One section can hold everyone only if there are too few values to part them.
proof fn whole_crowd_section(rows: [Row], section: Section, wanted: Int) {
  require section.from == 0, section.to == rows.size, wanted > 1
  claim if has_one_value(rows, 0, rows.size) { value_count(rows) == 1 }
  claim if is_even(section, rows, wanted) { value_count(rows) <= 2 }

  if not has_one_value(rows, 0, rows.size) and is_even(section, rows, wanted) {
    // The ideal is at most halfway along, so an aisle after two rows or more would beat the end.
    no_room_means_one_value(rows, 1, rows.size)
  }
}

proof fn no_room_means_one_value(rows: [Row], from: Int, to: Int) {
  require 0 <= from < to <= rows.size, every at in from + 1..to { not has_room_for_aisle(rows, at) }
  claim has_one_value(rows, from, to)

  if from + 1 < to { no_room_means_one_value(rows, from, to - 1) }
}
