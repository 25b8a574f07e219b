// Decides which figures to model. A large crowd has a figure for each group of rows.
import ./crowd { Row }
import ./question { Answer }
import ./sections
import ./wave { Wave }

// With more than about this many figures, their faces are too small to see.
const room = 1000

// Stands for `count` rows of one section that gave the same answer, beginning with `first_row`.
pub data Figure { answer: Answer, count: Size, first_row: Size }

// Returns the first of 1, 2, 5, 10, 20 and so on that makes the crowd fit.
pub fn group_size(row_count: Size) -> Size {
  claim result >= 1
  claim (result == 1) == (row_count <= 1000)

  var power = 1
  loop {
    for step in [1, 2, 5] {
      if row_count <= room * step * power { return step * power }
    }

    power *= 10
  }
}

// The loneliest always gets a figure to themselves, so that their name is on one person.
pub fn of_section(rolled: Wave, section: sections.Section, group: Size) -> List<Figure> {
  require group >= 1 and section.to <= rolled.rows.size
  claim every answer: Answer {
    rows_shown(result, answer) == rows_with(rolled.rows[section.from..section.to], answer)
  }

  // No figure is more than the group that the picture states, and they're in the rows' order.
  claim are_drawn_from(result, rolled.rows, section.from, section.to, group)
  claim is_in_seating_order(result)

  // The loneliest has a figure, and shares it with nobody.
  claim if rolled.loneliest is some(lonely) and section.from <= lonely < section.to {
    result.any(figure => figure.first_row == lonely)
      and every figure in result { figure.first_row != lonely or figure.count == 1 }
  }

  if rolled.loneliest is some(lonely) and section.from <= lonely < section.to {
    return grouped(rolled.rows, section.from, lonely, group)
      + grouped(rolled.rows, lonely, lonely + 1, group)
      + grouped(rolled.rows, lonely + 1, section.to, group)
  }

  grouped(rolled.rows, section.from, section.to, group)
}

spec fn rows_shown(figures: [Figure], answer: Answer) -> Int {
  figures.sum(figure => if figure.answer == answer { figure.count } else { 0 })
}

spec fn rows_with(rows: [Row], answer: Answer) -> Int { rows.count(row => row.answer == answer) }

// Each figure is one of these rows, with the same answer, and stands for at most `group` of them.
spec fn are_drawn_from(figures: [Figure], rows: [Row], from: Int, to: Int, group: Int) -> Bool {
  every figure in figures {
    from <= figure.first_row
      and figure.first_row + figure.count <= to <= rows.size
      and 1 <= figure.count <= group
      and rows[figure.first_row].answer == figure.answer
  }
}

spec fn is_in_seating_order(figures: [Figure]) -> Bool {
  every at in 1..figures.size { figures[at - 1].first_row <= figures[at].first_row }
}

// Each figure sits where the first row of its group would.
fn grouped(rows: [Row], from: Size, to: Size, group: Size) -> List<Figure> {
  require group >= 1 and from <= to <= rows.size
  claim every answer: Answer {
    rows_shown(result, answer) == rows_with(rows[from..to], answer)
  }

  claim are_drawn_from(result, rows, from, to, group) and is_in_seating_order(result)
  claim if to == from + 1 { result.size > 0 }

  figures = groups_of(:stands, rows, from, to, group)
    + groups_of(:sits, rows, from, to, group)
    + groups_of(:missing, rows, from, to, group)

  // One answer at a time, since the search for all three at once only just finishes.
  prove rows_shown(figures, :stands) == rows_with(rows[from..to], :stands)
  prove rows_shown(figures, :sits) == rows_with(rows[from..to], :sits)
  prove rows_shown(figures, :missing) == rows_with(rows[from..to], :missing)
  figures.sorted_by(figure => figure.first_row)
}

fn groups_of(answer: Answer, rows: [Row], from: Size, to: Size, group: Size) -> List<Figure> {
  require group >= 1 and from <= to <= rows.size
  claim every figure in result { figure.answer == answer and 1 <= figure.count <= group }
  claim rows_shown(result, answer) == rows_with(rows[from..to], answer)
  claim every other: Answer { other == answer or rows_shown(result, other) == 0 }
  claim are_drawn_from(result, rows, from, to, group)

  var figures = List<Figure>(), first_row = from, count = 0
  for at in from..to {
    invariant 0 <= count < group
    invariant rows_shown(figures, answer) + count == rows_with(rows[from..at], answer)
    invariant count == 0 or (from <= first_row <= at - count and rows[first_row].answer == answer)

    if rows[at].answer != answer { continue }
    if count == 0 { first_row = at }
    count += 1
    if count == group {
      figures.push(Figure { answer, count: replace(edit count, 0), first_row })
    }
  }

  if count > 0 { figures.push(Figure { answer, count, first_row }) }
  figures
}

// Returns how many rows each coat outside the stadium stands for.
pub fn of_unplaced(unplaced: Size, group: Size) -> List<Size> {
  require group >= 1
  claim result.sum() == unplaced
  claim every count in result { 1 <= count <= group }

  var counts = List<Size>(), left = unplaced
  while left > 0 {
    count = min(left, group)
    counts.push(count)
    left -= count
  }

  counts
}
