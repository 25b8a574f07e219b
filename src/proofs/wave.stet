// Why the gaps between neighbors are enough to find the loneliest.
part of wave

// The list has everyone who stands before `end`, in order, each with the right gap.
spec fn lists_standers(standers: [Stander], rows: [Row], end: Int) -> Bool {
  0 <= end <= rows.size
    and every at in 0..standers.size {
      standers[at].row < end
        and rows[standers[at].row].answer is :stands
        and standers[at].gap >= 0
        and if at > 0 {
          standers[at - 1].row < standers[at].row
            and standers[at].gap == sitting_in(rows[standers[at - 1].row..standers[at].row])
        }
        and nobody_stands(rows, row_after(standers, at), standers[at].row)
    }
    and nobody_stands(rows, row_after(standers, standers.size), end)
}

// Returns the row that follows the first `count` of those who stand.
spec fn row_after(standers: [Stander], count: Int) -> Int {
  if 0 < count <= standers.size { standers[count - 1].row + 1 } else { 0 }
}

spec fn nobody_stands(rows: [Row], from: Int, to: Int) -> Bool {
  every at in 0..rows.size {
    if from <= at < to { rows[at].answer is not :stands }
  }
}

// Whoever is nearest is next in the list, on one side or the other.
proof fn nearest_is_a_neighbor(standers: [Stander], rows: [Row], at: Int, nearest: Int) {
  require lists_standers(standers, rows, rows.size), 0 <= at < standers.size, standers.size > 1
  require nearest
    == if at == 0 {
      standers[1].gap
    } else if at == standers.size - 1 {
      standers[at].gap
    } else {
      min(standers[at].gap, standers[at + 1].gap)
    }

  claim is_cut_off(rows, standers[at].row, nearest)
  claim not is_cut_off(rows, standers[at].row, nearest + 1)
}
