// The rows that a crowd is made of, and what the user asked of them.
import ./cell
import ./question { Answer }

// What the user asked for. `by`, `name` and `each` are columns, and `stand` and `filter` are
// questions. `filter` is from --where.
pub data Request {
  by: Text,
  stand: Text,
  name: Text? = none,
  mark: cell.DecimalMark = :unstated,
  each: Text? = none,
  filter: Text? = none,
}

// `key` orders the rows, and `written` is the same value as the file spells it. With --each,
// `crowd` is the number of the row's crowd.
pub data Row { key: u64, written: Text, name: Text, answer: Answer, crowd: u32 = 0 }

// No row has a lower value than one before it.
pub spec fn is_rising(rows: [Row]) -> Bool {
  every later in 0..rows.size {
    every earlier in 0..later { rows[earlier].key <= rows[later].key }
  }
}
