import ./crowd { Row }
import ./question { Answer }

pub fn row(value: u8, answer: Answer) -> Row {
  Row { key: value, written: "{value}", name: "fan {value}", answer }
}

// Makes rows with the values 0, 1, 2 and so on, from Y for standing, n for sitting and ? for a
// coat.
pub fn rows_of(pattern: Str) -> List<Row> {
  List.filled_by(pattern.size, at => row(u8(at), match pattern[at] {
    'Y' => :stands
    'n' => :sits
    else => :missing
  }))
}

// Few enough values that ties are common.
pub type Small = u8 where it < 30

pub fn sorted_rows(people: [(Small, Answer)]) -> List<Row> {
  people.map(((value, answer)) => row(value, answer)).sorted_by(each => each.key)
}
