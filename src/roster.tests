fn names_for(cells: [Text]) -> List<Text> {
  var roster = Roster.new()
  numbers = cells.map(text => roster.enroll(text, false))
  numbers.map(number => roster.entries[number].name)
}

test "a crowd is a word in any case, as its first row spells it" {
  expect names_for([" Pro ", "basic", "pro", "BASIC\u{a0}", "Évry", "e\u{301}vry", "Evry"])
    == ["Pro", "basic", "Pro", "basic", "Évry", "Évry", "Evry"]
}

test "values that only mean the same are different crowds" {
  cells: List<Text> = ["7", "007", "7.0", "yes", "true", "NA", "N/A", "-", "a b", "a  b"]
  expect names_for(cells) == cells
}

test "a blank counts as (blank)" {
  expect names_for(["", "  ", "(Blank)"]) == ["(blank)", "(blank)", "(blank)"]
}

test "digits come first by value, then words, and then the blanks" {
  names: List<Text> = ["0", "007", "7", "9", "10", "9".repeat(30), "1" + "0".repeat(30)]
    + ["(other)", "-1", "1.5", "10a", "9a", "east", "Evry", "Évry", "fife", "NA", "West", "東京"]
    + ["(blank)"]
  for at in 1..names.size { expect sort_key(names[at - 1]) < sort_key(names[at]) }
}

test "any two numbers are in order" (one: u64, other: u64, width: u8) {
  expect one == other or (sort_key(one.zero_pad(width)) < sort_key("{other}")) == (one < other)
}
