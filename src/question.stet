// The test that brings a row to its feet, such as `came_back` or `score >= 50`.
import ./cell { Unreadable }

pub type Answer = stands | sits | missing

const symbol_bytes = ascii_set("<>=!")

table Operator | symbol: Str | if_below: Bool | if_equal: Bool | if_above: Bool {
  at_most      | "<="        | true           | true           | false
  at_least     | ">="        | false          | true           | true
  differs      | "!="        | true           | false          | true
  same         | "=="        | false          | true           | false
  equals       | "="         | false          | true           | false
  below        | "<"         | true           | false          | false
  above        | ">"         | false          | false          | true
}

fn Operator.needs_order(self) -> Bool { @if_below != @if_above }

type Check = is_yes | compare(Operator, Target)

data Target { typed: Text, folded: Text, value: cell.Value? }

pub type Question { pub readonly column: Size, check: Check, mark: cell.DecimalMark }

pub type BadQuestion = no_column | unknown_symbol(Text) | no_target | unreadable_target(Text)

// A question or an option asked for a column, and the file has only these `names`.
pub data UnknownColumn { wanted: Text, names: List<Text> }

// Finds a column by its exact name, or else by a name that differs only in case and spaces.
pub fn find_column(names: [Text], wanted: Str) -> Size? {
  names.find_where(name => name == wanted)
    else names.find_where(name => cell.folded(name) == cell.folded(wanted))
}

// A column's name may itself hold a symbol, so this takes the longest name that a symbol follows.
pub fn parse(text: Str, names: [Text], mark: cell.DecimalMark) -> Question {
  if find_column(names, text) is some(column) { return Question { column, check: :is_yes, mark } }
  for at in reverse 0..text.size {
    if not symbol_bytes.has(text[at]) { continue }
    if text[..at].is_blank() { fail BadQuestion.no_column }
    column = find_column(names, text[..at].trim()) else continue
    symbol = leading_symbol(text[at..])
    operator = Operator.all.first_where(each => each.symbol == symbol)
      else fail BadQuestion.unknown_symbol(symbol)
    target = read_target(text[at + symbol.size..].trim(), operator, mark)
    return Question { column, check: :compare(operator, target), mark }
  }

  name_end = text.find_in(symbol_bytes) else text.size
  fail UnknownColumn { wanted: text[..name_end].trim(), names }
}

// In `left=<NA>`, the < belongs to the missing mark.
fn leading_symbol(text: Str) -> Str {
  end = text.skip(0, symbol_bytes)
  if end > 1 and cell.is_missing(text[end - 1..]) { text[..end - 1] } else { text[..end] }
}

fn read_target(text: Str, operator: Operator, mark: cell.DecimalMark) -> Target {
  if text.is_empty() { fail BadQuestion.no_target }
  value = cell.value(text, mark)
  if value is none and (operator.needs_order() or cell.could_be(text, :number)) {
    fail BadQuestion.unreadable_target(text)
  }

  Target { typed: text, folded: cell.folded(text), value }
}

pub fn Question.ask(self, text: Str) -> Answer {
  // A cell is a missing answer just when it says so, unless the question is about that very mark.
  claim (succeeds and result is :missing)
    == (cell.is_missing(text)
      and not (@check is :compare(_, target) and target.folded == cell.folded(text)))

  // In a yes/no column, only a yes stands and only a no sits.
  claim if @check is :is_yes and not cell.is_missing(text) {
    match cell.yes_or_no(text) {
      some(true) => succeeds and result is :stands
      some(false) => succeeds and result is :sits
      none => fails
    }
  }

  // In `region = NA`, the person asking has said that NA is a real answer.
  is_named = @check is :compare(_, target) and target.folded == cell.folded(text)
  if cell.is_missing(text) and not is_named { return :missing }
  passes = match @check {
    :is_yes => cell.yes_or_no(text) else fail Unreadable { expected: "yes or no" }
    :compare(operator, target) => compare(text, operator, target, @mark)
  }

  if passes { :stands } else { :sits }
}

pub fn Question.compares_numbers(self) -> Bool {
  @check is :compare(_, target) and target.value?.kind is some(:number)
}

// What `=` or `!=` names, as it was typed, and the answer that a row gives if it has that.
pub data Sought { typed: Text, answer: Answer }

pub fn Question.sought(self) -> Sought? {
  :compare(operator, target) = @check else return none
  if operator.needs_order() { return none }
  Sought { typed: target.typed, answer: if operator.if_equal { :stands } else { :sits } }
}

fn compare(text: Str, operator: Operator, target: Target, mark: cell.DecimalMark) -> Bool {
  value = cell.value(text, mark)
  if target.value is some(wanted) {
    if value is some(found) and found.kind == wanted.kind {
      if found.clashes_with(wanted) {
        fail Unreadable { expected: "the same unit as the test's \"{target.typed}\"" }
      }

      if found.key == wanted.key { return operator.if_equal }
      return if found.key < wanted.key { operator.if_below } else { operator.if_above }
    }

    // A code such as 3b just differs from 3, but 3,0 may be 3 with the wrong decimal mark.
    if operator.needs_order() or cell.could_be(text, wanted.kind) {
      fail Unreadable { expected: wanted.kind.noun }
    }
  }

  if cell.folded(text) == target.folded { return operator.if_equal }

  // Asking for no finds FALSE and 0 too. A target such as N or 0 may be a code, so it doesn't.
  is_yes_or_no = target.folded is "yes" | "no" | "true" | "false"
  if is_yes_or_no and cell.yes_or_no(text) == cell.yes_or_no(target.folded) {
    return operator.if_equal
  }

  // A broken cell says nothing, and a target such as 5/1/2026 may be the very date that's here.
  if cell.is_error(text) or (value is some(found) and cell.could_be(target.folded, found.kind)) {
    fail Unreadable { expected: "something like {target.typed}" }
  }

  not operator.if_equal
}
