// Decides what a file's cells are separated by.
import csv
import ./question

const candidates: List<csv.Separator> = [',', ';', '\t', '|']
const line_breaks = ascii_set("\r\n")

// `column` is one that the file should have. The rows only have a say if the header leaves a doubt.
pub fn pick(text: Str, column: Str) -> csv.Separator {
  only_separator(header_of(text), column) else csv.guess_separator(text)
}

// Returns the first line that isn't blank, with any line breaks that are inside its quotes.
fn header_of(text: Str) -> Str {
  lines = text.trim_prefix("\u{feff}")
  start = lines.skip(0, line_breaks)
  var is_quoted = false
  for at in start..lines.size {
    if lines[at] == '"' { is_quoted = not is_quoted }
    if line_breaks.has(lines[at]) and not is_quoted { return lines[start..at] }
  }

  lines[start..]
}

// Returns the separator that gives the header this column, if just one does.
fn only_separator(header: Str, column: Str) -> csv.Separator? {
  [only] = candidates.filter(separator => has_column(header, separator, column)) else return none
  only
}

fn has_column(header: Str, separator: csv.Separator, column: Str) -> Bool {
  // With the wrong separator, a header that has quotes isn't CSV at all.
  rows = csv.rows(header, separator) catch _ { return false }
  rows.any(names => question.find_column(names, column) is not none)
}
