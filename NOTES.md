# Notes

## Open questions about the spec
None.

## Rules that must always hold
1. Every row is counted once, however large the file is: at home, or else in exactly one crowd,
   standing, seated or as a coat. Each row in a bowl is in exactly one section, wherever the aisles
   come from. The picture, the summary and the table agree, and the first two both say how many
   stayed home, and by what test.
2. No cell is guessed at, whether it can't be read or has a doubtful decimal mark in a file of
   semicolons. A missing answer is never taken for a "no". Under `--where`, even with `!=`, its row
   stays home and is counted apart from those that fail.
3. The wave dies in the first drawn section where fewer than half stand, and nowhere else, and the
   flag gives a value at which somebody in that section answered. If there's no such section, the
   wave goes all the way around. A crowd with no sections has no wave.
4. The crowd sits in order, and equal values share a section, so shuffling the file can't move the
   flag.
5. A crowd's sections, flag and loneliest are just what its rows would give in a file of their own.
   Neither another crowd nor a row that stays home can move them.
6. The user's own aisles never move, and none is added to them. A row whose value equals one is in
   the higher band, whichever end the wave starts from.
7. The person who is named really stands beyond the flop, and nobody there is lonelier.
8. The same share is the same height everywhere in the bowl, and in every stadium.
9. Every section's percentage can be read, and it's plain which section it belongs to.
10. When only one separator gives the header the `--by` column, nothing in the rows can change which
    is used.
11. Nothing that's in my file can break the picture, and the picture never replaces my file.
12. A refusal exits with 2, and gives no picture or table.

## Other rules
- A wave that dies just after opening sections of coats doesn't die in its first section, so that
  aisle moves and none is added.
- The flag and the headline spell their value as the first row that answered does. The section's
  label still covers its coats.
- A section where nobody answered has no share. The wave crosses it in gray.
- Equal values sit in the file's order, from the benches, even if that decides who is loneliest.
- A tie for the loneliest goes to whoever has the most people sitting on both sides together, and
  then to the later seat.
- A blank line is never a row, even in a file of one column.
- Under `=` and `!=`, a word such as `3b`, `unknown` or `3 kg` just differs from 3. The other
  comparisons refuse it.
- A cell that's refused has its line given. The answer of a row with no seating value isn't read.
- A file in which no row has both a value and an answer is refused.
- `= yes`, `= no`, `= true` and `= false` match every way to write that answer, and so does `!=`.
  `= N` or `= 0` doesn't, since it may be a code.
- When no row has what `--stand` names, the summary's last line is like `No row has "nrth" for
  region.`, with the value as typed and the column as the file spells it. That goes for `==` too. A
  match by meaning counts, and a row in lost property doesn't. It isn't a refusal.
- Even `=` and `!=` refuse a number with the other decimal mark, a date against anything else that
  has a digit, and a spreadsheet's error such as `#DIV/0!`, unless the test names that error.
- Numbers that agree in their first 15 digits may tie.
- A test only reads a cell as a number if it compares it with one. So in a file of semicolons, a cell
  of `1.200` is refused under `fee != 3`, but is a word under `fee != free`.
- Answers are compared with the test's number and not with each other, so `price > 6` takes both $7
  and ¥5. A number with two currency signs, such as `$5€`, clashes with each of them alone.
- A test names the longest column that it can, and any symbol but a comparison, such as `=>`, is
  refused. A word that begins with a symbol needs a space before it, as in `income = >50K`. The
  missing mark `<NA>` doesn't.
- Names come from a column called "name", or one that ends in "name", or the first column unless
  `--by` or `--stand` uses it. The column of `--each` is passed over, unless `--name` gives it.
  Otherwise a row is named by its line. A tag shows up to 40 letters.
- Of two beads that would overlap, the one that the wave meets first stays on its post. The other
  takes the nearest free place to either side. Their six colors are used in turn, and only pair a bead
  with its label.
- Percentages are rounded down, so 49.9% never reads as 50%.
- A group has one answer and one section, and is 2, 5, 10, 20… rows. A row that stays home doesn't
  count toward its size.
- A cell that says `(blank)` is in one crowd with the blank cells. No other missing mark is.
- `7` and `007` are two crowds, and `007` comes first. Only 0 to 9 are digits, so `-1` and `1.5` are
  words. An accent only decides the order of names that are otherwise the same.
- A row in lost property belongs to its crowd: it can give the spelling, and it counts toward the
  size of the largest crowd and toward the limit of 12.
- Up to four crowds are drawn two across, and more are three across. A long name or headline wraps,
  and the picture shows up to 160 letters of it. The summary and the table give all of it.
- An aisle loses its outer spaces, follows `--decimal-comma`, and can't be a missing mark. It's
  compared with the seating value of every row that doesn't stay home, even one with no answer.
- The table gives names as the file has them, even one that a spreadsheet would take for a formula.
  If the picture can't be saved, no table is printed.
- `--where` is asked first, and of every row, even one with no seating value. A row that stays home
  still has to be UTF-8 and well-formed CSV, with a cell for each column.
