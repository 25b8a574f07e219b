# Where the Wave Dies

At what value does something stop being true? For example, how much can a ticket cost before most of
the people who bought one stop singing along? This command answers that kind of question from a CSV
file, and draws the answer as an SVG of a plasticine stadium.

Build it once, with `stet release -o out/wave`. Then name a file, a column to seat its rows by, and a
test that brings a row to its feet. This file is a made-up match crowd:

```sh
out/wave examples/match.csv --by "ticket price" --stand "sang along" -o match.svg
```
```text
The wave dies at £58. In the section for £58 to £74, 6 of 24 stand: the first share below half.
304 rows: 154 standing, 134 seated, 12 with no answer, 4 with no value to seat them by.
The loneliest one standing is Lady Winifred Plumb, at £300.
```

The singing dies at £58. Open match.svg in a browser to see it, and hover over a spectator to see
their row. The summary above goes to standard error. Without `-o`, the picture goes to standard
output. `out/wave --example -o match.svg` draws the same picture from a built-in copy of the file.

## Reading the picture
- The **bowl** is the ring of seats. Each row of the file is a spectator in it, who stands if the row
  passes the test. They sit in order, from bare benches for the lowest values to armchairs for the
  highest.
- The bowl is divided into **sections**, each with a range of values. An **aisle** is the boundary
  between two sections.
- The **wave** is a ribbon of clay that starts at the benches, and is as high in each section as the
  share who stand. The railing is 50% and each section's post is 100%, at one scale all around.
- The **flop** is where the wave dies, in the first section where fewer than half stand. The ribbon
  falls over the railing there, and a flag gives the value. A thin thread carries the measurement
  onward, and stays a thread even if the share recovers. A wave with no flop goes all the way around.
- The **loneliest** is the person standing at the flop or beyond who is most cut off from everyone
  else who stands. A tag gives their name.
- A **coat** on an empty seat is a row whose answer is missing. It counts toward no share.
- **Lost property** holds the rows that have no value to be seated by. They're drawn as coats, below
  the stadium.
- A **bead** on each post gives its section's percentage. A bead that would cover another, or put a
  share from after the flop on the ribbon, moves straight to one side, and is pinned to its place on
  the post. A bead that has moved, or lies across another section's post, has the same color as its
  section's label.

If there are over 1,000 rows, each figure stands for a group of them, and the picture says how many.

## Options
| Option | What it does |
|-|-|
| `FILE` | The file is UTF-8, has a header row, and is separated by commas, semicolons, tabs or bars. `-` is standard input. |
| `--by COLUMN` | It seats the crowd by a column of numbers (`12`, `$1,200.50`, `45%`) or dates (`2026-12-31`). |
| `--stand TEST` | It says who stands. The test is a column of yes/no, true/false or 1/0, or a comparison by `=`, `!=`, `<`, `<=`, `>` or `>=`, as in `"score >= 50"`. |
| `-o FILE` | It saves the picture in place of printing it. |
| `--where TEST` | It leaves out the rows that don't pass one test, which is written as for `--stand`. |
| `--from high` | It starts the wave at the armchairs, for something that's true of high values. |
| `--sections N` | It makes at most N sections, up to 24. By default there are 2 to 12, by the size of the crowd, and one more may be added near an end. |
| `--each COLUMN` | It gives each value in the column its own stadium, for up to 12 crowds. |
| `--aisle VALUE` | It puts an aisle at a value of your own. Give it up to 23 times, and not with `--sections`. |
| `--table` | It prints the counts as CSV in place of the picture, which `-o` still saves. |
| `--name COLUMN` | It says where names come from, if the guess is wrong. |
| `--decimal-comma` | It reads `1.234,5` as a number. |
| `--decimal-point` | It reads `1.200` as 1.2 and `1,200` as 1200, even in a file of semicolons. |

This asks the opposite question of the same crowd, starting from the dearest seats:

```sh
out/wave examples/match.csv --by "ticket price" --stand "sang along = no" --from high -o quiet.svg
```
```text
The wave dies at £57. In the section for £45 to £57, 9 of 24 stand: the first share below half.
304 rows: 134 standing, 154 seated, 12 with no answer, 4 with no value to seat them by.
The loneliest one standing is Imran Chen, at £5.
```

The summary says if no row has what `--stand` names after `=` or `!=`, as happens after a typo. The
command exits with 2 for a mistake in the options or the file, and with 1 if the picture or the table
can't be written.

## Leaving rows out
This asks who renewed their plan, and leaves out the free trials:

```sh
out/wave examples/plans.csv --by spend --stand renewed --where "trial = no" -o paying.svg
```
```text
The wave goes all the way around. At least half stand in every section that answered.
11 rows: 5 standing, 4 seated, 1 with no answer, 1 with no value to seat them by.
2 rows stayed home, failing "trial = no".
1 row stayed home, with no answer to "trial = no".
```

A row that fails `--where` **stays home**. It isn't drawn, it's in neither the table nor the count of
rows, and its other cells aren't read. The rest get the wave that they'd get in a file of their own,
though one that's named by its line keeps its line in the whole file. A row whose cell is missing,
such as a blank or `NA`, stays home too, but is counted apart. The picture and the summary both have
those two lines straight after the count of rows, and only have the second if there are such rows.

With `--each`, those lines come once, and a row that stays home neither makes a crowd nor spells one.
A second `--where` is refused, and so is a cell that its test can't read. If no row passes, for either
reason, the file is refused with `every row stayed home`.

## Comparing crowds
This gives each plan its own stadium, with the same two aisles in both. It prints the table, and then
the summary:

```sh
out/wave examples/plans.csv --by spend --stand renewed --each plan --aisle '$30' --aisle '$60' --table -o plans.svg
```
```text
crowd,section,standing,seated,coats,wave
basic,under $30,2,0,0,alive
basic,$30 to under $60,1,2,0,dies
basic,$60 and up,0,1,0,dead
basic,,0,0,1,
pro,under $30,1,1,0,alive
pro,$30 to under $60,2,0,0,alive
pro,$60 and up,0,2,1,dies
basic: The wave dies at $30. In the section for $30 to under $60, 1 of 3 stand: the first share below half.
basic: 7 rows: 3 standing, 3 seated, 1 with no value to seat them by.
basic: The loneliest one standing is Hal, at $50.
pro: The wave dies at $90. In the section for $60 and up, 0 of 2 stand: the first share below half.
pro: 7 rows: 3 standing, 3 seated, 1 with no answer.
14 rows: 6 standing, 6 seated, 1 with no answer, 1 with no value to seat them by.
```

With `--each`, values match as words, in any case and without outer spaces, and a crowd takes its
first row's spelling. A blank is `(blank)`, and `NA` is an ordinary name. Names of digits come first,
by value, then the rest alphabetically, and then `(blank)`. The file is checked as a whole, but each
crowd has the sections, flag and loneliest that its rows would give alone. The stadiums are one size,
and a figure is the same number of rows in all, as the largest crowd needs. A crowd in which no row
has both a value and an answer has `No wave to measure`, and shows just its coats and its count. The
summary gives each crowd's lines after its name, and then the whole file's count and notes.

With `--aisle`, the values between two aisles are a **band**. Each band that has rows is a section,
named like `under $30`, `$30 to under $60` or `$60 and up`. A value that equals an aisle is in the
higher band. No aisle moves, and none is added. An aisle is refused if it can't be read, equals
another, or can't be compared with another or with a seating value.

The table has a line for each section, in the order that the wave meets them. A crowd's rows that are
in no section are the coats on its last line. Without `--each`, `crowd` is empty.

## Reading the file
**The separator.** If just one of the four separators gives the header a column that `--by` names,
that one is used, whatever the rows hold. If several do, or none, it's guessed from the first 20 rows.
That guess can be wrong if their text has other separators in it, and no option overrides it.

**Decimal marks.** In a file of semicolons, a cell of `--by`, `--stand` or `--where` that's read as a
number is refused if `--decimal-comma` would read it as a different number. So `1.200` and `1,200` are
refused, and `1.25`, `0.125` and `1,200.50` aren't. Give `--decimal-comma` or `--decimal-point`, but not
both, to say which is meant. In other files, and in options, the mark is a point unless you say.

**Missing marks.** These are a blank, `NA`, `N/A`, `#N/A`, `<NA>`, `NaN`, `null`, `\N`, `?`, `-`, `--`,
`–` and `—`, in any case. No others count, so `None` is a word. A test that names a mark, as
`region = NA` does, makes that one mark a real answer.

**Case.** Words, crowds' names and column names match in any case, and are shown as they're spelled.
`i`, `I`, `İ` and `ı` count as one letter, so words that differ only in that dot match, such as `kir`
and `kır`.

**Units.** A percentage is never compared with a number that isn't one, nor one currency sign (`$`,
`£`, `€`, `¥` or `₹`) with another, either in the test or among the seating values. So on percentages,
write `"rate >= 50%"`. Zero goes with anything, and a bare number goes with any currency. The first
cell that clashes stops the run, and the message gives its line and what it clashes with.

## Where the aisles go
Without `--aisle`, the sections start out as even as ties allow. That seldom puts an aisle at the
**break**, which is the place where people stop standing. So the aisle before the flop then moves,
within the two sections beside it, to where those standing have their greatest lead over those
sitting. Of equally good places, it takes the nearest.

A break near either end has no such aisle to move. If the wave would die in its first section, or
would survive, an aisle may be added in that first section, or in the last that has answers. The place
that's tried is the one between different values where those standing have their greatest lead, and of
equals, the first that the wave meets. It gets an aisle if **at least five** stand before it (in the
first section) or sit after it (in the last), and they're **at least four in five** of those in that
piece who answered. The wave then dies just after the aisle, and no other aisle moves. With
`--sections` or `--aisle`, none is added.

## Known limits
- A run of seated rows that fills no more than half of any section can leave the wave alive.
- A typo after `!=` in `--where` leaves everyone in.
- In a test, codes such as `007` and `7` match as numbers.
- `--aisle 100,200,300` is one number, and a second `--stand` replaces the first.
- The guess at names can pick a tested column, such as `plan_name`.
- Files of tabs follow CSV's quoting, so two ditto marks (`"`) can swallow a row.
- With old Mac line endings, a cell of several lines makes later line numbers too low.
- With many narrow sections, a moved bead can reach the seats, and the fallen clay can clip a label.

## What's proved
The proofs cover the middle of the job: from the values and answers that were read, to the counts,
sections and heights that are handed over to be drawn. Both ends are only tested, for every rule
below:
- **Reading** is splitting the file into rows, finding the columns and tests that the options
  name, and understanding a cell as a number, a date, a yes, a no, a missing mark or a crowd's name.
  It includes every comparison, even `= no`, so **whether a row passes `--stand` or `--where` is only
  tested**. So is choosing the separator, matching words in any case, reading the aisles, and
  refusing unlike units or a doubtful decimal mark.
- **Writing** is all of the drawing, and the text of the summary and the table.

The rules hold in every run that succeeds. That the program never crashes, and never refuses a good
file, is only tested.

- **Every row is counted once.** It's in the bowl, in lost property if it has no seating value, or at
  home. Each row in the bowl is in exactly one section, which counts its answer correctly. The
  picture, the table and the summary are all handed those sections and that lost property.
- **Only a row that passes `--where` is seated, or makes a crowd.** Those that fail and those with no
  answer are each counted exactly, and the picture and the summary are handed those counts. Without
  `--where`, no row stays home. That the rest get the wave of a file of their own, and that no other
  cell of a row at home is read, are only tested.
- **Every row that doesn't stay home is in exactly one crowd, and no other crowd can move its wave.**
  A crowd's sections, flag and loneliest come from its own rows and the options alone. It has no
  sections just when nobody in its bowl answered. The crowds' lost property adds up to the file's,
  but whose it is, and the crowds' order, are only tested.
- **With `--aisle`, the sections are the bands that have rows.** No aisle runs through a section, and
  there's one between any two. A value that equals an aisle is in the higher band, from either end.
- **The table's counts add up** to each crowd's standing, seated and coats. Each section has a line
  with its own counts, which says `dies` only at the flop, and `dead` for every section after it.
- **A missing mark, such as a blank or `NA`, isn't a no.** It gives no answer, unless the test names
  that mark, and every other cell either gives an answer or stops the run. When the test is just a
  column, only a yes stands and only a no sits. Each row in the bowl keeps the answer that it gave.
- **The crowd is in order,** and equal values are never in different sections. The lowest of several
  sections gets benches, the highest gets armchairs, and none is barer than a lower one. That
  shuffling the file leaves the flag where it is, is only tested.
- **Without `--aisle`, the sections start out even.** There are no more than `--sections` asks for,
  and at least two if it and the values allow. If there are no more values than sections, each has
  its own. Otherwise each section in turn is as near to an equal share of the remaining rows as ties
  allow. The default number of sections is only tested.
- **Only the aisle before the flop then moves.** It stays within the two sections beside it, and goes
  where those standing have their greatest lead. That never changes which section the wave dies in.
- **An aisle is added just when there's a break near an end,** by the rule for that above, and never with
  `--sections` or `--aisle`. The wave dies just after it, and every other section stays as it was.
- **The wave dies in the first section where fewer than half of those who answered stand,** and
  survives if there's none.
- **The flag's value is that of the first person in that section who answered.**
- **The loneliest is picked** just when someone stands in the section of the flop or beyond. They're
  one of those people, and none of the others has more people sitting between them and the nearest
  person standing. Breaking a tie is only tested.
- **However rows are grouped,** a section's figures are in order and add up to its standing, seated
  and missing rows. None is more than a group, and the loneliest has one alone. The coats in lost
  property add up to the rows with no value.
- **The height that's worked out for a section is its share of a post,** rounded down to 1/1700. It's
  below the railing just when the share is below half.

## What's checked on each run
`-o` is refused if it's the input file, or holds the same bytes. A pipe doesn't say which file it
comes from, so with a pipe or `-`, `-o` only replaces a file that's empty or begins with `<svg` or
`<?xml`. So it does replace an XML file that isn't a picture. It's proved that no file is written
unless it has passed this check, and that the check misses no file that it should refuse by these
rules. That it refuses no others is only tested.

Only `-o` is checked. A shell's `>` or `>>` isn't, so `> in.csv` empties the file, and `>> in.csv`
adds the picture to it.

## What's only tested
All of the drawing is only tested, as are the jobs that are named above. The tests read the finished
SVG back, and measure it:
- The ribbon, the thread and the beads are as high as each share, and the railing is at half, all the
  way around. The ribbon falls at the flop, beside the flag, or else closes its loop.
- No bead covers another, and nothing is drawn over one. Each is on its own post alone, or shares a
  color with its label.
- Each row is drawn once, in its pose and its seat, in order around the bowl. The name is tied to the
  loneliest, and each label to its section's post.
- Grouping is stated whenever there is any, and the figures still add up.
- With `--each`, the stadiums are one size, and a share is the same height in all. Each row is drawn
  in its own crowd, and a figure is as many rows in each. A name or a headline is at least 20 pixels
  high when the picture is 1,600 wide.
- With `--where`, the lines for those at home are there once, in the summary's words.
- Nothing in the file can become markup.

Other tests check that the picture, the summary and the table agree, that the labels' places keep
clear of each other, and that this page's examples print what it shows. No test renders the picture,
so the art, the lighting and how wide the viewer's font is have only been looked at.
