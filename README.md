# Where the Wave Dies

Turns a CSV file into an SVG of a plasticine stadium. Every row is a spectator, seated in order of
one column, and standing if it passes a test. A ribbon of clay rolls around the bowl, as high as the
share who stand, and flops over the railing where that first drops below half. A flag gives the
value, a thread carries on, and the loneliest person standing beyond the flop is named.

    stet release -o out/wave
    out/wave --example -o match.svg
    out/wave examples/match.csv --by "ticket price" --stand "sang along = no" --from high -o quiet.svg

Open the SVG in a browser, and hover over a spectator to see their row. Without `-o` it's printed.
A summary goes to standard error. The example is a made-up match crowd, whose singing dies at £58.

| Option | |
|-|-|
| `FILE` | UTF-8, with a header row, separated by commas, semicolons, tabs or bars. `-` is standard input |
| `--by COLUMN` | Seats the crowd by numbers (`12`, `$1,200.50`, `45%`) or dates (`2026-12-31`) |
| `--stand TEST` | A column of yes/no, true/false or 1/0, or a comparison by `=`, `!=`, `<`, `<=`, `>` or `>=`, as in `"score >= 50"` |
| `--from high` | Starts the wave at the armchairs, for something that's true of high values |
| `--sections N` | At most N sections, up to 24. By default there are 2 to 12, by the size of the crowd |
| `--name COLUMN` | Where names come from, if the guess is wrong |
| `--decimal-comma` | Reads `1.234,5` as a number |

The railing is 50% and each post is 100%, at one scale all around. A missing answer is a coat, and
counts toward no share. Over 1,000 rows, a figure stands for a group, and the picture says how many.
It exits with 2 for a mistake in the options or the file, and 1 if the picture can't be written.

## What's proved
- The sections take each seated row exactly once, count its answer correctly, and never end between
  two equal values. Reading the file and sorting it are only tested.
- The wave dies in the first section where fewer than half of those who answered stand, and survives
  if there's none. That the aisle before it moves to a clean break is only tested.
- However rows are grouped, a section's figures add up to its standing, seated and missing rows, and
  the coats in lost property add up to the rows with no value.
- A section's height is its share of a post, rounded down to 1/1700, and is below the railing just
  when the share is below half.
- Anyone who is named stands, in the section of the flop or beyond. That someone is named, and that
  nobody is lonelier, is only tested.

All of the drawing is only tested: that each figure is drawn once, that the ribbon is at those
heights, that labels keep clear of each other and that a name can't break the SVG. Each run checks
that `-o` isn't the input file.
