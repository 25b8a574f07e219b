# Reviews

## 2027-01-06, at a0f7b87
Two small bugs. No count, section or flag was wrong.

### What was tried
- 2,000 generated files with `--where`, against a separate model of the sections, the flag and the
  loneliest, and against a filtered copy. They mixed ties, coats, `--each`, `--aisle`, `--sections`,
  `--from`, all four separators and three line endings. Each SVG parsed, and had every row once.
- Odd tests and cells: missing marks, units, dates, codes, control characters, markup, a repeated
  header, and a file cut short.
- `-o` onto the input by links, pipes and standard input, a full disk, and the program piped into
  itself. The CSV file was never replaced.
- 5 million rows (under 10 s, even as 5 million crowds), 50,000 columns, and a cell of 10 MB.
- Five pictures in Chromium, with up to 12 crowds or 24 sections.

### Bugs
1. **One section's percentage can hide another's, so the living ribbon reads 0%.**

       (echo x,s; seq 0 24 | sed 's/$/,yes/'; seq 25 99 | sed 's/$/,no/') > in.csv
       wave in.csv --by x --stand s --sections 24 -o out.svg

   Everyone in the section for 20 to 24 stands, so the ribbon there should read `100%`, as it does
   over the four before it. It reads `0%`: that's the next section's bead, which covers this one's,
   just before the flop. The label beside it still says `5 of 5`. The beads also collide if 22 or 23
   rows stand. In 600 generated files it happened 7 times, and never with the default sections.
2. **In a file with old Mac line endings, a cell of several lines makes later line numbers wrong.**

       printf 'x,s,note\r1,yes,\r2,no,"a\rb\rc"\r3,yes,\r3,no,\r3,no,\r' > in.csv
       wave in.csv --by x --stand s -o out.svg

   The loneliest is `3,yes,` on line 6, and NOTES.md says that a row is named by its line in the whole
   file. With `\n` for each `\r`, the program does say `line 6`. Here it says `line 4`, which is part
   of the row of someone who sits. A refusal's line is off in the same way.

### For the owner to decide
Each of these follows README.md, NOTES.md or the ticket, and each was seen. The likeliest to hurt is
first.
1. **A mistake in `--where` with `!=` leaves everyone in.** `trial != yse`, `trial != "yes"` and
   `trial != yes and spend > 1` all succeed, and draw the free trials. So does `trial != yes` on cells
   of `1.00`, or of `1,0` with `--decimal-comma`. The only sign is `0 rows stayed home`.
2. **A blank stays home under `!=`.** `--where "reason != fraud"` leaves out everyone with no reason,
   who may be most of the file, and `region != EU` leaves out `NA`. A line says so. No one test keeps
   the blanks and drops a word. This is the open question in NOTES.md.
3. **Codes that look like numbers match as numbers, with no warning.** `id != 1234567890123456789`
   also sends `1234567890123456788` home. `version = 1.10` lets in `1.1`, and `store = 007` lets in
   `7`, though `--each store` makes two crowds of those.
4. **Other ways to write "missing" are taken for a no.** Under `--stand "renewed = yes"`, the cells
   `None`, `\N`, `<NA>`, `--` and `—` all sit, with no warning.
5. **With a pipe, `-o` replaces any file that begins with `<?xml`.** So converting `data.xml` to CSV
   in a pipe, with `-o data.xml`, loses the source. A shell's `>> in.csv` still adds the picture to
   the CSV file.

## 2027-01-06, at e15397f
Two bugs, both in reading the file. This review looked where the one above didn't.

### What was tried
- Guessing the separator, with other separators in the header, in cells and in quoted cells of
  several lines. A byte-order mark, mixed line endings, and quotes in a file of tabs.
- Names and words in Turkish, German and Persian, emoji, and characters that XML forbids.
- The guess at names, repeated options, negative aisles, and runs of seated rows in different places.
- 239 generated pictures, measured in Chromium, with long values and names, heavy ties, lost property
  and up to five crowds. No words overlapped or left the page. Now and then a neighbor covers a figure,
  most often a coat. Four more were looked at, with sections of coats and a flop at the very end.

### Bugs
1. **A good file is refused if its text has another separator in it,** and no option names the
   separator. README.md takes files that are separated by commas, semicolons, tabs or bars.

       (echo 'x;s;Travel (car, bus, bike, foot)'; seq 500 | sed 's/$/;yes;car, bus/') > in.csv
       wave in.csv --by x --stand s -o out.svg

   This has three columns, and the wave should go all the way around, as it does if the third is just
   called `Travel`. It exits with 2: `no column is called "x". There's x;s;Travel (car,  bus,  bike,
   foot)`. Quoting that heading and its cells gets `an unquoted cell contains a quote, on line 1`. It's
   also refused if the cells are just `car`, and `x` has decimal commas, with `--decimal-comma`.

   A short file is refused even with a plain header, if its quoted cells have several lines:

       printf 'x;s;address\n1;yes;"Flat 2, 1 High St\nLeeds, UK"\n2;no;"Flat 1, 9 Low St\nYork, UK"\n' > in.csv

   The wave should die at 2, as it does without the commas. It says `no column is called "x". There's
   x;s;address`. Such a file is refused with 2 to 17 rows, and read with 18. A comma-separated file of
   5 rows is refused too, if one quoted cell has 10 lines of a stack trace that begin with tabs.
2. **Turkish words don't match in any case, so rows sit or stay home with no warning.**

       printf 'x,city\n1,İzmir\n2,İZMİR\n3,İZMİR\n' > in.csv
       wave in.csv --by x --stand 'city = İzmir' -o out.svg

   `İZMİR` is `İzmir` in capitals, and NOTES.md says that words match in any case. So all three should
   stand, and the wave should survive. It says `The wave dies at 2`, with `1 standing, 2 seated`.
   `--where` sends those two home, and `--each city` makes two crowds, as it does of `Iğdır` and `IĞDIR`.

### For the owner to decide
Each was seen, and none gives a warning. The likeliest to hurt is first.
1. **Points between thousands are read as decimals, unless `--decimal-comma` is given.** In a file of
   semicolons where `800 €` and `950 €` stand, and `1.200 €` and `2.500 €` sit, the last two get the
   benches. The wave "never gets going", and the summary suggests `--from high`.
2. **A long run of seated rows can leave the wave alive.** Of the values 0 to 1199, if just 550 to 649
   sit, it "goes all the way around", since they fill half of each of two sections. It also survives
   if just 0 to 49 sit, though `--from high` then dies at 49. Five seated rows at the far end kill it.
3. **In a file of tabs, two ditto marks lose a row.** A cell of `"` opens a quoted cell, which the next
   one closes. `x\ts\tnote\n1\tyes\tlate\n2\tno\t"\n3\tno\t"\n4\tyes\tok\n` gives `3 rows`, and 3 is
   gone. That's right for CSV, but many files of tabs have no quoting.
4. **The loneliest can be named by the column that's tested.** With `customer,spend,plan_name` and
   `--stand "plan_name = pro"`, `The loneliest one standing is pro`, since that column ends in "name".
5. **Two slips in the options succeed.** `--aisle 100,200,300` is one aisle at about 100 million, so
   there's one section. A second `--stand` replaces the first, though a second `--where` is refused.
