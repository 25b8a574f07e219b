# Reviews

## 2027-01-06, at a0f7b87
Two small bugs. No count, section or flag was wrong.

### What was tried
- 2,000 generated files with `--where`, against a separate model of the sections, the flag and the
  loneliest, and against a filtered copy. They mixed ties, coats, `--each`, `--aisle`, `--sections`,
  `--from`, all four separators and three line endings. Each SVG parsed, and had every row once.
- Odd tests and cells: missing marks, units, dates, codes, control characters, markup, a repeated
  header, and a file cut short.
- `-o` onto the input by links, pipes and standard input, a full disk, and the program piped into
  itself. The CSV file was never replaced.
- 5 million rows (under 10 s, even as 5 million crowds), 50,000 columns, and a cell of 10 MB.
- Five pictures in Chromium, with up to 12 crowds or 24 sections.

### Bugs
1. **One section's percentage can hide another's, so the living ribbon reads 0%.**

       (echo x,s; seq 0 24 | sed 's/$/,yes/'; seq 25 99 | sed 's/$/,no/') > in.csv
       wave in.csv --by x --stand s --sections 24 -o out.svg

   Everyone in the section for 20 to 24 stands, so the ribbon there should read `100%`, as it does
   over the four before it. It reads `0%`: that's the next section's bead, which covers this one's,
   just before the flop. The label beside it still says `5 of 5`. The beads also collide if 22 or 23
   rows stand. In 600 generated files it happened 7 times, and never with the default sections.
2. **In a file with old Mac line endings, a cell of several lines makes later line numbers wrong.**

       printf 'x,s,note\r1,yes,\r2,no,"a\rb\rc"\r3,yes,\r3,no,\r3,no,\r' > in.csv
       wave in.csv --by x --stand s -o out.svg

   The loneliest is `3,yes,` on line 6, and NOTES.md says that a row is named by its line in the whole
   file. With `\n` for each `\r`, the program does say `line 6`. Here it says `line 4`, which is part
   of the row of someone who sits. A refusal's line is off in the same way.

### For the owner to decide
Each of these follows README.md, NOTES.md or the ticket, and each was seen. The likeliest to hurt is
first.
1. **A mistake in `--where` with `!=` leaves everyone in.** `trial != yse`, `trial != "yes"` and
   `trial != yes and spend > 1` all succeed, and draw the free trials. So does `trial != yes` on cells
   of `1.00`, or of `1,0` with `--decimal-comma`. The only sign is `0 rows stayed home`.
2. **A blank stays home under `!=`.** `--where "reason != fraud"` leaves out everyone with no reason,
   who may be most of the file, and `region != EU` leaves out `NA`. A line says so. No one test keeps
   the blanks and drops a word. This is the open question in NOTES.md.
3. **Codes that look like numbers match as numbers, with no warning.** `id != 1234567890123456789`
   also sends `1234567890123456788` home. `version = 1.10` lets in `1.1`, and `store = 007` lets in
   `7`, though `--each store` makes two crowds of those.
4. **Other ways to write "missing" are taken for a no.** Under `--stand "renewed = yes"`, the cells
   `None`, `\N`, `<NA>`, `--` and `—` all sit, with no warning.
5. **With a pipe, `-o` replaces any file that begins with `<?xml`.** So converting `data.xml` to CSV
   in a pipe, with `-o data.xml`, loses the source. A shell's `>> in.csv` still adds the picture to
   the CSV file.
