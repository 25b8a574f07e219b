#!/usr/bin/env python3
"""Runs a large file with the most crowds and aisles through the built program, and checks the table,
the summary and the picture against its own count."""
import bisect
import csv
import io
import os
import subprocess
import xml.etree.ElementTree as tree
from collections import Counter

ROWS = 500_000
CROWDS = ["9", "10", "<b>&", "basic", 'big, "old"', "Évry", "NA", "Pro", "quiet", "West", "z", ""]
AISLES = [20_000 * step for step in range(1, 24)]
POSES = ["standing", "seated", "no answer", "no place"]
SVG = "{http://www.w3.org/2000/svg}"

counts = Counter()
with open("crowds.csv", "w", newline="", encoding="utf-8") as file:
    out = csv.writer(file)
    out.writerow(["plan", "spend", "back"])
    for line in range(ROWS):
        spend, crowd = line * 7919 % ROWS, line * 5 % 12
        answer = "yes" if spend < 45_000 * crowd + 15_000 else "no"
        if CROWDS[crowd] == "quiet" or line % 101 == 0:
            answer = ""
        name = CROWDS[crowd] if line < 12 else f" {CROWDS[crowd].upper()} "
        out.writerow([name, "" if line % 997 == 0 else f"${spend:,}", answer])
        if line % 997 == 0:
            counts[crowd, None, "no place"] += 1
        else:
            band = bisect.bisect_right(AISLES, spend)
            counts[crowd, band, POSES[["yes", "no", ""].index(answer)]] += 1

typed = [f"${aisle:,}" for aisle in AISLES]
bands = [f"{low} to under {high}" for low, high in zip(typed, typed[1:])]
bands = [f"under {typed[0]}", *bands, f"{typed[-1]} and up"]
command = [os.environ["PROGRAM"], "crowds.csv", "--by", "spend", "--stand", "back", "--each", "plan"]
command += [word for aisle in reversed(typed) for word in ["--aisle", aisle]]
result = subprocess.run(command + ["--table", "-o", "crowds.svg"], check=True, capture_output=True)
summary = result.stderr.decode().splitlines()
cells = [cell for cell in tree.parse("crowds.svg").findall(SVG + "g") if not cell.attrib]
assert len(cells) == 12

table = io.StringIO()
out = csv.writer(table, lineterminator="\n")
out.writerow(["crowd", "section", "standing", "seated", "coats", "wave"])
for crowd, cell in enumerate(cells):
    name = CROWDS[crowd] or "(blank)"
    totals = [sum(counts[crowd, band, pose] for band in [None, *range(24)]) for pose in POSES]
    state = "alive"
    for band in range(0 if name == "quiet" else 24):
        tally = [counts[crowd, band, pose] for pose in POSES[:3]]
        state = "dead" if state != "alive" else "dies" if tally[0] < tally[1] else "alive"
        out.writerow([name, bands[band], *tally, state])
    out.writerow([name, "", 0, 0, sum(totals) if name == "quiet" else totals[3], ""])

    census = "{:,} rows: {:,} standing, {:,} seated, {:,} with no answer, {:,} with no value"
    census = census.format(sum(totals), *totals) + " to seat them by."
    assert f"{name}: {census}" in summary, (name, census, summary)

    words = [text.text for text in cell.iter(SVG + "text")]
    assert words[0] == name and census in " ".join(words), words
    assert any(line.startswith(f"{name}: {words[1]}.") for line in summary), words

    drawn = [0, 0, 0, 0]
    for title in cell.iter(SVG + "title"):
        count, grouped, _ = title.text.partition(" row")
        pose = next(at for at, pose in enumerate(POSES) if title.text.endswith(pose))
        drawn[pose] += int(count) if grouped else 1
    assert drawn == totals, (name, drawn, totals)

assert result.stdout.decode() == table.getvalue(), result.stdout
assert summary[-2].startswith("500,000 rows: "), summary
assert summary[-1].startswith("Each figure is up to 50 rows"), summary
