#!/usr/bin/env python3
"""Runs a large, awkward file through the built program, and reads the SVG back as XML."""
import csv
import os
import subprocess
import xml.etree.ElementTree as tree
from collections import Counter

ROWS, BREAK, LONELY = 500_000, 312_345, 450_001
NAME = '<b>&"Zoë"\x01, ]]>'
SVG = "{http://www.w3.org/2000/svg}"

expected = Counter()
with open("large.csv", "w", newline="", encoding="utf-8") as file:
    out = csv.writer(file)
    out.writerow(["name", "spend", "came back"])
    for line in range(ROWS):
        spend = line * 7919 % ROWS
        stands = spend < BREAK or spend == LONELY
        name = NAME if spend == LONELY else f"customer {spend}"
        if spend % 1000 == 7:
            out.writerow([name, "", "yes"])
            expected["no place"] += 1
        elif spend % 100 == 3:
            out.writerow([name, f"${spend:,}", ""])
            expected["no answer"] += 1
        else:
            out.writerow([name, f"${spend:,}", "yes" if stands else "no"])
            expected["standing" if stands else "seated"] += 1

command = [os.environ["PROGRAM"], "large.csv", "--by", "spend", "--stand", "came back"]

# A large file is kept too, whether it's named or piped in.
with open("large.csv", "rb") as file:
    original = file.read()
for source, piped in [("large.csv", b""), ("-", original), ("-", b"spend,came back\n1,yes\n")]:
    arguments = [command[0], source, *command[2:], "-o", "large.csv"]
    refused = subprocess.run(arguments, input=piped, stderr=subprocess.PIPE)
    assert refused.returncode == 2 and b"would replace" in refused.stderr, refused.stderr
    with open("large.csv", "rb") as file:
        assert file.read() == original

picture = tree.fromstring(subprocess.run(command, check=True, stdout=subprocess.PIPE).stdout)

drawn = Counter()
for title in picture.iter(SVG + "title"):
    for ending in expected:
        if title.text.endswith(" " + ending):
            count, grouped, _ = title.text.partition(" row")
            drawn[ending] += int(count.replace(",", "")) if grouped else 1
assert drawn == expected, (drawn, expected)

words = [text.text for text in picture.iter(SVG + "text")]
assert words[words.index("died at") + 1] == f"${BREAK:,}", words
assert NAME.replace("\x01", "\ufffd") in words, words
assert any(line.startswith("Each figure is up to 500 rows") for line in words), words

ids = {element.get("id") for element in picture.iter()}
assert all(use.get("href")[1:] in ids for use in picture.iter(SVG + "use"))
