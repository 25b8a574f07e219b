#!/usr/bin/env python3
"""Runs a large file through the built program with --where, and compares what comes out with what
a filtered copy of the file gives."""
import os
import subprocess
import xml.etree.ElementTree as tree
from collections import Counter

ROWS = 500_000
HEADER = "name,plan,spend,back,trial\n"
SVG = "{http://www.w3.org/2000/svg}"

home = Counter()
with open("whole.csv", "w", encoding="utf-8") as whole, open("own.csv", "w", encoding="utf-8") as own:
    whole.write(HEADER)
    own.write(HEADER)
    for line in range(ROWS):
        spend = line * 7919 % ROWS
        if line % 7 < 2 or line % 101 == 0:
            # These cells would stop the run, if they were read.
            trial = "TRUE" if line % 7 < 2 else ""
            whole.write(f"guest {line},old {line},£{spend},maybe,{trial}\n")
            home[trial] += 1
            continue
        back = "" if line % 53 == 0 else "yes" if spend < 312_345 or spend % 9973 == 0 else "no"
        row = f"customer {line},plan {line % 12},{'' if line % 997 == 0 else f'${spend}'},{back},no\n"
        whole.write(row)
        own.write(row)

said = [
    f'{home["TRUE"]:,} rows stayed home, failing "trial = no".',
    f'{home[""]:,} rows stayed home, with no answer to "trial = no".',
]


def run(*arguments):
    """Returns the table, the summary, the picture's words and its figures' tooltips."""
    command = [os.environ["PROGRAM"], *arguments, "--by", "spend", "--stand", "back"]
    result = subprocess.run(command + ["--table", "-o", "out.svg"], check=True, capture_output=True)
    picture = tree.parse("out.svg")
    words, titles = ([each.text for each in picture.iter(SVG + tag)] for tag in ["text", "title"])
    return result.stdout, result.stderr.decode().splitlines(), words, titles


def with_home(lines):
    count = f"{ROWS - sum(home.values()):,} rows: "
    [at] = [at for at, line in enumerate(lines) if line.startswith(count)]
    return lines[: at + 1] + said + lines[at + 1 :]


for options in [[], ["--each", "plan"]]:
    table, summary, words, titles = run("own.csv", *options)
    found = run("whole.csv", "--where", "trial = no", *options)
    assert found == (table, with_home(summary), with_home(words), titles), found[:2]
