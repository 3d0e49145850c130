#!/usr/bin/env python3
# Gives the built program 300,000 versions of each half of one report, and checks every line that it
# prints. If each copy were compared with all those before it, this would take many minutes.
import os, subprocess

count = 300_000
groups = [f"{number // 1000:05} {number % 1000:05}" for number in range(count)]
halves = [[f"{words} ..." for words in groups], [f"... {words}" for words in groups]]

# Each part ends with a second copy of its last version, which tips the count.
feed = "".join(
    f"< GBR01 2027-01-07T12Z FIRST PT0{part}/02\n"
    + "".join(f"EGLL {words}{end}\n" for words in half + half[-1:])
    + ">\n"
    for part, half, end in [(1, halves[0], ""), (2, halves[1], "=")]
)
with open("feed", "w") as file:
    file.write(feed)

first_lines = [2, count + 5]
winners = [first + count - 1 for first in first_lines]
entry = (
    f"2027-01-07T12Z EGLL FIRST disputed  {groups[-1]} {groups[-1]} "
    f"(GBR01, line {winners[0]}+{winners[1]}, {count + 1} copies, line 2 differs)\n"
) + "".join(
    f"{'or':>28}        {words} (line {line})\n"
    for first, half in zip(first_lines, halves)
    for line, words in enumerate(half[:-1], first)
)
notice = f"bulletins: line {winners[0]}: the report from EGLL is disputed\n"

for view in ["reports", "changes"]:
    for operands, piped in [(["feed"], ""), ([], feed)]:
        command = [os.environ["PROGRAM"], "--show", view, *operands]
        run = subprocess.run(command, input=piped, capture_output=True, text=True, timeout=60)
        assert (run.returncode, run.stderr) == (1, notice), (run.returncode, run.stderr)
        last = run.stdout[run.stdout.rindex("2027-") :] if view == "changes" else run.stdout
        assert last == entry, f"{view}: the entry differs"
