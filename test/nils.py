#!/usr/bin/env python3
# Sends half a million NILs through the built program, in shuffled parts. Another series has figures
# for some of their stations, and some of those are then corrected to NIL.
import itertools, os, random, string, subprocess

rng = random.Random(1)
names = ["".join(letters) for letters in itertools.product(string.ascii_uppercase, repeat=4)]
stations = sorted(rng.sample(names, 20_000))
hours = [f"2027-01-07T{of_day:02}Z" for of_day in range(24)]

# These are in the order of an entry's lines. The last number is how many stations each one has.
bulletins = [("GBR01", "COR01", "NIL", 2_000), ("GBR06", "FIRST", "12345", 5_000), ("GBR01", "FIRST", "NIL", 20_000)]
parts = []
for hour in hours:
    for rank, (*_, count) in enumerate(bulletins):
        members = rng.sample(stations, count)
        parts += [(hour, rank, part + 1, members[part::50]) for part in range(50)]

rng.shuffle(parts)
lines, entries = [], {}
for hour, rank, part, members in parts:
    series, revision, words, _ = bulletins[rank]
    lines.append(f"< {series} {hour} {revision} PT{part:02}/50\n")
    for station in members:
        lines.append(f"{station} {words}=\n")
        printed = f"{revision} complete  {words} ({series}, line {len(lines)})\n"
        entries.setdefault(f"{hour} {station} ", []).append((rank, printed))
    lines.append(">\n")

feed = "".join(lines)
with open("feed", "w") as file:
    file.write(feed)
with open("list", "w") as file:
    file.writelines(f"{series} 1h {' '.join(stations)}\n" for series in ["GBR01", "GBR06"])

reports = "".join(
    start + f"{'was ':>20}".join(printed for _, printed in sorted(found)) for start, found in sorted(entries.items())
)
roll_call = ["--stations", "list", "--show", "missing", "--hours", f"{hours[0]}..{hours[-1]}"]
in_hand = "".join(f"{hour} 20000 of 20000 in hand\n" for hour in hours)
for options, expected in [([], reports), (roll_call, in_hand)]:
    for operands, piped in [(["feed"], ""), ([], feed)]:
        command = [os.environ["PROGRAM"], *options, *operands]
        run = subprocess.run(command, input=piped, capture_output=True, text=True, timeout=60)
        assert (run.returncode, run.stderr) == (0, ""), (run.returncode, run.stderr[:200])
        assert run.stdout == expected, f"{options + operands}: the output differs"
