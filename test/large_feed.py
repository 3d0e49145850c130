#!/usr/bin/env python3
# Runs a feed of about 30 MB through the built program, with its parts shuffled and repeated and
# some of its signals lost, and checks every line that it prints.
import itertools, os, random, re, string, subprocess

rng = random.Random(1)
names = ["".join(letters) for letters in itertools.product(string.ascii_uppercase, repeat=4)]
stations = sorted(rng.sample(names, 10_000))
hours = [f"2027-01-07T{hour:02}Z" for hour in range(24)]
parts, expected = [], []


def send(series, hour, revision, reports):
    """Sends the reports in two parts, with the middle one split across them."""
    middle = len(reports) // 2
    station, groups = reports[middle]
    lines = [f"{station} {groups}=\n" for station, groups in reports]
    bodies = [
        "".join(lines[:middle]) + f"{station} {groups[:11]} ...\n",
        f"{station} ... {groups[12:]}=\n" + "".join(lines[middle + 1 :]),
    ]
    for number, body in enumerate(bodies, 1):
        for _ in range(rng.choice([1, 1, 2])):
            start = "< " if rng.random() < 0.98 else ""
            end = ">\n" if rng.random() < 0.95 else ""
            parts.append(f"{start}{series} {hour} {revision} PT0{number}/02\n{body}{end}")


for hour in hours:
    for first in range(0, len(stations), 100):
        members = stations[first : first + 100]
        history = {station: [] for station in members}
        for revision, count in [("FIRST", 100), ("COR01", 10), ("COR02", 3)]:
            reports = [
                (station, " ".join(str(rng.randrange(10_000, 100_000)) for _ in range(rng.randint(8, 16))))
                for station in rng.sample(members, count)
            ]
            send(f"GBR{first // 100:02}", hour, revision, reports)
            for station, groups in reports:
                history[station].insert(0, f"{revision} complete  {groups}")
        for station in members:
            expected.append(f"{hour} {station} {history[station][0]}")
            expected += [f"{'was':>19} {report}" for report in history[station][1:]]

rng.shuffle(parts)
with open("feed", "w") as feed:
    feed.writelines(parts)

run = subprocess.run([os.environ["PROGRAM"], "--quiet", "feed"], capture_output=True, text=True)
assert (run.returncode, run.stderr) == (1, ""), (run.returncode, run.stderr)
assert re.sub(r" \(GBR.*", "", run.stdout).splitlines() == expected, "the reports differ"
