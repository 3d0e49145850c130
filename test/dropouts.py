#!/usr/bin/env python3
# Sends over 2 MB through a line with thousands of dropouts, of up to 200 bytes each, and judges what
# the built program prints by what was sent. It shares no code with the program.
import itertools, os, random, re, string, subprocess

rng = random.Random(1)
names = ["".join(letters) for letters in itertools.product(string.ascii_uppercase, repeat=4)]
stations = rng.sample(names, 600)
revisions = ["FIRST", "COR01", "COR02"]
sent = {}  # the groups of each hour, station and revision
parts = []  # each part's text, and the reports that are in it

for hour, first, revision in itertools.product(range(24), range(0, len(stations), 6), revisions):
    if revision != "FIRST" and rng.random() < 0.5:
        continue
    when = f"2027-01-07T{hour:02}Z"
    keys = [(when, station, revision) for station in stations[first : first + 6]]
    for key in keys:
        sent[key] = [f"{rng.randrange(100_000):05}" for _ in range(rng.randint(1, 14))]
    body = "".join(f"{key[1]} {' '.join(sent[key])}=\n" for key in keys)
    parts += [(f"< GBR{first // 6:02} {when} {revision} PT01/01\n{body}>\n", keys)] * rng.randint(1, 2)


def leaves_a_sign(text, start, end):
    """Whether the dropout is one that can be noticed. NOTES.md lists those that can't."""
    lost = text[start:end]
    depths = [
        at - name.start()
        for name in re.finditer(r"^[A-Z]{4} ", text, re.M)
        for at in (start, end)
        if 0 < at - name.start() < 4
    ]
    takes_a_name = any(
        start <= report.start() and report.start() + 4 <= end <= report.end()
        for report in re.finditer(r"^[A-Z]{4} .*", text, re.M)
    )
    splices_names = len(depths) == 2 and depths[0] == depths[1]
    takes_whole_groups = re.fullmatch(r"[0-9 ]+", lost) and len(lost.replace(" ", "")) % 5 == 0
    return not ("/" in lost or takes_a_name or splices_names or takes_whole_groups)


# The parts go in threes. A dropout may run from the first into the second, and the third is intact.
rng.shuffle(parts)
feed, intact, spliced, dropouts = [], set(), set(), 0
for at in range(0, len(parts) - 2, 3):
    text = parts[at][0] + parts[at + 1][0]
    while True:
        start = rng.randrange(len(parts[at][0]))
        end = min(start + rng.randint(2, rng.choice([10, 50, 200])), len(text))
        if leaves_a_sign(text, start, end):
            break
    feed += [text[:start], text[end:], parts[at + 2][0]]
    intact.update(parts[at + 2][1])
    dropouts += 1

    # The digits that end a word of a heading may finish a group, as the 1 of COR01 does 3570.
    if seam := re.match(r"\d{1,2}(?= 2027-| PT\d)", text[end:]):
        spliced.add(text[:start].split(" ")[-1] + seam[0])

feed = "".join(feed)
assert dropouts > 2000
with open("feed", "w") as file:
    file.write(feed)

line_shape = re.compile(r"(?:(\S+) (\S+)| +was) (\S+) (\S+) +(.*?) ?\([A-Z]{3}\d\d, line .*\)")


def check(*operands, **streams):
    run = subprocess.run([os.environ["PROGRAM"], "--quiet", *operands], capture_output=True, text=True, **streams)
    assert (run.returncode, run.stderr) == (1, ""), (run.returncode, run.stderr)

    complete, listed = set(), set()
    for line in run.stdout.splitlines():
        hour, station, revision, label, text = line_shape.fullmatch(line).groups()
        if station:
            entry, latest = (hour, station), revisions.index(revision)
            assert entry not in listed, f"listed twice: {line}"
            listed.add(entry)
        assert revisions.index(revision) <= latest, f"a correction isn't current: {line}"

        key, groups = (*entry, revision), [word for word in text.split() if word.isdigit()]
        if label == "truncated" and groups and groups[-1] in spliced:
            groups.pop()
        assert set(groups) <= set(sent.get(key, [])), f"a group is misfiled: {line}"
        if label in ("complete", "disputed"):
            assert (label, groups) == ("complete", sent.get(key)), f"damage is hidden: {line}"
            complete.add(key)

    assert intact <= complete, f"a good copy was lost: {min(intact - complete)}"


check("feed")
check(input=feed)
