#!/usr/bin/env python3
# Sends a day's reports from 10,000 listed stations, with some parts lost and some headings
# swallowed, and checks the roll call by what was sent. Then it calls a century of empty hours.
import datetime, itertools, os, random, string, subprocess

rng = random.Random(1)
names = ["".join(letters) for letters in itertools.product(string.ascii_uppercase, repeat=4)]
stations = rng.sample(names, 10_000)
series = [(f"GBR{at:02}", rng.choice([1, 3, 6, 12, 24]), stations[at * 100 :][:100]) for at in range(100)]
with open("list", "w") as file:
    file.writelines(f"{name} {interval}h {' '.join(members)}\n" for name, interval, members in series)


def run(*options, cores="4", **streams):
    command = [os.environ["PROGRAM"], "--stations", *options]
    done = subprocess.run(command, capture_output=True, text=True, env={**os.environ, "STET_CORES": cores}, **streams)
    return done.returncode, done.stdout, done.stderr


def reports(members):
    return "".join(f"{station} {' '.join(['12345'] * rng.randint(1, 30))}=\n" for station in members)


parts, expected, strays = [], [], 0
for of_day in range(24):
    hour, wanting, due = f"2027-01-07T{of_day:02}Z", [], 0
    for name, interval, members in series:
        fate = "lost" if of_day == 9 else rng.choice(["lost", "swallowed", "both"] + ["whole"] * 17)
        if fate in ("whole", "both"):
            parts.append(f"< {name} {hour} FIRST PT01/01\n{reports(members)}>\n")
        if fate in ("swallowed", "both"):
            parts.append(f"< FRA01 {hour} COR01 PT01/01\n{reports(members)}>\n")
            strays += len(members)
        if of_day % interval == 0:
            due += len(members)
            reason = "COR01 misfiled" if fate == "both" else "missing"
            wanting += [f"{hour} {station} {reason} ({name})" for station in members if fate != "whole"]
    expected += sorted(wanting) + [f"{hour} {due - len(wanting)} of {due} in hand"]

rng.shuffle(parts)
feed = "".join(parts)
with open("feed", "w") as file:
    file.write(feed)

roll_call = ["list", "--show", "missing", "--hours", "2027-01-07T00Z..2027-01-07T23Z"]
called = run(*roll_call, input=feed)
assert (called[0], called[1].splitlines()) == (1, expected), "the roll call differs"
for cores in ["1", "4", "9"]:
    assert run(*roll_call, "feed", cores=cores) == called, f"{cores} cores"

default = run("list", "feed")
assert default == run("list", input=feed) and default[2] == called[2], "the default view differs"
assert default[1].count("misfiled COR01") == default[2].count("isn't listed in FRA01") == strays
assert run("list", "--show", "changes", "feed") == run("list", "--show", "changes", input=feed)

open("empty", "w").close()
start, end = datetime.datetime(2001, 1, 1), datetime.datetime(2101, 1, 1)
hours = [start + datetime.timedelta(hours=at) for at in range((end - start).days * 24)]
century = run("empty", "--show", "missing", "--hours", "2001-01-01T00Z..2100-12-31T23Z", "feed")
assert century == (0, "".join(f"{hour:%Y-%m-%dT%H}Z 0 of 0 in hand\n" for hour in hours), ""), "the century differs"
