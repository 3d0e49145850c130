"""Writes the feed that the program is timed on: python3 bench/feed.py FILE [HOURS]

The default of three weeks comes to about 670 MB, in some 700,000 parts.
"""
import datetime, itertools, random, string, sys

rng = random.Random(1)
names = ["".join(letters) for letters in itertools.product(string.ascii_uppercase, repeat=4)]
stations = rng.sample(names, 10_000)
series = [(f"{names[at * 61][1:]}{at % 100:02}", stations[at * 40 :][:40]) for at in range(250)]
groups = [f"{number:05}" for number in range(100_000)]


def bulletin(heading, members):
    """Returns its parts, with a report split at half of the joins."""
    count = -(-len(members) // 15)
    bodies = [[] for _ in range(count)]
    for at, station in enumerate(members):
        words = rng.choices(groups, k=rng.randint(8, 16))
        part = at * count // len(members)
        if part > 0 and not bodies[part] and rng.random() < 0.5:
            cut = rng.randrange(1, len(words))
            bodies[part - 1].append(f"{station} {' '.join(words[:cut])} ...\n")
            words = ["..."] + words[cut:]
        bodies[part].append(f"{station} {' '.join(words)}=\n")
    return [f"< {heading} PT{at:02}/{count:02}\n{''.join(body)}>\n" for at, body in enumerate(bodies, 1)]


def damaged(part):
    """Loses a signal, a separator or the tail."""
    at = rng.randrange(40, len(part))
    return rng.choice([part[2:], part[:-2], part[:at] + part[at:].replace("=", "", 1), part[:at]])


def parts_of(hour):
    for name, members in series:
        parts = bulletin(f"{name} {hour} FIRST", members)
        for revision in range(1, rng.randint(1, 3) + 1 if rng.random() < 0.3 else 0):
            parts += bulletin(f"{name} {hour} COR{revision:02}", rng.sample(members, rng.randint(1, 3)))
        for part in parts:
            for _ in range(rng.randint(2, 3) if rng.random() < 0.4 else 1):
                yield damaged(part) if rng.random() < 0.05 else part


def with_noise(text):
    """Adds a speck of noise, or a short dropout, about every 20 KB."""
    noisy = bytearray(text.encode())
    for _ in range(len(noisy) // 20_000):
        at = rng.randrange(len(noisy))
        if rng.random() < 0.5:
            noisy[at : at + rng.randint(0, 1)] = rng.randbytes(rng.randint(1, 3))
        else:
            del noisy[at : at + rng.randint(1, 40)]
    return noisy


with open(sys.argv[1], "wb") as feed:
    late = []
    for number in range(int(sys.argv[2]) if sys.argv[2:] else 21 * 24):
        hour = datetime.datetime(2027, 1, 1) + datetime.timedelta(hours=number)
        now, late = late, []
        for part in parts_of(f"{hour:%Y-%m-%dT%H}Z"):
            (late if rng.random() < 0.05 else now).append(part)
        rng.shuffle(now)
        feed.write(with_noise("".join(now)))
    feed.write(with_noise("".join(late)))
