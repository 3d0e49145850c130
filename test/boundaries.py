#!/usr/bin/env python3
# The other tests run vector code a lane at a time. This one compares the real instructions with a
# regular expression, on 4 MB of noise that arrives in many reads.
import os, random, re, subprocess

rng = random.Random(1)
scraps = [b"12345", b" 67890 ", b"7", b"E", b" ", b"\t", b"\r", b"\n", b"<", b">", b"=", b"9" * 70]
feed = b"".join(rng.choice(scraps) if rng.random() < 0.9 else rng.randbytes(1) for _ in range(500_000))
feed += b" 12345 x" * 40_000  # The last line is longer than a read, and has no line end.

marks = {b"<": "start signal", b">": "end signal", b"=": "separator", b"\n": "line end"}
expected = "".join(
    f"{found.start()} {found.end()} {marks.get(found[0], 'odd word')}\n"
    for found in re.finditer(rb"[<>=\n]|[^<>=\n \t\r]+", feed)
    if not re.fullmatch(rb"[0-9]{5}", found[0])
)

command = [os.environ["PROGRAM"], "--show", "boundaries"]
run = subprocess.run(command, input=feed, capture_output=True, check=True)
assert run.stdout.decode() == expected, "the boundaries differ"
