#!/usr/bin/env python3
# The other tests run on one thread, and run vector code a lane at a time. This one gives the built
# program 16 MB of the feed that it's timed on, as a file that all cores replay at once and as a
# stream. Tabs in place of the spaces send every line to the scanner, and must change no report.
import os, pathlib, subprocess, sys

generator = pathlib.Path(__file__).resolve().parent.parent / "bench" / "feed.py"
subprocess.run([sys.executable, generator, "feed", "12"], check=True)
feed = pathlib.Path("feed").read_bytes()


def run(view, *operands, cores="4", **streams):
    command = [os.environ["PROGRAM"], "--show", view, *operands]
    done = subprocess.run(command, capture_output=True, env={**os.environ, "STET_CORES": cores}, **streams)
    return done.returncode, done.stdout, done.stderr


for view in ["reports", "changes", "bulletins"]:
    streamed = run(view, input=feed)
    assert streamed[0] == 1 and streamed[1].count(b"\n") > 119_000, view
    assert run(view, input=feed.replace(b" ", b"\t"))[:2] == streamed[:2], f"{view}: tabs"
    for cores in ["1", "4", "9"]:
        assert run(view, "feed", cores=cores) == streamed, f"{view}: {cores} cores"
    with open("feed", "rb") as file:
        assert run(view, stdin=file) == streamed, f"{view}: redirected"
