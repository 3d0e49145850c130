#!/usr/bin/env python3
# Sends a feed by a socket that's then reset. Each view has to print and list what it does when the
# socket is closed properly, and then give the error and exit with 2.
import os, socket, subprocess

small = b"< GBR01 2027-01-07T12Z FIRST PT01/01\nEGLL 10112=\n>\n"
unfinished = b"< GBR01 2027-01-07T12Z COR01 PT01/02\nEGPH 10054 200"
large = b"".join(small.replace(b"2027", b"%04d" % year) for year in range(10_000))
with open("list", "w") as file:
    file.write("GBR01 1h EGLL\n")


def run(options, feed, is_reset):
    """Returns the exit code, and both outputs in the order that they were written."""
    ours, theirs = socket.socketpair()
    with open("output", "w+b") as output:
        with ours, theirs:
            process = subprocess.Popen([os.environ["PROGRAM"], *options], stdin=theirs, stdout=output, stderr=output)
            if is_reset:
                theirs.send(b"?")  # Closing a socket that has something unread resets it.
            ours.sendall(feed)
        code = process.wait(timeout=60)
        output.seek(0)
        return code, output.read()


roll_call = ["missing", "--stations", "list", "--hours", "2027-01-07T12Z"]
for view in [["reports"], ["changes"], ["bulletins"], ["boundaries"], roll_call]:
    options = ["--show", *view]
    code, error = run(options, b"", is_reset=True)
    assert (code, error.count(b"\n")) == (2, 1) and error.startswith(b"bulletins: "), (view, code, error)

    for feed in [small, small + unfinished, large + unfinished]:
        _, ended = run(options, feed, is_reset=False)
        assert ended and run(options, feed, is_reset=True) == (2, ended + error), f"{view}: {len(feed)} bytes"
