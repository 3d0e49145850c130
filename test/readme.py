#!/usr/bin/env python3
# Runs each block of commands in README.md, and compares what it prints with the block below it.
import os, pathlib, re, subprocess

readme = (pathlib.Path(__file__).resolve().parent.parent / "README.md").read_text()
examples = re.findall(r"```sh\n(.*?)```\n```text\n(.*?)```", readme, re.DOTALL)
assert len(examples) == readme.count("```sh") > 0, "each block of commands has its output below it"

# The program has been built already.
os.mkdir("tmp")
os.symlink(os.path.abspath(os.environ["PROGRAM"]), "tmp/bulletins")

for commands, shown in examples:
    script = commands.replace("stet build -o tmp/bulletins\n", "")
    run = subprocess.run(["sh", "-c", script], stdout=subprocess.PIPE, stderr=subprocess.STDOUT, text=True)
    assert run.stdout == shown, f"{commands}printed:\n{run.stdout}"
