#!/usr/bin/env python3
"""Sends standard error into each input of each command, whatever else is wrong with the run.

The run has to exit with 2, print nothing, and leave its folder just as it was.
"""
import itertools
import os
import subprocess
from pathlib import Path

os.mkdir("files")
os.chdir("files")
for name, contents in {
    "r.cpy": b"01 A PIC XX. 01 B PIC 99.",
    "r.dat": b"\xc1\xc2",
    "r.table": b"overlay A always A",
    "r.jsonl": b'{"A":"AB"}',
    "wrong": b"odd",
    "out": b"old",
}.items():
    Path(name).write_bytes(contents)
    os.link(name, f"{name}.hard")
    os.symlink(name, f"{name}.soft")
os.symlink("loop", "loop")


def snapshot():
    return {file.name: file.is_file() and file.read_bytes() for file in Path().iterdir()}


def run(line):
    return subprocess.run(f'"$PROGRAM" {line}', shell=True, capture_output=True)


def expect_silent_refusal(line):
    before = snapshot()
    result = run(line)
    assert (result.returncode, result.stdout, result.stderr) == (2, b"", b""), result
    assert snapshot() == before, line


commands = [
    "layout r.cpy",
    "analyze r.cpy r.dat",
    "analyze r.cpy r.dat -t r.table -o out",
    "export r.cpy r.dat",
    "export r.cpy r.dat --table=r.table -o out --doubts new",
    "encode r.cpy r.jsonl",
    "encode r.cpy r.jsonl -o out",
]

for command in commands:
    inputs = [name for name in ["r.cpy", "r.dat", "r.table", "r.jsonl"] if name in command]
    for name in inputs:
        for alias in [name, f"./{name}", f"{name}.hard", f"{name}.soft", "/dev/stdin"]:
            expect_silent_refusal(f"{command.replace(name, alias)} < {name} 2>> {name}")
        expect_silent_refusal(f"{command} 2<> {name}")

        # Each of these has a message of its own to give.
        expect_silent_refusal(f"{command} >> {name} 2>&1")
        for output in [name, "lost/out", "loop", "/dev/stderr"]:
            expect_silent_refusal(f"{command.replace('-o out', f'-o {output}')} 2>> {name}")
        for other, bad in itertools.product(inputs, ["wrong", "lost", "loop", ".", "x" * 300]):
            if other != name:
                expect_silent_refusal(f"{command.replace(other, bad)} 2>> {name}")

# Any other file still gets the messages, and an input that isn't a regular file can't be damaged.
for command in commands:
    assert run(f"{command} 2>> log").returncode == 0, command
assert Path("log").read_text().count("records: 1\n") == 2
assert run("export r.cpy loop 2> log").returncode == 2
assert Path("log").read_text().startswith("overlay: loop: ")
assert run("export r.cpy /dev/null 2> /dev/null").returncode == 0
