#!/usr/bin/env python3
"""Stops each command partway through its input, in each way that can be caught.

The outputs' folder has to be just as it was, and the exit status has to say what stopped the run.
"""
import os
import signal
import subprocess
from pathlib import Path

program = os.environ["PROGRAM"]
examples = Path(__file__).resolve().parent.parent / "examples"
copybook = examples / "accounts.cpy"
records = (examples / "accounts.dat").read_bytes() * 200
lines = subprocess.run(
    [program, "export", copybook, "/dev/stdin"], input=records, capture_output=True
).stdout
stops = [signal.SIGINT, signal.SIGTERM, signal.SIGHUP]

folder = Path("outputs")
folder.mkdir()
(folder / "out").write_text("old")


def stop_ignoring_signals():
    for stop in stops:
        signal.signal(stop, signal.SIG_DFL)


for command, options, given in [
    ("export", "-o outputs/out", records),
    ("export", "--doubts outputs/doubts", records),
    ("export", "-o outputs/out --doubts outputs/doubts", records),
    ("encode", "-o outputs/out", lines),
]:
    for stop in stops:
        with subprocess.Popen(
            [program, command, copybook, "/dev/stdin", *options.split()],
            stdin=subprocess.PIPE,
            stdout=subprocess.DEVNULL,
            preexec_fn=stop_ignoring_signals,
        ) as run:
            # This is more than a pipe holds, so the run is under way once it's written.
            run.stdin.write(given)
            run.stdin.flush()
            run.send_signal(stop)
            status = run.wait(timeout=30)

        left = {file.name: file.read_bytes()[:9] for file in folder.iterdir()}
        assert (status, left) == (-stop, {"out": b"old"}), (command, options, stop, status, left)
