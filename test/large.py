#!/usr/bin/env python3
"""Runs large inputs through every command, and compares the export with what the data meant."""
import filecmp
import json
import os
import random
import shutil
import subprocess
import sys

sys.dont_write_bytecode = True
import accounts


def run(exit_code, *arguments):
    result = subprocess.run([os.environ["PROGRAM"], *arguments], capture_output=True, text=True)
    assert result.returncode == exit_code, (arguments, result.returncode, result.stderr)


def round_trip(copybook, data, export_exit_code):
    """Returns the lines of the export, once it has checked that they restore the data."""
    with open("data", "wb") as file:
        file.write(data)
    run(0, "analyze", copybook, "data", "-o", "table")
    run(export_exit_code, "export", copybook, "data", "-t", "table", "-o", "lines", "--doubts", "doubts")
    run(0, "encode", copybook, "lines", "-o", "restored")
    assert filecmp.cmp("data", "restored", shallow=False)
    with open("lines", encoding="utf-8", newline="\n") as file:
        return file.readlines()


def many_records():
    records = list(accounts.records(100_000))
    lines = round_trip("accounts.cpy", b"".join(data for data, _ in records), 1)
    assert len(lines) == len(records)
    for line, (_, meant) in zip(lines, records):
        assert meant is None or json.loads(line) == meant, (line, meant)
    with open("doubts", encoding="utf-8") as file:
        doubts = [(each["record"], each["doubt"]) for each in map(json.loads, file)]
    assert doubts == [(57, "ambiguous"), (101, "conflict"), (160, "invalid")], doubts


def garbage():
    round_trip("accounts.cpy", random.Random(1).randbytes(48 * 50_000), 1)


def every_character():
    with open("one.cpy", "w") as file:
        file.write("01 A PIC X.")
    printable = bytes(range(0x41, 0xFF))
    lines = round_trip("one.cpy", printable, 0)
    assert "".join(json.loads(line)["A"] for line in lines) == printable.decode("cp037")


def largest_record():
    with open("wide.cpy", "w") as file:
        file.write("01 R. 03 T OCCURS 1118481. 05 K PIC X. 05 L PIC X(14). 05 N REDEFINES L PIC 9(14).")
    entries = "A LETTERS      B12345678901234" * (1118481 // 2) + "B00000000000000"
    assert len(entries) == 16_777_215
    [line] = round_trip("wide.cpy", entries.encode("cp037"), 0)
    assert line.startswith('{"T":[{"K":"A","L":" LETTERS"},{"K":"B","N":"12345678901234"},')


def many_fields():
    """One overlay in ten follows a flag of its own, among 1,000 fields."""
    with open("many.cpy", "w") as file:
        file.writelines(f"05 N{i} PIC 9(6). 05 F{i} PIC X.\n" for i in range(500))
        file.writelines(f"05 A{i} PIC XX. 05 B{i} REDEFINES A{i} PIC 99.\n" for i in range(100))
    rng = random.Random(2)
    parts = []
    for _ in range(1000):
        flags = rng.choices("AB", k=500)
        parts += [f"{rng.randrange(10**6):06}{flag}" for flag in flags]
        parts += ["AB" if i % 10 == 0 and flags[i] == "A" else "12" for i in range(100)]
    round_trip("many.cpy", "".join(parts).encode("cp037"), 1)
    with open("table") as file:
        headings = [line for line in file if line.startswith("overlay")]
    assert headings == [f"overlay A{i} by F{i}\n" for i in range(0, 100, 10)], headings


def damaged_codes():
    """One record in 1,000 has random bytes for its code."""
    with open("kind.cpy", "w") as file:
        file.write("05 KIND PIC XX. 05 WORD PIC X(4). 05 NUM REDEFINES WORD PIC 9(4).")
    rng = random.Random(3)
    records = [rng.choice(["TTWORD", "NN1234"]).encode("cp037") for _ in range(300_000)]
    records[::1000] = [rng.randbytes(2) + record[2:] for record in records[::1000]]
    lines = round_trip("kind.cpy", b"".join(records), 1)
    with open("table") as file:
        rules = [word for line in file for word in line.split("#")[0].split()]
    assert " ".join(rules) == "overlay WORD by KIND 'NN' NUM 'TT' WORD", rules
    assert all(i % 1000 == 0 for i, line in enumerate(lines) if "ambiguous" in line)


shutil.copy(os.path.join(os.path.dirname(__file__), "../examples/accounts.cpy"), ".")
many_records()
garbage()
every_character()
largest_record()
many_fields()
damaged_codes()
