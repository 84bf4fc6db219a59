#!/usr/bin/env python3
"""Runs large inputs through every command, and compares the export with what the data meant."""
import filecmp
import json
import os
import random
import shutil
import subprocess
import sys

sys.dont_write_bytecode = True
import accounts


def run(exit_code, *arguments):
    result = subprocess.run([os.environ["PROGRAM"], *arguments], capture_output=True, text=True)
    assert result.returncode == exit_code, (arguments, result.returncode, result.stderr)


def round_trip(copybook, data, export_exit_code):
    """Returns the lines of the export, once it has checked that they restore the data."""
    with open("data", "wb") as file:
        file.write(data)
    run(0, "analyze", copybook, "data", "-o", "table")
    run(export_exit_code, "export", copybook, "data", "-t", "table", "-o", "lines", "--doubts", "doubts")
    run(0, "encode", copybook, "lines", "-o", "restored")
    assert filecmp.cmp("data", "restored", shallow=False)
    with open("lines", encoding="utf-8", newline="\n") as file:
        return file.readlines()


def many_records():
    records = list(accounts.records(100_000))
    lines = round_trip("accounts.cpy", b"".join(data for data, _ in records), 1)
    assert len(lines) == len(records)
    for line, (_, meant) in zip(lines, records):
        assert meant is None or json.loads(line) == meant, (line, meant)
    with open("doubts", encoding="utf-8") as file:
        doubts = [(each["record"], each["doubt"]) for each in map(json.loads, file)]
    assert doubts == [(57, "ambiguous"), (101, "conflict"), (160, "invalid")], doubts


def garbage():
    round_trip("accounts.cpy", random.Random(1).randbytes(48 * 50_000), 1)


def every_character():
    with open("one.cpy", "w") as file:
        file.write("01 A PIC X.")
    printable = bytes(range(0x41, 0xFF))
    lines = round_trip("one.cpy", printable, 0)
    assert "".join(json.loads(line)["A"] for line in lines) == printable.decode("cp037")


def largest_record():
    with open("wide.cpy", "w") as file:
        file.write("01 R. 03 T OCCURS 1118481. 05 K PIC X. 05 L PIC X(14). 05 N REDEFINES L PIC 9(14).")
    entries = "A LETTERS      B12345678901234" * (1118481 // 2) + "B00000000000000"
    assert len(entries) == 16_777_215
    [line] = round_trip("wide.cpy", entries.encode("cp037"), 0)
    assert line.startswith('{"T":[{"K":"A","L":" LETTERS"},{"K":"B","N":"12345678901234"},')


def many_fields():
    """One overlay in ten follows a flag of its own, among 1,000 fields."""
    with open("many.cpy", "w") as file:
        file.writelines(f"05 N{i} PIC 9(6). 05 F{i} PIC X.\n" for i in range(500))
        file.writelines(f"05 A{i} PIC XX. 05 B{i} REDEFINES A{i} PIC 99.\n" for i in range(100))
    rng = random.Random(2)
    parts = []
    for _ in range(1000):
        flags = rng.choices("AB", k=500)
        parts += [f"{rng.randrange(10**6):06}{flag}" for flag in flags]
        parts += ["AB" if i % 10 == 0 and flags[i] == "A" else "12" for i in range(100)]
    round_trip("many.cpy", "".join(parts).encode("cp037"), 1)
    with open("table") as file:
        headings = [line for line in file if line.startswith("overlay")]
    assert headings == [f"overlay A{i} by F{i}\n" for i in range(0, 100, 10)], headings


def damaged_codes():
    """One record in 1,000 has random bytes for its code."""
    with open("kind.cpy", "w") as file:
        file.write("05 KIND PIC XX. 05 WORD PIC X(4). 05 NUM REDEFINES WORD PIC 9(4).")
    rng = random.Random(3)
    records = [rng.choice(["TTWORD", "NN1234"]).encode("cp037") for _ in range(300_000)]
    records[::1000] = [rng.randbytes(2) + record[2:] for record in records[::1000]]
    lines = round_trip("kind.cpy", b"".join(records), 1)
    with open("table") as file:
        rules = [word for line in file for word in line.split("#")[0].split()]
    assert " ".join(rules) == "overlay WORD by KIND 'NN' NUM 'TT' WORD", rules
    assert all(i % 1000 == 0 for i, line in enumerate(lines) if "ambiguous" in line)


def kind_and_subkind():
    """Two fields decide together, and one record in 1,000 has random bytes for its subkind."""
    with open("pair.cpy", "w") as file:
        file.write("05 N PIC 9(8). 05 KIND PIC X. 05 SUB PIC XX. ")
        file.write("05 WORD PIC X(4). 05 NUM REDEFINES WORD PIC 9(4).")
    rng = random.Random(4)
    meant = rng.choices(["A01WORD", "A021234", "B011234", "B021234", "C01WORD", "C02WORD"], k=300_000)
    records = [f"{i:08}{rest}".encode("cp037") for i, rest in enumerate(meant)]
    records[::1000] = [record[:9] + rng.randbytes(2) + record[11:] for record in records[::1000]]
    lines = round_trip("pair.cpy", b"".join(records), 1)
    with open("table") as file:
        rules = " ".join(word for line in file for word in line.split("#")[0].split())
    assert rules == "overlay WORD by KIND SUB 'A' '01' WORD 'A' '02' NUM 'B' any NUM 'C' any WORD", rules
    for i, (line, rest) in enumerate(zip(lines, meant)):
        if i % 1000 == 0 and rest == "A021234":
            assert "ambiguous" in line, line
        else:
            assert json.loads(line)["WORD" if rest.endswith("WORD") else "NUM"] == rest[3:], line


def largest_table():
    """Two one-byte fields have a row for each combination, after all of the rows that cross."""
    with open("full.cpy", "w") as file:
        file.write("05 K PIC X. 05 S PIC X. 05 L PIC X. 05 D REDEFINES L PIC 9.")
    codes = [f"X'{byte:02X}'" for byte in range(256)]
    with open("table", "w") as file:
        file.write("overlay L by K S\n")
        file.writelines(f"{code} any ?\nany {code} L\n" for code in codes)
        file.writelines(f"{first} {second} D\n" for first in codes for second in codes)
    with open("data", "wb") as file:
        file.writelines(bytes([k, s, 0xF1]) for k in range(0x40, 0xFF) for s in range(0x40, 0xFF))
    run(0, "export", "full.cpy", "data", "-t", "table", "-o", "lines")
    with open("lines", "rb") as file:
        assert all(line.endswith(b',"D":"1"}\n') for line in file)


def dates_with_placeholders():
    """A fifth of the dates are blank or all nines, and none may pass as an address."""
    with open("due.cpy", "w") as file:
        file.write("05 KIND PIC X. 05 ADDR PIC X(8).\n")
        file.write("05 DUE REDEFINES ADDR PIC 9(8) DATE FORMAT YYYYMMDD NULL WHEN SPACES NINES.")
    meanings = {
        "A1 OAK ST": {"KIND": "A", "ADDR": "1 OAK ST"},
        "D19871101": {"KIND": "D", "DUE": "1987-11-01"},
        "D        ": {"KIND": "D", "DUE": None},
        "D99999999": {"KIND": "D", "DUE": None, "DUE~NULL": {"hex": "f9" * 8}},
    }
    records = random.Random(5).choices(list(meanings), weights=[10, 8, 1, 1], k=100_000)
    lines = round_trip("due.cpy", "".join(records).encode("cp037"), 0)
    assert [json.loads(line) for line in lines] == [meanings[record] for record in records]


def most_placeholders():
    """The largest record is all dates, and two in three need a note."""
    with open("null.cpy", "w") as file:
        file.write("01 D PIC S9(5) COMP-3 DATE FORMAT YYDDD NULL WHEN NINES SPACES OCCURS 5592405.")
    times = 5592405 // 3
    [line] = round_trip("null.cpy", bytes.fromhex("99999c 99999f 404040") * times, 0)
    values = ",".join(["null,null,null"] * times)
    notes = ",".join(['null,{"hex":"99999f"},{"hex":"404040"}'] * times)
    assert line == f'{{"D":[{values}],"D~NULL":[{notes}]}}\n'


def placeholders_that_mislead():
    """The largest record has dates among addresses, and addresses that begin like a placeholder."""
    with open("mixed.cpy", "w") as file:
        file.write("01 R. 03 T OCCURS 986895. 05 KIND PIC X. 05 ADDR PIC X(16).\n")
        file.write("05 DUE REDEFINES ADDR PIC 9(8) DATE FORMAT YYYYMMDD NULL WHEN SPACES HIGH-VALUES.")
    weights = {"A1 OAK ST": 7, "A19871130": 3, "B2 OAK ST": 20, "D19871101": 16, "D" + "\x9f" * 8: 4}
    entries = random.Random(6).choices(list(weights), weights.values(), k=986895)
    data = "".join(entry.ljust(17) for entry in entries).encode("cp037")
    assert len(data) == 16_777_215 and b"\xff" * 8 in data
    [line] = round_trip("mixed.cpy", data, 1)
    assert line.count('"ADDR?"') == entries.count("A19871130")

    entries = ["A        1 OAK ST", "BC/O DOE 2 OAK ST", "D19871101        "] * (986895 // 3)
    [line] = round_trip("mixed.cpy", "".join(entries).encode("cp037"), 1)
    assert line.count('"ADDR?"') == line.count('"ADDR"') == line.count('"DUE"') == 986895 // 3


def many_cards():
    """Each card is full, has an accent and ends in a carriage return. Run together, they're refused."""
    cards = [f"{i:06} 05 F{i} PIC X VALUE 'É'".ljust(62) + "OCCURS 12.CHG00001" for i in range(100_000)]
    with open("cards.cpy", "wb") as file:
        file.write("\r".join(cards).encode())
    assert len(round_trip("cards.cpy", b"\xc1" * 1_200_000, 0)) == 1
    with open("cards.cpy", "wb") as file:
        file.write("".join(cards).encode())
    run(2, "layout", "cards.cpy")


shutil.copy(os.path.join(os.path.dirname(__file__), "../examples/accounts.cpy"), ".")
many_records()
garbage()
every_character()
largest_record()
many_fields()
damaged_codes()
kind_and_subkind()
largest_table()
dates_with_placeholders()
most_placeholders()
placeholders_that_mislead()
many_cards()
