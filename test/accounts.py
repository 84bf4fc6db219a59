"""Makes records for examples/accounts.cpy, using none of the program's code.

    python3 test/accounts.py 200 > examples/accounts.dat
"""
import datetime
import random
import sys

STREETS = ["MILL LANE", "HIGH ST", "O'HARE AVE", "CAFÉ ROW", "KING'S RD", "ELM ST"]
CITIES = ["DAYTON", "OMAHA", "TULSA", "FRESNO", "ALBANY"]


def text(value, size):
    return value.ljust(size).encode("cp037")


def amount(rng, digits, used):
    """Returns an amount with two places as packed bytes, and as the export shows it."""
    shown = str(rng.randrange(10**used)).zfill(digits)
    sign = rng.choice("++++-")
    return bytes.fromhex(shown + {"+": "c", "-": "d"}[sign]), f"{sign}{shown[:-2]}.{shown[-2:]}"


def record(rng, code):
    """Returns a record's bytes and what they were meant to say. FLAG-2 holds the lost code."""
    balance, shown_balance = amount(rng, 11, 7)
    meant = {
        "ACCOUNT-NO": f"{rng.randrange(10**8):08}",
        "BRANCH": rng.choice(["NW", "NE", "SW", "SE"]),
        "FLAG-1": rng.choice("YN"),
        "FLAG-2": code,
    }
    head = "".join(meant.values()).encode("cp037") + balance
    meant["BALANCE"] = shown_balance
    if code in "12":
        street, city = f"{rng.randrange(1, 999)} {rng.choice(STREETS)}", rng.choice(CITIES)
        body = text(street, 18) + text(city, 10)
        meant["MAIL-ADDRESS"] = {"STREET": street, "CITY": city}
    elif code in "49":
        day = datetime.date(1985, 1, 1) + datetime.timedelta(rng.randrange(15000))
        body = text(day.strftime("%Y%m%d"), 28)
        meant["MATURITY"] = {"DUE-DATE": day.isoformat()}
    else:
        paid, shown_paid = amount(rng, 19, rng.choice([5, 7, 19]))
        fee, shown_fee = amount(rng, 5, 3)
        body = paid + fee + text("", 15)
        meant["PAYMENT"] = {"AMOUNT": shown_paid, "FEE": shown_fee}
    return head + body + text("", 2), meant


def records(count):
    """Yields bytes and meanings. Three records are doubtful, and have no meaning."""
    rng = random.Random(1987)
    for number in range(1, count + 1):
        if number == 57:  # a code that's seen only once
            yield record(rng, "9")[0], None
        elif number == 101:  # February 30th
            data = record(rng, "4")[0]
            yield data[:22] + text("0230", 4) + data[26:], None
        elif number == 160:  # a balance with a bad sign
            data = record(rng, "7")[0]
            yield data[:17] + b"\x17" + data[18:], None
        else:
            yield record(rng, rng.choice("1124477"))


if __name__ == "__main__":
    sys.stdout.buffer.writelines(data for data, _ in records(int(sys.argv[1])))
