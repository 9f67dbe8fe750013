#!/usr/bin/env python3
# Puts every byte at every place in a record's rows. plan may refuse such a file, but if it
# accepts one, its trace has to hold exactly the file's numbers, with nothing else left unread.
# It also tries the forms that real files come in, and a byte-order mark at every place.
import re
import subprocess
import tempfile
from itertools import product

HEADING = b"year,month,inflow\n"
ROWS = b"7,1,50\n7,2,60\n"
MARK = "\N{BYTE ORDER MARK}".encode()


def build(folder):
    subprocess.run(["stet", "build", "--lib", "c", "reservoir.stet", "-o", folder], check=True)
    sources = ["hosts/c/plan.c", f"{folder}/libreservoir.a"]
    subprocess.run(["cc", "-iquote", folder, *sources, "-pthread", "-o", f"{folder}/plan"], check=True)


def numbers_read(folder, contents):
    """Returns each month's year, month and inflow in one list, or None if the file is refused."""
    with open(f"{folder}/record.csv", "wb") as file:
        file.write(contents)
    run = subprocess.run([f"{folder}/plan", "--once", file.name, "0", "0"], capture_output=True)
    if run.returncode != 0:
        assert (run.returncode, run.stdout, run.stderr[:6]) == (1, b"", b"plan: "), (contents, run)
        return None

    months = re.findall(rb"^(-?\d+)-(\d+),\d+,(\d+),", run.stdout, re.MULTILINE)
    return [int(number) for month in months for number in month]


def numbers_in(rows):
    """Returns the words between commas and spaces, as numbers where that's what they are."""
    words = rows.replace(b",", b" ").split()
    return [int(word) if re.fullmatch(rb"[-+]?\d+", word) else word for word in words]


with tempfile.TemporaryDirectory() as folder:
    build(folder)

    # Refusing everything won't do. These are the beginnings and line endings that real files have.
    for beginning, ending in product([b"", MARK], [b"\n", b"\r\n", b"\r\r\n", b"\n\n"]):
        whole = beginning + (HEADING + ROWS).replace(b"\n", ending)
        for contents in [whole, whole.rstrip()]:
            assert numbers_read(folder, contents) == numbers_in(ROWS), contents

        # Only one whole mark, at the very start, is accepted.
        for at, mark in product(range(len(whole) + 1), [MARK, MARK[:1], MARK[:2], MARK[1:]]):
            contents = whole[:at] + mark + whole[at:]
            expected = numbers_in(ROWS) if (beginning, at, mark) == (b"", 0, MARK) else None
            assert numbers_read(folder, contents) == expected, contents

    misread = []
    for at in range(len(ROWS) + 1):
        for byte in range(256):
            rows = ROWS[:at] + bytes([byte]) + ROWS[at + 1:]
            if numbers_read(folder, HEADING + rows) not in [None, numbers_in(rows)]:
                misread.append(rows)

    assert not misread, f"{len(misread)} files were misread: {misread}"
