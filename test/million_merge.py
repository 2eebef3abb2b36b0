#!/usr/bin/env python3
"""Has the built program merge families of a million."""
import csv
import re
from functools import partial
from pathlib import Path

import program
from program import HEADING

SIZE = 1_000_000
MAX_SECONDS = 30  # A merge takes about 3, but the machine may be slow or busy.

kin = partial(program.kin, max_seconds=MAX_SECONDS)


def check_joining_at_the_founder(ours):
    theirs = kin("invent", SIZE, "--seed", 2)
    kin("pack", "-", "-o", "theirs.kin", table=theirs)
    Path("ids.csv").write_text("theirs,ours\n1,1\n")
    options = ["--prefix", "BR", "--ids", "ids.csv"]
    report = kin("merge", "ours.kin", "theirs.kin", "-o", "all.kin", *options)
    assert report.endswith(f"Added: {SIZE - 1}. In both: 1. Blanks filled: 0.\n"), report[-500:]
    added = re.sub(r"\b(?!1\b)(?=\d)", "BR", theirs).splitlines()[2:]
    assert sorted(kin("unpack", "all.kin").splitlines()) == sorted(ours.splitlines() + added)

    kin("merge", "all.kin", "-", "-o", "again.kin", *options, table=theirs)
    assert Path("again.kin").read_bytes() == Path("all.kin").read_bytes()


def check_disagreeing_over_everyone(ours):
    people = range(1, SIZE + 1)
    Path("ids.csv").write_text("theirs,ours\n" + "".join(f"{n},{n}\n" for n in people))
    theirs = f"{HEADING}0,Adam,,\n" + "".join(f"{n},Son {n},0,\n" for n in people)
    options = ["--ids", "ids.csv", "--prefer", "theirs"]
    report = kin("merge", "ours.kin", "-", "-o", "disputed.kin", *options, table=theirs)
    fatherless = sum(row[2] == "" for row in csv.reader(ours.splitlines()))
    assert report.count("; kept theirs\n") == 2 * SIZE - fatherless
    assert report.count(", father: Adam [0]\n") == report.count("\nFilled: ") == fatherless
    assert report.endswith(f"Added: 1. In both: {SIZE}. Blanks filled: {fatherless}.\n")


def check_numbering_a_million(ours):
    theirs = HEADING + "".join(f",Son {n},1,\n" for n in range(1, SIZE + 1))
    report = kin("merge", "ours.kin", "-", "-o", "born.kin", table=theirs).splitlines()
    assert report[:-1] == [f"New id: Son {n} [{SIZE + n}]" for n in range(1, SIZE + 1)]
    assert report[-1] == f"Added: {SIZE}. In both: 0. Blanks filled: 0."
    added = [f"{SIZE + n},Son {n},1," for n in range(1, SIZE + 1)]
    assert sorted(kin("unpack", "born.kin").splitlines()) == sorted(ours.splitlines() + added)

    kin("merge", "born.kin", "-", "-o", "born_again.kin", table=theirs)
    assert Path("born_again.kin").read_bytes() == Path("born.kin").read_bytes()


def check_a_number_of_a_million_digits():
    theirs = f"{HEADING},Omar,,\n0{'9' * SIZE},Elias,,\n"
    report = kin("merge", "ours.kin", "-", "-o", "long.kin", table=theirs)
    assert report == f"New id: Omar [1{'0' * SIZE}]\nAdded: 2. In both: 0. Blanks filled: 0.\n"


our_table = kin("invent", SIZE)
kin("pack", "-", "-o", "ours.kin", table=our_table)
check_joining_at_the_founder(our_table)
check_disagreeing_over_everyone(our_table)
check_numbering_a_million(our_table)
check_a_number_of_a_million_digits()
