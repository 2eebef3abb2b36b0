#!/usr/bin/env python3
"""Runs the built program on families of a million, and compares it with a plain search."""
import csv
import os
import random
import re

from program import HEADING, kin

SIZE = 1_000_000


def ids_in(text):
    return re.findall(r"\[(\d+)\]", text)


def distances(parents, person):
    found, level, distance = {}, {person}, 0
    while level:
        found.update(dict.fromkeys(level, distance))
        level = {parent for child in level for parent in parents[child] if parent} - found.keys()
        distance += 1
    return found


def check_relation(parents, first, second):
    one, other = distances(parents, first), distances(parents, second)
    totals = {person: one[person] + other[person] for person in one.keys() & other.keys()}
    verdict, *sections = kin("relate", "big.kin", first, second).split("\n\n")
    if not totals:
        assert "no shared ancestor" in verdict and not sections, verdict
        return

    least = min(totals.values())
    nearest = {person for person, total in totals.items() if total == least}
    assert sorted(ids_in(sections[0])) == sorted(nearest), (first, second)
    is_farther = any(person in totals.keys() - nearest for person in (first, second))
    assert sections[-1].startswith("Also, though less near") == is_farther, (first, second)
    explained = set()
    for section in sections[1:]:
        heading, *steps = section.splitlines()
        explained.update(ids_in(heading))
        for below, step in zip(steps, steps[1:]):
            if step.startswith("    -> "):
                father, mother = parents[ids_in(below)[0]]
                recorded = {"father": [father], "mother": [mother], "parents": [father, mother]}
                assert ids_in(step) == recorded[step.split()[1]], (below, step)
    assert explained == nearest, (first, second)


def check_lookups(table):
    ids = [row[0] for row in csv.reader(table.splitlines()) if row[1] == "Ali Elias Saab"]
    found = kin("find", "big.kin", "alielias-saab").splitlines()
    assert sorted(ids_in(line)[0] for line in found) == sorted(ids)
    assert kin("find", "big.kin", "Al-ielias Sa´ ab").splitlines() == found
    refusal = kin("relate", "big.kin", "Al-ielias Sa’ab", 1, exit_code=1)
    assert f"{len(ids)} people are called" in refusal, refusal


def check_made_up_family():
    table = kin("invent", SIZE)
    kin("pack", "-", "-o", "big.kin", table=table)
    assert os.path.getsize("big.kin") < 5.5 * SIZE
    assert sorted(kin("unpack", "big.kin").splitlines()) == sorted(table.splitlines())
    check_lookups(table)

    all_but_one = table[: table.rindex(f"\n{SIZE},")]
    refusal = kin("pack", "-", "-o", "big.kin", table=all_but_one, exit_code=1)
    assert "would lose 1 person" in refusal and ids_in(refusal) == [str(SIZE)], refusal

    parents = {row[0]: row[2:] for row in csv.reader(table.splitlines())}
    rng = random.Random(1)
    for apart in [1, 10, 1000, 100_000] * 10:
        first = rng.randint(1, SIZE - apart)
        check_relation(parents, str(first), str(first + apart))


def check_long_chain(row):
    rows = "".join(row(person) for person in range(2, SIZE + 1))
    kin("pack", "-", "-o", "chain.kin", table=f"{HEADING}1,,,\n{rows}")
    answer = kin("relate", "chain.kin", 1, SIZE)
    assert "as 999997th great-grandfather." in answer and answer.count("->") == SIZE - 1

    looped = f"{HEADING}1,,,{SIZE}\n{rows}"
    assert "own ancestor" in kin("pack", "-", "-o", "loop.kin", table=looped, exit_code=1)
    assert not os.path.exists("loop.kin")


def check_long_descent():
    """The eldest is also the youngest's half brother, by their mother, 0."""
    rows = "".join(f"{n},,{n - 1},\n" for n in range(2, SIZE))
    table = f"{HEADING}0,,,\n1,,,0\n{rows}{SIZE},,{SIZE - 1},0\n"
    kin("pack", "-", "-o", "descent.kin", table=table)
    _, _, descent = kin("relate", "descent.kin", 1, SIZE).partition("Also, though less near, as ")
    assert descent.startswith("999997th great-grandfather:") and descent.count("->") == SIZE - 1


check_made_up_family()
check_long_descent()
check_long_chain(lambda n: f"{n},,{n - 1},\n")
check_long_chain(lambda n: f"{n},,,{n - 1}\n" if n % 2 else f"{n},,{n - 1},\n")
