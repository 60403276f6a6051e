#!/usr/bin/env python3
"""Has Python itself judge the built program, $PROGRAM, on generated scripts and headers.

Each original script is run on an old file, and the edited one on a new file. A cell holds its column's name, so a
probe shows which columns a statement reached. Each statement that wasn't reported has to reach the same ones.

An optional argument gives the number of rounds.
"""
import collections
import os
import pathlib
import random
import re
import subprocess
import sys

from running import run
from writing import Writer, headers

SCRIPTS_PER_ROUND = 60


class Fault(Exception):
    pass


def joined(statements):
    return "".join(statement.text + "\n" for statement in statements)


def split_like(statements, edited):
    """Returns what each statement has become."""
    lines = iter(edited.splitlines())
    return ["\n".join(next(lines) for _ in statement.text.splitlines()) for statement in statements]


def reported_among(statements, lines):
    """Returns the numbers of the statements that have one of these lines, or that call `get` if it has one."""
    owners = [number for number, statement in enumerate(statements) for _ in statement.text.splitlines()]
    reported = {owners[line - 1] for line in lines}
    if any(statements[number].text.startswith("def get(") for number in reported):
        reported |= {number for number, statement in enumerate(statements) if re.search(r"\bget\(", statement.text)}
    return reported


def compare(statements, edited, reported, old, new, tally):
    # A write that was reported lands in another cell until a person mends it, so both runs leave it out.
    def without_reported_writes(texts):
        return ["pass" if number in reported and "] = 'p'" in text else text for number, text in enumerate(texts)]

    before = run(without_reported_writes(statement.text for statement in statements), old)
    after = run(without_reported_writes(edited), new)

    # A reported statement may also fail before it has made its row. Only the uses of that name are let off.
    unmade = set()
    for number, statement in enumerate(statements):
        if unmade.intersection(re.findall(r"\w+", statement.text)):
            unmade.add(statement.makes)
            tally["let off"] += number not in reported
        elif number in reported:
            unmade.add(statement.makes if after[number].error else None)
        elif before[number] != after[number]:
            raise Fault(f"{statement.text} wasn't reported, but gave {after[number]} for {before[number]}")
        else:
            tally["probes compared"] += len(before[number].seen)


def play(seed, tally):
    rng = random.Random(seed)
    old, new = headers(rng)
    scripts = {f"s{n}.py": Writer(rng, old).statements for n in range(SCRIPTS_PER_ROUND)}
    for name, statements in scripts.items():
        pathlib.Path(name).write_text(joined(statements))
    command = [os.environ["PROGRAM"], "--old", ",".join(old), "--new", ",".join(new), "--out", "new", *scripts]
    result = subprocess.run(command, capture_output=True, text=True)
    reported_lines = collections.defaultdict(set)
    concerns = result.stdout.partition("Needs attention:\n")[2]
    for name, line, message in re.findall(r"^  (\S+):(\d+): (.*)", concerns, re.MULTILINE):
        if "nothing in these scripts calls get" not in message:
            reported_lines[name].add(int(line))
    assert result.returncode == (1 if concerns else 0), (seed, result.stderr)

    for name, statements in scripts.items():
        original, edited = joined(statements), pathlib.Path("new", name).read_text()
        reported = reported_among(statements, reported_lines[name])
        try:
            compare(statements, split_like(statements, edited), reported, old, new, tally)
        except Fault as fault:
            sys.exit(f"round {seed}, {name}, from {old} to {new}: {fault}\n{original}\n{edited}")
        tally["scripts"] += 1
        tally["edited with nothing reported"] += edited != original and not reported


tally = collections.Counter()
for seed in range(int(sys.argv[1]) if sys.argv[1:] else 50):
    play(seed, tally)
print(dict(tally))

# A program that reported everything would pass the rest. Most of these scripts are meant to need a report.
assert tally["edited with nothing reported"] > tally["scripts"] / 5
assert tally["let off"] < tally["probes compared"] / 100
