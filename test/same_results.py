#!/usr/bin/env python3
"""Has Python itself judge the built program, $PROGRAM, on generated scripts and headers.

Each original script is run on an old file, and the edited one on a new file. A cell holds its column's name, so a
probe shows which columns a statement reached. Each statement that wasn't reported has to reach the same ones. A plain
statement is also reported exactly when it needs a column that's lost, and then its text has to stay as it was. So is
a use of the client's raw lines, however its path is written.

In every second round the scripts read another table too, whose cells have to stay the same whatever is reported.

An optional argument gives the number of rounds.
"""
import collections
import os
import pathlib
import random
import re
import subprocess
import sys

from running import run
from writing import PATHS, Writer, headers

SCRIPTS_PER_ROUND = 60


class Fault(Exception):
    pass


def joined(statements):
    return "".join(statement.text + "\n" for statement in statements)


def split_like(statements, edited):
    """Returns what each statement has become."""
    lines = iter(edited.splitlines())
    return ["\n".join(next(lines) for _ in statement.text.splitlines()) for statement in statements]


def reported_among(statements, lines):
    """Returns the numbers of the statements that have one of these lines, or that call `get` if it has one."""
    owners = [number for number, statement in enumerate(statements) for _ in statement.text.splitlines()]
    reported = {owners[line - 1] for line in lines}
    if any(statements[number].text.startswith("def get(") for number in reported):
        reported |= {number for number, statement in enumerate(statements) if re.search(r"\bget\(", statement.text)}
    return reported


def check_reports(statements, edited, reported, tally):
    for number, statement in enumerate(statements):
        if statement.must_stay and edited[number] != statement.text:
            raise Fault(f"{statement.text} doesn't use the client's rows, but became {edited[number]}")
        if statement.needs_report is None:
            continue
        if statement.needs_report != (number in reported):
            raise Fault(f"{statement.text} {'was not' if statement.needs_report else 'was needlessly'} reported")
        if statement.needs_report and edited[number] != statement.text:
            raise Fault(f"{statement.text} needs a person, but became {edited[number]}")
        tally["rightly reported"] += statement.needs_report
        tally["rightly rewritten"] += edited[number] != statement.text


def compare(statements, edited, reported, old, new, tally):
    # A write that was reported lands in another cell until a person mends it, so both runs leave it out.
    def without_reported_writes(texts):
        return ["pass" if number in reported and "] = 'p'" in text else text for number, text in enumerate(texts)]

    before = run(without_reported_writes(statement.text for statement in statements), old)
    after = run(without_reported_writes(edited), new)

    # A reported statement may also fail before it has made its row. Only the uses of that name are let off.
    unmade = set()
    for number, statement in enumerate(statements):
        if before[number].others != after[number].others:
            raise Fault(f"{statement.text} gave {after[number].others} of the second table for {before[number].others}")
        tally["probes of the second table"] += len(before[number].others)
        if unmade.intersection(re.findall(r"\w+", statement.text)):
            unmade.add(statement.makes)
            tally["let off"] += number not in reported
        elif number in reported:
            unmade.add(statement.makes if after[number].error else None)
        elif before[number] != after[number]:
            raise Fault(f"{statement.text} wasn't reported, but gave {after[number]} for {before[number]}")
        else:
            tally["probes compared"] += len(before[number].seen)


def renumber(old, new, *arguments):
    command = [os.environ["PROGRAM"], "--old", ",".join(old), "--new", ",".join(new), *arguments]
    return subprocess.run(command, capture_output=True, text=True)


def play(seed, tally, has_repeat=False):
    rng = random.Random(seed)
    (old, new), paths, has_rates = headers(rng, has_repeat), PATHS[seed % len(PATHS)], seed % 2 == 1
    scripts = {f"s{n}.py": Writer(rng, old, new, paths, has_rates).statements for n in range(SCRIPTS_PER_ROUND)}
    for name, statements in scripts.items():
        pathlib.Path(name).write_text(joined(statements))
    if has_rates:
        undecided = renumber(old, new, "--out", "undecided", "s0.py")
        assert undecided.returncode == 2 and "several tables" in undecided.stderr, (seed, undecided)
        assert not os.path.exists("undecided")

    choice = ["--input", paths.choice] if has_rates or not paths.is_one_table else []
    result = renumber(old, new, *choice, "--out", "new", *scripts)
    reported_lines = collections.defaultdict(set)
    concerns = result.stdout.partition("Needs attention:\n")[2]
    for name, line, message in re.findall(r"^  (\S+):(\d+): (.*)", concerns, re.MULTILINE):
        if "nothing in these scripts calls get" not in message:
            reported_lines[name].add(int(line))
    assert result.returncode == (1 if concerns else 0), (seed, result.stderr)

    for name, statements in scripts.items():
        text = pathlib.Path("new", name).read_text()
        edited, reported = split_like(statements, text), reported_among(statements, reported_lines[name])
        try:
            check_reports(statements, edited, reported, tally)
            compare(statements, edited, reported, old, new, tally)
        except Fault as fault:
            sys.exit(f"round {seed}, {name}, from {old} to {new}: {fault}\n{joined(statements)}\n{text}")
        tangled = {number for number, statement in enumerate(statements) if statement.is_tangled}
        is_edited = any(edited[number] != statements[number].text for number in tangled)
        tally["scripts"] += 1
        tally["tangles edited with nothing reported"] += is_edited and not reported & tangled


rounds, tally = int(sys.argv[1]) if sys.argv[1:] else 50, collections.Counter()
for seed in range(rounds):
    play(seed, tally)
for seed in range(rounds // 10):
    play(seed, collections.Counter(), has_repeat=True)
print(dict(tally))

# These keep the test from passing with little to judge. Most tangled statements are meant to need a report.
assert tally["tangles edited with nothing reported"] > tally["scripts"] / 5
assert tally["rightly rewritten"] > tally["scripts"] and tally["rightly reported"] > tally["scripts"]
assert tally["probes of the second table"] > tally["scripts"]
assert tally["let off"] < tally["probes compared"] / 100
