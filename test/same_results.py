#!/usr/bin/env python3
"""Has Python itself judge the built program, $PROGRAM, on generated scripts and headers.

Each original script is run on an old file, and the edited one on a new file. A cell holds its column's name, so a
probe shows which columns a statement reached. Each statement that wasn't reported has to reach the same ones. A plain
statement is also reported exactly when it needs a column that's lost, and then its text has to stay as it was. So is
a use of the client's raw lines, however its path is written.

Each script imports a module of helpers. In every second round they read another table too, whose cells have to
stay the same whatever is reported.

Every third script has odd spacing and comments. Those have to stay, as do each file's encoding and line endings.

Each edit has to be listed as it's saved.

Some further rounds rename columns. Their cells stay the same, so they're judged as if they had only moved.

An optional argument gives the number of rounds.
"""
import ast
import collections
import concurrent.futures
import contextlib
import dataclasses
import os
import pathlib
import random
import re
import sys
import tempfile

from renumbering import Fault, concerns_in, renumber, reported_lines, statements_at
from running import run
from scruffing import differs_only_in_positions, scruffy
from writing import PATHS, Statement, Writer, headers, some_renames

SCRIPTS_PER_ROUND = 60


class File:
    """A script or its helper module, which has a piece of text for each statement."""

    DIVIDER = "\n# £\n"

    def __init__(self, name, pieces, rng):
        self.name, self.pieces, self.newline = name, pieces, rng.choice(["\n", "\r\n"])
        self.head, self.encoding = rng.choice([("", "utf-8"), ("\ufeff", "utf-8"), ("# coding: latin-1\n", "latin-1")])
        pathlib.Path(name).write_bytes(self.encoded(pieces))

    def encoded(self, pieces):
        return (self.head + self.DIVIDER.join(pieces)).replace("\n", self.newline).encode(self.encoding)

    def edited_pieces(self):
        saved = pathlib.Path("new", self.name).read_bytes()
        pieces = saved.decode(self.encoding).replace(self.newline, "\n").removeprefix(self.head).split(self.DIVIDER)
        if self.encoded(pieces) != saved or len(pieces) != len(self.pieces):
            raise Fault(f"{self.name} lost its encoding, line endings or comments")
        for before, after in zip(self.pieces, pieces):
            if before != after and not differs_only_in_positions(before, after):
                raise Fault(f"more than positions changed when {before!r} became {after!r}")
        return pieces

    def reported(self, lines_by_name):
        return statements_at(lines_by_name[self.name], self.pieces, self.head)


def scruffed(statement, rng):
    is_plain = statement.needs_report is not None
    text, helper = scruffy(statement.text, rng, is_plain), scruffy(statement.helper, rng, is_plain)
    return dataclasses.replace(statement, text=text, helper=helper)


def neat(statement):
    return ast.unparse(ast.parse(statement.text))


def with_callers_of_get(statements, reported):
    if not any(neat(statements[number]).startswith("def get(") for number in reported):
        return reported
    return reported | {number for number, statement in enumerate(statements) if re.search(r"\bget\(", neat(statement))}


def check_reports(statements, edited, reported, tally):
    for number, statement in enumerate(statements):
        if statement.must_stay and edited[number] != statement:
            raise Fault(f"{statement} has no position to move, but became {edited[number]}")
        if statement.needs_report is None:
            continue
        if statement.needs_report != (number in reported):
            raise Fault(f"{statement} {'was not' if statement.needs_report else 'was needlessly'} reported")
        if statement.needs_report and edited[number] != statement:
            raise Fault(f"{statement} needs a person, but became {edited[number]}")
        tally["rightly reported"] += statement.needs_report
        tally["rightly rewritten"] += edited[number] != statement


def compare(statements, edited, reported, old, new, tally):
    # A write that was reported lands in another cell until a person mends it, so both runs leave it out.
    def without_reported_writes(script):
        return [Statement("") if at in reported and "] = 'p'" in neat(each) else each for at, each in enumerate(script)]

    before = run(without_reported_writes(statements), old)
    after = run(without_reported_writes(edited), new)

    # A reported statement may also fail before it has made its row. Only the uses of that name are let off.
    unmade = set()
    for number, statement in enumerate(statements):
        if before[number].others != after[number].others:
            raise Fault(f"{statement} gave {after[number].others} of the second table for {before[number].others}")
        tally["probes of the second table"] += len(before[number].others)
        if unmade.intersection(re.findall(r"\w+", statement.text)):
            unmade.add(statement.makes)
            tally["let off"] += number not in reported
        elif number in reported:
            unmade.add(statement.makes if after[number].error else None)
        elif before[number] != after[number]:
            raise Fault(f"{statement} wasn't reported, but gave {after[number]} for {before[number]}")
        else:
            tally["probes compared"] += len(before[number].seen)


def play(seed, has_repeat, has_renames):
    rng, tally = random.Random(seed), collections.Counter()
    (old, new), paths, has_rates = headers(rng, has_repeat), PATHS[seed % len(PATHS)], seed % 2 == 1
    scripts = []
    for n in range(SCRIPTS_PER_ROUND):
        statements = Writer(old, new, paths, has_rates, f"tools{n}", seed).statements
        statements = [scruffed(statement, rng) for statement in statements] if n % 3 == 0 else statements
        script = File(f"s{n}.py", [statement.text for statement in statements], rng)
        tools = File(f"tools{n}.py", [statement.helper for statement in statements], rng)
        scripts.append((statements, script, tools))
    if has_rates:
        undecided = renumber(old, new, "--out", "undecided", "s0.py", "tools0.py")
        assert undecided.returncode == 2 and "several tables" in undecided.stderr, (seed, undecided)
        assert not os.path.exists("undecided")

    choice = ["--input", paths.choice] if has_rates or not paths.is_one_table else []
    names = [file.name for _, *files in scripts for file in files]
    renames = some_renames(rng, old, new) if has_renames else {}
    result = renumber(old, new, *choice, "--out", "new", *names, renames=renames)
    assert result.returncode == (1 if concerns_in(result.stdout) else 0), (seed, result.stderr)
    lines = reported_lines(result.stdout, ignoring="nothing in these scripts calls get")

    for statements, script, tools in scripts:
        edited = [
            dataclasses.replace(statement, text=text, helper=helper)
            for statement, text, helper in zip(statements, script.edited_pieces(), tools.edited_pieces())
        ]
        reported = with_callers_of_get(statements, script.reported(lines) | tools.reported(lines))
        try:
            check_reports(statements, edited, reported, tally)
            compare(statements, edited, reported, old, new, tally)
        except Fault as fault:
            listing = "\n".join(map(str, [*statements, "", *edited]))
            raise Fault(f"round {seed}, {script.name}, from {old} to {new}: {fault}\n{listing}") from None
        tangled = {number for number, statement in enumerate(statements) if statement.is_tangled}
        is_edited = any(edited[number] != statements[number] for number in tangled)
        tally["scripts"] += 1
        tally["tangles edited with nothing reported"] += is_edited and not reported & tangled
    return tally


def play_in_own_folder(seed, has_repeat, has_renames=False):
    with tempfile.TemporaryDirectory(dir=".") as folder, contextlib.chdir(folder):
        return play(seed, has_repeat, has_renames)


def main(rounds):
    with concurrent.futures.ProcessPoolExecutor(max_workers=4) as pool:
        tally = sum(pool.map(play_in_own_folder, range(rounds), [False] * rounds), collections.Counter())
        list(pool.map(play_in_own_folder, range(rounds // 10), [True] * rounds))
        list(pool.map(play_in_own_folder, range(rounds // 5), [False] * rounds, [True] * rounds))
    print(dict(tally))

    # These keep the test from passing with little to judge. Most tangled statements are meant to need a report.
    assert tally["tangles edited with nothing reported"] > tally["scripts"] / 5
    assert tally["rightly rewritten"] > tally["scripts"] and tally["rightly reported"] > tally["scripts"]
    assert tally["probes of the second table"] > tally["scripts"]
    assert tally["let off"] < tally["probes compared"] / 100


if __name__ == "__main__":
    main(int(sys.argv[1]) if sys.argv[1:] else 50)
