#!/usr/bin/env python3
"""Has Python itself judge the built program, $PROGRAM, on generated scripts and headers.

Each original script is run on an old file, and the edited one on a new file. A cell holds its column's name, so
`seen` lists the columns that a script reached. Where nothing was reported, the two lists have to be equal. Where
something was, each probe on a line that was edited and not reported still has to agree.

An optional argument gives the number of rounds.
"""
import collections
import io
import os
import pathlib
import random
import re
import subprocess
import sys

SCRIPTS_PER_ROUND = 60

OPENING = """\
import csv, operator
def get(cells, at):
    return cells[at]
def same(x):
    return x
class Box:
    def __init__(self, cells):
        self.cells = cells
"""

READERS = [
    "rows = list(csv.reader(open('client')))",
    "rows = [line.rstrip('\\n').split(',') for line in open('client')]",
]


def headers(rng):
    old = list("abcdefg"[: rng.randint(1, 7)])
    new = list(old)
    while new == old:
        for name in rng.sample("xyz", rng.randint(0, 2)):
            new.insert(rng.randint(0, len(new)), name)
        if rng.random() < 0.3:
            rng.shuffle(new)
        if rng.random() < 0.25 and len(new) > 1:
            new.pop(rng.randrange(len(new)))
    return old, new


class Writer:
    """Writes a script a statement at a time, and keeps only the statements that work on the old file."""

    def __init__(self, rng, old):
        self.rng, self.old, self.names, self.count = rng, old, ["row"], 0
        self.text = f"{OPENING}{rng.choice(READERS)}\nrow = rows[0]\n"
        for _ in range(rng.randint(2, 9)):
            self.count += 1
            text, name = self.statement()
            if run(self.text + text + "\n", old) is not None:
                self.text += text + "\n"
                self.names += [name] if name else []

    def number(self):
        return self.rng.randint(-len(self.old), len(self.old))

    def bounds(self):
        start, stop = (self.rng.choice(["", self.number(), self.number()]) for _ in "ab")
        return f"{start}:{stop}{self.rng.choice(['', '', '', '', ':2', ':-1'])}"

    def row(self):
        a, b = self.rng.choice(self.names), self.rng.choice(self.names)
        return self.rng.choice(
            [a] * 8
            + [f"{a}[{self.bounds()}]"] * 3
            + [f"({a} + {b})", f"(['p'] + {a})", f"({a} + ['p', 'q'])", f"({a} + 'p q'.split())", f"['p', *{a}]"]
            + [f"list({a})", f"[c.upper() for c in {a}]", f"same({a})", f"Box({a}).cells", f"('p', {a})[1]"]
            + [f"({a} if flip() else {b})", "rows[1]", f"{{'k': {a}}}['k']"]
        )

    def statement(self):
        """Returns its text, and the name of any row that it makes."""
        rng, row, at, new = self.rng, self.row(), self.number(), f"v{self.count}"
        name, other = rng.choice(self.names), rng.choice(self.names)
        kind = rng.choice(["probe"] * 5 + ["assign"] * 2 + ["unpack"] * 2 + ["flow", "alter"])
        if kind == "assign":
            return f"{new} = {row}", new
        if kind == "unpack":
            targets = [rng.choice([f"{new}_{n}"] * 3 + ["_"]) for n in range(rng.randint(1, len(self.old)))]
            if rng.random() < 0.6:
                targets.insert(rng.randint(0, len(targets)), rng.choice([f"*{new}", "*_"]))
            used = "".join(f"{each}, " for each in targets if each.startswith(new))
            return f"{', '.join(targets)}, = {row}; probe({used})", new if f"*{new}" in targets else None
        choices = {
            "probe": [
                f"probe({row}[{at}])",
                f"probe({row}[{at}], {name}[{self.number()}])",
                f"probe(f'{{{name}[{at}]}}')",
                f"probe({row}[{self.bounds()}])",
                f"probe('-'.join({row}[{self.bounds()}]))",
                f"probe(get({row}, {at}))",
                f"probe({name}[len({name}) - {abs(at)}])",
                f"probe(operator.itemgetter({at}, 0)({row}))",
                f"probe([{name}[i] for i in ({at}, {self.number()})])",
                f"N{new} = {at}; probe({name}[N{new}], {other}[N{new}])",
                f"N{new} = {at}; probe({name}[N{new}:{self.number()}], {other}[{self.number()}:N{new}])",
                f"N{new} = {at}; probe({name}[N{new}], N{new})",
                f"f{new} = lambda r: probe(r[{at}]); f{new}({row}); f{new}({name})",
                f"probe(len({row}))",
                f"probe({row})",
            ],
            "flow": [
                f"if flip(): {name} = {row}",
                f"for _ in 'ab': probe({name}[{at}]); {name} = {row}",
                f"for each in [{row}, {other}]: probe(each[{at}])",
                f"try: {name} = {row}; 1 / flip(); {name} = {other}\nexcept ZeroDivisionError: pass",
            ],
            "alter": [
                f"{name}.append('p')",
                f"{name} += ['p']",
                f"{name}[{at}] = 'p'",
                f"{name}.insert({at}, 'p')",
                f"del {name}[{at}]",
                f"{name}.reverse()",
            ],
        }
        return rng.choice(choices[kind]), None


def run(script, header, must_finish=True):
    """Returns the (line, values) of each probe, or None if the script fails and has to finish."""
    seen, coin = [], random.Random(0)
    names = {
        "open": lambda _: io.StringIO("".join(",".join(name + n for name in header) + "\n" for n in "12")),
        "probe": lambda *values: seen.append((sys._getframe(1).f_lineno, repr(values))),
        "flip": lambda: coin.random() < 0.5,
    }
    try:
        exec(script, names)
    except (IndexError, ValueError, TypeError):
        if must_finish:
            return None
    return seen


def judge(original, edited, old, new, reported_lines):
    """Returns what was wrong, if anything."""
    before = run(original, old)
    if not reported_lines:
        return None if run(edited, new) == before else "nothing was reported, but the results differ"

    # A cell that a reported line wrote, or a call that it broke, can't be held against the others.
    lines = list(zip(original.splitlines(), edited.splitlines()))
    if any("= 'p'" in lines[line - 1][0] or "cells[at]" in lines[line - 1][0] for line in reported_lines):
        return None
    for (line, old_values), (_, new_values) in zip(before, run(edited, new, must_finish=False)):
        if line not in reported_lines and old_values != new_values:
            return f"line {line} wasn't reported, but gave {new_values} for {old_values}"


def play(seed, tally):
    rng = random.Random(seed)
    old, new = headers(rng)
    scripts = {f"s{n}.py": Writer(rng, old).text for n in range(SCRIPTS_PER_ROUND)}
    for name, text in scripts.items():
        pathlib.Path(name).write_text(text)
    command = [os.environ["PROGRAM"], "--old", ",".join(old), "--new", ",".join(new), "--out", "new", *scripts]
    result = subprocess.run(command, capture_output=True, text=True)
    reported = collections.defaultdict(set)
    concerns = result.stdout.partition("Needs attention:\n")[2]
    for name, line, message in re.findall(r"^  (\S+):(\d+): (.*)", concerns, re.MULTILINE):
        if "nothing in these scripts calls get" not in message:
            reported[name].add(int(line))
    assert result.returncode == (1 if concerns else 0), (seed, result.stderr)

    for name, original in scripts.items():
        edited = pathlib.Path("new", name).read_text()
        if fault := judge(original, edited, old, new, reported[name]):
            sys.exit(f"round {seed}, {name}, from {old} to {new}: {fault}\n{original}\n{edited}")
        tally["scripts"] += 1
        tally["edited with nothing reported"] += edited != original and not reported[name]


tally = collections.Counter()
for seed in range(int(sys.argv[1]) if sys.argv[1:] else 50):
    play(seed, tally)
print(dict(tally))

# A program that reported everything would pass the rest. Most of these scripts are meant to need a report.
assert tally["edited with nothing reported"] > tally["scripts"] / 5
