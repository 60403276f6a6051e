"""Writes the headers and scripts for same_results.py."""
import dataclasses

from running import run

OPENING = [
    "import csv, operator",
    "def get(cells, at):\n    return cells[at]",
    "def same(x):\n    return x",
    "class Box:\n    def __init__(self, cells):\n        self.cells = cells",
]

READERS = [
    "rows = list(csv.reader(open('client')))",
    "rows = [line.rstrip('\\n').split(',') for line in open('client')]",
]


@dataclasses.dataclass
class Statement:
    text: str
    makes: str | None = None  # the name that it may give a row to


def headers(rng):
    old = list("abcdefg"[: rng.randint(1, 7)])
    new = list(old)
    while new == old:
        for name in rng.sample("xyz", rng.randint(0, 2)):
            new.insert(rng.randint(0, len(new)), name)
        if rng.random() < 0.3:
            rng.shuffle(new)
        if rng.random() < 0.25 and len(new) > 1:
            new.pop(rng.randrange(len(new)))
    return old, new


class Writer:
    """Writes a script a statement at a time, and keeps only the statements that work on the old file."""

    def __init__(self, rng, old):
        self.rng, self.old, self.names, self.count = rng, old, ["row"], 0
        self.statements = [Statement(text) for text in [*OPENING, rng.choice(READERS), "row = rows[0]"]]
        for _ in range(rng.randint(2, 9)):
            self.add(self.statement, self.names)

    def add(self, write, names):
        self.count += 1
        statement = write()
        if not run([each.text for each in [*self.statements, statement]], self.old)[-1].error:
            self.statements.append(statement)
            names += [statement.makes] if statement.makes and statement.makes not in names else []

    def number(self):
        return self.rng.randint(-len(self.old), len(self.old))

    def bounds(self):
        start, stop = (self.rng.choice(["", self.number(), self.number()]) for _ in "ab")
        return f"{start}:{stop}{self.rng.choice(['', '', '', '', ':2', ':-1'])}"

    def row(self):
        a, b = self.rng.choice(self.names), self.rng.choice(self.names)
        return self.rng.choice(
            [a] * 8
            + [f"{a}[{self.bounds()}]"] * 3
            + [f"({a} + {b})", f"(['p'] + {a})", f"({a} + ['p', 'q'])", f"({a} + 'p q'.split())", f"['p', *{a}]"]
            + [f"list({a})", f"[c.upper() for c in {a}]", f"same({a})", f"Box({a}).cells", f"('p', {a})[1]"]
            + [f"({a} if flip() else {b})", "rows[1]", f"{{'k': {a}}}['k']"]
        )

    def statement(self):
        rng, row, at, new = self.rng, self.row(), self.number(), f"v{self.count}"
        name, other = rng.choice(self.names), rng.choice(self.names)
        kind = rng.choice(["probe"] * 5 + ["assign"] * 2 + ["unpack"] * 2 + ["flow", "alter"])
        if kind == "assign":
            return Statement(f"{new} = {row}", makes=new)
        if kind == "unpack":
            targets = [rng.choice([f"{new}_{n}"] * 3 + ["_"]) for n in range(rng.randint(1, len(self.old)))]
            if rng.random() < 0.6:
                targets.insert(rng.randint(0, len(targets)), rng.choice([f"*{new}", "*_"]))
            used = "".join(f"{each}, " for each in targets if each.startswith(new))
            text = f"{', '.join(targets)}, = {row}; probe({used})"
            return Statement(text, makes=new if f"*{new}" in targets else None)
        choices = {
            "probe": [
                f"probe({row}[{at}])",
                f"probe({row}[{at}], {name}[{self.number()}])",
                f"probe(f'{{{name}[{at}]}}')",
                f"probe({row}[{self.bounds()}])",
                f"probe('-'.join({row}[{self.bounds()}]))",
                f"probe(get({row}, {at}))",
                f"probe({name}[len({name}) - {abs(at)}])",
                f"probe(operator.itemgetter({at}, 0)({row}))",
                f"probe([{name}[i] for i in ({at}, {self.number()})])",
                f"N{new} = {at}; probe({name}[N{new}], {other}[N{new}])",
                f"N{new} = {at}; probe({name}[N{new}:{self.number()}], {other}[{self.number()}:N{new}])",
                f"N{new} = {at}; probe({name}[N{new}], N{new})",
                f"f{new} = lambda r: probe(r[{at}]); f{new}({row}); f{new}({name})",
                f"probe(len({row}))",
                f"probe({row})",
            ],
            "flow": [
                f"if flip(): {name} = {row}",
                f"for _ in 'ab': probe({name}[{at}]); {name} = {row}",
                f"for each in [{row}, {other}]: probe(each[{at}])",
                f"try: {name} = {row}; 1 / flip(); {name} = {other}\nexcept ZeroDivisionError: pass",
            ],
            "alter": [
                f"{name}.append('p')",
                f"{name} += ['p']",
                f"{name}[{at}] = 'p'",
                f"{name}.insert({at}, 'p')",
                f"del {name}[{at}]",
                f"{name}.reverse()",
            ],
        }
        return Statement(rng.choice(choices[kind]), makes=name if kind == "flow" else None)
