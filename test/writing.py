"""Writes the scripts for same_results.py, and the headers and renames for it and whole_rows.py."""
import dataclasses
import random
import re

from running import run

IMPORTS = "import csv, operator, re, sys; from options import args"

OPENING = [
    "def get(cells, at):\n    return cells[at]",
    "def same(x):\n    return x",
    "class Box:\n    def __init__(self, cells):\n        self.cells = cells",
]

READERS = [
    "list(csv.reader(open(PATH)))",
    "[line.rstrip('\\n').split(',') for line in open(PATH)]",
]


@dataclasses.dataclass
class Paths:
    client: str
    again: str  # the same path, written out another time
    rates: str
    choice: str  # for --input
    is_one_table: bool = True  # whether the places that read it are known to read the same file


PATHS = [
    Paths("'client'", '"client"', "'rates'", "'client'"),
    Paths("sys.argv[1]", "sys.argv[ 1 ]", "sys.argv[2]", "sys.argv[1]"),
    Paths("args.export", "args.export", "args.prices", "args.export", is_one_table=False),
]


@dataclasses.dataclass
class Statement:
    text: str
    makes: str | None = None  # the name that it may give a row to
    needs_report: bool | None = None  # None if either is fair
    is_tangled: bool = False
    must_stay: bool = False
    helper: str = ""  # what it needs in the other script, which is imported as `tools`

    def __str__(self):
        return f"{self.helper}\n{self.text}".strip()


def headers(rng, has_repeat):
    old = list("abcdefg"[: rng.randint(1, 7)])
    new = list(old)
    while new == old:
        for name in rng.sample("xyz", rng.randint(0, 2)):
            new.insert(rng.randint(0, len(new)), name)
        if rng.random() < 0.3:
            rng.shuffle(new)
        if rng.random() < 0.25 and len(new) > 1:
            new.pop(rng.randrange(len(new)))
    if has_repeat:
        header = rng.choice([old, new])
        header.insert(rng.randint(0, len(header)), rng.choice(old))
    return (old, new) if old != new else headers(rng, has_repeat)


def some_renames(rng, old, new):
    """Returns a new name for one or more of the columns that each header has once, if there are any."""
    kept = [name for name in old if old.count(name) == new.count(name) == 1]
    return {name: f"new {name}" for name in rng.sample(kept, len(kept))[: rng.randint(1, len(old))]}


class Writer:
    """Writes a script a statement at a time, and keeps only the statements that work on the old file.

    Tangled statements start from `row`, and may do anything with it. Plain ones start from `plain`, which is read
    separately, and only do what README.md says is followed. `module` is the name of a second script, for helpers.
    """

    def __init__(self, old, new, paths, has_rates, module, seed):
        # Tangles have their own numbers, so that they stay the same when another kind of statement is added.
        rng, tangles = random.Random(f"{seed} {module}"), random.Random(f"tangles {seed} {module}")
        self.rng, self.old, self.new, self.paths, self.count = rng, old, new, paths, 0
        self.names, self.plain_names, self.module = ["row"], ["plain"], module
        load = f"{IMPORTS}\ndef load(path): return {self.reader('path')}"
        self.statements = [Statement(f"{IMPORTS}; import {module} as tools", None, False, helper=load, must_stay=True)]
        self.statements += [Statement(text) for text in [*OPENING, f"export = {paths.client}"]]
        readings = [
            f"rows = {self.reader('export', paths.client)}; row = rows[0]",
            f"plain = tools.load({rng.choice(['export', paths.client])})[0]",
        ]
        writers = [(self.tangled, self.names)] * tangles.randint(2, 9) + [(self.plain, self.plain_names)] * 4
        writers += [(self.with_helper, []), (self.of_raw_lines, [])]
        if has_rates:
            reader = rng.choice([self.reader(paths.rates), f"tools.load({paths.rates})"])
            readings.insert(rng.randint(0, 2), f"rates = {reader}; rate = rates[0]")
            writers += [(self.of_rates, []), (self.of_both_tables, [])] * 2
        self.statements += [Statement(text, needs_report=False, must_stay=True) for text in readings]
        for write, names in rng.sample(writers, len(writers)):
            self.rng = tangles if write == self.tangled else rng
            self.add(write, names)

    def add(self, write, names):
        self.count += 1
        statement = write()
        if not self.result_of(statement).error:
            self.statements.append(statement)
            if statement.makes and statement.makes not in names and not statement.needs_report:
                names.append(statement.makes)

    def result_of(self, statement):
        return run([*self.statements, statement], self.old)[-1]

    def reader(self, *paths):
        return self.rng.choice(READERS).replace("PATH", self.rng.choice(paths))

    def number(self):
        return self.rng.randint(-len(self.old), len(self.old))

    def bounds(self):
        start, stop = (self.rng.choice(["", self.number(), self.number()]) for _ in "ab")
        return f"{start}:{stop}{self.rng.choice(['', '', '', '', ':2', ':-1'])}"

    def row(self):
        a, b = self.rng.choice(self.names), self.rng.choice(self.names)
        return self.rng.choice(
            [a] * 8
            + [f"{a}[{self.bounds()}]"] * 3
            + [f"({a} + {b})", f"(['p'] + {a})", f"({a} + ['p', 'q'])", f"({a} + 'p q'.split())", f"['p', *{a}]"]
            + [f"list({a})", f"[c.upper() for c in {a}]", f"same({a})", f"Box({a}).cells", f"('p', {a})[1]"]
            + [f"({a} if flip() else {b})", "rows[1]", f"{{'k': {a}}}['k']"]
        )

    def tangled(self):
        rng, row, at, new = self.rng, self.row(), self.number(), f"v{self.count}"
        name, other = rng.choice(self.names), rng.choice(self.names)
        kind = rng.choice(["probe"] * 5 + ["assign"] * 2 + ["unpack"] * 2 + ["flow", "alter"])
        if kind == "assign":
            return Statement(f"{new} = {row}", makes=new, is_tangled=True)
        if kind == "unpack":
            targets = [rng.choice([f"{new}_{n}"] * 3 + ["_"]) for n in range(rng.randint(1, len(self.old)))]
            if rng.random() < 0.6:
                targets.insert(rng.randint(0, len(targets)), rng.choice([f"*{new}", "*_"]))
            used = "".join(f"{each}, " for each in targets if each.startswith(new))
            text = f"{', '.join(targets)}, = {row}; probe({used})"
            return Statement(text, makes=new if f"*{new}" in targets else None, is_tangled=True)
        choices = {
            "probe": [
                f"probe({row}[{at}])",
                f"probe({row}[{at}], {name}[{self.number()}])",
                f"probe(f'{{{name}[{at}]}}')",
                f"probe({row}[{self.bounds()}])",
                f"probe('-'.join({row}[{self.bounds()}]))",
                f"probe(get({row}, {at}))",
                f"probe({name}[len({name}) - {abs(at)}])",
                f"probe(operator.itemgetter({at}, 0)({row}))",
                f"probe([{name}[i] for i in ({at}, {self.number()})])",
                f"N{new} = {at}; probe({name}[N{new}], {other}[N{new}])",
                f"N{new} = {at}; probe({name}[N{new}:{self.number()}], {other}[{self.number()}:N{new}])",
                f"N{new} = {at}; probe({name}[N{new}], N{new})",
                f"f{new} = lambda r: probe(r[{at}]); f{new}({row}); f{new}({name})",
                f"probe(len({row}))",
                f"probe({row})",
            ],
            "flow": [
                f"if flip(): {name} = {row}",
                f"for _ in 'ab': probe({name}[{at}]); {name} = {row}",
                f"for each in [{row}, {other}]: probe(each[{at}])",
                f"try: {name} = {row}; 1 / flip(); {name} = {other}\nexcept ZeroDivisionError: pass",
            ],
            "alter": [
                f"{name}.append('p')",
                f"{name} += ['p']",
                f"{name}[{at}] = 'p'",
                f"{name}.insert({at}, 'p')",
                f"del {name}[{at}]",
                f"{name}.reverse()",
            ],
        }
        return Statement(rng.choice(choices[kind]), makes=name if kind == "flow" else None, is_tangled=True)

    def plain_row(self):
        a, b = self.rng.choice(self.plain_names), self.rng.choice(self.plain_names)
        return self.rng.choice(
            [a] * 8
            + [f"({a} + {b})", f"(['p'] + {a})", f"({a} + ['p', 'q'])", f"['p', *{a}]", f"list({a})", f"{a}[:]"]
            + [f"[c.upper() for c in {a}]", f"same({a})", f"('p', {a})[1]", f"{{'k': {a}}}['k']", f"next(iter([{a}]))"]
        )

    def plain(self):
        """It has to be reported if a column that it needs can't be found in the new file, and not otherwise."""
        rng, row, at, new = self.rng, self.plain_row(), self.number(), f"p{self.count}"
        name, bounds = rng.choice(self.plain_names), self.bounds()
        bounds = "0:" if bounds == ":" else bounds  # That would be a copy, which needs no column.
        choices = [
            (f"probe({row}[{at}])", None),
            (f"probe(f'{{{name}[{at}]}}')", None),
            (f"probe({name}[len({name}) - {abs(at) or 1}])", None),
            (f"probe(operator.itemgetter({at})({row}))", None),
            (f"probe([each[{at}] for each in [{name}, {name}]])", None),
            (f"probe(sorted([{name}], key=lambda r: r[{at}])[0][{at}])", None),
            (f"N{new} = {at}; probe({name}[N{new}], list({name})[N{new}])", None),
            (f"{new} = list(plain); {new}.append('p'); probe({new}[{rng.randrange(len(self.old))}])", None),
            (f"probe('-'.join({name}[{bounds}]))", None),
            (f"{new} = {name}[{bounds}]; probe({new})", new),
            (f"{new} = {row}", new),
        ]
        if rng.random() < 0.25:
            return self.plain_unpacking(row, new)
        text, makes = rng.choice(choices)
        return Statement(text, makes, self.needs_lost_column(text))

    def plain_unpacking(self, row, new):
        rng = self.rng
        size = "".join(self.result_of(Statement(f"probe(*{row})")).seen).count("'") // 2
        targets = [rng.choice([f"{new}_{n}"] * 2 + ["_"]) for n in range(size or 1)]
        start = rng.randint(0, len(targets))

        # Another target's column may come between a starred one's, unless the columns keep their order.
        is_in_order = [name for name in self.new if name in self.old] == [name for name in self.old if name in self.new]
        if star := rng.choice([None, "*_", f"*{new}" if is_in_order else None]):
            targets[start : rng.randint(start, len(targets))] = [star]
        used = [each for each in targets if each.startswith(new)]
        unpacking = f"{', '.join(targets)}, = {row}"
        if star == f"*{new}":
            needs_report = self.needs_lost_column(f"{unpacking}; probe({', '.join([new, *used])})")
            used.append(f"{new}[{rng.choice([0, 1, -1])}]")
        else:
            needs_report = self.needs_lost_column(f"{unpacking}; probe({', '.join(used)})")
        return Statement(f"{unpacking}; probe({', '.join(used)})", None, needs_report)

    def with_helper(self):
        """A plain statement whose position may be in the other script."""
        row, at, new = self.plain_row(), self.number(), f"h{self.count}"
        bounds = self.bounds()
        choices = [
            (f"def {new}(r): return r[{at}]", f"probe(tools.{new}({row}))"),
            (f"def {new}(r): return r[{at}]", f"from {self.module} import {new}; probe({new}(r={row}))"),
            (f"def {new}(r, at={at}): return r[at]", f"probe(tools.{new}({row}))"),
            (f"def {new}(r, at): return r[at]", f"probe(tools.{new}({row}, {at}))"),
            (f"def {new}(r): return r[{'0:' if bounds == ':' else bounds}]", f"probe(tools.{new}({row}))"),
            (f"def {new}(r):\n    *_, last = r\n    return last", f"probe(tools.{new}({row}))"),
            (f"def {new}(rs):\n    for r in rs:\n        yield r[{at}]", f"probe(list(tools.{new}([{row}])))"),
            (f"N{new} = {at}", f"probe({row}[tools.N{new}])"),
            (f"N{new} = {at}", f"from {self.module} import N{new} as AT{new}; probe({row}[AT{new}])"),
            (
                f"class {new}:\n    def __init__(self, r): self.r = r\n    def cell(self): return self.r[{at}]",
                f"probe(tools.{new}({row}).cell())",
            ),
        ]
        helper, text = self.rng.choice(choices)
        return Statement(text, needs_report=self.needs_lost_column(text, helper), helper=helper)

    def needs_lost_column(self, text, helper=""):
        columns = re.findall(r"([a-g])[12]", "".join(self.result_of(Statement(text, helper=helper)).seen).lower())
        return any(self.old.count(name) != 1 or self.new.count(name) != 1 for name in columns)

    def of_rates(self):
        at, bounds, new = self.number(), self.bounds(), f"r{self.count}"
        choices = [
            f"other(rate[{at}], rates[1][{bounds}])",
            f"other(len(rate), rate, same(rate)[{at}], (['p'] + rate)[{at}])",
            f"N{new} = {at}; other(rate[N{new}], rate[N{new}:], rate[N{new} - 1])",
            f"{new}_0, _, *{new}, {new}_1 = rate; other({new}_0, {new}[{at}], {new}_1)",
            f"{new} = list(rate); {new}.insert({at}, 'p'); other({new}[{self.number()}])",
            f"other({{r[0]: r[{at}] for r in rates}})",
            f"other(open({self.paths.rates}).readline().split(',')[{at}])",
        ]
        return Statement(self.rng.choice(choices), needs_report=False, must_stay=True)

    def of_both_tables(self):
        """The second table comes first, so that it's still probed if the rest needs a person and fails."""
        name, at, bounds, new = self.rng.choice(self.plain_names), self.number(), self.bounds(), f"b{self.count}"
        targets = ", ".join(f"{new}_{n}" for n in range(self.rng.randint(1, 3)))
        choices = [
            f"N{new} = {at}; other(rate[N{new}]); probe({name}[N{new}])",
            f"N{new} = {at}; other(rate[N{new}:4]); probe({name}[N{new}:4])",
            f"other(get(rate, {at})); probe({name}[{at}])",
            f"f{new} = lambda r: r[{at}]; other(f{new}(rate)); probe(f{new}({name}))",
            f"f{new} = lambda r: r[{bounds}]; other(f{new}(rate)); probe(f{new}({name}))",
            f"for each, show in [(rate, other), ({name}, probe)]: {targets}, *_ = each; show({targets})",
            f"{new} = rate; other({new}[{at}]); {new} = {name}; probe({new}[{at}])",
            f"{new} = {{'r': rate, 'c': {name}}}; other({new}['r'][{at}]); probe({new}['c'][{at}])",
            f"{new} = [rate, {name}]; other({new}[0][{at}]); probe({new}[1][{at}])",
            f"other((rate + {name})[{abs(at) % 7}]); probe((rate + {name})[{at}])",
            f"for path, show in [({self.paths.rates}, other), ({self.paths.client}, probe)]: "
            f"show(next(csv.reader(open(path)))[{at}])",
        ]
        if self.rng.random() < 0.2:
            text = f"other(tools.{new}(rate)); probe({name}[tools.N{new}])"
            return Statement(text, helper=f"N{new} = {at}\ndef {new}(r): return r[N{new}]")
        return Statement(self.rng.choice(choices))

    def of_raw_lines(self):
        """Uses a file's text in a way that isn't followed. That's reported if the file is the client's."""
        rng, paths, at, new = self.rng, self.paths, self.rng.choice([0, 1, -1]), f"t{self.count}"
        path = rng.choice(["export", paths.client, paths.again, f"str({paths.again})", paths.rates])
        file = rng.choice([f"open({path})", f"open(same({path}))", f"same(open({path}))", f"open({path}).readlines()"])
        line = rng.choice([f"next(iter({file}))", f"list({file})[1].strip()", f"open({path}).read()"])
        uses = [
            f"{line}.rsplit(',', 1)[{at}]",
            f"{line}.split(',', 2)[{at}]",
            f"{line}.partition(',')[{at}]",
            f"{line}.replace(',', ';').split(';')[{at}]",
            f"re.split(',', {line})[{at}]",
            f"{line}[3:5]",
            f"{line}.startswith('a1,b1')",
            f"{line} == 'a1,b1'",
            f"'b1' in {line}",
            f"len({line})",
            f"'%s!' % {line}",
            f"[{new}.count(',') for {new} in {file}]",
            f"[{new} + '!' for {new} in {file}]",
            f"max({file})",
            f"''.join({file})",
        ]
        use, show, needs_report = rng.choice(uses), "probe", True
        if path == paths.rates:
            show, needs_report = "other", False
        elif rng.random() < 0.1:
            use, needs_report = f"sum(1 for {new} in {file} if {new}.strip())", False
        if rng.random() < 0.3:
            helper = f"def {new}(export, same): return {use}"
            return Statement(f"{show}(tools.{new}(export, same))", None, needs_report, must_stay=True, helper=helper)
        return Statement(f"{show}({use})", None, needs_report, must_stay=True)
