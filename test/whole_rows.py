#!/usr/bin/env python3
"""Has Python judge --whole-rows in the built program, $PROGRAM, on generated scripts and headers.

A statement that isn't reported has to give on the new file what it gave on the old one. One that's reported has to give
either that, or what it gives without the option. A plain one is only reported if a column is lost.

The saved scripts are then taken through a second change of layout, and judged again. Some further rounds rename columns
in the first change.

An optional argument gives the number of rounds.
"""
import collections
import concurrent.futures
import contextlib
import pathlib
import random
import re
import sys
import tempfile

from renumbering import Fault, renumber, reported_lines, statements_at
from running import run
from scruffing import COMMENT, scruffy
from writing import Statement, headers, some_renames

SCRIPTS_PER_ROUND, STATEMENTS_PER_SCRIPT = 25, 8
DIVIDER = "\n# next\n"

# Each statement reads the file for itself, so that one's changes to a row don't stop another's edits.
OPENING = """import collections, copy, csv, io, itertools, json, sqlite3
NAMES = NAMES_HERE; Entry = collections.namedtuple('Entry', NAMES)"""
READING = "rows = list(csv.reader(open('client'))); row = rows[0]; text = io.StringIO(); out = csv.writer(text)\n"

# R is a row, and S is a list of them. N is the old number of columns, and AT is one of their positions.
PLAIN_ROWS = ["row", "row", "list(row)", "tuple(row)", "row[:]", "copy.copy(row)", "[c.upper() for c in row]"]
JOINED_ROWS = ["(row + ['p'])", "['p', *row]", "('p q'.split() + row + row)", "(row if flip() else rows[1])"]
ODD_ROWS = ["rows[1]", "next(iter([]), None)", "(row or [])", "(c.upper() for c in row)", "(y := row)", "row[1:]"]
PLAIN_LISTS = ["rows", "rows[1:]", "[tuple(r) for r in rows]", "(r for r in rows if r)", "csv.reader(open('client'))"]
ODD_LISTS = ["[NAMES, row]", "[r + ['p'] for r in rows]", "[map(str.upper, r) for r in rows]", "[(y := row)]"]

PLAIN_USES = [
    "probe(*R, row[AT])",
    "probe(Entry(*R), Entry._make(R))",
    "probe(R == [name + '1' for name in NAMES], R < R)",
    "x = R; probe(f'{x}', '%s' % (x,), str(x), x[AT])",
    "probe('{} {}'.format(R, [R]), json.dumps(R))",
    "probe('-'.join(R), any(R), sorted(R), 'x1' in R, R.count('y1'))",
    "out.writerow(R); print(R, file=text); probe(text.getvalue())",
    "for c in R: probe(c)",
    "probe(dict(zip(NAMES, R)), list(zip(R, R)))",
    "x = [c * 2 for c in R]; probe(x[AT], *x)",
    "x = ['p']; x += R; x.extend(R); probe(x)",
    "def f_ID(r): probe(*r)\nf_ID(R)",
    "probe(len(R) == N, len(R) < N, N <= len(R), len(R) != len(rows[1]))",
    "W_ID = N; n = len(R); probe(n > W_ID, n != W_ID)",
    "out.writerows(S); probe(text.getvalue())",
    "probe(list(map(Entry._make, S)), list(itertools.starmap(Entry, S)))",
    "db = sqlite3.connect(':memory:'); db.execute(f'create table t({\",\".join(NAMES)})')\n"
    "db.executemany(f'insert into t values({\",\".join(\"?\" * N)})', S); probe(list(db.execute('select * from t')))",
]
ODD_USES = [
    "at = R.index('a1'); probe(row[at])",
    "at = [c * 1 for c in R].index('a1'); probe(row[at])",
    "at = row.index('a1'); probe([c * 2 for c in R][at])",
    "for at, c in enumerate(R): probe(c == row[at])",
    "probe([c == row[at] for at, c in zip(range(99), R)])",
    "at = 0\nfor c in R:\n    probe(c == row[at])\n    at += 1",
    "x = [c * 2 for c in R] if flip() else row; probe(x[AT])",
    "W_ID = AT; probe([c * 2 for c in R][W_ID], row[W_ID])",
    "probe(len([c * 2 for c in R]) == len(row))",
    "x = R; probe(*x)",
    "x = R; probe(x == row)",
    "first, *x = R; probe(first, *x)",
    "first, *x = R; probe(len(x) == N)",
    "seen = set(); seen.add(tuple(row)); probe(tuple(R) in seen)",
    "probe(R in rows)",
    "row.append('p'); probe(*R)",
    "row.reverse(); probe(*R)",
    "for c in R:\n    row[AT] = 'p'\n    probe(c)",
    "x = zip(NAMES, R); row[AT] = 'p'; probe(list(x))",
    "def f_ID(r): probe(*r)\nf_ID(R); f_ID(next(csv.reader(open('rates'))))",
    "W_ID = N; probe(len(R) == W_ID, len(NAMES) == W_ID)",
    "probe(N - 1 < len(R) <= N)",
    "probe(json.dumps(list(S)))",
]


def write_statement(rng, old, number):
    is_plain = rng.random() < 0.5
    use = rng.choice(PLAIN_USES if is_plain else PLAIN_USES + ODD_USES)
    choices = {
        "R": PLAIN_ROWS if is_plain else PLAIN_ROWS + JOINED_ROWS + ODD_ROWS,
        "S": PLAIN_LISTS if is_plain else PLAIN_LISTS + ODD_LISTS,
        "N": [str(len(old))],
        "AT": [str(rng.randrange(-len(old), len(old)))],
    }
    chosen = {name: rng.choice(options) for name, options in choices.items()}
    text = re.sub(r"\b(R|S|N|AT)\b", lambda name: chosen[name[0]], use).replace("ID", str(number))
    return Statement(READING + text, needs_report=False if is_plain else None)


def write_script(rng, old, is_scruffy):
    """Keeps only the statements that work on the old file, and show what they hold."""
    script = [Statement(OPENING.replace("NAMES_HERE", repr(old)), needs_report=False)]
    while len(script) <= STATEMENTS_PER_SCRIPT:
        statement = write_statement(rng, old, len(script))
        with contextlib.suppress(Exception):
            result = run([script[0], statement], old)[-1]
            if not result.error and " at 0x" not in str(result.seen):
                script.append(statement)
    for statement in script:
        if is_scruffy and not re.search(r'"|:=', statement.text):  # scruffy would put spaces inside those.
            statement.text = scruffy(statement.text, rng, True)
    return script


def edited(scripts, old, new, renames, *options):
    """Returns each script as it's saved, with the numbers of its statements that are reported."""
    names = [f"s{n}.py" for n in range(len(scripts))]
    for name, script in zip(names, scripts):
        pathlib.Path(name).write_text(DIVIDER.join(statement.text for statement in script))
    result = renumber(old, new, *options, "--input", "client", "--out", "new", *names, renames=renames)
    assert result.returncode in (0, 1), result.stderr
    lines = reported_lines(result.stdout, ignoring="names a column")
    for name, script in zip(names, scripts):
        texts = pathlib.Path("new", name).read_text().split(DIVIDER)
        saved = [Statement(text, needs_report=each.needs_report) for text, each in zip(texts, script, strict=True)]
        yield saved, statements_at(lines[name], [each.text for each in script])


def results(script, header):
    """A statement that's left to a person may fail in ways that `run` doesn't expect."""
    for statement in script:
        try:
            yield run([script[0], statement], header)[-1]
        except Exception as error:
            yield repr(error)


def judge(scripts, old, new, renames, tally):
    """Returns the saved scripts, without the statements that were reported."""
    loses_a_column = any(old.count(name) != 1 or new.count(name) != 1 for name in old)
    runs = zip(scripts, list(edited(scripts, old, new, renames, "--whole-rows")), list(edited(scripts, old, new, renames)))
    mended = []
    for script, (saved, reported), (plain, reported_anyway) in runs:
        outcomes = zip(script, saved, results(script, old), results(saved, new), results(plain, new))
        for number, (statement, now, before, after, without) in enumerate(outcomes):
            change = f"from {old} to {new}:\n{statement}\nbecame\n{now}\n"
            if after != before and (number not in reported or after != without):
                raise Fault(f"{change}which gave {after} for {before}")
            if number in reported - reported_anyway:
                raise Fault(f"{change}and is only reported with the option")
            if number in reported and statement.needs_report is False and not loses_a_column:
                raise Fault(f"{change}and was needlessly reported")
            if now.text.count(COMMENT) != statement.text.count(COMMENT):
                raise Fault(f"{change}which has other comments")
            tally["mended"] += number in reported_anyway - reported
            tally["reported"] += number in reported
        mended.append([each for number, each in enumerate(saved) if number not in reported])
    return mended


def play(seed, has_renames=False):
    rng, tally = random.Random(seed), collections.Counter()
    old, new = headers(rng, has_repeat=False)
    scripts = [write_script(rng, old, n % 3 == 0) for n in range(SCRIPTS_PER_ROUND)]
    if seed % 10 == 9:
        new.append(rng.choice(old))
    with tempfile.TemporaryDirectory(dir=".") as folder, contextlib.chdir(folder):
        mended = judge(scripts, old, new, some_renames(rng, old, new) if has_renames else {}, tally)
        later = rng.sample([*new, "w"], len(new) + 1)
        judge(mended, new, later, {}, collections.Counter())
    return tally


def main(rounds):
    with concurrent.futures.ProcessPoolExecutor(max_workers=4) as pool:
        tally = sum(pool.map(play, range(rounds)), collections.Counter())
        list(pool.map(play, range(rounds // 5), [True] * rounds))
    print(dict(tally))

    # These keep the test from passing with little to judge.
    statements = rounds * SCRIPTS_PER_ROUND * STATEMENTS_PER_SCRIPT
    assert tally["mended"] > statements / 3 and tally["reported"] > statements / 5


if __name__ == "__main__":
    main(int(sys.argv[1]) if sys.argv[1:] else 30)
