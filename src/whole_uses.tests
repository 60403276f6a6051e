import ./test_helpers { grown, is_only_reported, is_restored }

const imports = "import collections, json, logging, pprint, random, sqlite3, typing, legacy\n"

test "a row that the standard library only reads gets its old columns" {
  use = each(
    "print(n, §, [§], sep=';')",
    "pprint.pprint(object=§)",
    "logging.getLogger().info('%s', §)",
    "'\{} \{a}'.format(§, a=repr(§))",
    "';'.join(§)",
    "';'.join(c.strip() for c in $)",
    "json.dumps(\{'cells': §})",
    "csv.writer(sys.stdout).writerow($ + [fee])",
    "write = csv.writer(open('out.csv', 'w')).writerow; write(§)",
    "out = None\ndef start():\n global out; out = csv.writer(f)\nstart(); out.writerow(§)",
    "csv.DictWriter(sys.stdout, fieldnames=§)",
    "with sqlite3.connect(p) as db: db.cursor().execute(sql, (n, *$))",
    "collections.namedtuple('Entry', §)._make(§)",
    "class Entry(typing.NamedTuple): a: str\nEntry._make(§)",
    "any(§), set(§), $.count('')",
  )

  expect is_restored(imports + use)
}

test "a row that goes to outside code, or to anything that may change or keep it, is left" {
  use = each(
    "legacy.check(row)",
    "legacy.check(tuple(row))",
    "legacy.writer().writerow(row)",
    "legacy.Entry._make(row)",
    "from legacy import print; print(row)",
    "def save(out): out.writerow(row)",
    "(legacy.out if a else csv.writer(f)).writerow(row)",
    "random.shuffle(row)",
    "collections.namedtuple('Box', 'cells')(row)",
    "collections.namedtuple('Box', 'cells')._make([row])",
    "def show(*parts): print(*parts)\nshow(row)",
  )

  expect is_only_reported(grown, imports + use)
}

test "a row is left if it may also go to the script's own method" {
  own = "class Own:\n def writerow(s, r): r[3]\n @classmethod\n def _make(c, r): r[3]\n"
  use = each(
    "(Own() if a else csv.writer(f)).writerow(row)",
    "(Own if a else collections.namedtuple('Entry', names))._make(row)",
  )

  expect is_only_reported(grown, imports + own + use)
}

test "a row is left if the call also gets rows that can't be given their old columns" {
  expect is_only_reported(grown, each("print(row, [*rows])", "print(row, lambda: row)"))
}

test "a row that's looped over or paired with names gets its old columns" {
  use = each(
    "for c in §: f(c)",
    "for c in $ + [fee]: f(c)",
    "[c for c in $ if c]",
    "\{c: 0 for x in y for c in $}",
    "def cells(): yield from $",
    "'' in $",
    "$ not in [names, ['']]",
    "sorted(§), max(§), filter(None, §), itertools.chain(§, more)",
    "dict(zip(names, §))",
    "dict(zip(§, tuple(§)))",
    "itertools.zip_longest(names, §, fillvalue='')",
    "cells = [n]; cells.extend(§); cells += §",
  )

  expect is_restored("import itertools\n{use}")
}

test "rows that are paired are all rewritten, or none is" {
  expect is_only_reported(grown, each("zip(row, next(rows))", "x = row[:]; x += y; zip(row, x)"))
}

test "a row that's looked for among rows that keep the new layout is left" {
  use = each(
    "seen = []; row in seen; seen.append(row)",
    "seen = set(); tuple(row) in seen; seen.add(tuple(row))",
    "seen = \{}; tuple(row) in seen; seen[tuple(row)] = 1",
  )

  expect is_only_reported(grown, use)
}

test "a row that's added to something unknown is left" {
  expect is_only_reported(grown, each("x.extend(row)", "x += row"))
}

test "a loop is left if a cell may be assigned before it has finished" {
  use = each(
    "for c in row: row[0] = c",
    "def fix(x): x[0] = ''\nfor a, c in zip(names, row): fix(row)",
    "pairs = zip(names, row); row[0] = a; dict(pairs)",
  )

  expect is_only_reported(grown, use)
  expect is_restored("row[0] = a\nfor a, c in zip(names, §): pass\ndict(zip(names, §)); row[0] = b")
}
