import ./examples { grown, is_only_reported, is_restored }

const imports = "import collections, json, logging, pprint, random, sqlite3, typing, legacy\n"

test "a row that the standard library only reads gets its old columns" {
  use = each(
    "print(n, §, [§], sep=';')",
    "pprint.pprint(object=§)",
    "logging.getLogger().info('%s', §)",
    "'\{} \{a}'.format(§, a=repr(§))",
    "';'.join(§)",
    "';'.join(c.strip() for c in $)",
    "json.dumps(\{'cells': §})",
    "csv.writer(sys.stdout).writerow($ + [fee])",
    "write = csv.writer(open('out.csv', 'w')).writerow; write(§)",
    "out = None\ndef start():\n global out; out = csv.writer(f)\nstart(); out.writerow(§)",
    "csv.DictWriter(sys.stdout, fieldnames=§)",
    "with sqlite3.connect(p) as db: db.cursor().execute(sql, (n, *$))",
    "collections.namedtuple('Entry', §)._make(§)",
    "class Entry(typing.NamedTuple): a: str\nEntry._make(§)",
    "any(§), set(§), $.count('')",
  )

  expect is_restored(imports + use)
}

test "a row that goes to outside code, or to anything that may change or keep it, is left" {
  use = each(
    "legacy.check(row)",
    "legacy.check(tuple(row))",
    "legacy.writer().writerow(row)",
    "legacy.Entry._make(row)",
    "from legacy import print; print(row)",
    "def save(out): out.writerow(row)",
    "(legacy.out if a else csv.writer(f)).writerow(row)",
    "random.shuffle(row)",
    "collections.namedtuple('Box', 'cells')(row)",
    "collections.namedtuple('Box', 'cells')._make([row])",
    "def show(*parts): print(*parts)\nshow(row)",
  )

  expect is_only_reported(grown, imports + use)
}

test "a row is left if it may also go to the script's own method" {
  own = "class Own:\n def writerow(s, r): r[3]\n @classmethod\n def _make(c, r): r[3]\n"
  use = each(
    "(Own() if a else csv.writer(f)).writerow(row)",
    "(Own if a else collections.namedtuple('Entry', names))._make(row)",
  )

  expect is_only_reported(grown, imports + own + use)
}

test "a row is left if the call also gets rows that can't be given their old columns" {
  expect is_only_reported(grown, each("print(row, [*rows])", "print(row, lambda: row)"))
}
