import ./test_helpers { grown, outcome, shown, shrunk, updated }

test "a removed column that's used by name is reported" {
  expect updated(shrunk, "record['memo'], record['net']")
    == "record['memo'], record['net']\n! 'memo': names a column that the new file doesn't have"
}

test "other ways to read the client's file are reported, and count as reading a table" {
  call = each("csv.DictReader(sys.stdin)", "pd.read_csv(sys.stdin, usecols=[1])")
  expect updated(grown, "import pandas as pd\n{call}")
    .ends_with("{call}: uses the client's file or lines in a way that isn't followed")
  expect updated(grown, "import pandas as pd\npd.read_csv('acme.csv')") fails :several(_)
}

test "code that's put together while the script runs is reported" {
  call = each("eval('row[1]')", "locals()", "vars()")
  expect updated(grown, call) == "{call}\n! {call}: can reach any variable, which isn't followed"
}

test "text of unknown origin that's split like a row is reported" {
  expect updated(grown, "for line in args.file: line.strip().split(',')[1]")
    .contains("! line.strip().split(','): this may be a row")
  code = "*_, tags = row[:1]; tags.strip().split(',')[1]; 'a,b'.split(',')"
  expect updated(grown, code) == code
}

test "a helper that nothing calls is reported if it picks by position" {
  use = each("r[1]", "r[1:]", "a, b = r")
  expect updated(grown, "def f(r): {use}").contains("nothing in these scripts calls f")
  expect updated(grown, "def f(r): r['a']") == "def f(r): r['a']"
}

// Each runs USE on an item `r` of `given`.
const ways_to_an_item: List<Text> = [
  "for r in given: USE",
  "for n, r in enumerate(given): USE",
  "for r, s in zip(given, names): USE",
  "for r in reversed(list(given)): USE",
  "for r in filter(None, given or []): USE",
  "for r in [each for each in given if each]: USE",
  "for r in given[1:]: USE",
  "for r in given[:]: USE",
  "for r in given + more: USE",
  "for r in given.values(): USE",
  "for key, r in given.items(): USE",
  "for r in given['acme']: USE",
  "for sheet in given:\n  for r in sheet: USE",
  "for n in range(len(given)): r = given[n]; USE",
  "r = next(iter(given)); USE",
  "r = given[0]; USE",
  "r = given.pop(); USE",
  "r, _ = given; USE",
  "_, *rest = given\n for r in rest: USE",
  "def key(r): USE\n sorted(given, key=key)",
  "def helper(r): USE\n for each in given: helper(each)",
]

const uncalled =
  "this may be a row, but nothing in these scripts calls f. If so, name it with --row"

test "an item of an uncalled helper's argument is reported as the argument is" {
  (use, quoted) =
    each(("r[1]", "r[1]"), ("r[-1]", "r[-1]"), ("r[1:]", "r[1:]"), ("a, b = r", "a, b"))
  code = "def f(given):\n {each(ways_to_an_item).replace("USE", use)}"
  expect updated(grown, code).starts_with("{code}\n!")
  expect updated(grown, code).contains("! {quoted}: {uncalled}")
  expect not updated(grown, "{code}\nf(unknown)").contains("!")
}

test "an item's cells, and what's looked up by name, aren't taken for rows" {
  code =
    "def f(given):\n for r in given: r['date'][:4]; r.date[:4]; r[1][:4]; a, b = r; a[0]; r[n][0]"
  expect updated(grown, code) == "{code}\n! r[1]: {uncalled}\n! a, b: {uncalled}"
  expect not updated(grown, "def f(given): given['date'][:4]; given.get('date')[:4]").contains("!")
}

test "a script in which no rows are found is reported" {
  expect shown(outcome(grown, [("a.py", "for r in sheet: r[1]".bytes), ("b.py", "X = 1".bytes)]))
    == "for r in sheet: r[1]\nX = 1\n! no rows were found in this script. If a variable holds them, name it with --row"
}

test "if no table is found and nothing else is reported, every script is" {
  code = each("", "rates = dict(l.split('\\t') for l in open('rates'))\nfor r in load(): r[2]")
  concerns = outcome(grown, [("a.py", code.bytes), ("b.py", "X = 1".bytes)]).concerns
  expect concerns.map(concern => concern.script) == [0, 1]
  expect concerns.all(concern => concern.text.starts_with("no rows were found"))
}
