import ./examples { grown, outcome, shown, shrunk, updated }

test "a removed column that's used by name is reported" {
  expect updated(shrunk, "record['memo'], record['net']")
    == "record['memo'], record['net']\n! 'memo': names a column that the new file doesn't have"
}

test "other ways to read the client's file are reported, and count as reading a table" {
  call = each("csv.DictReader(sys.stdin)", "pd.read_csv(sys.stdin, usecols=[1])")
  expect updated(grown, "import pandas as pd\n{call}")
    .ends_with("{call}: uses the client's file or lines in a way that isn't followed")
  expect updated(grown, "import pandas as pd\npd.read_csv('acme.csv')") fails :several(_)
}

test "code that's put together while the script runs is reported" {
  call = each("eval('row[1]')", "locals()", "vars()")
  expect updated(grown, call) == "{call}\n! {call}: can reach any variable, which isn't followed"
}

test "text of unknown origin that's split like a row is reported" {
  expect updated(grown, "for line in args.file: line.strip().split(',')[1]")
    .contains("! line.strip().split(','): this may be a row")
  code = "*_, tags = row[:1]; tags.strip().split(',')[1]; 'a,b'.split(',')"
  expect updated(grown, code) == code
}

test "a helper that nothing calls is reported if it picks by position" {
  use = each("r[1]", "r[1:]", "a, b = r")
  expect updated(grown, "def f(r): {use}").contains("nothing in these scripts calls f")
  expect updated(grown, "def f(r): r['a']") == "def f(r): r['a']"
}

test "a script in which no rows are found is reported" {
  expect shown(outcome(grown, [("a.py", "for r in sheet: r[1]".bytes), ("b.py", "X = 1".bytes)]))
    == "for r in sheet: r[1]\nX = 1\n! no rows were found in this script. If a variable holds them, name it with --row"
}
