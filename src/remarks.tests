import ./test_helpers { grown, outcome }
import ./update { Hints }

test "each change is listed with its line and column" {
  source = "import csv\nNET = -2\nfor r in csv.reader(f): r[NET], r[1], r[0]"
  expect outcome(grown, [("a.py", source.bytes)]).changes.map(each => (each.line, each.text))
    == [(2, "-2 -> -3 (\"net\")"), (3, "r[1] -> r[2] (\"name\")")]
}

// Each is a row with no edit of its own, or with others inside it.
const bases: List<Text> = [
  "row",
  "pick(row, row[1])",
  "pick(row, row[(1):(3)])",
  "max(rows, key=lambda r: r[-1])",
]

const uses: List<Text> = [
  "ROW[2]",
  "ROW[2:4]",
  "ROW[(1):(3)]",
  "ROW[1:  # from the name\n 3]",
  "ROW[- 4:- 2]",
  "operator.itemgetter(1, 3)(ROW)",
  "out.writerows([ROW])",
]

test "each edited piece of code is listed once, as it's saved" {
  code = each(uses).replace("ROW", each(bases))
  start = "import csv, operator, sys\ndef pick(r, _): return r\nout = csv.writer(sys.stdout)"
  source = "{start}\nrows = list(csv.reader(f)); row = rows[1]\n{code}"
  result = outcome(grown, [("a.py", source.bytes)], Hints { whole_rows: true })
  listed = result.changes.map(change => change.text.cut_text(" -> "))
  expect not listed.is_empty() and Set.of(listed.map(each => Text(each.0))).size == listed.size
  for (_, rest) in listed {
    now = rest?.cut_text(" (\"").0 else panic("a change has an arrow")
    expect one_line(result.scripts[0].source).contains(now)
  }
}

test "code that picks several columns is listed with all of them" {
  source = "import csv, operator\nmap(operator.itemgetter(3, 0, 1), csv.reader(f))"
  expect outcome(grown, [("a.py", source.bytes)]).changes.map(each => copy each.text)
    == [`operator.itemgetter(3, 0, 1) -> operator.itemgetter(4, 0, 2) ("net", "name")`]
}
