import ./test_helpers {
  grown, is_only_reported, is_restored, longer, reordered, restored, shrunk, updated_script,
}
import ./update { Hints }

test "a row that's spread, compared or formatted gets its old columns" {
  expect is_restored(
    each(
      "f(*$)",
      "f(a, *$, b, *$)",
      "def f(*cells): pass\nf(*$)",
      "$ == names",
      "a < $ <= $",
      "(n, §) != last",
      `f"{$} {$!r:>40}"`,
      "'%s' % $",
      "'%s %s' % (n, §)",
      "'%(a)s' % \{'a': §}",
      "str(§)",
    )
  )
}

test "a copy or a join is made from the old columns" {
  made = each(
    "tuple(§)",
    "list(tuple(§))",
    "$[:]",
    "$.copy()",
    "copy.deepcopy(§)",
    "$ + [fee]",
    "more + $ + $",
    "[n, *$]",
    "[c.strip() for c in $]",
    "(c.strip() for c in $)",
    "map(str.strip, §)",
    "($ if a else [])",
  )

  expect is_restored("import copy; f(*{made})")
}

test "the variable keeps the new layout" {
  expect restored(grown, "f(*row); row[2]") == "f(*(row[0:1] + row[2:6])); row[3]"
  expect restored(grown, "x = row + [fee]; f(*x); x[5]")
    == "x = row + [fee]; f(*(x[0:1] + x[2:6] + x[7:8])); x[7]"
}

test "each run of neighbors is one slice with both bounds" {
  expect restored(longer, "f(*row)") == "f(*row[0:5])"
  expect restored(reordered, "f(*row)")
    == "f(*(row[0:1] + row[3:4] + row[2:3] + row[4:5] + row[1:2]))"
  expect restored("x,date,name,memo,net,vat", "f(*row)") == "f(*row[1:6])"
}

test "only a name is repeated, and not one that may hold an array" {
  expect restored(longer, "f(*next(rows)); f(*[row][row[4] > 0])")
    == "f(*next(rows)[0:5]); f(*[row][row[4] > 0][0:5])"
  expect is_only_reported(grown, each("f(*next(rows))", "f(*(x := row))", "f(*(row or []))"))
  code = "for r in sheet: f(*r)"
  hints = Hints { row_names: ["r"], whole_rows: true }
  expect updated_script(longer, code, hints) == "for r in sheet: f(*r[0:5])"
  expect updated_script(grown, code, hints).starts_with("{code}\n! *r: uses the whole")
}

test "a row whose last cell loses the line's ending is rewritten, and reported once" {
  (use, edited, reported) = each(("r", "r[0:5]", "r"), ("list(r)", "list(r[0:5])", "list(r)"))
  start = "for line in sys.stdin: r = line.split(',');"
  expect restored(longer, "{start} f(*{use})")
    == "{start} f(*{edited})\n! {reported}: the line's ending was on \"vat\", and is now on "
      + "\"currency\". Strip it before the split"
}

test "a row with a removed or repeated column is left" {
  expect is_only_reported(each(shrunk, "date,name,memo,net,vat,net"), "f(*row); row == names")
}

test "a row that's shifted or appended to is left" {
  expect is_only_reported(
    grown,
    "{each("row.pop()", "row.insert(0, a)", "row.append(a)")}; f(*row)",
  )
}

test "a use that also serves other values is left" {
  expect is_only_reported(
    grown,
    "def g(x): f(*x)\ng(row); g({each("rate", "row[1:]", "row + [a]", "['a']")})",
  )
  expect is_only_reported(longer, "x = row if a else b; f(*x)")
}

test "what can't be sliced is left" {
  expect is_only_reported(
    longer,
    each(
      "x = (c.strip() for c in row); f(*x)",
      "x = map(str.strip, row); f(*x)",
      "from tqdm import tqdm; f(*tqdm(row))",
      "x = next(rows, None); x == names",
      "x = next(rows, None); f(*(x or names))",
    ),
  )

  expect restored(longer, "x = next(rows, None); f(*x); tuple(x) == names")
    == "x = next(rows, None); f(*x[0:5]); tuple(x[0:5]) == names"
}

test "a use's rows are all rewritten, or none is" {
  expect is_only_reported(
    grown,
    each("row == next(rows)", "(row, rows) == x", "row == [row for _ in x]"),
  )
}

test "a row that's passed on whole, inside what's spread, is left" {
  expect is_only_reported(grown, each("f(*[row])", "f(*(n, row))", "f(*rows)"))
}

test "an f-string that prints its own code is left" {
  expect is_only_reported(grown, each(`f"{row=}"`, `f"{(row) = !r}"`))
}

test "a row is left if a cell may be assigned while it's being used" {
  expect is_only_reported(longer, "def fix(x): x[0] = ''\n'%s %s' % (row, fix(row))")
  expect restored(longer, "row[0] = a; f(*row); row[0] = b")
    == "row[0] = a; f(*row[0:5]); row[0] = b"
}

const batches =
  "import collections, itertools, json, sqlite3, legacy\nout = csv.writer(sys.stdout)\n"

// In the code, < and > are around the rows that become a generator.
fn is_wrapped(code: Str) -> Bool {
  restored(grown, batches + code.replace("<", "").replace(">", ""))
    == batches + code.replace("<", "(r[0:1] + r[2:6] for r in ").replace(">", ")")
}

test "rows that are written, inserted or mapped to records each get their old columns" {
  use = each(
    "out.writerows(X)",
    "sqlite3.connect(p).executemany(sql, X)",
    "map(collections.namedtuple('Entry', names)._make, X)",
    "class Entry: pass\nitertools.starmap(Entry, X)",
    "'\\n'.join(map(','.join, X))",
  )

  rows = each(
    "<rows>",
    "<[row] + list(rows)[1:]>",
    "<[tuple(r) for r in rows]>",
    "<rows> if a else []",
    "<rows or []>",
  )

  expect is_wrapped(use.replace("X", rows))
}

test "the rows may be a lone generator, be named r, or have edits of their own" {
  expect is_wrapped("out.writerows<(x for x in rows if x[0])>")
  expect is_wrapped("r = list(rows); out.writerows(<r>)")
  expect restored(longer, "{batches}out.writerows(sorted(rows, key=lambda x: x[-1]))")
    == "{batches}out.writerows((r[0:5] for r in sorted(rows, key=lambda x: x[-2])))"
}

test "any other use of all the rows is left" {
  use = each(
    "sorted(rows)",
    "print(list(rows))",
    "json.dump(list(rows), f)",
    "zip(*rows)",
    "filter(any, rows)",
    "map(legacy.check, rows)",
    "itertools.starmap(legacy.Entry, rows)",
    "legacy.writerows(rows)",
    "out.writerows([names] + list(rows))",
    "out.writerows(\{'k': row})",
    "out.writerows(map(str.strip, r) for r in rows)",
    "out.writerows([r for r in rows if (last := r)])",
  )

  expect is_only_reported(grown, batches + use)
  expect is_only_reported(shrunk, "{batches}out.writerows(rows)")
}

test "rows whose last cells lose the line's ending are rewritten, and reported" {
  expect restored(longer, "{batches}x = [line.split(',') for line in sys.stdin]; out.writerows(x)")
    .contains("out.writerows((r[0:5] for r in x))\n! x: the line's ending was on")
}
