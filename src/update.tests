import ./test_helpers { grown, old_header, outcome, updated, updated_script }

test "identical headers leave any bytes unchanged" (source: List<u8>) {
  expect outcome(old_header, [("a.py", source)])
    == Outcome { scripts: [Script { name: "a.py", source }] }
}

test "a script keeps its encoding and line endings" {
  (start, pound) =
    each((concat(["# coding: latin-1"]), concat([[0xa3]])), (concat(["\u{feff}"]), concat(["£"])))

  ending = each("\n", "\r\n", "\r")
  head = concat([
    start,
    ending,
    "import csv",
    ending,
    "\u{c}for r in csv.reader(f): p('",
    pound,
    "', r[",
  ])
  result = outcome(grown, [("a.py", concat([head, "3])", ending]))])
  expect result.scripts[0].source == concat([head, "4])", ending])
}

test "the rows of another file are left alone" {
  source = "import csv\nfor r in csv.reader(open('acme.csv')): r[1]\nfor r in csv.reader(open('rates.csv')): r[1]"
  expect updated_script(grown, source, Hints { inputs: ["acme"] })
    == source.replace("acme.csv')): r[1]", "acme.csv')): r[2]")
}

test "a script that isn't Python 3 is returned as it is, and reported" {
  expect updated_script(grown, "print row[1]")
    .starts_with("print row[1]\n! Python can't read this script")
}

test "a name can be declared to hold rows" {
  code = each(
    "for r in sheet.iter_rows(): r[3]",
    "def handle(r): return r[3]",
    "r = fetch(); r[3]; r = ('a', 'b'); r[1]",
  )

  expect updated_script(grown, code, Hints { row_names: ["r"] }) == code.replace("3", "4")
}

test "declared rows don't make another table the client's" {
  code = "import csv\nfor r in csv.reader(open('rates.csv')): r[1]\nfor r in fetch(): r[3]"
  expect outcome(grown, [("a.py", code.bytes)], Hints { row_names: ["r"] }) fails :several(_)
  expect updated_script(grown, code, Hints { row_names: ["r"], inputs: ["name r"] })
    == code.replace("3", "4")
}

test "positions inside f-strings are rewritten, and their plain text isn't" {
  code = each(
    `f"{row[3]} {row[3]!r:>{len(row[3])}} {{row[1]}} £ {row[3] != 'a'}"`,
    `("{row[1]}" f"{row[3]}"  # f"{row[1]}"` + "\n" + `   rf'\d{row[3]=}')`,
    `x = f"""a` + "\n" + `  {row[3]} {` + "\n" + `row[3]} {f'{row[3]}'}"""`,
    `f"{row[0], row[3]}" f"{ {'a': row[3]}['a'] }"`,
  )

  expect updated(grown, code) == code.replace("3", "4")
}

test "text that looks like a field isn't taken for one" {
  expect updated(grown, `"{row[3]}" f"{{row[3]}} {row[3]}"`) == `"{row[3]}" f"{{row[3]}} {row[4]}"`
}

test "a loop that reads the client's file and another is left, and reported" {
  code = "import csv\nfor p in ['acme.csv', 'rates.csv']:\n  for r in csv.reader(open(p)): r[1]"
  expect updated_script(grown, code, Hints { inputs: ["acme"] })
    == "{code}\n! r[1]: it isn't known which column is where in this row, after a.py:3"
}

test "an f-string of several lines inside another isn't damaged" {
  code = `f"""<ul>{f'''<li>{row[1]}` + "\n" + `</li>'''}</ul>"""`
  expect updated(grown, code).starts_with("{code}\n!")
}

test "a declared row's slice doesn't become a sum, since + may add its cells up" {
  code = "for r in frame.values: r[:2]"
  expect updated_script(grown, code, Hints { row_names: ["r"] })
    == "{code}\n! r[:2]: has to be written another way to reach \"date\", \"name\""
}
