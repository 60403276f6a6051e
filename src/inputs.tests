import ./steps { Script }

fn chosen(body: Str, wanted: [Text] = []) -> List<Text> {
  source = "import csv, sys\n{body}"
  choose(Flow.of([Script { name: "a.py", source: source.bytes }]), ',', wanted).descriptions
}

const two_tables = "csv.reader(open('rates.csv'))\ncsv.reader(open(args.file))"

test "the only table is the client's, however often it's opened" {
  expect chosen("csv.reader(sys.stdin)\nopen('log.txt', 'w')") == ["sys.stdin"]
  expect chosen("csv.reader(open(sys.argv[1]))\ncsv.reader(open(sys.argv[1]))") == ["sys.argv[1]"]
  expect chosen("p = 'a.csv'\ncsv.reader(open(p))\ncsv.reader(open('a.csv'))") == ["'a.csv'"]
}

test "among several tables, the user chooses" {
  expect chosen(two_tables) fails :several(["'rates.csv'", "args.file at a.py:3"])
  expect chosen(two_tables, ["args.file"]) == ["args.file at a.py:3"]
  expect chosen(two_tables, ["args.file", "acme"]) fails :no_match("acme", _)
}

test "paths that are only spelled alike may be different files" {
  expect chosen("csv.reader(open(ask()))\ncsv.reader(open(ask()))") fails :several(_)
}

// The lines that the user has to choose from, without the script's name.
fn listed(body: Str) -> List<Text> {
  lines = chosen(body) catch problem {
    :several(found) = problem else panic("nothing was asked for")
    found
  }

  lines.map(line => line.replace("a.py:", ""))
}

test "a loop's path is listed with the line where each table is read" {
  expect listed("for p in ps:\n f = open(p)\n csv.reader(f)\n csv.DictReader(f)")
    == ["ps at 2 (read at 4)", "ps at 2 (read at 5)"]
  expect listed("for p in ps:\n csv.reader(p.open())\n csv.reader(p.open('r'))")
    == ["p.open() at 3 (read at 3)", "p.open('r') at 4 (read at 4)"]
  expect listed("for p in ps:\n csv.reader(open(p)), csv.reader(open(p))")
    == ["ps at 2 (read at 3, 1 of 2)", "ps at 2 (read at 3, 2 of 2)"]
}

test "fixed names, and loops with one reading place each, are listed by their paths alone" {
  expect listed("for p in ('a', sys.argv[1]):\n csv.reader(open(p))\n csv.reader(open(p))")
    == ["'a'", "sys.argv[1]"]
  expect listed("for p in ps: csv.reader(open(p))\nfor q in qs: csv.reader(open(q))")
    == ["ps at 2", "qs at 3"]
}

test "two picks from a folder's entries are two tables" {
  picking = each(
    "ps = sorted(glob()); a = ps[0]; b = ps[1]",
    "a, b = sorted(glob())",
    "ps = iter(glob()); a = next(ps); b = next(ps)",
  )

  expect listed("{picking}\ncsv.reader(open(a))\ncsv.reader(open(b))")
    == ["glob() at 2 (read at 3)", "glob() at 2 (read at 4)"]
}

test "lines from no known file are several tables only if a loop reads them" {
  reading = "lines = [l.decode() for l in get(u)]\n csv.reader(lines)\n csv.reader(lines)"
  expect listed("if u:\n {reading}").size == 1
  expect listed("for u in urls:\n {reading}").size == 2
}
