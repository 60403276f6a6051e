import ./steps { Script }

fn chosen(body: Str, wanted: [Text] = []) -> List<Text> {
  source = "import csv, sys\n{body}"
  choose(Flow.of([Script { name: "a.py", source: source.bytes }]), ',', wanted).descriptions
}

const two_tables = "csv.reader(open('rates.csv'))\ncsv.reader(open(args.file))"

test "the only table is the client's, however often it's opened" {
  expect chosen("csv.reader(sys.stdin)\nopen('log.txt', 'w')") == ["sys.stdin"]
  expect chosen("csv.reader(open(sys.argv[1]))\ncsv.reader(open(sys.argv[1]))") == ["sys.argv[1]"]
  expect chosen("p = 'a.csv'\ncsv.reader(open(p))\ncsv.reader(open('a.csv'))") == ["'a.csv'"]
}

test "among several tables, the user chooses" {
  expect chosen(two_tables) fails :several(["'rates.csv'", "args.file at a.py:3"])
  expect chosen(two_tables, ["args.file"]) == ["args.file at a.py:3"]
  expect chosen(two_tables, ["args.file", "acme"]) fails :no_match("acme", _)
}

test "paths that are only spelled alike may be different files" {
  expect chosen("csv.reader(open(ask()))\ncsv.reader(open(ask()))") fails :several(_)
}
