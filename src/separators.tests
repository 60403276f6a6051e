import ./header
import ./steps { Script }
import ./update { Hints }

// What's reported of a reader, without the reader's own code.
fn reports(old_header: Str, new_header: Str, options: Str) -> Text {
  reader = "csv.reader(open(p){options})"
  scripts = [Script { name: "a.py", source: "import csv\n{reader}".bytes }]
  outcome = update.run(scripts, header.parse(old_header), header.parse(new_header), Hints {})
  outcome.concerns.map(remark => Text(remark.text.trim_prefix("{reader}: "))).join(". ")
}

test reports {
  "a,b", "b,a", ", delimiter='\\t'" => `splits at a tab, but the file's separator is ","`
  "a\tb", "b\ta", ", delimiter=' '" => `splits at " ", but the file's separator is a tab`
  "a;b", "b", ""                    => `splits at ",", but the file's separator is ";"`
  "a", "b", ", delimiter=';'"       => ""
  "a;b", "b;a", ", args.dialect"    => ""
  "a;b", "b,a", ""                  => `the file's separator was ";", and is now ","`
  "a,b", "b;a", ""                  => `the file's separator was ",", and is now ";"`
}

test "the uses of such a reader's rows are left, and another table's reader isn't checked" {
  source = """
    import csv
    def load(path, sep): return csv.reader(open(path), delimiter=sep)
    for row in load('acme', ','): row[0], row[1:], len(row)
    for rate in load('rates', '|'): rate[0]
    """

  scripts = [Script { name: "a.py", source: source.bytes }]
  outcome =
    update.run(scripts, header.parse("a;b"), header.parse("b;a"), Hints { inputs: ["acme"] })
  unknown = "it isn't known which column is where in this row, after a.py:2"
  expect outcome.scripts == scripts
  expect outcome.concerns.map(remark => copy remark.text) == [
    `csv.reader(open(path), delimiter=sep): splits at ",", but the file's separator is ";"`,
    "row[0]: {unknown}",
    "row[1:]: {unknown}",
    "len(row): {unknown}",
  ]
}
