import ./test_helpers { concern_texts, outcome }
import ./steps { Script }
import ./update { Hints }

// What's reported of a reader, without the reader's own code.
fn reports(before: Str, new_header: Str, options: Str) -> Text {
  reader = "csv.reader(open(p){options})"
  result = outcome(new_header, [("a.py", "import csv\n{reader}".bytes)], before: before)
  concern_texts(result).map(text => Text(text.trim_prefix("{reader}: "))).join(". ")
}

test reports {
  "a,b", "b,a", ", delimiter='\\t'" => `splits at a tab, but the file's separator is ","`
  "a\tb", "b\ta", ", delimiter=' '" => `splits at " ", but the file's separator is a tab`
  "a;b", "b", ""                    => `splits at ",", but the file's separator is ";"`
  "a", "b", ", delimiter=';'"       => ""
  "a;b", "b;a", ", args.dialect"    => ""
  "a;b", "b,a", ""                  => `the file's separator was ";", and is now ","`
  "a,b", "b;a", ""                  => `the file's separator was ",", and is now ";"`
}

test "the uses of such a reader's rows are left, and another table's reader isn't checked" {
  source = """
    import csv
    def load(path, sep): return csv.reader(open(path), delimiter=sep)
    for row in load('acme', ','): row[0], row[1:], len(row)
    for rate in load('rates', '|'): rate[0]
    """

  result = outcome("b;a", [("a.py", source.bytes)], Hints { inputs: ["acme"] }, before: "a;b")
  unknown = "it isn't known which column is where in this row, after a.py:2"
  expect result.scripts == [Script { name: "a.py", source: source.bytes }]
  expect concern_texts(result) == [
    `csv.reader(open(path), delimiter=sep): splits at ",", but the file's separator is ";"`,
    "row[0]: {unknown}",
    "row[1:]: {unknown}",
    "len(row): {unknown}",
  ]
}
