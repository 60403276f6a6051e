import ./test_helpers { grown, outcome, updated, updated_script }
import ./update { Hints }

test "rows are followed into helpers and back out" {
  expect updated(grown, "def net(r, *, at=3): return r[at]\nnet(r=row)")
    == "def net(r, *, at=4): return r[at]\nnet(r=row)"
  expect updated(grown, "def same(x): return x\nsame(row)[1]; same('text')[1]")
    == "def same(x): return x\nsame(row)[2]; same('text')[1]"
  expect updated(grown, "name = lambda r: r[1]\nname(row)") == "name = lambda r: r[2]\nname(row)"
}

test "a position that's passed to a helper is rewritten at each call" {
  helper = "def get(r, i): return r[i].strip()\n"
  expect updated(grown, "{helper}get(row, 1); get(row, -1); get(row[2:], 1)")
    == "{helper}get(row, 2); get(row, -2); get(row[3:6], 1)"
}

test "generators, closures and recursion are followed" {
  code = """
    def paid(source):
      for r in source:
        if r[3]: yield r
    def again(source): yield from paid(source)
    def walk(r, n): return walk(r, n - 1) if n else (lambda: r[3])()
    for x in again(rows): walk(x, 5)
    """

  expect updated(grown, code) == code.replace("r[3]", "r[4]")
}

test "a helper that also gets something else is left" {
  other_use = each("second(row[2:])", "second('text')", "register(second)", "second(*more)")
  code = "def second(r): return r[1]\nsecond(row); {other_use}"
  expect updated(grown, code).contains("return r[1]\n")
  expect updated(grown, code).contains("\n! r[1]: has to change to reach \"name\"")
}

test "a row that goes into *args is reported" {
  expect updated(grown, "def f(*all): all[0][1]\nf(row)").contains("\n! f(row): uses the whole row")
}

test "a function that nothing calls is still read, before its helpers" {
  code = each(
    "def name(r): return r[1]\ndef main(): name(next(rows))",
    "name = lambda r: r[1]\ndef main(): name(next(rows))",
    "def main(): (lambda r: r[1])(next(rows))",
  )

  expect updated(grown, code) == code.replace("r[1]", "r[2]")
}

test "rows that are returned to an unknown caller are reported" {
  expect updated(grown, "def load(): return rows").contains("\n! def load: uses the whole row")
}

test "one helper may open several files" {
  source = """
    import csv
    def first(name): return next(csv.reader(open('in/' + name)))
    first('acme')[1]; first('rates')[1]
    """

  expect outcome(grown, [("a.py", source.bytes)]) fails :several(_)
  expect updated_script(grown, source, Hints { inputs: ["acme"] })
    == source.replace("('acme')[1]", "('acme')[2]")
}

test "helpers that call each other many times over don't multiply the work" {
  var code = Text("def f0(r): return r[3]\n")
  for level in 1..=6 {
    code.add("def f{level}(r): return [{"f{level - 1}(r), ".repeat(40)}]\n")
  }

  code.add("f6(row)")
  expect updated(grown, code) == code.replace("[3]", "[4]")
}

test "a reading helper that's called through unseen code counts once for each call" {
  calls = each(
    "net = cache(net)\nnet('acme')\nnet('birch')",
    "pool.submit(net, 'acme')\npool.submit(net, 'birch')",
  )

  source = "import csv\ndef net(path): return next(csv.reader(open(path)))[3]\n{calls}"
  expect outcome(grown, [("a.py", source.bytes)]) fails :several(_)
}
