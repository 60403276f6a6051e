// Tries each place in Python's syntax where a value can leave what's followed, with each kind of
// value that mustn't leave unnoticed.
import ./test_helpers { concern_texts, grown, outcome, updated, updated_script }

// X is the value, and f and y are unknown.
const exits: List<Text> = [
  "f(X)",
  "f(k=X)",
  "f(*X)",
  "f(*y, X)",
  "f(**X)",
  "y.f(X)",
  "X()",
  "X.k",
  "X.f()",
  "f([X])",
  "f((X, y))",
  "f(\{'k': X})",
  "f(\{**X})",
  "f(lambda: X)",
  "f(X for _ in y)",
  "f(X or y)",
  "f(X if y else y)",
  "f(k := X)",
  "f(next(y, X))",
  "f(copy.copy(X))",
  "f(X[:])",
  "f(io.StringIO(X))",
  "-X",
  "X * y",
  "y % X",
  "X < y",
  "X in y",
  "y in X",
  "f'\{X}'",
  "f'\{y:\{X}}'",
  "\{X}",
  "\{X: y}",
  "\{X for _ in y}",
  "\{X: y for _ in y}",
  "y[X]",
  "y[X, y]",
  "y[X:]",
  "y[:X]",
  "y[::X]",
  "y.k = X",
  "y[y] = X",
  "y[X] = y",
  "y[:y] = X",
  "y[X:] = y",
  "y += X",
  "y -= X",
  "y.k += X",
  "del y[X]",
  "del y[:X]",
  "assert y, X",
  "raise X",
  "raise y from X",
  "match X:\n case _: pass",
  "class C(k=X): pass",
  "@X\ndef g(): pass",
  "def g(k=X): return k",
  "def g(): yield X",
  "async def g(): return await X",
  "sorted(y, reverse=X)",
  "enumerate(y, X)",
  "itertools.islice(y, X)",
  "open(y, X)",
  "eval(y, X)",
]

fn concerns(value: Str, exit: Str) -> List<Text> {
  source = """
    import copy, csv, io, itertools
    file = open('acme.csv'); line = next(file); row = next(csv.reader(file)); NET = 3; row[NET]
    {exit.replace("X", value)}
    """

  result = outcome(grown, [("a.py", source.bytes)])
  expect result.scripts[0].source.ends_with(exit.replace("X", value))
  concern_texts(result)
}

test "a row that isn't followed is reported" {
  expect concerns("row", each(exits))
    .any(text => text.contains("uses the whole row") or text.contains("which column is where"))
}

test "the client's file or line is reported where it isn't followed" {
  expect concerns(each("line", "file"), each(exits))
    .any(text => text.ends_with("in a way that isn't followed"))
}

test "a constant that's also used in a way that isn't followed stays as it is" {
  expect concerns("NET", each(exits)).any(text => text.starts_with("row[NET]: has to change"))
}

test "with none of those, nothing is reported" {
  expect concerns("y", each(exits).replace("eval", "f")) == []
}

test "a line isn't followed once its separators may have changed" {
  use = each(
    "line.replace(',', '', 1)",
    "line.replace(',,', ',')",
    "line.strip(',')",
    "line.removeprefix(y)",
    "line.strip(*y)",
    "line.split(',', *y)[0]",
  )

  code = "for line in open(p): line.split(',')[0]; {use}.split(',')[1]"
  expect updated_script(grown, code).starts_with("{code}\n!")
}

test "another list's length doesn't count from a row's end" {
  expect updated(grown, "row[len(names) - 1]")
    == "row[len(names) - 1]\n! row[len(names) - 1]: the position is worked out while the script runs"
}
