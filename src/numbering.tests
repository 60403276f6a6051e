import ./test_helpers { grown, is_only_reported, is_restored }

test "a row that's searched or numbered is left" {
  cells = each(
    "row",
    "list(row)",
    "[c.strip() for c in row]",
    "[tidy(c) for c in row]",
    "[c.lower() for c in row if c]",
    "list(zip(names, row))",
    "list(itertools.zip_longest(names, row))",
    "list(reversed(row))",
    "[c for c in [tidy(c) for c in row] if c]",
  )

  use = each(
    "X.index('net')",
    "cells = X; cells.index('net')",
    "for n, c in enumerate(X): pass",
    "dict(zip(X, range(5)))",
    "numbers = list(range(5)); zip(numbers, X)",
    "zip(itertools.count(), X)",
    "for c in X:\n seen[c] = n\n n += 1",
    "for c in X:\n if c == 'net': break\n else: n = n + 1",
    "csv.DictReader(sys.stdin, fieldnames=X)",
  )

  expect is_only_reported(grown, "import itertools\n{use.replace("X", cells)}")
}

test "cells that are gathered in a list, and then searched, are left" {
  way = each("for c in row: cells.append(c)", "cells.extend(row)", "cells += row")
  expect is_only_reported(grown, "cells = []\n{way}\ncells.index('net')")
}

test "counting some cells, searching one, or numbering the rows, finds no position in a row" {
  expect is_restored(
    each(
      "for c in §:\n if not c: blanks += 1",
      "for c in §: c.index('-')",
      "for n, row in enumerate(rows): [c for c in $ if c]",
      "for row in rows:\n n += 1\n for c in §: f(c)",
      "enumerate([dict(zip(names, §)) for row in rows])",
      "enumerate([[float(c) for c in $] for row in rows])",
      "enumerate([','.join(§) for row in rows])",
    )
  )
}
