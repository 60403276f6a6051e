import ./test_helpers { grown, is_only_reported, is_restored, restored }

test "a loop's results have the old layout once the loop has, so their positions stay" {
  made = each("[float(c) for c in $]", "list(map(float, §))", "[n] + [float(c) for c in $ + [a]]")
  use = each("x[3], x[-1], x[1:]", "a, b, *c = x", "legacy.post(x)", "print(*x)", "len(x) == 5")
  expect is_restored("x = {made}; {use}")
}

test "a loop's results may go straight on, or take the row's name" {
  expect is_restored(
    each(
      "sum(float(c) for c in $)",
      "a, b, c, d, e = map(float, §)",
      "for row in rows: row = [float(c) for c in $]; row[3]",
    )
  )
}

test "the row that was looped over keeps the new layout" {
  expect restored(grown, "x = [float(c) for c in row]; x[3], row[3]")
    == "x = [float(c) for c in (row[0:1] + row[2:6])]; x[3], row[4]"
}

test "the loop is left if its results are read at a position that serves the new layout" {
  use = each(
    "x[at]",
    "(x + [a])[:at]",
    "NET = 3; x[NET], row[NET]",
    "net = lambda r: r[3]; net(x), net(row)",
    "(x if a else row)[3]",
    "both = [x, row]; list(both[0])[3]",
  )

  expect is_only_reported(grown, "x = [float(c) for c in row]; {use}")
}
