import ./test_helpers { grown, is_only_reported, reordered, restored, shrunk }

test "a length that's compared with the old number of columns is compared with the new one" {
  check = each(
    "len(row) OP 5",
    "5 OP len(tuple(row))",
    "WIDTH = 5; len(row) OP WIDTH",
    "n = len(row); n OP 5",
    "def check(r, width=5): return len(r) OP width\ncheck(row)",
    "len(row) OP len(next(rows)) OP 5",
  )

  code = check.replace("OP", each("==", "!=", "<", "<=", ">", ">="))
  (new_header, size) = each((grown, "7"), (shrunk, "4"), (reordered, "5"))
  expect restored(new_header, code) == code.replace("5", size)
}

test "two whole rows' lengths are compared with no edit and no report" {
  code = each(
    "len(row) != len(next(rows))",
    "width = len(row)\nfor r in rows: len(r) < width",
    "width = None\nfor r in rows:\n if width is None: width = len(r)\n len(r) == width",
  )

  expect restored(each(grown, shrunk), code) == code
}

test "any other use of the length is reported" {
  expect is_only_reported(
    grown,
    each(
      "len(row)",
      "len(row) < 2",
      "len(row) == 7",
      "2 < len(row) <= 5",
      "len(row) in (4, 5)",
      "len(row) - 1 == 4",
      "len(row) == len(names)",
      "len(row) == len(row[1:])",
      "len(row) == (5 if a else 4)",
      "len(row + [a]) == 5",
      "len(row if a else b) == 5",
      "row.append(a); len(row) == 5",
    ),
  )
}

test "a length that's both checked and used another way is reported too" {
  use = each("print(n)", "if n: pass", "row[n]", "print([n])", "n < 2")
  expect restored(grown, "n = len(row); n == 5\n{use}")
    .starts_with("n = len(row); n == 7\n{use}\n! len(row): was 5, and is now 7")
}

test "a length is followed among more unknown values than are kept" {
  crowd = "a = f(); ".repeat(20)
  expect restored(grown, "{crowd}n = len(row); n == 5") == "{crowd}n = len(row); n == 7"
  code = "n = len(row); n == 5; notes = [{"f(), ".repeat(20)}n]; print(notes)"
  expect restored(grown, code).ends_with("! len(row): was 5, and is now 7")
}

test "a number that something else needs is left, and its checks are reported" {
  expect is_only_reported(
    grown,
    each(
      "WIDTH = 5; len(row) == WIDTH; print(WIDTH)",
      "WIDTH = 5; len(row) == WIDTH; len(names) == WIDTH",
      "WIDTH = 5; len(row) == WIDTH; row[1:WIDTH]",
      "def check(r): return len(r) == 5\ncheck(row); check(names)",
    ),
  )
}

test "a loop is left if its results' length is compared with a whole row's" {
  expect restored(grown, "x = [float(c) for c in row]; len(x) == len(row)")
    == "x = [float(c) for c in row]; len(x) == len(row)\n"
      + "! row: uses the whole row, which gains \"branch\", \"currency\""
}
