import ./test_helpers { grown, reordered, shrunk, updated }

test "a slice gives the columns that it gave before, and so its own indexes stay" {
  expect updated(grown, "tail = row[2:]\nf(tail[0], tail[-1], tail[1:], tail)")
    == "tail = row[3:6]\nf(tail[0], tail[-1], tail[1:], tail)"
  expect updated(grown, "','.join(row[-3:-1]); row[ :1 ]; row[1:None:2]")
    == "','.join(row[-4:-2]); row[ :1 ]; row[2:5:2]"
}

test "columns that are no longer side by side are joined" {
  expect updated(grown, "x = row[:2]") == "x = row[0:1] + row[2:3]"
  expect updated(reordered, "f(row[3:]); row[3:][1]")
    == "f(row[4:5] + row[1:2]); (row[4:5] + row[1:2])[1]"
}

test "an expression isn't repeated, as that would read another row" {
  expect updated(grown, "next(rows)[:2]")
    == "next(rows)[:2]\n! next(rows)[:2]: has to be written another way to reach \"date\", \"name\""
}

test "a slice of a removed column is reported, and so is each use of it" {
  expect updated(shrunk, "tail = row[2:]\ntail[1]") == """
    tail = row[2:]
    tail[1]
    ! row[2:]: uses "memo", which the new file doesn't have
    ! tail[1]: it isn't known which column is where in this row, after a.py:3
    """
}

test "bounds that are constants change together or not at all" {
  expect updated(grown, "A = 1; B = 3; row[A:B]; row[A:4]") == "A = 2; B = 4; row[A:B]; row[A:5]"
  expect updated(grown, "A = 1; B = 3; row[A:B]; f(B)")
    .starts_with("A = 1; B = 3; row[A:B]; f(B)\n!")
  expect updated(grown, "A = 1; row[A:]")
    .starts_with("A = 1; row[A:]\n! row[A:]: has to be written")
}

test "bounds that vary are reported" {
  slice = each("row[:n]", "row[::n]", "row[::0]", "row[:3 if a else None]")
  expect updated(grown, slice).starts_with("{slice}\n! {slice}: the position is worked out")
}

test "a slice of the rows isn't a slice of a row" {
  expect updated(grown, "for r in rows[1:]: r[1]") == "for r in rows[1:]: r[2]"
  expect updated(grown, "x = row if a else 'text'\nx[1:3]")
    .contains("x[1:3]\n! x[1:3]: has to change")
}

test "a row that's cut again and again is reported" {
  expect updated(grown, "while row: row = row[1:]").starts_with("while row: row = row[1:]\n!")
}

test "a line isn't reported twice for one cause" {
  expect updated(shrunk, "','.join(row[2:]) + ','.join(row[2:])")
    == "','.join(row[2:]) + ','.join(row[2:])\n! row[2:]: uses \"memo\", which the new file doesn't have"
}

test "a sum doesn't run into the keyword before it" {
  code = "def f(r): return(r)[:2]\nf(row)"
  expect updated(grown, code).starts_with("{code}\n! (r)[:2]: has to be written another way")
}

test "a slice keeps its spacing, and whatever in it needn't change" {
  expect updated(grown, "row[ 1 : 3 ]; row[1 :\n 5 : 2]; row[0 : 1]; row[1:3:1]")
    == "row[ 2 : 4 ]; row[2 :\n 5 : 2]; row[0 : 1]; row[2:4:1]"
  expect updated("x,date,name,memo,net,vat", "row[1:None]; row[0x1:0x9]; row[: 2]")
    == "row[2:None]; row[2:0x9]; row[1: 3]"
}

test "a slice that becomes a sum keeps its spacing and comments in the first part" {
  expect updated(grown, "x = row [  # who and when\n 0 : 2  # no memo\n]")
    == "x = row [  # who and when\n 0 : 1  # no memo\n] + row[2:3]"
  expect updated(grown, "x = row[:3:2]") == "x = row[0:1] + row[3:4]"
}

test "a slice with a comment, parentheses or a spaced sign among its bounds keeps its form" {
  code = each("row[1:  # from the name\n 3]", "row[(1):(3)]", "row[1:3:  # each\n]")
  expect updated(grown, code) == code.replace("3", "4").replace("1", "2")
  expect updated(grown, "row[- 4:- 2]") == "row[- 5:- 3]"
  expect updated(grown, "row[0:  # two\n 2]")
    == "row[0:  # two\n 2]\n! row[0: # two 2]: has to be written another way to reach \"date\", \"name\""
}
