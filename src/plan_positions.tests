import ./test_helpers { grown, reordered, shrunk, updated }

test "indexes follow their columns, from either end" {
  expect updated(grown, "f(row[0], row[1], row[-1], row[ - 5 ])")
    == "f(row[0], row[2], row[-2], row[ - 7 ])"
  expect updated(reordered, "row[1] = row[4]; row[3] += 1") == "row[3] = row[1]; row[4] += 1"
}

test "other numbers, comments and strings are left alone" {
  expect updated(grown, "f(row[1][1], sys.argv[1], 1, 'row[1]')  # row[1]")
    == "f(row[2][1], sys.argv[1], 1, 'row[1]')  # row[1]"
}

test "a use of a removed column is reported and stays as it is" {
  expect updated(shrunk, "f(row[2], row[3], row[-3])") == """
    f(row[2], row[2], row[-3])
    ! row[2]: uses "memo", which the new file doesn't have
    ! row[-3]: uses "memo", which the new file doesn't have
    """
}

test "a position that can't be followed is reported" {
  expect updated("date,name,net,net", "row[3]; row[5]; row[i + 1]; row[-0]") == """
    row[3]; row[5]; row[i + 1]; row[-0]
    ! row[3]: uses "net", and several columns have that name
    ! row[5]: doesn't fit the columns of the old header
    ! row[i + 1]: the position is worked out while the script runs
    ! row[-0]: the position is worked out while the script runs
    """
}

test "a constant is rewritten where it's defined" {
  expect updated(grown, "NET = 3\nrow[NET]\nrow[NET if a else -1]")
    == "NET = 4\nrow[NET]\nrow[NET if a else -2]"
}

test "a constant that's also used for something else is left" {
  other_use = each("x = NET + 1", "names[NET]", "if NET: pass")
  expect updated(grown, "NET = 3\nrow[NET]\n{other_use}") == """
    NET = 3
    row[NET]
    {other_use}
    ! row[NET]: has to change to reach "net", but is shared with a use that needs something else
    """
}

test "a subscript that may be given something besides a row is left" {
  expect updated(grown, "x = row if a else 'text'\nx[1]").contains("x[1]\n! x[1]: has to change")
  expect updated(grown, "x = row if a else None\nx[1]").ends_with("x[2]")
}

test "a use of the whole row says how the row differs" {
  expect updated("date,name,net,vat,tip", "out.writerow(row)")
    == "out.writerow(row)\n! out.writerow(row): uses the whole row, which gains \"tip\" and loses \"memo\""
  expect updated(reordered, "for cell in row: pass").ends_with("which is laid out differently")
}
