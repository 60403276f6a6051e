import ./test_helpers { grown, reordered, updated }

test "columns are followed through joins" {
  expect updated(grown, "x = [tag] + row; x[0], x[2], x[-1]")
    == "x = [tag] + row; x[0], x[3], x[-2]"
  expect updated(grown, "x = row + [a, b]; x[5], x[-1], x[-3], x[4:]")
    == "x = row + [a, b]; x[7], x[-1], x[-4], x[5:6] + x[7:9]"
  expect updated(grown, "x = row[3:] + row + next(rows); x[1], x[3], x[8]")
    == "x = row[4:6] + row + next(rows); x[1], x[4], x[11]"
  expect updated(grown, "x = (a, *row, b); x[2]") == "x = (a, *row, b); x[3]"
}

test "a join of slices needs nothing more" {
  expect updated(grown, "out.writerow(row[:1] + row[3:] + [total])")
    == "out.writerow(row[:1] + row[4:6] + [total])"
}

test "copies keep their columns" {
  made = each("row[:]", "row.copy()", "list(row)", "tuple(row)", "[c.strip() or None for c in row]")
  expect updated(grown, "x = {made}; x[-1]") == "x = {made}; x[-2]"
}

test "a conversion of every cell is followed, and reported since it now meets new cells" {
  expect updated(grown, "x = [float(c) for c in row]; x[1]")
    .starts_with("x = [float(c) for c in row]; x[2]\n! row: uses the whole row")
}

test "a row that grows can still be counted from its start" {
  growth = each("row.append(a)", "row += more", "row = row + more", "alias = row; alias.extend(a)")
  expect updated(grown, "{growth}; row[4], row[1:3]") == "{growth}; row[5], row[2:4]"
  use = each("row[-1]", "row[5]", "row[1:]", "row[-2:4]")
  expect updated(grown, "{growth}; {use}").starts_with("{growth}; {use}\n! {use}: it isn't known")
}

test "a row whose columns shift is left" {
  shift = each(
    "row.pop(1)",
    "del row[1]",
    "row.insert(1, a)",
    "row[1:2] = more",
    "row.sort()",
    "row *= 2",
    "row = more + row",
    "start = [a]; start.append(b); row = start + row",
  )

  expect updated(grown, "{shift}; row[3]").starts_with("{shift}; row[3]\n!")
}

test "changing a copy doesn't affect the original" {
  expect updated(grown, "x = row[1:3]; x.pop(0); x[0], row[-1]")
    == "x = row[2:4]; x.pop(0); x[0], row[-2]"
}

test "a row's length is reported if it changes" {
  expect updated(grown, "if len(row) != 5 or len(rows): pass")
    == "if len(row) != 5 or len(rows): pass\n! len(row): was 5, and is now 7"
  expect updated(reordered, "len(row)") == "len(row)"
  expect updated(grown, "row[len(row) - 1]") == "row[len(row) - 2]"
}

test "the sizes of the parts before a row add up" {
  expect updated(grown, "x = row[:1] + [a, b] + row; x[3], x[4]")
    == "x = row[:1] + [a, b] + row; x[3], x[5]"
}

test "a part that's changed in place has no known size" {
  code = "start = row[:1]; start.append(a); x = start + row; x[2]"
  expect updated(grown, code).starts_with("{code}\n! x[2]: it isn't known")
}

test "a row that's joined to one that grows can still be counted from its start" {
  expect updated(grown, "x = row + more + [a]; x[4]") == "x = row + more + [a]; x[5]"
  expect updated(grown, "x = row + (row + more); x[6]") == "x = row + (row + more); x[9]"
}
