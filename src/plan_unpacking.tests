import ./test_helpers { grown, outcome, reordered, shown, shrunk, updated }
import ./steps { Script }

test "targets move to their columns, and new columns get fillers" {
  expect updated(grown, "for d, n, m, net, vat in rows: pass")
    == "for d, _, n, m, net, vat, _ in rows: pass"
  expect updated(reordered, "(d, n, m,\n e.net, e2['vat'],) = row")
    == "(d, e2['vat'], m,\n n, e.net,) = row"
  expect updated(grown, "[n for _, n, *more in rows]") == "[n for _, _, n, *more in rows]"
  expect updated("vat", "_, _, _, _, vat = row") == "vat, = row"
}

test "the filler isn't a name that the script reads" {
  expect updated(grown, "d, n, m, net, vat = row; _('hello')")
    == "d, _unused, n, m, net, vat, _unused = row; _('hello')"
}

test "a starred target is followed" {
  expect updated(grown, "*start, net, vat = row; start[1]") == "*start, net, vat, _ = row; start[2]"
  expect updated(grown, "d, *rest = row; f(rest)") == "d, _, *rest, _ = row; f(rest)"
}

test "a removed column is dropped only if its target is a filler" {
  expect updated(shrunk, "d, n, _, net, vat = row") == "d, n, net, vat = row"
  expect updated(shrunk, "d, n, m, net, vat = row")
    == "d, n, m, net, vat = row\n! d, n, m, net, vat: uses \"memo\", which the new file doesn't have"
}

test "targets whose order matters, or that have comments among them, are left" {
  code = each("x, x, a, b, c = row", "i, e[i], a, b, c = row", "(a,  # date\n b, c, d, e) = row")
  expect updated(reordered, code).starts_with("{code}\n!")
}

test "unpacking a slice needs no change of targets" {
  expect updated(grown, "net, vat = row[3:]") == "net, vat = row[4:6]"
}

test "targets that touch a keyword are left" {
  code = each("for*_, vat in rows: pass", "for *_, e['vat']in rows: pass")
  expect updated(reordered, code).starts_with("{code}\n!")
}

test "a lone target in its own parentheses is left, since a filler there would nest" {
  code = each("(a), = row", "[(a)] = row", "( a  # date\n), = row")
  source = "import csv\nrow = next(csv.reader(f))\n{code}"
  result = outcome("x,date", [("a.py", source.bytes)], before: "date")
  expect result.scripts == [Script { name: "a.py", source: source.bytes }]
  expect result.concerns.map(remark => remark.line) == [3]
}

test "a final comma is found after a comment" {
  expect updated("date", "(d, _, _, _, _  # the rest\n,) = row") == "(d  # the rest\n,) = row"
  expect updated("date", "(d, _, _, _, _  # well, the rest\n) = row")
    == "(d,  # well, the rest\n) = row"
}

test "a starred target that only another script reads keeps its columns" {
  loader = "import csv\ndate, name, *amounts = next(csv.reader(f))"
  sources = [("load.py", loader.bytes), ("a.py", "from load import amounts\namounts[-1]".bytes)]
  expect shown(outcome(grown, sources)).contains("date, _, name, *amounts, _ =")
}
