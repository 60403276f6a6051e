import ./test_helpers { grown, updated }

test "rows are followed through lists, tuples and dicts" {
  code = each(
    "kept = []\nfor r in rows: kept.append(r)\nkept[1][3]; kept.pop()[3]",
    "kept = []; kept.extend(r for r in rows if r[3]); kept.insert(1, row); kept[-1][3]",
    "pair = ('text', row); pair[1][3]; pair[0][1]; a, b = pair; b[3]; a[1]",
    "entry = \{'raw': row, 'tag': 'text'}; entry['raw'][3]; entry.get('tag')[1]",
    "by = \{r[0]: r for r in rows}\nif k in by: by[k][3]\nfor k in by: k[1]",
    "by = \{}; by[k] = row\nfor k, r in by.items(): k[1], r[3]",
    "by = \{}; by.setdefault(row[3], []).append(row)\nfor g in by.values(): g[0][3]",
    "kept = [row]; kept.sort(key=lambda r: r[3], reverse=True)",
  )

  expect updated(grown, code) == code.replace("[3]", "[4]")
}

test "positions are followed through them too" {
  expect updated(grown, "[row[i] for i in (0, 1, -1)]") == "[row[i] for i in (0, 2, -2)]"
  expect updated(grown, "AT = \{'net': 3, 'skip': 1}; row[AT['net']]; f(AT['skip'])")
    == "AT = \{'net': 4, 'skip': 1}; row[AT['net']]; f(AT['skip'])"
  expect updated(grown, "NAME, NET = 1, 3; row[NET]")
    == "NAME, NET = 1, 4; row[NET]\n! 1: isn't used, but may be the position of \"name\""
}

test "positions that are compared or counted are left" {
  other_use = each("AT.sort()", "n in AT", "AT.index(3)", "f(AT)")
  expect updated(grown, "AT = [3]; row[AT[0]]; {other_use}").starts_with("AT = [3]")
}

test "rows that leave inside a collection are reported" {
  code = each("out.writerows([row])", "f(\{'raw': (1, row)})", "unknown[0] = row", "[row].sort()")
  expect updated(grown, code).contains("uses the whole row")
}

test "a list that unknown code fills may hold anything" {
  code = "def name(r): r[1]\nname(row)\nmore = []; fill(more); name(more[0])"
  expect updated(grown, code).starts_with("{code}\n! r[1]: has to change")
}

test "rows are followed through Python's library" {
  use = each(
    "for n, r in enumerate(rows, 1): r[3]",
    "for r, s in zip(rows, names): r[3], s[1]",
    "for r in sorted(rows, key=lambda r: (r[3], r[0])): r[3]",
    "for r in reversed(list(filter(None, rows))): r[3]",
    "for r in filter(lambda r: r[3], islice(chain(rows, iter([row])), 1, None)): r[3]",
    "sum(map(lambda r: float(r[3]), rows)); list(map(str.strip, row))[3]",
    "max(rows, key=itemgetter(3), default=None)[3]",
    "for key, group in groupby(rows, itemgetter(0, 3)): next(group)[3]",
    "by = defaultdict(list); by[row[3]].append(row); by[k][0][3]",
    "by = dict(); by[k] = row\nif isinstance(by[k], list): by[k][3]",
  )

  code = """
    from collections import defaultdict
    from itertools import chain, groupby, islice
    from operator import itemgetter
    {use}
    """

  expect updated(grown, code) == code.replace("3", "4")
}

test "sorting whole rows is reported, as their order may change" {
  expect updated(grown, "sorted(rows)[0][1]")
    .starts_with("sorted(rows)[0][2]\n! sorted(rows): uses the whole row")
}

test "rows are followed as lists of them are joined, copied and cut" {
  code = each(
    "([row] + list(rows))[1][3]; ([row] + unknown)[:1]; [row].copy()[0][3]",
    "kept = []; kept += rows; del kept[1]; kept[:1] = [row]; kept[1][3]",
    "header, *body = rows; header[3]; body[1][3]",
    "kept = None\nif a: kept = [row]\nkept += rows; kept[1:][0][3]; kept.pop()[3]",
  )

  expect updated(grown, code) == code.replace("[3]", "[4]")
}

test "a search of a row, and a call whose arguments can't be seen, are reported" {
  code = each("row.index('net')", "[row].insert(*more)")
  expect updated(grown, code).starts_with("{code}\n! {code}: uses the whole row")
}

test "a position that unseen code may have replaced is reported" {
  expect updated(grown, "AT = \{}; AT.update(settings); row[AT.get('net', 3)]")
    .ends_with("the position is worked out while the script runs")
}

test "a generator that's kept sees the positions that are set after it" {
  expect updated(grown, "at = 0; nets = (r[at] for r in rows); at = 3; f(nets)").contains("at = 4")
}
