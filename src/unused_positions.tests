// Tries each way to name two numbers side by side, where only one is a position in the rows.
import ./test_helpers {
  grown, old_header, outcome, reordered, shown, shrunk, updated, updated_script,
}
import ./update { Hints }

// USED is a position, and SPARE is its neighbor. The second part reads the neighbor.
const groups: List<(Text, Text)> = [
  ("A = USED; B = SPARE; row[A]; READ", "B"),
  ("A: int = USED; B: int = SPARE; row[A]; READ", "B"),
  ("A, (B, C) = USED, (SPARE, 'c'); row[A]; READ", "B"),
  ("A = USED; B = SPARE if x else None; row[A]; READ", "B"),
  ("row[(a := USED)]; (b := SPARE); READ", "b"),
  ("A = USED\nif x: B = SPARE\ndef get(r): r[A]; READ\nget(row)", "B"),
  ("def get(r): a = USED; b = SPARE; r[a]; READ\nget(row)", "b"),
  ("def get(r, a=USED, *, b=SPARE): r[a]; READ\nget(row, b=x)", "b"),
  ("def setup(): global B; B = SPARE\nA = USED; row[A]; READ", "B"),
  ("class C(IntEnum): A = USED; B = SPARE\nrow[C.A]; READ", "C.B"),
  ("class C:\n A = USED; B = SPARE\n def get(s, r): r[s.A]; READ\nC().get(row)", "s.B"),
  ("class C:\n def __init__(s): s.a = USED; s.b = SPARE\nrow[C().a]; READ", "C().b"),
  ("class C:\n A = USED\n def __init__(s): s.b = SPARE\nrow[C().A]; READ", "C().b"),
  ("D = \{'a': USED, 'b': SPARE}; row[D['a']]; READ", "D['b']"),
  ("D = \{'a': USED, 'b': SPARE}; row[D.get('a')]; READ", "D.get('b')"),
  ("D = \{'a': USED, 'b': SPARE}; row[D['a']]; key = 'b'; READ", "D[key]"),
  ("D = \{}; D['a'] = USED; D['b'] = SPARE; row[D['a']]; READ", "D['b']"),
  ("D = \{'x': \{'a': USED, 'b': SPARE}}; row[D['x']['a']]; READ", "D['x']['b']"),
]

fn column(header: Str, position: Int) -> Text? {
  names = header.split(',').list()
  Text(try names.get(if position < 0 { names.size + position } else { position }))
}

// Each header keeps "date" first, so only the neighbor is left to judge.
test "a neighbor is reported exactly if it would reach another column, and is never changed" {
  (group, _) = each(groups)
  (new_header, spare) = (each(grown, reordered, shrunk), each(-6..=5))
  code = group.replace("USED", "0").replace("SPARE", "{spare}").replace("READ", "pass")
  expect updated(new_header, code) == match column(old_header, spare) {
    some(name) if column(new_header, spare) != name =>
      "{code}\n! {spare}: isn't used, but may be the position of \"{name}\""
    else => code
  }
}

test "a neighbor that's read by its name or key isn't reported" {
  (group, read) = each(groups)
  code = group.replace("SPARE", "2").replace("READ", "round(x, {read})")
  expect updated(grown, code.replace("USED", "3")) == code.replace("USED", "4")
}

const stale = "! 2: isn't used, but may be the position of \"memo\""

fn is_reported(code: Str) -> Bool { updated(grown, code).contains(stale) }

test is_reported {
  "A = 3; B = 2; row[A:]"                                => true
  "A = 1; B = 2; (['x'] + list(row[2:]))[:][A]"          => true
  "A = 1; B = 2; _, *rest = row; rest[A]"                => true
  "A = 3; B = 2; row[A]; print(A)"                       => true
  "class C(Enum): A = 3; B = 2\nrow[C.A.value]"          => true
  "A = 3; B = 2; row[A]\ndef f(B): print(B, x.B)"        => true
  "class C: A = 3; B = 2\nclass E: B = 9\nrow[C.A], E.B" => true
  "D = \{'a': 3, 'b': 2}; row[D['a']]; print(D, other['b'])" => true
  "B = 2; row[3]"                                        => false
  "A = 3; B = 2; names[A]"                               => false
  "A = 3; row[A]\nclass C: B = 2"                        => false
  "A = 3; row[A]\ndef f(): b = 2"                        => false
  "A = 3; row[A]; D = \{'b': 2}; L = [2]; T = (2, 2); X = 2.0" => false
  "B = 2; D = \{'a': 3}; at = D['a']; row[at]"           => false
  "B = 2\nfor at in (1, 3): row[at]"                     => false
  "A = 3; row[A]; n = 2; n = count(); print(n)"          => false
  "D = \{'a': 3, 'b': 2}\nfor at in D.values(): row[at]" => false
}

test "another table's positions aren't reported, and nor are their neighbors" {
  code = """
    import csv
    row = next(csv.reader(open('acme'))); rate = next(csv.reader(open('rates')))
    class Rate: CODE = 1; VALUE = 2
    D = \{'date': 0, 'value': 2}
    rate[Rate.CODE], row[D['date']], [rate[at] for at in D.values()]
    """

  expect updated_script(grown, code, Hints { inputs: ["acme"] }) == code
}

test "a neighbor counts as read if another script reads it, and not if it's only imported" {
  (import_line, prefix) =
    each(("import cols", "cols."), ("from cols import *", ""), ("from cols import A, B", ""))
  is_read = each(true, false)
  intake = "import csv\n{import_line}\nRETRIES = 1\nfor r in csv.reader(f): r[{prefix}A]"
    + if is_read { ", print({prefix}B)" } else { "" }
  expect shown(outcome(grown, [("a.py", intake.bytes), ("cols.py", "A = 3; B = 2".bytes)]))
    == "{intake}\nA = 4; B = 2" + if is_read { "" } else { "\n{stale}" }
}
