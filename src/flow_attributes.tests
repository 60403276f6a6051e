import ./examples { grown, outcome, shown, updated }

test "helpers and constants are followed from one script to another" {
  (import_line, prefix) = each(
    ("import shared", "shared."),
    ("import firm.shared", "firm.shared."),
    ("from . import shared as s", "s."),
    ("from firm.shared import NET, name", ""),
    ("from shared import *", ""),
  )

  intake = "from csv import *\n{import_line}\nfor r in reader(f): r[{prefix}NET], {prefix}name(r)"
  helpers = "NET = 3\ndef name(r): return r[1]"
  expect shown(outcome(grown, [("intake.py", intake.bytes), ("shared.py", helpers.bytes)]))
    == "{intake}\nNET = 4\ndef name(r): return r[2]"
}

test "a row that goes to a script that wasn't given is reported" {
  expect updated(grown, "import shared\nshared.name(row); print(rows.line_num)") == """
    import shared
    shared.name(row); print(rows.line_num)
    ! shared.name(row): uses the whole row, which gains "branch", "currency"
    """
}

test "a module that's handed to unknown code keeps its constants" {
  intake = "import csv, shared\nfor r in csv.reader(f): r[shared.NET], getattr(shared, n)"
  expect shown(outcome(grown, [("intake.py", intake.bytes), ("shared.py", "NET = 3".bytes)]))
    .starts_with("{intake}\nNET = 3\n! r[shared.NET]: has to change")
}
