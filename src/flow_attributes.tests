import ./test_helpers { grown, outcome, shown, updated }

test "helpers and constants are followed from one script to another" {
  (import_line, prefix) = each(
    ("import shared", "shared."),
    ("import firm.shared", "firm.shared."),
    ("from . import shared as s", "s."),
    ("from firm.shared import NET, name", ""),
    ("from shared import *", ""),
  )

  intake = "from csv import *\n{import_line}\nfor r in reader(f): r[{prefix}NET], {prefix}name(r)"
  helpers = "NET = 3\ndef name(r): return r[1]"
  expect shown(outcome(grown, [("intake.py", intake.bytes), ("shared.py", helpers.bytes)]))
    == "{intake}\nNET = 4\ndef name(r): return r[2]"
}

test "a row that goes to a script that wasn't given is reported" {
  expect updated(grown, "import shared\nshared.name(row); print(rows.line_num)") == """
    import shared
    shared.name(row); print(rows.line_num)
    ! shared.name(row): uses the whole row, which gains "branch", "currency"
    """
}

test "a module that's handed to unknown code keeps its constants" {
  intake = "import csv, shared\nfor r in csv.reader(f): r[shared.NET], getattr(shared, n)"
  expect shown(outcome(grown, [("intake.py", intake.bytes), ("shared.py", "NET = 3".bytes)]))
    .starts_with("{intake}\nNET = 3\n! r[shared.NET]: has to change")
}

test "rows and positions are followed through classes" {
  code = """
    class Reader:
      NET = 3
      def __init__(self, source): self.rows = source
      def __enter__(self): return self
      def run(self):
        for r in self.rows: self.last = r; self.handle(r); self.net(r); Reader.vat(r)
      def handle(self, r): 'text'[1]
      @classmethod
      def net(cls, r): return r[cls.NET]
      @staticmethod
      def vat(r): return r[3]
      @property
      def total(self): return self.last[3]
    class Acme(Reader):
      def handle(self, r): r[3]
    with Acme(rows) as acme: acme.run()
    """

  expect updated(grown, code) == code.replace("3", "4")
}

test "a constant that's overridden is left" {
  code = "class A:\n  NET = 1\n  def net(self, r): r[self.NET]\nclass B(A): NET = 3\nB().net(row)"
  expect updated(grown, code) == code.replace("3", "4")
}

test "rows that go where a class isn't followed are reported" {
  code = each(
    "class A: pass\nA(row)",
    "class A(Unknown): pass\nA().save(row)",
    "class A:\n  def __init__(self, r): self.r = r\nsave(A(row))",
    "unknown.last = row",
    "class A(Unknown):\n  def save(self, r): super().save(r)\nA().save(row)",
  )

  expect updated(grown, code).contains("uses the whole row")
}

test "a dataclass's default isn't taken for the only value" {
  code = "from dataclasses import dataclass\n@dataclass\nclass At: net: int = 3\nrow[At(1).net]"
  expect updated(grown, code)
    .ends_with("row[At(1).net]: the position is worked out while the script runs")
}

test "a path that's passed through super() is another table" {
  source = """
    import csv
    class Importer:
      def __init__(self, path): self.path = path
      def run(self): [r[3] for r in csv.reader(open(self.path))]
    class Birch(Importer):
      def __init__(self): super().__init__('birch.csv')
    Importer('acme.csv').run(); Birch().run()
    """

  expect outcome(grown, [("a.py", source.bytes)]) fails :several(["'acme.csv'", "'birch.csv'"])
}

test "rows are followed through super(), __class__, __enter__ and functions that become methods" {
  code = each(
    "class A:\n def get(s): return row\nclass B(A):\n def get(s): super().get()[3]\nA().get()",
    "class A: last = row\nA().__class__.last[3]",
    "class A: last = row\nclass B:\n def __enter__(s): return A()\nwith B() as a: a.last[3]",
    "class A: net = lambda s, r: r[3]\nA().net(row)",
  )

  expect updated(grown, code) == code.replace("3", "4")
}

test "rows are reported at a setter, __dict__, an unseen base and a class's own items()" {
  code = each(
    "class A:\n @property\n def r(s): pass\n @r.setter\n def r(s, r): r[3]\nA().r = row",
    "class A: pass\na = A(); a.r = row; dump(a.__dict__)",
    "class A(Model): pass\na = A(); a.r = row; a.save()",
    "class A:\n def items(s, n=0): return rows\nA().items(1); [r[3] for r in A().items()]",
  )

  expect updated(grown, code).contains("uses the whole row")
}

test "a constant is followed through two star imports" {
  intake = "import csv, cols\nfrom common import *\nfor r in csv.reader(f): r[cols.NET], rate[NET]"
  sources = [
    ("a.py", intake.bytes),
    ("common.py", "from cols import *".bytes),
    ("cols.py", "NET = 3".bytes),
  ]
  expect shown(outcome(grown, sources)).contains("NET = 3\n! r[cols.NET]: has to change")
}

test "a script may have the name of a standard module" {
  loader = "import csv\nrow = next(csv.reader(f))"
  intake = "from statistics import row\nrow[3]"
  expect shown(outcome(grown, [("a.py", intake.bytes), ("statistics.py", loader.bytes)]))
    .contains("! row[3]: has to change")
}
