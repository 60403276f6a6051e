// Tries each kind of object that's given a path with each way of opening that path.
import ./test_helpers { choices, grown, outcome, shown }
import ./update { Hints, Outcome }

// Each leaves the body of a class `Export` open, and makes one from PATH.
const classes: List<(Text, Text)> = [
  ("@dataclass\nclass Export:\n path: str", "Export(PATH)"),
  ("@dataclass(frozen=True)\nclass Export:\n name: str\n path: str", "Export('n', PATH)"),
  ("@dataclass\nclass Export:\n name: str\n path: str", "Export(path=PATH, name='n')"),
  ("@dataclass\nclass Export:\n path: str = 'default.csv'", "Export(PATH)"),
  ("@dataclass\nclass Export:\n path: str = None", "Export(PATH)"),
  ("@dataclass\nclass Export:\n path: str = field(repr=False)", "Export(PATH)"),
  ("@dataclass\nclass Export:\n kind: ClassVar[str] = 'k'\n path: str = ''", "Export(PATH)"),
  ("@dataclass\nclass Export:\n n: int = field(init=False)\n path: str = ''", "Export(PATH)"),
  (
    "@dataclass\nclass Base: name: str\n@dataclass\nclass Export(Base):\n path: str",
    "Export('n', PATH)",
  ),
  ("class Export(NamedTuple):\n path: str", "Export(PATH)"),
  ("class Export(NamedTuple):\n name: str\n path: str = 'default.csv'", "Export('n', PATH)"),
]

// Each ends the class, and gives the rows of OBJECT.
const readers: List<(Text, Text)> = [
  (" def rows(s):\n  with open(s.path) as f: yield from csv.reader(f)", "OBJECT.rows()"),
  (" def rows(s): return [line.strip().split(',') for line in open(s.path)]", "OBJECT.rows()"),
  (" def rows(s): return csv.reader(s.path.read_text().splitlines())", "OBJECT.rows()"),
  (" def rows(s): return csv.reader(Path(s.path).open())", "OBJECT.rows()"),
  (" def lines(s): yield from open(s.path)", "csv.reader(OBJECT.lines())"),
  ("def load(e):\n with open(e.path) as f: return list(csv.reader(f))", "load(OBJECT)"),
  (
    "def load(e):\n kept = []\n for line in open(e.path): kept.append(line)\n return csv.reader(kept)",
    "load(OBJECT)",
  ),
]

const head = """
  import csv, sys
  from dataclasses import dataclass, field
  from pathlib import Path
  from typing import ClassVar, NamedTuple
  """

// In `body`, ACME and BIRCH make objects for two files, and ROWS reads the object `it`.
fn script(class: (Text, Text), reader: (Text, Text), body: Str) -> Text {
  "{head}\n{class.0}\n{reader.0}\n{body}"
    .replace("ACME", class.1.replace("PATH", "sys.argv[1]"))
    .replace("BIRCH", class.1.replace("PATH", "'birch.csv'"))
    .replace("ROWS", reader.1.replace("OBJECT", "it"))
}

fn run(code: Str, inputs: [Text] = []) -> Outcome {
  outcome(grown, [("a.py", code.bytes)], Hints { inputs })
}

test "one opening of an object's path is one table, listed by that path" {
  code = script(each(classes), each(readers), "it = ACME; other = BIRCH\nfor a in ROWS: a[1]")
  result = run(code)
  expect result.client_files is [table] and table.contains(".path")
  expect shown(result) == code.replace("a[1]", "a[2]")
}

test "two objects for two files need a choice, and only the chosen one's rows are rewritten" {
  body = "it = ACME\nfor a in ROWS: a[1]\nit = BIRCH\nfor b in ROWS: b[1]"
  code = script(each(classes), each(readers), body)
  expect choices(code).size == 2
  expect Set.of(choices(code).map(line => shown(run(code, [line]))))
    == Set.of([code.replace("a[1]", "a[2]"), code.replace("b[1]", "b[2]")])
}

test "a path that unseen code supplies is one table too" {
  path = each(
    "class Job: pass\njob = Job(); load(job); p = job.path",
    "class Job(namedtuple('Job', 'path')): pass\np = Job(sys.argv[1]).path",
    "config = \{}; config.update(load()); p = config['path']",
    "config = \{}; config.update(load())\nclass Job: path = config.get('path')\np = Job().path",
    "class Job: path = None\njob = Job(); load(job); p = job.path",
    "paths = []; fill(paths); p = paths[0]",
    "paths = []; fill(paths); [p] = paths",
    "@dataclass\nclass Job:\n path: str\n def __post_init__(s): s.path = Path(s.path)\n def get(s): return s.path\np = Job(x).get()",
  )

  code = "{head}\n{path}\nwith open(p) as f:\n for a in csv.reader(f): a[1]"
  expect shown(run(code)) == code.replace("a[1]", "a[2]")
}

test "two objects for two files need a choice even if one place reads both" {
  code = script(each(classes), each(readers), "for it in [ACME, BIRCH]:\n for a in ROWS: a[1]")
  expect choices(code).size == 2
  expect shown(run(code, [choices(code)[0]])).starts_with("{code}\n! a[1]: it isn't known")
  expect shown(run(code, choices(code))) == code.replace("a[1]", "a[2]")
}

test "one file is one table, however often its objects are read" {
  again = each("", "it = ACME")
  body = "it = ACME\nfor a in ROWS: a[1]\n{again}\nfor a in ROWS: a[1]"
  code = script(each(classes), each(readers), body)
  expect shown(run(code)) == code.replace("a[1]", "a[2]")
}

fn needs_choice(body: Str) -> Bool { not choices(script(classes[3], readers[0], body)).is_empty() }

test needs_choice {
  "Export().rows()"                                      => false
  "Export().rows(); csv.reader(open('default.csv'))"     => false
  "Export().rows(); BIRCH.rows()"                        => true
  "Export().rows(); Export(**settings).rows()"           => true
  "for it in [Export(*a), Export(*b)]: ROWS"             => true
  "for p in ('a', 'b'): it = Export(p); ROWS"            => true
  "from settings import A, B\nfor it in Export(A), Export(B): ROWS" => true
  "from settings import A, B\nExport(A).rows(); Export(B).rows()" => true
  "for p in glob(): it = Export(p); ROWS"                => false
  "for p in glob(): it = Export(p); ROWS if x else ROWS" => true
  "all = [Export(p) for p in glob()]; all[0].rows(); all[1].rows()" => true
  "it = ACME; ROWS; it._replace(path='b').rows()"        => true
  "from dataclasses import replace\nit = ACME; ROWS; replace(it, path='b').rows()" => true
  "it = ACME; print(it); ROWS"                           => false
  "class B(Export):\n def __init__(s): super().__init__('b')\nACME.rows(); B().rows()" => true
  "class P(Export):\n @property\n def all(s): return s.rows()\nP('a').all; P('b').all" => true
  "class P(Export):\n @property\n def all(s): return s.rows()\nP('a').all" => false
}

test "the path that an object was given is recognized when it's opened again" {
  (path, is_reported) = each(("sys.argv[1]", true), ("it.path", true), ("other.path", false))
  body = "it = ACME; other = BIRCH\nfor a in ROWS: pass\nsend(open({path}))"
  expect run(script(each(classes), readers[0], body)).concerns.size
    == if is_reported { 1 } else { 0 }
}

test "a path is still recognized after __post_init__ has made it a Path" {
  reader = (" def __post_init__(s): s.path = Path(s.path)", "csv.reader(open(OBJECT.path))")
  code = script(classes[0], reader, "it = ACME; ROWS\nsend(open(sys.argv[1]))")
  expect run(code).concerns.size == 1
}

test "objects that are too many to tell apart still need a choice" {
  objects = List.filled_by(20, n => "Export('{n}')").join(", ")
  expect choices(script(classes[0], readers[0], "for it in {objects}: ROWS")).size == 20
}
