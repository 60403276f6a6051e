// Tries each way of looping over paths with each way of reading two clients' files. Only Acme's
// export has changed.
import ./test_helpers { choices, grown, updated_script }
import ./update { Hints }

// Each of these runs BODY for many files, with the path in `path`.
const loops: List<Text> = [
  "for path in glob.glob('in/*'):\n  BODY",
  "for path in sys.argv[1:]:\n  BODY",
  "_, *paths = sys.argv\nfor path in paths:\n  BODY",
  "for n, path in enumerate(sorted(glob.glob('in/*'))):\n  BODY",
  "paths = []\npaths.extend(glob.glob('in/*'))\nfor path in paths:\n  BODY",
  "paths = []\npaths += glob.glob('in/*')\nfor path in paths:\n  BODY",
  "for path in [] + glob.glob('in/*'):\n  BODY",
  "for path, size in sizes().items():\n  BODY",
  "for folder, _, names in os.walk('in'):\n for name in names:\n  path = folder + name\n  BODY",
  "for entry in os.scandir('in'):\n  path = entry.path\n  BODY",
  "for name in ['acme', 'birch']:\n  path = f'\{name}.csv'\n  BODY",
  "for name in ['acme.csv', 'birch.csv']:\n  path = Path(name)\n  BODY",
  "for n in range(1, len(sys.argv)):\n  path = sys.argv[n]\n  BODY",
  "paths = [os.path.join('in', n) for n in os.listdir('in')]\nfor path in paths:\n  BODY",
  "def paths():\n for n in os.listdir('in'): yield 'in/' + n\nfor path in paths():\n  BODY",
  "def path_of(n): return 'in/' + n\nfor n in os.listdir('in'):\n  path = path_of(n)\n  BODY",
  "while path := input():\n  BODY",
  "paths = list(sys.argv)\nwhile paths:\n  path = paths.pop()\n  BODY",
  "def handle(name):\n  path = 'in/' + name\n  BODY\nfor name in os.listdir('in'): handle(name)",
  "def handle(path):\n  BODY\n[handle(p) for p in glob.glob('in/*')]",
  "def handle(path):\n  BODY\nlist(map(handle, glob.glob('in/*')))",
  "def handle(path):\n  BODY\npool.map(handle, glob.glob('in/*'))",
  "def handle(path):\n  BODY\nfor p in glob.glob('in/*'): pool.submit(handle, p)",
  "def handle():\n  path = input()\n  BODY\n  handle()\nhandle()",
]

// Each has its helpers and a BODY. It reads Acme's rows into `a`, and Birch's into `b`.
const readers: List<(Text, Text)> = [
  (
    "",
    "if is_acme(path):\n for a in csv.reader(open(path)): a[1]\nelse:\n for b in csv.reader(open(path)): b[1]",
  ),
  (
    "def acme(p):\n for a in csv.reader(open(p)): a[1]\ndef birch(p):\n for line in open(p): b = line.split(','); b[1]",
    "acme(path) if is_acme(path) else birch(path)",
  ),
  (
    "def acme(f):\n for a in csv.reader(f): a[1]\ndef birch(f):\n for b in csv.reader(f): b[1]",
    "with Path(path).open() as f: (acme if is_acme(path) else birch)(f)",
  ),
  (
    "def load(p): return list(csv.reader(open(p)))",
    "if is_acme(path): [a[1] for a in load(path)]\nelse: [b[1] for b in load(path)]",
  ),
  (
    "def load(p): return list(csv.reader(open(p)))",
    "[a[1] for a in load(path)] if is_acme(path) else [b[1] for b in load(path)]",
  ),
  (
    "class Base:\n def rows(self): return csv.reader(open(self.p))\nclass Acme(Base):\n def run(self): [a[1] for a in self.rows()]\nclass Birch(Base):\n def run(self): [b[1] for b in self.rows()]",
    "job = Acme() if is_acme(path) else Birch()\njob.p = path\njob.run()",
  ),
]

const is_acme = "is_acme = lambda path: 'acme' in path"

fn script(looping: Str, helpers: Str, body: Str) -> Text {
  imports = "import csv, glob, os, sys\nfrom pathlib import Path"
  "{imports}; {is_acme}\n{helpers}\n{looping.replace("BODY", body.replace("\n", "\n  "))}"
}

// It has to stop and ask. Then either answer has to rewrite one client's rows, and nothing else.
fn expect_a_choice(code: Str) {
  expect choices(code).size == 2
  expect Set.of(choices(code).map(line => updated_script(grown, code, Hints { inputs: [line] })))
    == Set.of([code.replace("a[1]", "a[2]"), code.replace("b[1]", "b[2]")])
}

test "no client's rows are rewritten until that client is chosen" {
  (helpers, body) = each(readers)
  expect_a_choice(script(each(loops), helpers, body))
}

test "a loop whose files are read in one place needs no choice" {
  code = script(each(loops), "def load(p): return csv.reader(open(p))", "for a in load(path): a[1]")
  expect updated_script(grown, code) == code.replace("a[1]", "a[2]")
}

test "one file needs no choice, however many places read it" {
  one_file = each(
    "path = args.export\nfor month in months:\n  BODY",
    "for month in months:\n  path = args.export\n  BODY",
    "for month in months:\n  path = Path(config['export'])\n  BODY",
    "while True:\n  path = sys.argv[1]\n  BODY",
    "for path in ['acme.csv']:\n  BODY",
    "for path in [os.path.join('in', 'acme.csv')]:\n  BODY",
    "def main(path):\n  BODY",
    "if True:\n  path = max(glob.glob('in/*'), key=os.path.getmtime)\n  BODY",
    "if True:\n  path = sorted(list(glob.glob('in/*')))[-1]\n  BODY",
  )

  (helpers, body) = each(readers)
  code = script("args = parse(); config = settings()\n{one_file}", helpers, body)
  expect updated_script(grown, code) == code.replace("a[1]", "a[2]").replace("b[1]", "b[2]")
}

test "a reading place that's too deep in helpers to follow for each client is reported" {
  var helpers = Text("def load0(p): return list(csv.reader(open({each("p", "'in/' + p")})))")
  for level in 1..=4 {
    helpers.add("\ndef load{level}(p): return load{level - 1}(p)")
  }

  code = script(loops[0], helpers, "for a in load4(path): a[1]\nfor b in load4(path): b[1]")
  expect choices(code).size == 2
  expect updated_script(grown, code, Hints { inputs: [choices(code)[0]] })
    .starts_with("{code}\n! a[1]: it isn't known")
  expect updated_script(grown, code, Hints { inputs: choices(code) }) == code.replace("[1]", "[2]")
}

test "two paths that are made on one line are two files" {
  paths = each(
    "from settings import ACME, BIRCH",
    "ACME, BIRCH = input(), input()",
    "[(ACME, BIRCH)] = pairs().items()",
    "def ask(): return input()\nACME, BIRCH = ask(), ask()",
  )

  readers_of_each = "for a in csv.reader(open(ACME)): a[1]\nfor b in csv.reader(open(BIRCH)): b[1]"
  expect_a_choice("import csv\n{paths}\n{readers_of_each}")
}

test "a use of a loop's lines is reported, unless it's among the other client's code" {
  check = "open(path).readline() == 'date'"
  code = """
    import csv; {is_acme}
    def check(path): {check}
    def acme(path):
      ACME
      for a in csv.reader(open(path)): a[1]
    def birch(path):
      BIRCH
      for b in csv.reader(open(path)): b[1]
    for path in paths:
      BOTH
      if is_acme(path):
        acme(path)
      else:
        ELSE
        birch(path)
    """

  (spot, is_reported) = each(("ACME", true), ("BOTH", true), ("BIRCH", false), ("ELSE", false))
  placed = code.replace(spot, each(check, "check(path)"))
  report = "\n! {check}: uses the client's file or lines in a way that isn't followed"
  expect updated_script(grown, placed, Hints { inputs: ["a.py:5)"] })
    == placed.replace("a[1]", "a[2]") + if is_reported { report } else { "" }
}

test "fileinput's files come from a loop, unless it's given one fixed name" {
  code = """
    import fileinput, sys; {is_acme}
    for line in fileinput.input(FILES):
      if is_acme(fileinput.filename()): a = line.split(','); a[1]
      else: b = line.split(','); b[1]
    """

  expect_a_choice(code.replace("FILES", each("", "sys.argv[2:]", "files=glob('in/*')")))
  expect choices(code.replace("FILES", each("'acme.csv'", "sys.argv[1]"))).is_empty()
}
