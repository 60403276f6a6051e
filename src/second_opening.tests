// Tries each way of writing the client's path twice with each way of using its lines unfollowed.
import ./test_helpers { grown, outcome }
import ./update { Hints }

// Each has a path, the same path written out again, and another file's.
const spellings: List<(Text, Text, Text)> = [
  ("'acme.csv'", `"acme.csv"`, "'acme.txt'"),
  ("sys.argv[1]", "sys.argv[ 1 ]", "sys.argv[2]"),
  ("sys.argv[1]", "argv[1]", "argv[2]"),
  ("args.export", "args.export", "args.banner"),
  ("config['export']", `config["export"]`, "config['banner']"),
  ("os.path.join(d, 'a b')", `os.path.join(d,"a b")`, "os.path.join(d, 'ab')"),
  (`f"{d}/acme"`, "f'\{d}/acme'", "f'\{d}/banner'"),
  ("'acme.csv'", "Path('acme.csv')", "Path('banner.txt')"),
  ("EXPORT", "EXPORT", "BANNER"),
  ("under('acme')", "under('acme')", "under('banner')"),
  ("max(glob('acme*'))", "max(glob('acme*'))", "max(glob('banner*'))"),
]

const openings: List<Text> = [
  "open(PATH)", "Path(PATH).open('r')", "opened(PATH)", "Path(PATH).read_text().splitlines()",
]

const uses: List<Text> = [
  "for line in FILE: line.rsplit(',', 1)",
  "next(iter(FILE)) == 'date,name'",
  "for line in FILE: line.split(';')[1]",
  "send(FILE)",
]

const head = """
  import csv, os, sys
  from sys import argv
  from pathlib import Path
  from settings import EXPORT, BANNER
  from tools import opened, under

  """

const tools = "def opened(name): return open(name)\ndef under(name): return 'in/' + name"

// One message ends with its own script and line, which are left off.
fn concerns(a: Str, b: Str = "", inputs: [Text] = []) -> List<Text> {
  sources = [("a.py", "{head}{a}".bytes), ("b.py", "{head}{b}".bytes), ("tools.py", tools.bytes)]
  outcome(grown, sources, Hints { inputs }).concerns
    .map(concern => Text(concern.text.cut_text(", after ").0))
    .filter(text => not text.starts_with("no rows were found"))
}

fn table(path: Str) -> Text { "for row in csv.reader({path}): row[1]" }

test "the client's lines are reported wherever its path is written again, and no others are" {
  (path, again, another) = each(spellings)
  opening = each(openings)
  reading = table(opening.replace("PATH", path))
  use = each(uses).replace("FILE", opening)
  (use_again, use_another) = (use.replace("PATH", again), use.replace("PATH", another))
  expect concerns("{use_again}\n{reading}").size == 1
  expect concerns(reading, use_again) == concerns("{use_again}\n{reading}")
  expect concerns("{use_another}\n{reading}", use_another).is_empty()
}

test "a path that's written again is reported in the same words as one in a variable" {
  (path, _, _) = each(spellings)
  code = "f = {each(openings)}\n{each(uses).replace("FILE", "f")}\n{table("open(PATH)")}"
  in_a_variable = concerns("p = {path}\n{code.replace("PATH", "p")}")
  expect in_a_variable.size == 1
  expect concerns(code.replace("PATH", path)) == in_a_variable
}

// Whether `b` has a use that's reported, where `a` reads the client's rows.
fn is_reported(a: Str, b: Str) -> Bool {
  concerns(a, b).any(text => text.starts_with("send(") and text.ends_with("isn't followed"))
}

test is_reported {
  "csv.reader(sys.stdin)", "send(sys.stdin.readline())"                                => true
  "csv.reader(open('acme'))", "import fileinput\nsend(fileinput.input('acme'))"        => true
  "csv.reader(open(EXPORT))", "import settings\nsend(open(settings.EXPORT))"           => true
  "def f(path: str): csv.reader(open(path))", "def g(path): send(open(path))"          => true
  "for p in glob(a): csv.reader(open(p))", "ps = sorted(glob(a))\nfor p in ps: send(open(p))" => true
  "ps = glob(a)\nfor p in ps: csv.reader(open(p))", "ps = glob(b)\nfor p in ps: send(open(p))" => false
  "for p in open('list'): csv.reader(open(p))", "for q in open('list'): send(open(q))" => true
  "for p in open('list'): csv.reader(open(p))", "send(open('list'))"                   => false
  "csv.reader(archive.open('acme'))", "send(archive.open('acme'))"                     => true
  "csv.reader(archive.open('acme'))", "send(archive.open('banner'))"                   => false
  "csv.reader(open('acme'))", "send(open('./acme'))"                                   => false
}

test "a table that's left out isn't reported, even if its path has the client's words" {
  (path, other) = each(("'acme.csv'", "'rates.csv'"), ("args.export", "args.export"))
  (a, b) =
    ("csv.reader(open({path}))", "f = open({other}); csv.reader(f); send(f)\nsend(open({other}))")
  expect concerns(a, b, [if path == other { "a.py" } else { "acme" }]).is_empty()
  expect concerns(a, b, [if path == other { "b.py" } else { "rates" }]).size == 2
}

test "a helper that builds a path from its own result is compared only once" {
  helper = "def at(n):\n p = n\n while more(): p = p + n\n return open(p + '.csv')\n"
  expect is_reported("{helper}csv.reader(at('acme'))", "from a import at\nsend(at('acme'))")
  expect not is_reported("{helper}csv.reader(at('acme'))", "from a import at\nsend(at('banner'))")
}
