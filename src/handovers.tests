// Tries each way to hand a path to other code, with each way to hold it and to write it.
import ./test_helpers { grown, outcome, unfollowed_code }
import ./update { Hints }

const head = """
  import asyncio, csv, functools, importlib, linecache, logging, os, shlex, shutil, subprocess, sys
  import argparse, contextlib, json, threading, legacy, settings, tools
  from concurrent.futures import ThreadPoolExecutor
  from dataclasses import dataclass
  from pathlib import Path
  from typing import NamedTuple
  args = argparse.ArgumentParser().parse_args(); config = json.loads(sys.argv[3])
  pool = ThreadPoolExecutor()
  """

const tools = "from legacy import post\ndef keep(path): print(path)"

// What's reported in a script that reads the client's rows from `path`, and then runs `code`.
fn reported(path: Str, code: Str, inputs: [Text] = []) -> List<Text> {
  source = "{head}\nfor row in csv.reader(open({path})): row[1]\n{code}"
  sources = [("a.py", source.bytes), ("tools.py", tools.bytes)]
  unfollowed_code(outcome(grown, sources, Hints { inputs }))
}

// Each gives X to code that's neither in the scripts nor in the standard library.
const outside: List<Text> = [
  "legacy.post(X)",
  "legacy.books.post(2, file=X)",
  "legacy.open(X)",
  "legacy.Ledger().post(X)",
  "legacy.HANDLERS['acme'](X)",
  "dict(acme=legacy.post)['acme'](X)",
  "\{**\{'acme': legacy.post}}['acme'](X)",
  "legacy.post(*options, X)",
  "from legacy import post as send\nsend(X)",
  "from legacy import *\npost(X)",
  "from .logging import info\ninfo(X)",
  "tools.post(X)",
  "with legacy.session() as s: s.post(X)",
  "for send in print, legacy.post: send(X)",
  "def send(p): legacy.post(p)\nsend('notes.txt'); send(X)",
  "def send(*a, **k): legacy.post(*a, **k)\nsend(file=X)",
  "def send(p): legacy.post(p)\nsend(*[X])",
  "def send(p): legacy.post(p)\npool.submit(send, X)",
  "@functools.cache\ndef send(p): legacy.post(p)\nsend(X)",
  "class A:\n def __call__(s, p): legacy.post(p)\nA()(X)",
  "def hook(ledger): ledger.post(X)",
  "pool.submit(legacy.post, X)",
  "threading.Thread(target=legacy.post, args=(X,))",
  "functools.partial(legacy.post, 2)(X)",
  "list(map(legacy.post, [X]))",
  "getattr(legacy, 'post')(X)",
  "importlib.import_module('legacy').post(X)",
  "@functools.cache\ndef ledger(): return legacy.Ledger()\nledger().post(X)",
  "@contextlib.contextmanager\ndef ledger(): yield legacy.Ledger()\nwith ledger() as l: l.post(X)",
  "class A:\n @property\n def ledger(s): return legacy.Ledger()\nA().ledger.post(X)",
  "class A(legacy.Job): pass\nA(X)",
  "class A(legacy.Job): pass\nclass B(A): pass\nB().post(X)",
  "class A(legacy.Job):\n def __init__(s): super().__init__(X)\nA()",
  "@dataclass\nclass A: ledger: object\nA(legacy.Ledger()).ledger.post(X)",
  "class A(NamedTuple): post: object\nA(legacy.post).post(X)",
  "import tqdm\ntqdm.tqdm(range(9), desc=X)",
  "legacy.SOURCE = X",
  "legacy.options['file'] = X",
]

// Each starts another program with X.
const programs: List<Text> = [
  "subprocess.run(X)",
  "subprocess.Popen(args=X).wait()",
  "from subprocess import check_output as run\nrun(X, shell=True)",
  "os.system(X)",
  "os.popen(X).read()",
  "from os import *\nfrom legacy import *\nsystem(X)",
  "os.execvp('cut', X)",
  "asyncio.create_subprocess_shell(X)",
  "functools.partial(subprocess.run, check=True)(X)",
  "def run(*words): subprocess.run(words)\nrun('sudo', X)",
  "@dataclass\nclass A: command: object\nsubprocess.run(A(X).command)",
  "class A:\n @property\n def command(s): return X\nsubprocess.run(A().command)",
]

// Each leaves X, alone or inside something, in `v`.
const holders: List<Text> = [
  "v = X",
  "v = Path(X)",
  "v = str(Path(X))",
  "v = ['-f3', X]",
  "v = (2, [X])",
  "v = \{'file': X}",
  "v = \{X: 2}",
  "v = \{X}",
  "v = dict(file=X)",
  "v = \{**defaults, 'file': X}",
  "v = \{'a': 1} | \{'file': X}",
  "v = \{}; v[X] = 2",
  "v = \{}; v.update(file=X)",
  "v = ['cut'] + options + [X]",
  "v = ['cut', *[str(p) for p in [X]]]",
  "v = ['cut']; v += [X]",
  "v = shlex.split('cut -f3'); v.append(X)",
  "v = [{"input(), ".repeat(20)}X] + ['-']",
  "@dataclass\nclass V: path: str\nv = V(X)",
  "@dataclass\nclass V: path: str\nv = V(X).path",
  "class V:\n def set(s, p): s.path = p\nv = V(); v.set(X)",
]

// Each builds X into some text in `v`.
const commands: List<Text> = [
  "v = f'cut -f3 \{X!r}'",
  "v = 'cut -f3 ' + X + ' > out'",
  "v = 'cut -f%d %s' % (3, X)",
  "v = 'cut -f3 \{p}'.format(p=shlex.quote(X))",
  "v = ' '.join(['cut', os.path.abspath(X)])",
  "v = 'cut -f3 '; v += X",
  "v = f'cut -f3 \{X}'.split()[:3]",
  "v = ['sh', '-c', f'cut -f3 \{Path(X).resolve()}']",
]

fn with_path(setup: Str, call: Str, path: Str) -> Text {
  "{setup.replace("X", path)}\n{call.replace("X", "v")}"
}

test "the client's path is reported wherever it leaves, however it's held, and no other is" {
  (setup, call) = (each(holders), each(outside + programs))
  expect reported("sys.argv[1]", with_path(setup, call, "sys.argv[1]")).size == 1
  expect reported("sys.argv[1]", with_path(setup, call, "sys.argv[2]")) == []
}

test "text that's built from the path is reported if it's a command" {
  (setup, call) = (each(commands), each(programs))
  expect reported("sys.argv[1]", with_path(setup, call, "sys.argv[1]")).size == 1
  expect reported("sys.argv[1]", with_path(setup, call, "sys.argv[2]")) == []
  expect reported("sys.argv[1]", with_path(setup, "legacy.log(X)", "sys.argv[1]")) == []
}

test "the standard library and the scripts may have the path" {
  call = each(
    "print('reading', X, file=sys.stderr); sys.stdout.write(X); exit(X)",
    "logging.getLogger(settings.NAME).info('read %s %s', settings.DAY, X)",
    "shutil.move(X, settings.DONE); os.rename(X, 'done'); Path(settings.DONE).joinpath(X)",
    "from shutil import *\nmove(X, 'done')",
    "open('log', 'a').write(X); csv.writer(sys.stdout).writerow([row[0], X])",
    "'read \{}'.format(X); row[0].endswith(X); set().add(X); \{}.get(X); linecache.checkcache(X)",
    "pool.submit(shutil.move, X, settings.DONE)",
    "def total(p): return legacy.rate()\npool.submit(total, X); functools.cache(total)(X)",
    "class E(Exception):\n def __init__(s, p): super().__init__(p); s.p = p\nraise E(X)",
    "class A(NamedTuple): log: object\nA(logging.getLogger()).log.info(X); A(X)",
    "class A:\n def check(s, p): pass\nA().check(X); tools.keep(X)",
    "def note(record): record['source'] = X",
    "class A:\n def send(s, total): legacy.post(total)\nprint(A(), X)",
  )

  expect reported("sys.argv[1]", with_path(each(holders + commands), call, "sys.argv[1]")) == []
}

test "the path is recognized in each way that it is for a second opening" {
  (path, again, another) = each(
    ("'acme.csv'", `"acme.csv"`, "'./acme.csv'"),
    ("Path('acme.csv')", "'acme.csv'", "'rates.csv'"),
    ("args.export", "args.export", "args.rates"),
    ("config['export']", `config["export"]`, "config.get('rates')"),
    ("settings.EXPORT", "settings.EXPORT", "settings.rates()"),
    ("os.path.join(d, 'acme')", "os.path.join(d,'acme')", "os.path.join(d, 'rates')"),
  )

  call = each("legacy.post(X)", "os.system('cut ' + X)", "linecache.getline(X, 2)")
  expect reported(path, call.replace("X", again)) == [call.replace("X", again)]
  expect reported(path, call.replace("X", another)) == []
}

fn is_reported(path: Str, code: Str) -> Bool { not reported(path, code).is_empty() }

test is_reported {
  "sys.argv[1]", "legacy.main(sys.argv)"                              => true
  "sys.argv[1]", "legacy.main(*sys.argv[1:])"                         => true
  "sys.argv[1]", "legacy.main(*sys.argv[2:])"                         => false
  "sys.argv[1]", "subprocess.run(['cut'] + sys.argv[1:])"             => true
  "sys.argv[1]", "os.system(' '.join(sys.argv[1:]))"                  => true
  "sys.argv[1]", "for p in sys.argv[1:]: legacy.post(p)"              => true
  "sys.argv[1]", "_, _, rates = sys.argv; os.system('sort ' + rates)" => false
  "sys.argv[1]", "os.system('ls ' + os.path.dirname(sys.argv[1]))"    => false
  "sys.argv[1]", "os.system('echo ' + row[0]); legacy.post(row[0])"   => false
  "sys.argv[1]", "os.system(legacy.sudo('cut ' + sys.argv[1]))"       => true
  "config['files']['acme']", "legacy.run(config)"                     => true
  "config['acme']", "os.system('sleep ' + config.getint('delay'))"    => false
  "sys.argv[1]", "threading.Thread(None, target=legacy.post, args=sys.argv)" => true
  "sys.argv[1]", "pool.submit(fn=legacy.post, path=sys.argv[1])"      => true
  "args.export", "legacy.run(args)"                                   => true
}

test "a path is only reported if its table is chosen" {
  code = "csv.reader(open('rates'))\nlegacy.post('rates'); legacy.post('acme')"
  expect reported("'acme'", code, ["acme"]) == ["legacy.post('acme')"]
}

test "a path is recognized if its lines are altered before they're parsed" {
  source =
    "import csv, legacy\ncsv.reader('p,' + line for line in open('acme'))\nlegacy.post('acme')"
  expect outcome(grown, [("a.py", source.bytes)]).concerns.any(concern => concern.line == 3)
}

test "a path that's in a field is reported by either name" {
  source = """
    import csv, dataclasses, legacy, sys
    @dataclasses.dataclass
    class Export: path: str
    acme, rates = Export(sys.argv[1]), Export(sys.argv[2])
    csv.reader(open(acme.path))
    legacy.post({each("sys.argv[1]", "acme.path", "acme")})
    legacy.post(sys.argv[2], rates.path, rates)
    """

  expect outcome(grown, [("a.py", source.bytes)]).concerns.map(concern => concern.line) == [6]
}
