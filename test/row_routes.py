#!/usr/bin/env python3
"""Has Python judge programs whose rows and positions come through classes, imports, settings and other routes.

Each family tries every combination of its parts. small_programs.py says how they're judged.
"""
import itertools
import sys

from small_programs import GROWN, Program, main

ROWS = "import csv\nrow = next(csv.reader(open('acme.csv'))); rate = next(csv.reader(open('birch.csv'))); NET = 3\n"

# A value that's carried somewhere, and what's done with it when it arrives in `got`.
CARGOES = [
    ("row", "print('acme', got[3])"),
    ("[row]", "print('acme', got[0][-1])"),
    ("NET", "print('acme', row[got])"),
    ("'acme.csv'", "print('acme', next(csv.reader(open(got)))[3])"),
]

# These share a position between the two files, so they need a report.
SHARED_CARGOES = [
    ("NET", "print('acme', row[NET]); print('birch', rate[got])"),
    ("rate", "net = lambda r: r[3]\nprint('acme', net(row)); print('birch', net(got))"),
]


def journeys(followed, unfollowed):
    """Yields each way with each value and its use, and whether that needs no report."""
    for way, cargo in itertools.product(followed + unfollowed, CARGOES + SHARED_CARGOES):
        # Where a path isn't followed, its table's line doesn't say whose it is.
        if way in followed or "acme" not in cargo[0]:
            yield way, *cargo, way in followed and cargo in CARGOES


def classes():
    base = "class A:\n def __init__(s, v=None): s.v = v\n def get(s): return s.v\nA().get()\n"
    followed = [
        "got = A(X).get()",
        "class B(A):\n def __init__(s): super().__init__(X)\ngot = B().v",
        "class B(A):\n def __init__(s): super(B, s).__init__(v=X)\ngot = B().v",
        "class B(A):\n def __init__(s): A.__init__(s, X)\ngot = B().v",
        "class B(A):\n def get(s): return super().get()\nclass C(B): pass\ngot = C(X).get()",
        "class M:\n def get(s): return super().get()\nclass B(M, A): pass\ngot = B(X).get()",
        "class B: k = X\nclass C(B):\n k = 0\n @classmethod\n def f(c): return super().k\ngot = C.f()",
        "import abc\nclass B(abc.ABC):\n def __init__(s): super().__init__(); s.k = X\ngot = B().k",
        "class B(object): k = X\ngot = B().__class__.k; B().__class__.__name__",
        "got = A().__class__(X).v",
        "class B(A): f = lambda s, v: v\ngot = B().f(X)",
        "def f(s, v): return v\nclass B(A): g = f\ngot = B().g(X)",
        "def f(s, v): return v\nA.g = f\ngot = A().g(X)",
        "class B: f = lambda v: v\ngot = B.f(X)",
        "class B: f = None\nb = B(); b.f = lambda v: v\ngot = b.f(X)",
        "class B:\n @staticmethod\n def f(v): return v\ngot = B().f(X)",
        "import operator\nclass B: f = operator.itemgetter(0)\ngot = B().f((X,))",
        "class B(A):\n def __enter__(s): return s\n def __exit__(*_): pass\nwith B(X) as b: got = b.v",
        "class B:\n def __enter__(s): return A(X)\n def __exit__(*_): pass\nwith B() as a: got = a.v",
        "class B:\n def __enter__(s): return X\n def __exit__(*_): pass\nwith B() as got: pass",
    ]
    unfollowed = [
        "class B(A):\n def get(s): parent = super(); return parent.get()\ngot = B(X).get()",
        "got = A(X).__dict__['v']",
        "got = A(X).__getattribute__('v')",
        "got = getattr(A(X), 'v')",
        "class B: k = X\ngot = type(B()).k",
        "class B(A):\n @property\n def p(s): return s.v\ngot = B(X).p",
        "class B(A):\n @property\n def p(s): pass\n @p.setter\n def p(s, v): s.v = v\nb = B(); b.p = X; got = b.v",
        "class B(A): p = property(None, A.__init__)\nclass C(B): pass\nc = C(); c.p = X; got = c.v",
        "class B:\n def __setattr__(s, k, v): B.v = v\nB().k = X; got = B.v",
        "import queue\nclass B(queue.LifoQueue): pass\nb = B(); b.queue = [X]; got = b.get()",
        "import queue\nclass B(queue.Queue): pass\nA.put = A.__init__\nfor b in A(), B(): b.put(X)\ngot = b.queue[0]",
        "class B(A):\n def items(s, n=0): return [s.v]\nB().items(1); [got] = B(X).items()",
        "class B(A):\n def copy(s, n=0): return s.v\nB().copy(1); got = B(X).copy()",
        "class B(A): __call__ = A.get\ngot = B(X)()",
        "class B(A):\n def __iter__(s): yield s.v\n[got] = B(X)",
    ]
    for way, value, use, is_followed in journeys(followed, unfollowed):
        yield Program(f"{ROWS}{base}{way.replace('X', value)}\n{use}", is_followed)


def callers():
    """A helper reads the file that it's told to. It can be rewritten if it's only ever told one."""
    body = "return next(csv.reader(open(name + '.csv')))[3]"
    plain, job = f"def net(name): {body}", "class Job:\n def __init__(s, name): s.name = name\n"
    logged = "def logged(f):\n @functools.wraps(f)\n def call(*a): return f(*a)\n return call\n"
    ways = [
        (plain, "net(X)"),
        (f"@functools.cache\n{plain}", "net(X)"),
        (f"@functools.lru_cache(9)\n@functools.cache\n{plain}", "net(X)"),
        (f"{plain}\n@functools.cache\ndef outer(name): return net(name)", "outer(X)"),
        (f"@functools.cache\n{plain}\ndef outer(name): return net(name)", "outer(X)"),
        (f"@functools.cache\ndef net(name, n=2):\n if n: return net(name, n - 1)\n {body}", "net(X)"),
        (f"{logged}@logged\n{plain}", "net(X)"),
        (plain, "functools.partial(net, X)()"),
        (f"{plain}\nread = functools.partial(net)", "read(X)"),
        (f"{plain}\nfrom concurrent.futures import ThreadPoolExecutor as Pool", "Pool().submit(net, X).result()"),
        (f"{job} @property\n def net(s): name = s.name; {body}", "Job(X).net"),
        (f"{job} @functools.cache\n def net(s): name = s.name; {body}", "Job(X).net()"),
        (f"{job} def __call__(s): name = s.name; {body}", "Job(X)()"),
        (f"{job} def __str__(s): name = s.name; {body}", "Job(X)"),
        (
            f"{plain}\nimport dataclasses\n@dataclasses.dataclass\n"
            "class Job:\n name: str\n def __post_init__(s): s.net = net(s.name)",
            "Job(X).net",
        ),
    ]
    for (helper, call), names in itertools.product(ways, [["acme"], ["acme", "birch"]]):
        calls = [f"print({name!r}, {call.replace('X', repr(name))})" for name in names]
        yield Program("\n".join(["import functools", helper, *calls]), is_followed=len(names) == 1)


def imports():
    """Each way has what main.py does, the script that holds `value`, and any script between them."""
    followed = [
        ("from load import value as got", "load.py", {}),
        ("from common import value as got", "load.py", {"common.py": "from load import *"}),
        ("from common import *; got = value", "load.py", {"common.py": "from load import *"}),
        (
            "from p import *; got = value",
            "load.py",
            {"p.py": "from q import *", "q.py": "from p import *; from load import *"},
        ),
        ("from common import *; got = load.value", "load.py", {"common.py": "import csv, load"}),
        ("from common import *; got = l.value", "load.py", {"common.py": "import load as l"}),
        ("from common import *; got = _v", "load.py", {"common.py": "from load import value as _v; __all__ = ['_v']"}),
        ("from load import value as got; from common import *", "load.py", {"common.py": "got = ''; __all__ = []"}),
        ("from common import *", "load.py", {"common.py": "import load\ndef f(): global got; got = load.value\nf()"}),
        ("import firm.load; got = firm.load.value", "firm/load.py", {}),
    ]
    unfollowed = [
        ("from statistics import value as got", "statistics.py", {}),
        ("from statistics import *; got = value", "statistics.py", {}),
        ("import statistics; got = statistics.value", "statistics.py", {}),
        ("from firm import value as got", "firm/load.py", {"firm/__init__.py": "from .load import *"}),
        ("import firm; got = firm.value", "firm/__init__.py", {}),
    ]
    for (main, holder, between), value, use, is_followed in journeys(followed, unfollowed):
        modules = {**between, holder: f"from tables import *; value = {value}", "tables.py": ROWS}
        yield Program(f"{main}\nfrom tables import row, rate, NET\n{use}", is_followed, modules)

    for targets, name in [("a, b, *rest", "rest"), ("*start, e", "start"), ("a, _b, *_", "_b")]:
        for main in [f"from load import {name} as got", f"import load; got = load.{name}"]:
            use = "print('acme', got[0], got[-1])"
            yield Program(f"{main}\n{use}", name != "_b", {"load.py": f"{ROWS}{targets} = row"})


def endings():
    """The last column changes, and a use may see the line's ending come or go."""
    bare = [
        "[l.strip() for l in f]",
        "[l.rstrip('\\r\\n').lower() for l in f]",
        "[l.replace('\\n', '') for l in f]",
        "f.read().splitlines()",
        "f.read().strip().split('\\n')",
    ]
    ended = [
        "f",
        "f.readlines()[1:]",
        "[f.readline().lower()]",
        "[l.lstrip().strip(' ') for l in f]",
        "f.read().splitlines(True)",
        "io.StringIO(f.read().strip())",
    ]
    harmless = ["got = R[2]", "got = R[2:4]", "got = R[1].strip(), R[-1].rstrip()", "got = [c.strip() for c in R][4]"]
    others = [
        "got = R[1]",
        "got = R[-1][:-1]",
        "got = R[4]; got.strip()",
        "got = ','.join(R[3:])",
        "_, got, *_ = R",
        "_, _, *got = R",
        "got = (['p'] + R)[5]",
        "got = list(R)[1]",
        "got = R[:][4]",
    ]
    for lines, use, new in itertools.product(bare + ended, harmless + others, [GROWN, "acdeb"]):
        main = f"f = open('acme.csv')\nfor line in {lines}: {use}; print('acme', repr(got))"
        is_followed = lines in bare or use in harmless
        yield Program(main.replace("R", "line.split(',')"), is_followed, new=new, may_edit_and_report=True)
    for text in ["open('acme.csv').read().strip()", "Path('acme.csv').read_text()"]:
        yield Program(f"print('acme', {text}.split(',')[3:])")


def sources():
    """Lines come from a source that may be unknown, and may be altered before they're parsed, or used raw too."""
    files = [
        "open('acme.csv')",
        "args.file",
        "args.file.readlines()",
        "args.file.read().strip().split('\\n')",
        "io.StringIO(args.file.read())",
        "io.TextIOWrapper(io.FileIO('acme.csv'))",
        "[line.decode() for line in io.FileIO('acme.csv')]",
        "codecs.iterdecode(open('acme.csv', 'rb'), 'ascii')",
        "contextlib.ExitStack().enter_context(open('acme.csv'))",
        "Path('acme.csv').read_bytes().decode().splitlines()",
    ]
    harmless = ["F", "(line.strip() for line in F if line)", "map(str.strip, F)", "list(F)[1:]"]
    altering = [
        "('p,' + line for line in F)",
        "[f'p,{line}'.strip() for line in F]",
        "(line.partition(',')[2] for line in F)",
        "(line[3:] for line in F)",
        "(line.replace(',', '', 1) for line in F)",
        "(re.sub('^', 'p,', re.sub('q', '', line)) for line in F)",
        "io.StringIO('\\n'.join('p,' + line.strip() for line in F))",
    ]
    raw_uses = ["next(iter(F)).rsplit(',', 1)[1]", "[line[3:5] for line in F]", "len(''.join(F))"]
    head = "import argparse, codecs, contextlib, re\nargs = argparse.Namespace(file=argparse.FileType()('acme.csv'))\n"
    for file, lines in itertools.product(files, harmless + altering):
        main = f"for row in csv.reader({lines.replace('F', file)}): print('acme', row[0], row[1])"
        yield Program(head + main, lines in harmless)
    for file, use in itertools.product(files, raw_uses):
        main = f"print('acme', repr({use})); csv.reader(F)"
        yield Program(f"{head}F = {file}\n{main}")
        yield Program(head + main.replace("F", file))


def replacements():
    """A position starts as X, and is 4 by the time that it's used."""
    ways = [
        "AT = {'net': X}; AT.update(saved); got = row[AT['net']]",
        "AT = {'net': X}; AT |= saved; got = row[AT['net']]",
        "AT = {'net': X}; AT = {**AT, **saved}; got = row[AT['net']]",
        "AT = {'net': X}; AT.update(saved); got = [row[at] for _, at in AT.items()]",
        "AT = {'net': X}; AT.update(saved); got = row[AT['net']::9]",
        "AT = {}; AT.update(saved); got = row[AT.get('net', X)]",
        "AT = {}; dict.update(AT, saved); got = row[AT.setdefault('net', X)]",
        "AT = {'net': X}\nfor key in saved: AT[key] = saved[key]\ngot = row[AT['net']]",
        "AT = [X]; list.insert(AT, 0, saved['net']); got = row[AT[0]]",
        "class At: net = X\nsetattr(At, 'net', saved['net']); got = row[At.net]",
        "class At: net = X\nclass B(At): pass\nb = B(); b.__dict__.update(saved); got = row[b.net]",
        "import at; at.net = X; setattr(at, 'net', saved['net']); got = row[at.net]",
        "at = X; later = (r[at] for r in [row]); at = 4; got = list(later)",
        "at = X; later = filter(None, (r[at] for r in [row])); at = 4; got = list(later)",
        "at = X; later = lambda: row[at]; at = 4; got = later()",
    ]
    for way, first in itertools.product(ways, "03"):
        main = f"import json; saved = json.loads('{{\"net\": 4}}')\n{way.replace('X', first)}\nprint('acme', got)"
        yield Program(ROWS + main, modules={"at.py": ""}, may_edit_and_report=True)


def templates():
    """Puts a use in two f-strings, one inside the other, with a line break at any two of the gaps."""
    uses = ["row[1]", "row[2:4]", "[b for _, b, *_ in [row]]"]
    for use, breaks in itertools.product(uses, itertools.combinations_with_replacement(range(7), 2)):
        gaps = ["\n" if at in breaks else " " for at in range(7)]
        text = "f\"\"\"<é%s{%sf'''<li%s{%sUSE%s}%s>'''}%s>\"\"\"".replace("USE", use) % tuple(gaps)
        yield Program(f"{ROWS}print('acme', ascii({text}))", is_followed="\n" not in gaps[2:6])


def declared():
    """Rows come from a library, as tuples or as arrays, whose + adds their cells one by one."""
    library = (
        "import collections, linecache, re\n"
        "Array = type('Array', (collections.UserList,), {'__add__': lambda a, b: Array(map(str.__add__, a, b))})\n"
    )
    rows = ["row", "row[:]", "row[:][:]", "(lambda r: r)(row)", "list(row)", "[c for c in row][:]"]
    for kind, row, use in itertools.product(["type(())", "Array"], rows, ["[3]", "[2:]", "[:2]", "[::-1]"]):
        main = f"row = {kind}(re.split(',', linecache.getline('acme.csv', 1).strip()))\n"
        main += f"got = {row}; print('acme', got{use})"
        is_followed = use in ("[3]", "[2:]") or row.startswith(("list", "["))
        yield Program(library + main, is_followed, arguments=("--row", "row"))


sys.exit(main(classes, callers, imports, endings, sources, replacements, templates, declared))
