"""Lists the programs for whole_programs.py and file_programs.py. Each family tries every combination of its parts."""
import dataclasses
import itertools
import re

OLD, GROWN = "abcde", "axbcdey"
FAMILIES, FILE_FAMILIES = {}, {}


@dataclasses.dataclass
class Program:
    main: str
    is_followed: bool = False  # whether it has to be mended with no report
    modules: dict[str, str] = dataclasses.field(default_factory=dict)
    may_edit_and_report: bool = False  # whether the right column may still need a person
    new: str = GROWN
    arguments: tuple[str, ...] = ()
    separator: str = ","
    empty: str = ""  # the columns whose cells are empty
    renamed: str = ""  # the columns whose names are now capitals. With any, the file starts with its header.

    def __str__(self):
        return "\n".join([self.main, *(f"# {name}\n{text}" for name, text in self.modules.items())])


def family(function):
    FAMILIES[function.__name__] = function
    return function


def file_family(function):
    FILE_FAMILIES[function.__name__] = function
    return function


ROWS = "import csv\nrow = next(csv.reader(open('acme.csv'))); rate = next(csv.reader(open('birch.csv'))); NET = 3\n"

# A value that's carried somewhere, and what's done with it when it arrives in `got`.
CARGOES = [
    ("row", "print('acme', got[3])"),
    ("[row]", "print('acme', got[0][-1])"),
    ("NET", "print('acme', row[got])"),
    ("'acme.csv'", "print('acme', next(csv.reader(open(got)))[3])"),
]

# These share a position between the two files, so they need a report.
SHARED_CARGOES = [
    ("NET", "print('acme', row[NET]); print('birch', rate[got])"),
    ("rate", "net = lambda r: r[3]\nprint('acme', net(row)); print('birch', net(got))"),
]


def journeys(followed, unfollowed):
    """Yields each way with each value and its use, and whether that needs no report."""
    for way, cargo in itertools.product(followed + unfollowed, CARGOES + SHARED_CARGOES):
        # Where a path isn't followed, its table's line doesn't say whose it is.
        if way in followed or "acme" not in cargo[0]:
            yield way, *cargo, way in followed and cargo in CARGOES


@family
def classes():
    base = "class A:\n def __init__(s, v=None): s.v = v\n def get(s): return s.v\nA().get()\n"
    followed = [
        "got = A(X).get()",
        "class B(A):\n def __init__(s): super().__init__(X)\ngot = B().v",
        "class B(A):\n def __init__(s): super(B, s).__init__(v=X)\ngot = B().v",
        "class B(A):\n def __init__(s): A.__init__(s, X)\ngot = B().v",
        "class B(A):\n def get(s): return super().get()\nclass C(B): pass\ngot = C(X).get()",
        "class M:\n def get(s): return super().get()\nclass B(M, A): pass\ngot = B(X).get()",
        "class B: k = X\nclass C(B):\n k = 0\n @classmethod\n def f(c): return super().k\ngot = C.f()",
        "import abc\nclass B(abc.ABC):\n def __init__(s): super().__init__(); s.k = X\ngot = B().k",
        "class B(object): k = X\ngot = B().__class__.k; B().__class__.__name__",
        "got = A().__class__(X).v",
        "class B(A): f = lambda s, v: v\ngot = B().f(X)",
        "def f(s, v): return v\nclass B(A): g = f\ngot = B().g(X)",
        "def f(s, v): return v\nA.g = f\ngot = A().g(X)",
        "class B: f = lambda v: v\ngot = B.f(X)",
        "class B: f = None\nb = B(); b.f = lambda v: v\ngot = b.f(X)",
        "class B:\n @staticmethod\n def f(v): return v\ngot = B().f(X)",
        "import operator\nclass B: f = operator.itemgetter(0)\ngot = B().f((X,))",
        "class B(A):\n def __enter__(s): return s\n def __exit__(*_): pass\nwith B(X) as b: got = b.v",
        "class B:\n def __enter__(s): return A(X)\n def __exit__(*_): pass\nwith B() as a: got = a.v",
        "class B:\n def __enter__(s): return X\n def __exit__(*_): pass\nwith B() as got: pass",
    ]
    unfollowed = [
        "class B(A):\n def get(s): parent = super(); return parent.get()\ngot = B(X).get()",
        "got = A(X).__dict__['v']",
        "got = A(X).__getattribute__('v')",
        "got = getattr(A(X), 'v')",
        "class B: k = X\ngot = type(B()).k",
        "class B(A):\n @property\n def p(s): return s.v\ngot = B(X).p",
        "class B(A):\n @property\n def p(s): pass\n @p.setter\n def p(s, v): s.v = v\nb = B(); b.p = X; got = b.v",
        "class B(A): p = property(None, A.__init__)\nclass C(B): pass\nc = C(); c.p = X; got = c.v",
        "class B:\n def __setattr__(s, k, v): B.v = v\nB().k = X; got = B.v",
        "import queue\nclass B(queue.LifoQueue): pass\nb = B(); b.queue = [X]; got = b.get()",
        "import queue\nclass B(queue.Queue): pass\nA.put = A.__init__\nfor b in A(), B(): b.put(X)\ngot = b.queue[0]",
        "class B(A):\n def items(s, n=0): return [s.v]\nB().items(1); [got] = B(X).items()",
        "class B(A):\n def copy(s, n=0): return s.v\nB().copy(1); got = B(X).copy()",
        "class B(A): __call__ = A.get\ngot = B(X)()",
        "class B(A):\n def __iter__(s): yield s.v\n[got] = B(X)",
    ]
    for way, value, use, is_followed in journeys(followed, unfollowed):
        yield Program(f"{ROWS}{base}{way.replace('X', value)}\n{use}", is_followed)


@family
def callers():
    """A helper reads the file that it's told to. It can be rewritten if it's only ever told one."""
    body = "return next(csv.reader(open(name + '.csv')))[3]"
    plain, job = f"def net(name): {body}", "class Job:\n def __init__(s, name): s.name = name\n"
    logged = "def logged(f):\n @functools.wraps(f)\n def call(*a): return f(*a)\n return call\n"
    ways = [
        (plain, "net(X)"),
        (f"@functools.cache\n{plain}", "net(X)"),
        (f"@functools.lru_cache(9)\n@functools.cache\n{plain}", "net(X)"),
        (f"{plain}\n@functools.cache\ndef outer(name): return net(name)", "outer(X)"),
        (f"@functools.cache\n{plain}\ndef outer(name): return net(name)", "outer(X)"),
        (f"@functools.cache\ndef net(name, n=2):\n if n: return net(name, n - 1)\n {body}", "net(X)"),
        (f"{logged}@logged\n{plain}", "net(X)"),
        (plain, "functools.partial(net, X)()"),
        (f"{plain}\nread = functools.partial(net)", "read(X)"),
        (f"{plain}\nfrom concurrent.futures import ThreadPoolExecutor as Pool", "Pool().submit(net, X).result()"),
        (f"{job} @property\n def net(s): name = s.name; {body}", "Job(X).net"),
        (f"{job} @functools.cache\n def net(s): name = s.name; {body}", "Job(X).net()"),
        (f"{job} def __call__(s): name = s.name; {body}", "Job(X)()"),
        (f"{job} def __str__(s): name = s.name; {body}", "Job(X)"),
        (
            f"{plain}\nimport dataclasses\n@dataclasses.dataclass\n"
            "class Job:\n name: str\n def __post_init__(s): s.net = net(s.name)",
            "Job(X).net",
        ),
    ]
    for (helper, call), names in itertools.product(ways, [["acme"], ["acme", "birch"]]):
        calls = [f"print({name!r}, {call.replace('X', repr(name))})" for name in names]
        yield Program("\n".join(["import functools", helper, *calls]), is_followed=len(names) == 1)


@family
def imports():
    """Each way has what main.py does, the script that holds `value`, and any script between them."""
    followed = [
        ("from load import value as got", "load.py", {}),
        ("from common import value as got", "load.py", {"common.py": "from load import *"}),
        ("from common import *; got = value", "load.py", {"common.py": "from load import *"}),
        (
            "from p import *; got = value",
            "load.py",
            {"p.py": "from q import *", "q.py": "from p import *; from load import *"},
        ),
        ("from common import *; got = load.value", "load.py", {"common.py": "import csv, load"}),
        ("from common import *; got = l.value", "load.py", {"common.py": "import load as l"}),
        ("from common import *; got = _v", "load.py", {"common.py": "from load import value as _v; __all__ = ['_v']"}),
        ("from load import value as got; from common import *", "load.py", {"common.py": "got = ''; __all__ = []"}),
        ("from common import *", "load.py", {"common.py": "import load\ndef f(): global got; got = load.value\nf()"}),
        ("import firm.load; got = firm.load.value", "firm/load.py", {}),
    ]
    unfollowed = [
        ("from statistics import value as got", "statistics.py", {}),
        ("from statistics import *; got = value", "statistics.py", {}),
        ("import statistics; got = statistics.value", "statistics.py", {}),
        ("from firm import value as got", "firm/load.py", {"firm/__init__.py": "from .load import *"}),
        ("import firm; got = firm.value", "firm/__init__.py", {}),
    ]
    for (main, holder, between), value, use, is_followed in journeys(followed, unfollowed):
        modules = {**between, holder: f"from tables import *; value = {value}", "tables.py": ROWS}
        yield Program(f"{main}\nfrom tables import row, rate, NET\n{use}", is_followed, modules)

    for targets, name in [("a, b, *rest", "rest"), ("*start, e", "start"), ("a, _b, *_", "_b")]:
        for main in [f"from load import {name} as got", f"import load; got = load.{name}"]:
            use = "print('acme', got[0], got[-1])"
            yield Program(f"{main}\n{use}", name != "_b", {"load.py": f"{ROWS}{targets} = row"})


@family
def endings():
    """The last column changes, and a use may see the line's ending come or go."""
    bare = [
        "[l.strip() for l in f]",
        "[l.rstrip('\\r\\n').lower() for l in f]",
        "[l.replace('\\n', '') for l in f]",
        "f.read().splitlines()",
        "f.read().strip().split('\\n')",
    ]
    ended = [
        "f",
        "f.readlines()[1:]",
        "[f.readline().lower()]",
        "[l.lstrip().strip(' ') for l in f]",
        "f.read().splitlines(True)",
        "io.StringIO(f.read().strip())",
    ]
    harmless = ["got = R[2]", "got = R[2:4]", "got = R[1].strip(), R[-1].rstrip()", "got = [c.strip() for c in R][4]"]
    others = [
        "got = R[1]",
        "got = R[-1][:-1]",
        "got = R[4]; got.strip()",
        "got = ','.join(R[3:])",
        "_, got, *_ = R",
        "_, _, *got = R",
        "got = (['p'] + R)[5]",
        "got = list(R)[1]",
        "got = R[:][4]",
    ]
    for lines, use, new in itertools.product(bare + ended, harmless + others, [GROWN, "acdeb"]):
        main = f"f = open('acme.csv')\nfor line in {lines}: {use}; print('acme', repr(got))"
        is_followed = lines in bare or use in harmless
        yield Program(main.replace("R", "line.split(',')"), is_followed, new=new, may_edit_and_report=True)
    for text in ["open('acme.csv').read().strip()", "Path('acme.csv').read_text()"]:
        yield Program(f"print('acme', {text}.split(',')[3:])")


@family
def sources():
    """Lines come from a source that may be unknown, and may be altered before they're parsed, or used raw too."""
    files = [
        "open('acme.csv')",
        "args.file",
        "args.file.readlines()",
        "args.file.read().strip().split('\\n')",
        "io.StringIO(args.file.read())",
        "io.TextIOWrapper(io.FileIO('acme.csv'))",
        "[line.decode() for line in io.FileIO('acme.csv')]",
        "codecs.iterdecode(open('acme.csv', 'rb'), 'ascii')",
        "contextlib.ExitStack().enter_context(open('acme.csv'))",
        "Path('acme.csv').read_bytes().decode().splitlines()",
    ]
    harmless = ["F", "(line.strip() for line in F if line)", "map(str.strip, F)", "list(F)[1:]"]
    altering = [
        "('p,' + line for line in F)",
        "[f'p,{line}'.strip() for line in F]",
        "(line.partition(',')[2] for line in F)",
        "(line[3:] for line in F)",
        "(line.replace(',', '', 1) for line in F)",
        "(re.sub('^', 'p,', re.sub('q', '', line)) for line in F)",
        "io.StringIO('\\n'.join('p,' + line.strip() for line in F))",
    ]
    raw_uses = ["next(iter(F)).rsplit(',', 1)[1]", "[line[3:5] for line in F]", "len(''.join(F))"]
    head = "import argparse, codecs, contextlib, re\nargs = argparse.Namespace(file=argparse.FileType()('acme.csv'))\n"
    for file, lines in itertools.product(files, harmless + altering):
        main = f"for row in csv.reader({lines.replace('F', file)}): print('acme', row[0], row[1])"
        yield Program(head + main, lines in harmless)
    for file, use in itertools.product(files, raw_uses):
        main = f"print('acme', repr({use})); csv.reader(F)"
        yield Program(f"{head}F = {file}\n{main}")
        yield Program(head + main.replace("F", file))


@family
def replacements():
    """A position starts as X, and is 4 by the time that it's used."""
    ways = [
        "AT = {'net': X}; AT.update(saved); got = row[AT['net']]",
        "AT = {'net': X}; AT |= saved; got = row[AT['net']]",
        "AT = {'net': X}; AT = {**AT, **saved}; got = row[AT['net']]",
        "AT = {'net': X}; AT.update(saved); got = [row[at] for _, at in AT.items()]",
        "AT = {'net': X}; AT.update(saved); got = row[AT['net']::9]",
        "AT = {}; AT.update(saved); got = row[AT.get('net', X)]",
        "AT = {}; dict.update(AT, saved); got = row[AT.setdefault('net', X)]",
        "AT = {'net': X}\nfor key in saved: AT[key] = saved[key]\ngot = row[AT['net']]",
        "AT = [X]; list.insert(AT, 0, saved['net']); got = row[AT[0]]",
        "class At: net = X\nsetattr(At, 'net', saved['net']); got = row[At.net]",
        "class At: net = X\nclass B(At): pass\nb = B(); b.__dict__.update(saved); got = row[b.net]",
        "import at; at.net = X; setattr(at, 'net', saved['net']); got = row[at.net]",
        "at = X; later = (r[at] for r in [row]); at = 4; got = list(later)",
        "at = X; later = filter(None, (r[at] for r in [row])); at = 4; got = list(later)",
        "at = X; later = lambda: row[at]; at = 4; got = later()",
    ]
    for way, first in itertools.product(ways, "03"):
        main = f"import json; saved = json.loads('{{\"net\": 4}}')\n{way.replace('X', first)}\nprint('acme', got)"
        yield Program(ROWS + main, modules={"at.py": ""}, may_edit_and_report=True)


@family
def templates():
    """Puts a use in two f-strings, one inside the other, with a line break at any two of the gaps."""
    uses = ["row[1]", "row[2:4]", "[b for _, b, *_ in [row]]"]
    for use, breaks in itertools.product(uses, itertools.combinations_with_replacement(range(7), 2)):
        gaps = ["\n" if at in breaks else " " for at in range(7)]
        text = "f\"\"\"<é%s{%sf'''<li%s{%sUSE%s}%s>'''}%s>\"\"\"".replace("USE", use) % tuple(gaps)
        yield Program(f"{ROWS}print('acme', ascii({text}))", is_followed="\n" not in gaps[2:6])


@family
def declared():
    """Rows come from a library, as tuples or as arrays, whose + adds their cells one by one."""
    library = (
        "import collections, linecache, re\n"
        "Array = type('Array', (collections.UserList,), {'__add__': lambda a, b: Array(map(str.__add__, a, b))})\n"
    )
    rows = ["row", "row[:]", "row[:][:]", "(lambda r: r)(row)", "list(row)", "[c for c in row][:]"]
    for kind, row, use in itertools.product(["type(())", "Array"], rows, ["[3]", "[2:]", "[:2]", "[::-1]"]):
        main = f"row = {kind}(re.split(',', linecache.getline('acme.csv', 1).strip()))\n"
        main += f"got = {row}; print('acme', got{use})"
        is_followed = use in ("[3]", "[2:]") or row.startswith(("list", "["))
        yield Program(library + main, is_followed, arguments=("--row", "row"))


@file_family
def overwrites():
    """The client's rows are tidied into `text` and tmp, and saved at X. Then its file is read again."""
    ways = [
        *(f"os.{name}('tmp', X)" for name in ["replace", "rename", "renames"]),
        *(f"shutil.{name}('tmp', X)" for name in ["move", "copy", "copy2", "copyfile"]),
        "shutil.move(dst=X, src='tmp')",
        "os.renames('tmp', new=X)",
        "os.replace(*['tmp', X])",
        "from os import replace as put\nput('tmp', X)",
        "from shutil import *\nmove('tmp', X)",
        "put = shutil.copy if text else os.replace; put('tmp', X)",
        "def put(*paths): os.replace(*paths)\nput('tmp', X)",
        "functools.partial(os.replace, 'tmp')(X)",
        "with contextlib.ExitStack() as stack: stack.callback(os.replace, 'tmp', X)",
        "Path('tmp').replace(X)",
        "Path('tmp').rename(target=Path(X))",
        "os.remove(X); os.link('tmp', X)",
        "os.remove(X); Path(X).symlink_to('tmp')",
        "Path(X).write_text(text)",
        "Path(X).write_bytes(text.encode())",
        "Path.write_text(Path(X), text)",
        "save = Path(X).write_text; save(text)",
        "open(X, 'w').write(text)",
        "io.FileIO(X, 'w').write(text.encode())",
        "opener = io.open if text else open; opener(X, mode='w').write(text)",
        "os.write(os.open(X, os.O_WRONLY | os.O_TRUNC), text.encode())",
        "for _ in fileinput.input(X, inplace=True): print(text, end='')",
        "for _ in fileinput.input([X], True): print(text, end='')",
        "for _ in fileinput.FileInput(files=X, inplace=1): print(text, end='')",
    ]
    harmless = [
        "shutil.copy(X, 'copy.csv'); shutil.copyfile(src=X, dst=str(X) + str(os.getpid()))",
        "functools.partial(shutil.copy, X)('copy.csv')",
        "'read @'.replace('@', str(X)); 'read'.replace(str(X), '')",
        "def move(a, b): pass\nmove('tmp', X)",
        "for _ in fileinput.input(X, inplace=False): pass",
        "open(X, 'r+').close(); open(X, 'a').close(); io.FileIO(X).close()",
    ]
    paths = ["'acme.csv'", "Path('.') / 'acme.csv'", "next(open('list')).strip()"]
    for path, way in itertools.product(paths, ways + harmless):
        for target in ["P"] if way in harmless else ["P", "'copy.csv'"]:
            main = (
                "import contextlib, fileinput, functools, os, shutil\n"
                f"Path('list').write_text('acme.csv'); Path('copy.csv').touch(); P = {path}\n"
                "def first(): return next(csv.reader(open(P)))\n"
                "row = first(); text = ','.join(row[0:]) + '\\n'; Path('tmp').write_text(text)\n"
                f"{way.replace('X', target)}\nprint('acme', first()[3])"
            )
            yield Program(main, is_followed=way in harmless or target != "P", may_edit_and_report=True)


@file_family
def trimmings():
    """A line of tabs is trimmed at some of its ends, and the column that's now at one of them is empty."""
    ways = [
        ("[l.strip() for l in f]", "<>"),
        ("[l.rstrip().lower() for l in f]", ">"),
        ("[l.lstrip().rstrip('\\n') for l in f]", "<"),
        ("[l.rstrip('\\n').lstrip().rstrip() for l in f]", "<>"),
        ("map(str.strip, f)", "<>"),
        ("[(lambda text: text.rstrip())(l) for l in f]", ">"),
        ("f.read().strip().split('\\n')", "<>"),
        ("io.StringIO(f.read().rstrip()).read().splitlines()", ">"),
        ("[l.strip(' \\n') for l in f if l.strip()]", ""),
    ]
    splits = ["(line.split('\\t') for line in LINES)", "csv.reader(LINES, delimiter='\\t')"]
    layouts = [("abcdex", "x", ">"), ("xabcde", "x", "<"), ("abced", "d", ">"), ("bacde", "b", "<")]
    layouts.append(("abxcde", "x", ""))
    for (lines, trimmed), split, (new, empty, end) in itertools.product(ways, splits, layouts):
        main = f"f = open('acme.csv')\nfor row in {split.replace('LINES', lines)}: print('acme', row[2], row[-3])"
        is_followed = not end or end not in trimmed
        yield Program(main, is_followed, may_edit_and_report=True, new=new, separator="\t", empty=empty)

    # Here the lines aren't followed, and --row names what they're split into.
    trims = [(".strip()", "\t"), (".rstrip(',\\n').lower()", ","), (".rstrip('\\n').removesuffix(';')", ";")]
    for (trim, separator), (new, empty, end) in itertools.product(trims, layouts):
        main = f"for line in io.FileIO('acme.csv'):\n row = line.decode(){trim}.split({separator!r})\n"
        main += " print('acme', row[2], row[-3])"
        is_followed = not end or (end == "<" and trim != ".strip()")
        options = dict(new=new, arguments=("--row", "row"), separator=separator, empty=empty)
        yield Program(main, is_followed, may_edit_and_report=True, **options)


@file_family
def separators():
    """A reader is given its separator in some way. If that's not the file's, the script splits the line itself."""
    fixed = [("csv.reader(f)", ","), ("csv.reader(f, 'unix')", ","), ("csv.reader(f, csv.excel, strict=True)", ",")]
    fixed += [("csv.reader(f, dialect='excel-tab')", "\t"), ("csv.reader(f, csv.excel_tab)", "\t")]
    written = [
        "csv.reader(f, delimiter=S)",
        "csv.reader(f, 'excel-tab', delimiter=S)",
        "SEP = S\ncsv.reader(f, delimiter=SEP)",
        "AT = {'sep': S}\ncsv.reader(f, delimiter=AT['sep'])",
        "def read(sep=S): return csv.reader(f, delimiter=sep)\nread()",
        "csv.register_dialect('own', delimiter=S)\ncsv.reader(f, 'own')",
        "class Own(csv.excel): delimiter = S\ncsv.reader(f, Own)",
        "class A(csv.excel): delimiter = S\nclass B(A): pass\ncsv.register_dialect('unix', B)\ncsv.reader(f, 'unix')",
    ]
    worked_out = [
        "csv.reader(f, delimiter=chr(ord(S)))",
        "csv.reader(f, delimiter=S if f else '|')",
        "csv.reader(f, **{'delimiter': S})",
        "csv.reader(f, csv.Sniffer().sniff('a b\\nc d'.replace(' ', S), S))",
        "AT = {'sep': '|'}; AT.update(sep=S)\ncsv.reader(f, delimiter=AT['sep'])",
        "own = csv.excel; own.delimiter = S\ncsv.reader(f, own)",
    ]
    for separator in ",;\t":
        ways = fixed + [(way, given) for way in written for given in ",;\t"]
        ways += [(way, separator) for way in worked_out]
        for way, given in ways:
            setup, _, reader = re.sub(r"\bS\b", lambda _: repr(given), way).rpartition("\n")
            cells = "row" if given == separator else f"row[0].split({separator!r})"
            main = f"f = open('acme.csv')\n{setup}\nfor row in {reader}: print('acme', {cells}[3])"
            yield Program(main, is_followed=given == separator, separator=separator)


@file_family
def headers():
    """Column b is renamed. A row is taken into `h`, and may be carried somewhere before it's used."""
    rows = "list(csv.reader(f))"
    header = [
        "h = next(csv.reader(f))",
        "h = next(iter([r for r in csv.reader(f) if r]), None)",
        f"h = {rows}[0]",
        f"h = {rows}.pop(0)",
        f"h, *rest = {rows}",
        "kept = []\nfor r in csv.reader(f): kept.append(r)\nFIRST = 0; h = kept[:2][FIRST]",
        "h = f.readline().strip().split(',')",
        "first, *rest = f.read().splitlines(); h = first.split(',')",
        "class A:\n def __init__(s, rows): s.top = next(rows)\nh = A(csv.reader(f)).top",
        "def tidy(r): return [c.strip() for c in r[:]]\nh = {'top': tidy(next(csv.reader(f)))}['top']",
    ]
    others = [
        f"h = {rows}[1]",
        f"h = {rows}[-1]",
        f"h = list({rows}[1:])[0]",
        f"_, h, *rest = {rows}",
        f"_, *rest = {rows}; h = rest[0]",
        f"h = next(reversed({rows}))",
        "h = next(itertools.islice(csv.reader(f), 1, None))",
        "rows = csv.reader(f); next(rows)\nfor h, n in zip(rows, 'ab'): pass",
        "f.readline()\nfor line in f: h = [line.strip().split(',')][0]",
    ]
    reading = ["got = h[1]", "got = h[-4]", "got = h[1:3]", "_, got, *_ = h", "got = (['p'] + h)[2]", "got = [*h]"]
    reading += ["got = dict(zip(h, 'vwxyz'))", "got = '-'.join(h)"]
    harmless = ["got = h[2], h[0]", "got = h[2:4]", "_, _, got, *_ = h", "got = (['p'] + h)[1]", "got = len(h) == 5"]
    for take, use, new in itertools.product(header + others, reading + harmless, ["aBcde", "axBcdey"]):
        main = f"import itertools; f = open('acme.csv')\n{take}\n{use}\nprint('acme', got)"
        is_followed = take in others or use in harmless
        yield Program(main, is_followed, may_edit_and_report=True, new=new, arguments=("--whole-rows",), renamed="b")
