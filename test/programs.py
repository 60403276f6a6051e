"""Lists the programs for whole_programs.py. Each family tries every combination of its parts."""
import dataclasses
import itertools

OLD, GROWN = "abcde", "axbcdey"
FAMILIES = {}


@dataclasses.dataclass
class Program:
    main: str
    is_followed: bool = False  # whether it has to be mended with no report
    modules: dict[str, str] = dataclasses.field(default_factory=dict)
    new: str = GROWN
    arguments: tuple[str, ...] = ()

    def __str__(self):
        return "\n".join([self.main, *(f"# {name}\n{text}" for name, text in self.modules.items())])


def family(function):
    FAMILIES[function.__name__] = function
    return function


ROWS = "import csv\nrow = next(csv.reader(open('acme.csv'))); rate = next(csv.reader(open('birch.csv'))); NET = 3\n"

# A value that's carried somewhere, and what's done with it when it arrives in `got`.
CARGOES = [
    ("row", "print('acme', got[3])"),
    ("[row]", "print('acme', got[0][-1])"),
    ("NET", "print('acme', row[got])"),
    ("'acme.csv'", "print('acme', next(csv.reader(open(got)))[3])"),
]

# These share a position between the two files, so they need a report.
SHARED_CARGOES = [
    ("NET", "print('acme', row[NET]); print('birch', rate[got])"),
    ("rate", "net = lambda r: r[3]\nprint('acme', net(row)); print('birch', net(got))"),
]


def journeys(followed, unfollowed):
    """Yields each way with each value and its use, and whether that needs no report."""
    for way, cargo in itertools.product(followed + unfollowed, CARGOES + SHARED_CARGOES):
        # Where a path isn't followed, its table's line doesn't say whose it is.
        if way in followed or "acme" not in cargo[0]:
            yield way, *cargo, way in followed and cargo in CARGOES


@family
def classes():
    base = "class A:\n def __init__(s, v=None): s.v = v\n def get(s): return s.v\nA().get()\n"
    followed = [
        "got = A(X).get()",
        "class B(A):\n def __init__(s): super().__init__(X)\ngot = B().v",
        "class B(A):\n def __init__(s): super(B, s).__init__(v=X)\ngot = B().v",
        "class B(A):\n def __init__(s): A.__init__(s, X)\ngot = B().v",
        "class B(A):\n def get(s): return super().get()\nclass C(B): pass\ngot = C(X).get()",
        "class M:\n def get(s): return super().get()\nclass B(M, A): pass\ngot = B(X).get()",
        "class B: k = X\nclass C(B):\n k = 0\n @classmethod\n def f(c): return super().k\ngot = C.f()",
        "import abc\nclass B(abc.ABC):\n def __init__(s): super().__init__(); s.k = X\ngot = B().k",
        "class B(object): k = X\ngot = B().__class__.k; B().__class__.__name__",
        "got = A().__class__(X).v",
        "class B(A): f = lambda s, v: v\ngot = B().f(X)",
        "def f(s, v): return v\nclass B(A): g = f\ngot = B().g(X)",
        "def f(s, v): return v\nA.g = f\ngot = A().g(X)",
        "class B: f = lambda v: v\ngot = B.f(X)",
        "class B: f = None\nb = B(); b.f = lambda v: v\ngot = b.f(X)",
        "class B:\n @staticmethod\n def f(v): return v\ngot = B().f(X)",
        "import operator\nclass B: f = operator.itemgetter(0)\ngot = B().f((X,))",
        "class B(A):\n def __enter__(s): return s\n def __exit__(*_): pass\nwith B(X) as b: got = b.v",
        "class B:\n def __enter__(s): return A(X)\n def __exit__(*_): pass\nwith B() as a: got = a.v",
        "class B:\n def __enter__(s): return X\n def __exit__(*_): pass\nwith B() as got: pass",
    ]
    unfollowed = [
        "class B(A):\n def get(s): parent = super(); return parent.get()\ngot = B(X).get()",
        "got = A(X).__dict__['v']",
        "got = A(X).__getattribute__('v')",
        "got = getattr(A(X), 'v')",
        "class B: k = X\ngot = type(B()).k",
        "class B(A):\n @property\n def p(s): return s.v\ngot = B(X).p",
        "class B(A):\n @property\n def p(s): pass\n @p.setter\n def p(s, v): s.v = v\nb = B(); b.p = X; got = b.v",
        "class B(A): p = property(None, A.__init__)\nclass C(B): pass\nc = C(); c.p = X; got = c.v",
        "class B:\n def __setattr__(s, k, v): B.v = v\nB().k = X; got = B.v",
        "import queue\nclass B(queue.LifoQueue): pass\nb = B(); b.queue = [X]; got = b.get()",
        "import queue\nclass B(queue.Queue): pass\nA.put = A.__init__\nfor b in A(), B(): b.put(X)\ngot = b.queue[0]",
        "class B(A):\n def items(s, n=0): return [s.v]\nB().items(1); [got] = B(X).items()",
        "class B(A):\n def copy(s, n=0): return s.v\nB().copy(1); got = B(X).copy()",
        "class B(A): __call__ = A.get\ngot = B(X)()",
        "class B(A):\n def __iter__(s): yield s.v\n[got] = B(X)",
    ]
    for way, value, use, is_followed in journeys(followed, unfollowed):
        yield Program(f"{ROWS}{base}{way.replace('X', value)}\n{use}", is_followed)


@family
def callers():
    """A helper reads the file that it's told to. It can be rewritten if it's only ever told one."""
    body = "return next(csv.reader(open(name + '.csv')))[3]"
    plain, job = f"def net(name): {body}", "class Job:\n def __init__(s, name): s.name = name\n"
    logged = "def logged(f):\n @functools.wraps(f)\n def call(*a): return f(*a)\n return call\n"
    ways = [
        (plain, "net(X)"),
        (f"@functools.cache\n{plain}", "net(X)"),
        (f"@functools.lru_cache(9)\n@functools.cache\n{plain}", "net(X)"),
        (f"{plain}\n@functools.cache\ndef outer(name): return net(name)", "outer(X)"),
        (f"@functools.cache\n{plain}\ndef outer(name): return net(name)", "outer(X)"),
        (f"@functools.cache\ndef net(name, n=2):\n if n: return net(name, n - 1)\n {body}", "net(X)"),
        (f"{logged}@logged\n{plain}", "net(X)"),
        (plain, "functools.partial(net, X)()"),
        (f"{plain}\nread = functools.partial(net)", "read(X)"),
        (f"{plain}\nfrom concurrent.futures import ThreadPoolExecutor as Pool", "Pool().submit(net, X).result()"),
        (f"{job} @property\n def net(s): name = s.name; {body}", "Job(X).net"),
        (f"{job} @functools.cache\n def net(s): name = s.name; {body}", "Job(X).net()"),
        (f"{job} def __call__(s): name = s.name; {body}", "Job(X)()"),
        (f"{job} def __str__(s): name = s.name; {body}", "Job(X)"),
        (
            f"{plain}\nimport dataclasses\n@dataclasses.dataclass\n"
            "class Job:\n name: str\n def __post_init__(s): s.net = net(s.name)",
            "Job(X).net",
        ),
    ]
    for (helper, call), names in itertools.product(ways, [["acme"], ["acme", "birch"]]):
        calls = [f"print({name!r}, {call.replace('X', repr(name))})" for name in names]
        yield Program("\n".join(["import functools", helper, *calls]), is_followed=len(names) == 1)


@family
def imports():
    """Each way has what main.py does, the script that holds `value`, and any script between them."""
    followed = [
        ("from load import value as got", "load.py", {}),
        ("from common import value as got", "load.py", {"common.py": "from load import *"}),
        ("from common import *; got = value", "load.py", {"common.py": "from load import *"}),
        ("from p import *; got = value", "load.py", {"p.py": "from q import *", "q.py": "from p import *; from load import *"}),
        ("from common import *; got = load.value", "load.py", {"common.py": "import csv, load"}),
        ("from common import *; got = l.value", "load.py", {"common.py": "import load as l"}),
        ("from common import *; got = _v", "load.py", {"common.py": "from load import value as _v; __all__ = ['_v']"}),
        ("from load import value as got; from common import *", "load.py", {"common.py": "got = ''; __all__ = []"}),
        ("from common import *", "load.py", {"common.py": "import load\ndef f(): global got; got = load.value\nf()"}),
        ("import firm.load; got = firm.load.value", "firm/load.py", {}),
    ]
    unfollowed = [
        ("from statistics import value as got", "statistics.py", {}),
        ("from statistics import *; got = value", "statistics.py", {}),
        ("import statistics; got = statistics.value", "statistics.py", {}),
        ("from firm import value as got", "firm/load.py", {"firm/__init__.py": "from .load import *"}),
        ("import firm; got = firm.value", "firm/__init__.py", {}),
    ]
    for (main, holder, between), value, use, is_followed in journeys(followed, unfollowed):
        modules = {**between, holder: f"from tables import *; value = {value}", "tables.py": ROWS}
        yield Program(f"{main}\nfrom tables import row, rate, NET\n{use}", is_followed, modules)

    for targets, name in [("a, b, *rest", "rest"), ("*start, e", "start"), ("a, _b, *_", "_b")]:
        for main in [f"from load import {name} as got", f"import load; got = load.{name}"]:
            use = "print('acme', got[0], got[-1])"
            yield Program(f"{main}\n{use}", name != "_b", {"load.py": f"{ROWS}{targets} = row"})
