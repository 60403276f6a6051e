#!/usr/bin/env python3
"""Has Python judge programs that write over the client's file, trim it, split it or use its header.

Each family tries every combination of its parts. small_programs.py says how they're judged.
"""
import itertools
import re
import sys

from small_programs import Program, main


def overwrites():
    """The client's rows are tidied into `text` and tmp, and saved at X. Then its file is read again."""
    ways = [
        *(f"os.{name}('tmp', X)" for name in ["replace", "rename", "renames"]),
        *(f"shutil.{name}('tmp', X)" for name in ["move", "copy", "copy2", "copyfile"]),
        "shutil.move(dst=X, src='tmp')",
        "os.renames('tmp', new=X)",
        "os.replace(*['tmp', X])",
        "from os import replace as put\nput('tmp', X)",
        "from shutil import *\nmove('tmp', X)",
        "put = shutil.copy if text else os.replace; put('tmp', X)",
        "def put(*paths): os.replace(*paths)\nput('tmp', X)",
        "functools.partial(os.replace, 'tmp')(X)",
        "with contextlib.ExitStack() as stack: stack.callback(os.replace, 'tmp', X)",
        "Path('tmp').replace(X)",
        "Path('tmp').rename(target=Path(X))",
        "os.remove(X); os.link('tmp', X)",
        "os.remove(X); Path(X).symlink_to('tmp')",
        "Path(X).write_text(text)",
        "Path(X).write_bytes(text.encode())",
        "Path.write_text(Path(X), text)",
        "save = Path(X).write_text; save(text)",
        "open(X, 'w').write(text)",
        "io.FileIO(X, 'w').write(text.encode())",
        "opener = io.open if text else open; opener(X, mode='w').write(text)",
        "os.write(os.open(X, os.O_WRONLY | os.O_TRUNC), text.encode())",
        "for _ in fileinput.input(X, inplace=True): print(text, end='')",
        "for _ in fileinput.input([X], True): print(text, end='')",
        "for _ in fileinput.FileInput(files=X, inplace=1): print(text, end='')",
    ]
    harmless = [
        "shutil.copy(X, 'copy.csv'); shutil.copyfile(src=X, dst=str(X) + str(os.getpid()))",
        "functools.partial(shutil.copy, X)('copy.csv')",
        "'read @'.replace('@', str(X)); 'read'.replace(str(X), '')",
        "def move(a, b): pass\nmove('tmp', X)",
        "for _ in fileinput.input(X, inplace=False): pass",
        "open(X, 'r+').close(); open(X, 'a').close(); io.FileIO(X).close()",
    ]
    paths = ["'acme.csv'", "Path('.') / 'acme.csv'", "next(open('list')).strip()"]
    for path, way in itertools.product(paths, ways + harmless):
        for target in ["P"] if way in harmless else ["P", "'copy.csv'"]:
            main = (
                "import contextlib, fileinput, functools, os, shutil\n"
                f"Path('list').write_text('acme.csv'); Path('copy.csv').touch(); P = {path}\n"
                "def first(): return next(csv.reader(open(P)))\n"
                "row = first(); text = ','.join(row[0:]) + '\\n'; Path('tmp').write_text(text)\n"
                f"{way.replace('X', target)}\nprint('acme', first()[3])"
            )
            yield Program(main, is_followed=way in harmless or target != "P", may_edit_and_report=True)


def trimmings():
    """A line of tabs is trimmed at some of its ends, and the column that's now at one of them is empty."""
    ways = [
        ("[l.strip() for l in f]", "<>"),
        ("[l.rstrip().lower() for l in f]", ">"),
        ("[l.lstrip().rstrip('\\n') for l in f]", "<"),
        ("[l.rstrip('\\n').lstrip().rstrip() for l in f]", "<>"),
        ("map(str.strip, f)", "<>"),
        ("[(lambda text: text.rstrip())(l) for l in f]", ">"),
        ("f.read().strip().split('\\n')", "<>"),
        ("io.StringIO(f.read().rstrip()).read().splitlines()", ">"),
        ("[l.strip(' \\n') for l in f if l.strip()]", ""),
    ]
    splits = ["(line.split('\\t') for line in LINES)", "csv.reader(LINES, delimiter='\\t')"]
    layouts = [("abcdex", "x", ">"), ("xabcde", "x", "<"), ("abced", "d", ">"), ("bacde", "b", "<")]
    layouts.append(("abxcde", "x", ""))
    for (lines, trimmed), split, (new, empty, end) in itertools.product(ways, splits, layouts):
        main = f"f = open('acme.csv')\nfor row in {split.replace('LINES', lines)}: print('acme', row[2], row[-3])"
        is_followed = not end or end not in trimmed
        yield Program(main, is_followed, may_edit_and_report=True, new=new, separator="\t", empty=empty)

    # Here the lines aren't followed, and --row names what they're split into.
    trims = [(".strip()", "\t"), (".rstrip(',\\n').lower()", ","), (".rstrip('\\n').removesuffix(';')", ";")]
    for (trim, separator), (new, empty, end) in itertools.product(trims, layouts):
        main = f"for line in io.FileIO('acme.csv'):\n row = line.decode(){trim}.split({separator!r})\n"
        main += " print('acme', row[2], row[-3])"
        is_followed = not end or (end == "<" and trim != ".strip()")
        options = dict(new=new, arguments=("--row", "row"), separator=separator, empty=empty)
        yield Program(main, is_followed, may_edit_and_report=True, **options)


def separators():
    """A reader is given its separator in some way. If that's not the file's, the script splits the line itself."""
    fixed = [("csv.reader(f)", ","), ("csv.reader(f, 'unix')", ","), ("csv.reader(f, csv.excel, strict=True)", ",")]
    fixed += [("csv.reader(f, dialect='excel-tab')", "\t"), ("csv.reader(f, csv.excel_tab)", "\t")]
    written = [
        "csv.reader(f, delimiter=S)",
        "csv.reader(f, 'excel-tab', delimiter=S)",
        "SEP = S\ncsv.reader(f, delimiter=SEP)",
        "AT = {'sep': S}\ncsv.reader(f, delimiter=AT['sep'])",
        "def read(sep=S): return csv.reader(f, delimiter=sep)\nread()",
        "csv.register_dialect('own', delimiter=S)\ncsv.reader(f, 'own')",
        "class Own(csv.excel): delimiter = S\ncsv.reader(f, Own)",
        "class A(csv.excel): delimiter = S\nclass B(A): pass\ncsv.register_dialect('unix', B)\ncsv.reader(f, 'unix')",
    ]
    worked_out = [
        "csv.reader(f, delimiter=chr(ord(S)))",
        "csv.reader(f, delimiter=S if f else '|')",
        "csv.reader(f, **{'delimiter': S})",
        "csv.reader(f, csv.Sniffer().sniff('a b\\nc d'.replace(' ', S), S))",
        "AT = {'sep': '|'}; AT.update(sep=S)\ncsv.reader(f, delimiter=AT['sep'])",
        "own = csv.excel; own.delimiter = S\ncsv.reader(f, own)",
    ]
    for separator in ",;\t":
        ways = fixed + [(way, given) for way in written for given in ",;\t"]
        ways += [(way, separator) for way in worked_out]
        for way, given in ways:
            setup, _, reader = re.sub(r"\bS\b", lambda _: repr(given), way).rpartition("\n")
            cells = "row" if given == separator else f"row[0].split({separator!r})"
            main = f"f = open('acme.csv')\n{setup}\nfor row in {reader}: print('acme', {cells}[3])"
            yield Program(main, is_followed=given == separator, separator=separator)


def headers():
    """Column b is renamed. A row is taken into `h`, and may be carried somewhere before it's used."""
    rows = "list(csv.reader(f))"
    header = [
        "h = next(csv.reader(f))",
        "h = next(iter([r for r in csv.reader(f) if r]), None)",
        f"h = {rows}[0]",
        f"h = {rows}.pop(0)",
        f"h, *rest = {rows}",
        "kept = []\nfor r in csv.reader(f): kept.append(r)\nFIRST = 0; h = kept[:2][FIRST]",
        "h = f.readline().strip().split(',')",
        "first, *rest = f.read().splitlines(); h = first.split(',')",
        "class A:\n def __init__(s, rows): s.top = next(rows)\nh = A(csv.reader(f)).top",
        "def tidy(r): return [c.strip() for c in r[:]]\nh = {'top': tidy(next(csv.reader(f)))}['top']",
    ]
    others = [
        f"h = {rows}[1]",
        f"h = {rows}[-1]",
        f"h = list({rows}[1:])[0]",
        f"_, h, *rest = {rows}",
        f"_, *rest = {rows}; h = rest[0]",
        f"h = next(reversed({rows}))",
        "h = next(itertools.islice(csv.reader(f), 1, None))",
        "rows = csv.reader(f); next(rows)\nfor h, n in zip(rows, 'ab'): pass",
        "f.readline()\nfor line in f: h = [line.strip().split(',')][0]",
    ]
    reading = ["got = h[1]", "got = h[-4]", "got = h[1:3]", "_, got, *_ = h", "got = (['p'] + h)[2]", "got = [*h]"]
    reading += ["got = dict(zip(h, 'vwxyz'))", "got = '-'.join(h)"]
    harmless = ["got = h[2], h[0]", "got = h[2:4]", "_, _, got, *_ = h", "got = (['p'] + h)[1]", "got = len(h) == 5"]
    for take, use, new in itertools.product(header + others, reading + harmless, ["aBcde", "axBcdey"]):
        main = f"import itertools; f = open('acme.csv')\n{take}\n{use}\nprint('acme', got)"
        is_followed = take in others or use in harmless
        yield Program(main, is_followed, may_edit_and_report=True, new=new, arguments=("--whole-rows",), renamed="b")


sys.exit(main(overwrites, trimmings, separators, headers))
