"""Has Python judge the built program, $PROGRAM, on the small programs of row_routes.py and file_handling.py.

Each is run in a real folder, before and after acme.csv changes its columns. What it prints of birch.csv has to stay
the same, whatever is reported. So does what it prints of acme.csv, unless the scripts are left alone and reported.

Either script's arguments, if it has any, name the families of programs to run.
"""
import concurrent.futures
import dataclasses
import os
import pathlib
import subprocess
import sys
import tempfile

from running import RATES, table

OLD, GROWN = "abcde", "axbcdey"
HEAD = "import csv, io, sys\nfrom pathlib import Path\n"


@dataclasses.dataclass
class Program:
    main: str
    is_followed: bool = False  # whether it has to be mended with no report
    modules: dict[str, str] = dataclasses.field(default_factory=dict)
    may_edit_and_report: bool = False  # whether the right column may still need a person
    new: str = GROWN
    arguments: tuple[str, ...] = ()
    separator: str = ","
    empty: str = ""  # the columns whose cells are empty
    renamed: str = ""  # the columns whose names are now capitals. With any, the file starts with its header.

    def __str__(self):
        return "\n".join([self.main, *(f"# {name}\n{text}" for name, text in self.modules.items())])


def printed(folder, script, header, program):
    """Returns the lines about each file."""
    rows = [header] if program.renamed else []
    rows += [["" if name in program.empty else name.lower() + n for name in header] for n in "12"]
    (folder / "acme.csv").write_text("".join(program.separator.join(row) + "\n" for row in rows))
    (folder / "birch.csv").write_text(table(RATES))
    result = subprocess.run([sys.executable, "-BS", script], cwd=folder, capture_output=True, text=True)
    assert result.returncode == 0 and result.stdout, f"{script} fails: {result.stderr}"
    lines = result.stdout.splitlines()
    return [[line for line in lines if line.startswith(name)] for name in ("acme", "birch")]


def renumber(folder, program, *arguments):
    headers = ["--old", program.separator.join(OLD), "--new", program.separator.join(program.new)]
    renames = [f"--rename={name}={name.upper()}" for name in program.renamed]
    command = [os.environ["PROGRAM"], *headers, *renames, "--out", "saved", *program.arguments, *arguments]
    return subprocess.run(command, cwd=folder, capture_output=True, text=True)


def write(folder, scripts):
    for name, text in scripts.items():
        (folder / name).parent.mkdir(parents=True, exist_ok=True)
        (folder / name).write_text(text)


def judge(folder, program):
    scripts = {"main.py": HEAD + program.main, **program.modules}
    write(folder, scripts)
    acme, birch = printed(folder, "main.py", OLD, program)
    result = renumber(folder, program, *scripts)
    if "several tables" in result.stderr:
        tables = [line.strip() for line in result.stderr.splitlines()[1:]]
        chosen = [line for line in tables if "acme" in line or not birch]
        assert chosen, f"no table can be told to be the client's: {tables}"
        result = renumber(folder, program, *(f"--input={line}" for line in chosen), *scripts)
    assert result.returncode in ((0,) if program.is_followed else (0, 1)), result.stdout + result.stderr

    edited = {name: (folder / "saved" / os.path.basename(name)).read_text() for name in scripts}
    write(folder / "new", edited)
    acme_now, birch_now = printed(folder, "new/main.py", program.new, program)
    assert birch_now == birch, f"{birch} became {birch_now}"
    if result.returncode == 0 or (edited != scripts and not program.may_edit_and_report):
        assert acme_now == acme, f"{acme} became {acme_now}, with exit code {result.returncode}"


def fault_in(program):
    with tempfile.TemporaryDirectory(dir=".") as folder:
        try:
            judge(pathlib.Path(folder), program)
        except AssertionError as fault:
            return f"{program}\n{fault}\n"


def main(*families):
    by_name = {family.__name__: family for family in families}
    programs = [program for name in sys.argv[1:] or by_name for program in by_name[name]()]
    with concurrent.futures.ThreadPoolExecutor(max_workers=4) as pool:
        faults = list(filter(None, pool.map(fault_in, programs)))
    print(*faults, f"{len(faults)} of {len(programs)} programs went wrong", sep="\n")
    return 1 if faults else 0
