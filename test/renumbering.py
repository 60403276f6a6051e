"""Runs the built program, $PROGRAM, and reads its report, for same_results.py and whole_rows.py."""
import collections
import os
import pathlib
import re
import subprocess


class Fault(Exception):
    pass


def renumber(old, new, *arguments, renames={}):
    new = [renames.get(name, name) for name in new]
    options = [word for pair in renames.items() for word in ("--rename", "=".join(pair))]
    command = [os.environ["PROGRAM"], "--old", ",".join(old), "--new", ",".join(new), *options, *arguments]
    result = subprocess.run(command, capture_output=True, text=True)
    check_listing(result.stdout)
    return result


def check_listing(report):
    """Each edit has to be listed with text that's in the script saved in new/, apart from its spacing."""
    changes = report.partition("Rewritten:\n")[2].partition("\n\n")[0]
    for name, listed in re.findall(r"^  (\S+):\d+: .* -> (.*) \((?:\"|the row).*", changes, re.MULTILINE):
        saved = pathlib.Path("new", name).read_bytes().decode(errors="replace")
        if listed not in " ".join(saved.split()):
            raise Fault(f"{name} is said to have {listed!r}, but was saved as\n{saved}")


def concerns_in(report):
    return report.partition("Needs attention:\n")[2]


def reported_lines(report, ignoring):
    """Returns the lines of each script that need attention, apart from those whose messages have this text."""
    lines = collections.defaultdict(set)
    for name, line, message in re.findall(r"^  (\S+):(\d+): (.*)", concerns_in(report), re.MULTILINE):
        if ignoring not in message and not is_about_header(message):
            lines[name].add(int(line))
    return lines


def is_about_header(message):
    """These files have no header, so their first row has to give the same even if it's reported as one."""
    return "uses the header, which renames" in message


def statements_at(lines, texts, head=""):
    """Returns the numbers of the statements on these lines. The file has their texts, with a line between each two."""
    owners = [number for number, text in enumerate(texts) for _ in range(text.count("\n") + 2)]
    return {owners[line - 1 - head.count("\n")] for line in lines}
