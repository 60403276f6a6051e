"""The Python side of steps.stet."""
import ast
import sys
import warnings

from lowering.builder import Builder
from lowering.expressions import plain_text
from lowering.modules import Modules
from lowering.source import Source
from lowering.statements import Statements
from lowering.whole_rows import WholeRowFinder
from stet import Program, ScopeKind, Unreadable, Variable

PARSING_DEPTH = 1000

# ast allows three levels of nesting for each frame of the limit, and a level takes a few frames to lower.
LOWERING_DEPTH = 30 * PARSING_DEPTH


def read(data):
    sys.setrecursionlimit(PARSING_DEPTH)
    try:
        return Source(data)
    except SyntaxError as error:
        return Unreadable(error.lineno or 1, error.msg)


def check(source):
    result = read(source)
    return result if isinstance(result, Unreadable) else None


def respell(code):
    with warnings.catch_warnings():
        warnings.simplefilter("ignore")
        try:
            return plain_text(ast.unparse(ast.parse(f"({code}\n)", mode="eval")))
        except (SyntaxError, ValueError, RecursionError, MemoryError):
            return code


def lower(scripts, row_names, whole_rows):
    sources = {number: read(script.source) for number, script in enumerate(scripts)}
    unreadable = {number: source for number, source in sources.items() if isinstance(source, Unreadable)}
    readable = {number: source for number, source in sources.items() if number not in unreadable}
    modules = Modules([script.name for script in scripts], readable)
    modules.spell_out_stars()
    builder = Builder(modules, row_names, {"lambda"}.union(*[source.names_read for source in readable.values()]))
    modules.share_reads()
    for number, script in enumerate(scripts):
        builder.add_scope(ScopeKind.script, number, script.name)

    sys.setrecursionlimit(LOWERING_DEPTH)
    for number, source in readable.items():
        (WholeRowFinder if whole_rows else Statements)(builder, number, source).lower_script()
    variables_read = [Variable(*each) for each in sorted(builder.variables_read)]
    return Program(
        builder.steps, builder.scopes, builder.regions, unreadable, variables_read, builder.order, builder.whole_rows
    )
