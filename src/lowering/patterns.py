"""Describes the targets of an unpacking, and whether they can be moved."""
import ast
import re

from stet import Pattern, Span, Target

COMMA = re.compile(rb"[\s\\]*,[\s\\]*")
SPACE_OR_COMMENT = re.compile(rb"[\s\\]|#[^\r\n]*")


def describe(node, step, source):
    spans = [Span(*source.span(part)) for part in node.elts]
    targets = [Target(isinstance(part, ast.Starred), is_ignored(part, source)) for part in node.elts]
    used = [unstarred(part) for part, target in zip(node.elts, targets) if not target.is_ignored]
    has_only_commas = all(COMMA.fullmatch(source.data, a.end, b.start) for a, b in zip(spans, spans[1:]))
    ending = SPACE_OR_COMMENT.sub(b"", source.data[spans[-1].end : source.span(node)[1]]) if spans else b""
    is_wrapped = len(spans) == 1 and ending.startswith(b")")  # As in `(a), = row`.
    is_bare = has_only_commas and not is_wrapped and not touches_keyword(spans, source.data)
    return Pattern(
        step,
        targets,
        spans,
        is_movable=is_bare and are_independent(used),
        has_final_comma=ending.startswith(b","),
        filler=filler(source),
    )


def touches_keyword(spans, data):
    """As in `for*rest, last in rows`, where a name in place of the * would join the keyword."""
    edges = [spans[0].start - 1, spans[-1].end] if spans else []
    return any(data[at : at + 1].isalpha() for at in edges)


def unstarred(node):
    return node.value if isinstance(node, ast.Starred) else node


def is_ignored(node, source):
    name = unstarred(node)
    if not isinstance(name, ast.Name) or name.id in source.names_read:
        return False
    return name.id.startswith("_") or name is not node


def are_independent(targets):
    """Whether assigning to them in any order has the same effect."""
    names = {target.id for target in targets if isinstance(target, ast.Name)}
    for target in targets:
        match target:
            case ast.Name():
                pass
            case ast.Attribute(ast.Name(holder)) | ast.Subscript(ast.Name(holder), ast.Constant(str())):
                if holder in names:
                    return False
            case _:
                return False
    return len(set(map(ast.dump, targets))) == len(targets)


def filler(source):
    if "_" not in source.names_read:
        return "_"
    name = "_unused"
    while name.encode() in source.data:
        name += "_"
    return name
