"""Gives a generated statement odd spacing and comments, and checks that an edit leaves them alone."""
import ast
import re

TOKEN = re.compile(r"""sys\.argv\[.*?\]|f?'[^']*'|"[^"]*"|\w+|\n *| +|.""")
OPENERS, CLOSERS = ("(", "[", "{"), (")", "]", "}")
PUNCTUATION = (*OPENERS, *CLOSERS, ",", ":")
COMMENT = "  # £: cells[1], cells[2:3], -1"


def scruffy(text, rng, is_plain):
    """A plain statement has to stay one, so it gets no comment among its bounds or targets, and no spaced sign."""
    out, previous, depth = "", "\n", 0
    for token in TOKEN.findall(text):
        has_room = token in PUNCTUATION or previous in PUNCTUATION or (previous == "-" and not is_plain)
        if has_room and "\n" not in (previous[0], token[0]) and rng.random() < 0.25:
            gaps = [" ", "  ", "\t", "\n " if depth else " \\\n "]
            if depth and (previous in OPENERS or token in CLOSERS or not is_plain):
                gaps.append(COMMENT + "\n")
            out += rng.choice(gaps)

        # After a letter that isn't ASCII, a column in the line depends on the encoding.
        out += "próbe" if token == "probe" else token
        previous, depth = token, depth + (token in OPENERS) - (token in CLOSERS)
    return out + rng.choice(["", " ", COMMENT])


def differs_only_in_positions(original, edited):
    source, pattern, done = original.encode(), b"", 0
    line_starts = [0, *(match.end() for match in re.finditer(b"\n", source))]

    def span(node):
        return line_starts[node.lineno - 1] + node.col_offset, line_starts[node.end_lineno - 1] + node.end_col_offset

    for start, end, allowed in sorted(freedoms(ast.parse(original), source, span), key=outermost_first):
        if start >= done:  # A bound's digits are part of the bound.
            pattern, done = pattern + re.escape(source[done:start]) + allowed, end
    return bool(re.fullmatch(pattern + re.escape(source[done:]), edited.encode()))


def outermost_first(freedom):
    start, end, _ = freedom
    return start, end > start, -end


def freedoms(tree, source, span):
    """Yields each stretch of the source that may change, with a pattern for what it may become."""
    for node in ast.walk(tree):
        match node:
            case ast.Constant(value=int()):
                yield *span(node), rb"\d+"
            case ast.Subscript(base, ast.Slice() as bounds):
                yield from slice_freedoms(bounds, source, span)
                if isinstance(base, ast.Name | ast.Attribute):
                    more = rb"(?: \+ " + re.escape(source[slice(*span(base))]) + rb"\[\d+:\d+\])*"
                    yield span(node)[0], span(node)[0], rb"\(?"
                    yield span(node)[1], span(node)[1], more + rb"\)?"
            case ast.Tuple(targets, ast.Store()):
                # The targets may be more or fewer, but the commas that are left keep their spacing.
                spans, target = [span(each) for each in targets], rb"\*?\w+"
                allowed = rb"(?:, " + target + rb")*"
                for left, right in reversed(list(zip(spans, spans[1:]))):
                    allowed = rb"(?:" + re.escape(source[left[1] : right[0]]) + target + allowed + rb")?"
                yield spans[0][0], spans[-1][1], target + allowed + rb",?"


def slice_freedoms(bounds, source, span):
    start, end = span(bounds)
    text = source[start:end]
    if re.search(rb"#|-\s", text):
        return
    colon = start + text.index(b":")
    lower = span(bounds.lower) if bounds.lower else (start, start)
    upper = span(bounds.upper) if bounds.upper else (colon + 1, colon + 1)
    pieces = [
        rb"(?:-?\d+)?" if not bounds.lower or is_number(bounds.lower) else re.escape(source[slice(*lower)]),
        re.escape(source[lower[1] : upper[0]]),
        rb"(?:-?\d+)?" if not bounds.upper or is_number(bounds.upper) else re.escape(source[slice(*upper)]),
        rb"(?:" + re.escape(source[upper[1] : end]) + rb")?",  # A stride may be dropped.
    ]
    yield start, end, b"".join(pieces)


def is_number(node):
    return isinstance(node, ast.Constant | ast.UnaryOp)
