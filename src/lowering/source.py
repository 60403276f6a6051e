"""Parses a script, and finds the bytes that each node of its tree came from."""
import ast
import io
import itertools
import tokenize
import warnings


class Source:
    def __init__(self, data):
        """Raises SyntaxError if the script can't be read."""
        self.data = data
        lines = data.splitlines(keepends=True) or [b""]
        self.line_starts = list(itertools.accumulate(map(len, lines), initial=0))
        self.encoding, _ = tokenize.detect_encoding(io.BytesIO(b"\n".join(data.splitlines()[:2])).readline)
        if self.encoding == "utf-8-sig":
            self.encoding = "utf-8"
            self.line_starts[0] = 3
            lines[0] = lines[0][3:]

        # ast counts columns in UTF-8 bytes, whatever the script's encoding is.
        self.lines = [self.as_utf8(line.rstrip(b"\r\n"), number) for number, line in enumerate(lines, 1)]
        self.tree = parse(b"\n".join(self.lines).decode() + "\n")
        for parent in ast.walk(self.tree):
            for child in ast.iter_child_nodes(parent):
                child.parent = parent
        self.names_read = set(names_read(self.tree))

    def as_utf8(self, line, number):
        try:
            text = line.decode(self.encoding)
            if text.encode(self.encoding) == line:
                return text.encode()
        except (UnicodeError, LookupError):
            pass
        raise SyntaxError(f"the line isn't plain {self.encoding}", (None, number, 0, None))

    def offset(self, line, column):
        if self.encoding != "utf-8":
            column = len(self.lines[line - 1][:column].decode().encode(self.encoding))
        return self.line_starts[line - 1] + column

    def span(self, node):
        return self.offset(node.lineno, node.col_offset), self.offset(node.end_lineno, node.end_col_offset)


def names_read(tree):
    for node in ast.walk(tree):
        if isinstance(node, ast.Name):
            if not isinstance(node.ctx, ast.Store) or isinstance(node.parent, ast.AugAssign):
                yield node.id
        elif isinstance(node, ast.Attribute):
            yield node.attr


def parse(text):
    with warnings.catch_warnings():
        warnings.simplefilter("ignore")
        try:
            # Some mistakes, such as two starred targets, are only found by compiling. Nothing is run.
            compile(text, "script", "exec", dont_inherit=True)
            return ast.parse(text)
        except ValueError as error:  # A zero byte, before Python 3.11.4.
            raise SyntaxError(str(error)) from None
        except (RecursionError, MemoryError):
            raise SyntaxError("it's nested too deeply") from None
