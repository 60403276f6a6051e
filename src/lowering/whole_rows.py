"""Lowers a script as usual, and then lists the expressions that --whole-rows may edit."""
import ast
import itertools

from stet import Form, Op, Operand, Step, UseKind, WholeUse

from .expressions import is_name, is_starred, only_tidies, stands_alone
from .library import KNOWN
from .statements import Statements

ORDERINGS = (ast.Eq, ast.NotEq, ast.Lt, ast.LtE, ast.Gt, ast.GtE)

# A subscript can follow these with no parentheses.
PRIMARIES = (ast.Call, ast.Subscript, ast.Attribute, ast.ListComp)


class WholeRowFinder(Statements):
    def __init__(self, builder, script, source):
        super().__init__(builder, script, source)
        self.found = builder.whole_rows
        self.values = {}  # The step that gives each expression's value.
        self.called = {}  # The full name of what each call calls, if it has one.

    def value(self, node):
        if isinstance(node, ast.Call):
            self.called[node] = self.names.full_name(node.func)
        self.values[node] = super().value(node)
        return self.values[node]

    def lower_script(self):
        super().lower_script()
        for node in ast.walk(self.source.tree):
            if node in self.values:
                self.find_use(node, self.values[node])
                if isinstance(node, ast.GeneratorExp) or self.called.get(node) in ("map", "tqdm.tqdm"):
                    self.found.iterators.append(self.values[node])

    def find_use(self, node, step):
        match node:
            case ast.Starred(cells):
                self.add_use(UseKind.each_cell, [step], [cells], node.parent)
            case ast.Compare(left, tests, others) if all(isinstance(test, ORDERINGS) for test in tests):
                self.add_use(UseKind.inspection, [step], [left, *others], node)
            case ast.FormattedValue(shown) if not self.shows_its_code(node):
                self.add_use(UseKind.inspection, [step], [shown], node)
            case ast.BinOp(_, ast.Mod(), shown):
                self.add_use(UseKind.inspection, [step], [shown], node, fixed=[node.left])
            case ast.Call(_, [shown], []) if self.called[node] == "str" and not is_starred(shown):
                self.add_use(UseKind.inspection, [step], [shown], node)
            case ast.Call(ast.Attribute(cells, "count"), [cell], []) if cells in self.values:
                self.add_use(UseKind.each_cell, [step], [cells], node, fixed=[cell])
            case ast.Call() if self.called[node] not in KNOWN and isinstance(self.op(node), (Op.call, Op.method)):
                self.add_use(UseKind.call, [step], self.arguments(node), node)

    def op(self, node):
        return self.builder.steps[self.values[node]].op

    def arguments(self, call):
        """Those after a * are left out, since they're used by steps of their own."""
        placed = itertools.takewhile(lambda each: not is_starred(each), call.args)
        named = [keyword.value for keyword in call.keywords if keyword.arg]
        return [each for each in [*placed, *named] if each in self.values]

    def shows_its_code(self, field):
        """As in f"{row=}", where an edit would be printed too."""
        after = self.source.data[self.source.span(field.value)[1] : self.source.span(field)[1]]
        return after.lstrip(b") \t\r\n").startswith(b"=")

    def add_use(self, kind, steps, parts, node, fixed=()):
        operands = [self.operand(steps[0], *leaf) for part in parts for leaf in self.leaves(part)]
        operands += [self.operand(steps[0], part, Form.fixed) for part in fixed]
        if operands := list(filter(None, operands)):
            self.found.uses.append(WholeUse(kind, steps, operands, self.source.span(node)[1]))

    def leaves(self, whole):
        """Yields the expressions that a value is copied, joined or gathered from, with the rest of their Operands."""
        pending = [(whole, False, False)]
        while pending:
            node, is_copied, is_inside = pending.pop()
            match node:
                case ast.IfExp(_, body, orelse):
                    pending += [(part, is_copied, is_inside) for part in (body, orelse)]
                case ast.Starred(cells):
                    pending.append((cells, True, is_inside))
                case ast.List(parts) | ast.Tuple(parts):
                    pending += [(part, False, is_inside or not is_starred(part)) for part in parts]
                case ast.Dict(keys, parts) if None not in keys:
                    pending += [(part, False, True) for part in parts]
                case _ if sources := self.copied_from(node):
                    pending += [(part, True, is_inside) for part in sources]
                    if isinstance(node, (ast.ListComp, ast.GeneratorExp)):
                        yield node.elt, Form.fixed
                case _:
                    yield node, self.form(node), is_copied, is_inside

    def copied_from(self, node):
        match node, self.op(node):
            case ast.BinOp(left, ast.Add(), right), _:
                return [left, right]
            case ast.Subscript(original) | ast.Call(ast.Attribute(original, "copy"), []), Op.duplicate():
                return [original]
            case ast.Call(_, [original]), Op.duplicate() if self.called[node] in ("copy.copy", "copy.deepcopy"):
                return [original]
            case ast.Call(_, [*_, original]), Op.map() if self.called[node] in ("list", "tuple"):
                return [original]
            case ast.Call(_, [function, original]), Op.map() if self.called[node] == "map":
                return [] if function in self.values else [original]  # It's not lowered if it only tidies.
            case ast.ListComp(cell, [loop]) | ast.GeneratorExp(cell, [loop]), Op.map():
                return [loop.iter] if isinstance(loop.target, ast.Name) and only_tidies(cell) else []
        return []

    def form(self, node):
        return Form.repeatable if is_name(node) else Form.primary if isinstance(node, PRIMARIES) else Form.fixed

    def operand(self, use, node, form, is_copied=False, is_inside=False):
        if not isinstance(node, ast.Constant):
            return Operand(self.site(use, node), self.values[node], form, stands_alone(node), is_copied, is_inside)

    def site(self, use, node):
        """A name has no step of its own, so this adds one that marks where it's written."""
        steps = self.builder.steps
        steps.append(Step(Op.mark, steps[use].scope, steps[use].region, self.span(node), node.lineno))
        return len(steps) - 1
