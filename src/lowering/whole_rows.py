"""Lowers a script as usual, and then lists the expressions that --whole-rows may edit."""
import ast
import itertools

from stet import Form, Op, Operand, Step, UseKind, WholeUse

from .expressions import CONSUMERS, is_name, is_starred, only_tidies, stands_alone
from .library import KNOWN
from .statements import Statements

ORDERINGS = (ast.Eq, ast.NotEq, ast.Lt, ast.LtE, ast.Gt, ast.GtE)

# A subscript can follow these with no parentheses.
PRIMARIES = (ast.Call, ast.Subscript, ast.Attribute, ast.ListComp)

# These can follow the `in` of a generator as they are.
ITERABLES = (*PRIMARIES, ast.Name, ast.List, ast.Tuple, ast.GeneratorExp, ast.BinOp, ast.BoolOp, ast.Await)

# These take rows from any iterator. Others, such as json.dump, need a list.
BATCHES = ("writerows", "executemany", "starmap")

# These take their items later, as their own are taken.
ITERATORS = ("iter", "reversed", "zip", "map", "filter", "itertools")

# These give each name the cell in its position.
TABLE_READERS = ("csv.DictReader", "pandas.read_csv", "pandas.read_table")


def loop_around(node):
    """The statement, comprehension or call that takes an expression's items."""
    return node.parent.parent if isinstance(node.parent, ast.comprehension) else node.parent


def is_increment(node):
    match node:
        case ast.AugAssign(_, ast.Add(), ast.Constant(1)) | ast.Assign(_, ast.BinOp(_, ast.Add(), ast.Constant(1))):
            return True
    return False


def keeps_a_position(loop):
    """Whether a `for` counts all of its passes, or those before the one that ends it."""
    can_leave = any(isinstance(node, (ast.Break, ast.Return)) for node in ast.walk(loop))
    return any(map(is_increment, ast.walk(loop) if can_leave else loop.body))


class WholeRowFinder(Statements):
    def __init__(self, builder, script, source):
        super().__init__(builder, script, source)
        self.found = builder.whole_rows
        self.values = {}  # The step that gives each expression's value.
        self.called = {}  # The full name of what each call calls, if it has one.
        self.loops = {}  # The step that takes each expression's items.
        self.growths = {}  # The step of each +=, and its target's.

    def emit(self, op, node):
        step = super().emit(op, node)
        match op:
            case Op.item(source) if self.values.get(node) == source:
                self.loops[node] = step
            case Op.grow(target, _) if isinstance(node, ast.AugAssign):
                self.growths[node] = step, target
        return step

    def value(self, node):
        if isinstance(node, ast.Call):
            self.called[node] = self.names.full_name(node.func)
        self.values[node] = super().value(node)
        return self.values[node]

    def lower_script(self):
        super().lower_script()
        for node in ast.walk(self.source.tree):
            if node in self.growths:
                step, target = self.growths[node]
                self.add_use(UseKind.extension(target), [step], [node.value], node)
            if node in self.loops:
                self.find_loop(node)
            if node in self.values:
                self.find_use(node, self.values[node])
                if isinstance(node, ast.GeneratorExp) or self.called.get(node) in ("map", "tqdm.tqdm"):
                    self.found.iterators.append(self.values[node])

    def find_use(self, node, step):
        match node:
            case ast.Starred(cells):
                self.add_use(UseKind.each_cell, [step], [cells], node.parent)
            case ast.Compare(left, tests, others) if all(isinstance(test, ORDERINGS) for test in tests):
                self.add_use(UseKind.inspection, [step], [left, *others], node)
                self.found.comparisons[step] = [self.values[side] for side in (left, *others)]
            case ast.Compare(sought, [ast.In() | ast.NotIn()], [holder]):
                self.add_use(UseKind.membership(self.values[holder]), [step], [sought], node, fixed=[holder])
            case ast.FormattedValue(shown) if not self.shows_its_code(node):
                self.add_use(UseKind.inspection, [step], [shown], node)
            case ast.BinOp(_, ast.Mod(), shown):
                self.add_use(UseKind.inspection, [step], [shown], node, fixed=[node.left])
            case ast.Call(_, [shown], []) if self.called[node] == "str" and not is_starred(shown):
                self.add_use(UseKind.inspection, [step], [shown], node)
            case ast.Call(ast.Attribute(cells, "count"), [cell], []) if cells in self.values:
                self.add_use(UseKind.each_cell, [step], [cells], node, fixed=[cell])
            case ast.Call(ast.Attribute(target, "extend"), [_], []) if target in self.values:
                self.add_use(UseKind.extension(self.values[target]), [step], self.arguments(node), node)
            case ast.Call(ast.Attribute(searched, "index")) if searched in self.values:
                self.found.numbered.append(self.values[searched])
            case ast.Call() if self.called[node] in TABLE_READERS:
                self.found.numbered.extend(self.values[each] for each in self.arguments(node)[1:])
            case ast.Call(_, [first, *_]) if self.called[node] == "zip" and first in self.loops:
                steps = [self.loops[part] for part in node.args]
                self.add_use(UseKind.pairing, steps, node.args, self.finisher(node))
            case ast.Call() if self.called[node] == "itertools.zip_longest" and not any(map(is_starred, node.args)):
                filler = [keyword.value for keyword in node.keywords if keyword.arg]
                self.add_use(UseKind.pairing, [step], node.args, self.finisher(node), fixed=filler)
            case ast.Call(_, [_, rows]) if self.called[node] == "map" and rows in self.loops:
                match self.op(node):
                    case Op.map(_, applied):
                        self.add_batch(UseKind.mapping, applied, [rows], node)
            case ast.Call(ast.Attribute(attr=name) | ast.Name(name)) if name in BATCHES:
                self.add_batch(UseKind.batch, step, self.arguments(node), node)
            case ast.Call() if self.called[node] not in KNOWN and isinstance(self.op(node), (Op.call, Op.method)):
                self.add_use(UseKind.call, [step], self.arguments(node), node)

    def find_loop(self, node):
        loop = loop_around(node)
        name = self.called.get(loop)
        if name == "enumerate" or (isinstance(loop, ast.For) and keeps_a_position(loop)):
            self.found.numbered.append(self.values[node])
        elif name not in ("zip", "csv.reader", *TABLE_READERS):
            is_conversion = loop in self.values and isinstance(self.op(loop), Op.map)
            kind = UseKind.conversion(self.values[loop]) if is_conversion else UseKind.looping
            self.add_use(kind, [self.loops[node]], [node], self.finisher(loop))

    def finisher(self, loop):
        """Returns the code that runs a loop to its end, or None if that may happen anywhere."""
        taker = loop
        while isinstance(taker, ast.GeneratorExp) or (self.called.get(taker) or "").partition(".")[0] in ITERATORS:
            taker = loop_around(taker)
        match taker:
            case ast.For() | ast.ListComp() | ast.SetComp() | ast.DictComp() | ast.Compare() | ast.Starred():
                return taker
            case ast.Call(ast.Attribute(attr="join" | "extend" | "writerow")):
                return taker
        return taker if self.called.get(taker) in CONSUMERS else None

    def op(self, node):
        return self.builder.steps[self.values[node]].op

    def arguments(self, call):
        """Those after a * are left out, since they're used by steps of their own."""
        placed = itertools.takewhile(lambda each: not is_starred(each), call.args)
        named = [keyword.value for keyword in call.keywords if keyword.arg]
        return [each for each in [*placed, *named] if each in self.values]

    def shows_its_code(self, field):
        """As in f"{row=}", where an edit would be printed too."""
        after = self.source.data[self.source.span(field.value)[1] : self.source.span(field)[1]]
        return after.lstrip(b") \t\r\n").startswith(b"=")

    def add_use(self, kind, steps, parts, during, fixed=()):
        operands = [self.operand(steps[0], *leaf) for part in parts for leaf in self.leaves(part)]
        operands += [self.operand(steps[0], part, Form.fixed) for part in fixed]
        if operands := list(filter(None, operands)):
            self.found.uses.append(WholeUse(kind, steps, operands, during and self.span(during)))

    def add_batch(self, kind, step, lists, call):
        pending, operands = list(lists), []
        while pending:
            node = pending.pop()
            if isinstance(node, ast.IfExp):
                pending += [node.body, node.orelse]
                continue
            can_wrap = isinstance(node, ITERABLES) and not any(isinstance(at, ast.NamedExpr) for at in ast.walk(node))
            operands.append(self.operand(step, node, Form.iterable if can_wrap else Form.fixed))
        self.found.uses.append(WholeUse(kind, [step], list(filter(None, operands)), self.span(call)))

    def leaves(self, whole):
        """Yields the expressions that a value is copied, joined or gathered from, with the rest of their Operands."""
        pending = [(whole, False, False)]
        while pending:
            node, is_copied, is_inside = pending.pop()
            match node:
                case ast.IfExp(_, body, orelse):
                    pending += [(part, is_copied, is_inside) for part in (body, orelse)]
                case ast.Starred(cells):
                    pending.append((cells, True, is_inside))
                case ast.List(parts) | ast.Tuple(parts):
                    pending += [(part, False, is_inside or not is_starred(part)) for part in parts]
                case ast.Dict(keys, parts) if None not in keys:
                    pending += [(part, False, True) for part in parts]
                case _ if sources := self.copied_from(node):
                    pending += [(part, True, is_inside) for part in sources]
                    if isinstance(node, (ast.ListComp, ast.GeneratorExp)):
                        yield node.elt, Form.fixed
                case _:
                    yield node, self.form(node), is_copied, is_inside

    def copied_from(self, node):
        match node, self.op(node):
            case ast.BinOp(left, ast.Add(), right), _:
                return [left, right]
            case ast.Subscript(original) | ast.Call(ast.Attribute(original, "copy"), []), Op.duplicate():
                return [original]
            case ast.Call(_, [original]), Op.duplicate() if self.called[node] in ("copy.copy", "copy.deepcopy"):
                return [original]
            case ast.Call(_, [*_, original]), Op.map() if self.called[node] in ("list", "tuple"):
                return [original]
            case ast.Call(_, [function, original]), Op.map() if self.called[node] == "map":
                return [] if function in self.values else [original]  # It's not lowered if it only tidies.
            case ast.ListComp(cell, [loop]) | ast.GeneratorExp(cell, [loop]), Op.map():
                return [loop.iter] if isinstance(loop.target, ast.Name) and only_tidies(cell) else []
        return []

    def form(self, node):
        return Form.repeatable if is_name(node) else Form.primary if isinstance(node, PRIMARIES) else Form.fixed

    def operand(self, use, node, form, is_copied=False, is_inside=False):
        if not isinstance(node, ast.Constant):
            return Operand(self.site(use, node), self.values[node], form, stands_alone(node), is_copied, is_inside)

    def site(self, use, node):
        """A name has no step of its own, so this adds one that marks where it's written."""
        steps = self.builder.steps
        steps.append(Step(Op.mark, steps[use].scope, steps[use].region, self.span(node), node.lineno))
        return len(steps) - 1
