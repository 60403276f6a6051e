"""Lowers expressions. One that has no method here uses all of its parts, which is always safe."""
import ast

from stet import CollectionKind, Display, Entry, Key, Number, Op, Slicing

from . import patterns
from .builder import Emitter
from .names import Names


def literal_number(node):
    """Returns an integer literal's value and the node of its digits, or None."""
    match node:
        case ast.Constant(value=value) if type(value) is int and value < 2**63:
            return value, node
        case ast.UnaryOp(op=ast.USub(), operand=ast.Constant(value=value)) if type(value) is int and 0 < value < 2**63:
            return -value, node.operand


def plain_text(text):
    """A Python string may hold half of a surrogate pair, which a Stet Text can't."""
    return text.encode(errors="backslashreplace").decode()


def is_absent(node):
    return node is None or (isinstance(node, ast.Constant) and node.value is None)


def is_name(node):
    """Whether it's something like row or self.row."""
    return is_name(node.value) if isinstance(node, ast.Attribute) else isinstance(node, ast.Name)


def stands_alone(node):
    if isinstance(node.parent, ast.Call):
        return node is not node.parent.func
    return isinstance(node.parent, (ast.stmt, ast.keyword, ast.Tuple, ast.List, ast.Dict))


class Expressions(Emitter):
    def value(self, node):
        if literal := literal_number(node):
            return self.number(node, *literal)
        return getattr(self, "lower_" + type(node).__name__, self.use_parts)(node)

    def use_parts(self, node):
        parts = [part for part in ast.iter_child_nodes(node) if isinstance(part, (ast.expr, ast.keyword))]
        return self.opaque(node, *[self.value(part) for part in parts])

    def number(self, node, value, digits):
        return self.emit(Op.number(Number(value, self.span(digits))), node)

    def condition(self, node):
        step = self.value(node)
        self.emit(Op.condition(step), node)
        return step

    def item(self, node):
        return self.emit(Op.item(self.value(node)), node)

    def list_of(self, node, item):
        return self.emit(Op.collect(item), node)

    def tuple_of(self, node, *steps):
        entries = [Entry(Key.position(number), step) for number, step in enumerate(steps)]
        return self.emit(Op.display(Display(CollectionKind.tuple, entries)), node)

    def dict_of(self, node, entries):
        return self.emit(Op.display(Display(CollectionKind.dict, entries)), node)

    def entry(self, key, value):
        self.opaque(key, self.value(key))
        is_text = isinstance(key, ast.Constant) and isinstance(key.value, str)
        return Entry(Key.text(plain_text(key.value)) if is_text else None, self.value(value))

    def lower_Tuple(self, node):
        if any(isinstance(part, ast.Starred) for part in node.elts):
            return self.use_parts(node)
        steps = [self.value(part) for part in node.elts]
        if isinstance(node, ast.Tuple):
            return self.tuple_of(node, *steps)
        return self.emit(Op.display(Display(CollectionKind.list, [Entry(None, step) for step in steps])), node)

    lower_List = lower_Tuple

    def lower_Dict(self, node):
        if None in node.keys:
            return self.use_parts(node)
        return self.dict_of(node, [self.entry(key, value) for key, value in zip(node.keys, node.values)])

    def lower_Constant(self, node):
        if isinstance(node.value, str):
            return self.emit(Op.text(plain_text(node.value)), node)
        return self.emit(Op.nothing, node) if node.value is None else self.opaque(node)

    def lower_Name(self, node):
        return self.read(node.id, node)

    def lower_NamedExpr(self, node):
        step = self.value(node.value)
        self.bind(node.target.id, step, node)
        return step

    def lower_Await(self, node):
        return self.value(node.value)

    def lower_IfExp(self, node):
        self.condition(node.test)
        return self.either(node, self.value(node.body), self.value(node.orelse))

    def lower_BoolOp(self, node):
        tested = [self.condition(part) for part in node.values[:-1]]
        return self.either(node, *tested, self.value(node.values[-1]))

    def lower_UnaryOp(self, node):
        if not isinstance(node.op, ast.Not):
            return self.use_parts(node)
        self.condition(node.operand)
        return self.opaque(node)

    def lower_Compare(self, node):
        match node.ops:
            case [ast.Is() | ast.IsNot()]:
                self.value(node.left)
                self.value(node.comparators[0])
                return self.opaque(node)
            case [ast.In() | ast.NotIn()]:
                return self.opaque(node, self.value(node.left), self.item(node.comparators[0]))
        return self.use_parts(node)

    def lower_Subscript(self, node):
        if not isinstance(node.slice, ast.Slice):
            return self.emit(Op.index(self.value(node.value), self.value(node.slice)), node)
        return self.slice(node) if isinstance(node.ctx, ast.Load) else self.use_parts(node)

    def slice(self, node):
        base, stride = self.value(node.value), 1
        bounds = [None if is_absent(bound) else bound for bound in (node.slice.lower, node.slice.upper)]
        start, stop = [bound and self.value(bound) for bound in bounds]
        if not is_absent(node.slice.step):
            literal = literal_number(node.slice.step)
            stride = literal[0] if literal and literal[0] != 0 else None
            self.opaque(node, self.value(node.slice.step))
        slicing = Slicing(
            base,
            start,
            stop,
            stride,
            bounds=self.span(node.slice),
            is_spelled_out=all(bound is None or literal_number(bound) for bound in bounds),
            name=self.span(node.value) if is_name(node.value) else None,
            stands_alone=stands_alone(node),
        )
        return self.emit(Op.slice(slicing), node)

    def comprehension(self, node, finish):
        """Runs a comprehension's loops, and returns what `finish` gives inside them."""
        first = self.item(node.generators[0].iter)
        targets = [loop.target for loop in node.generators]
        with self.inside(Names("comprehension", self.running, self.names, targets, suffix=f"@{first}")):
            for loop in node.generators:
                self.assign(loop.target, first if loop is node.generators[0] else self.item(loop.iter))
                for test in loop.ifs:
                    self.condition(test)
            return finish()

    def lower_SetComp(self, node):
        return self.comprehension(node, lambda: self.opaque(node, self.value(node.elt)))

    def lower_ListComp(self, node):
        return self.comprehension(node, lambda: self.list_of(node, self.value(node.elt)))

    lower_GeneratorExp = lower_ListComp

    def lower_DictComp(self, node):
        return self.comprehension(node, lambda: self.dict_of(node, [self.entry(node.key, node.value)]))

    def assign(self, target, step):
        match target:
            case ast.Name():
                self.bind(target.id, step, target)
            case ast.Tuple() | ast.List():
                unpacking = self.emit(Op.unpack(patterns.describe(target, step, self.source)), target)
                for number, part in enumerate(target.elts):
                    self.assign(patterns.unstarred(part), self.emit(Op.part(unpacking, number), part))
            case ast.Subscript() if not isinstance(target.slice, ast.Slice):
                base, position = self.value(target.value), self.value(target.slice)
                self.emit(Op.index(base, position), target)
                self.emit(Op.store_item(base, position, step), target)
            case _:
                self.opaque(target, step)
                self.value(target)
