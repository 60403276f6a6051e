"""Lowers expressions. One that has no method here uses all of its parts, which is always safe."""
import ast
import functools
import itertools
import re

from stet import CollectionKind, Display, Entry, Key, Literals, Number, Op, Part, Slicing, Span

from . import patterns
from .builder import Emitter
from .names import Names

STRING_METHODS = {"strip", "lstrip", "rstrip", "lower", "upper", "title", "casefold", "replace"}

# These run a generator at once.
CONSUMERS = {"all", "any", "dict", "list", "max", "min", "next", "set", "sorted", "sum", "tuple"}

# Bounds with no comments or parentheses among them. The groups are the start and the stop.
BARE_BOUNDS = re.compile(rb"(-?\w+|)[\s\\]*:(?:[\s\\]*(?=[-\w]))?(-?\w+|)(?:[\s\\]*:[\s\\]*(?:-?\w+)?)?")


def literal_number(node):
    """Returns an integer literal's value and the node of its digits, or None."""
    match node:
        case ast.Constant(value=value) if type(value) is int and value < 2**63:
            return value, node
        case ast.UnaryOp(op=ast.USub(), operand=ast.Constant(value=value)) if type(value) is int and 0 < value < 2**63:
            return -value, node.operand


def plain_text(text):
    """A Python string may hold half of a surrogate pair, which a Stet Text can't."""
    return text.encode(errors="backslashreplace").decode()


def is_absent(node):
    return node is None or (isinstance(node, ast.Constant) and node.value is None)


def is_starred(node):
    return isinstance(node, ast.Starred)


def only_tidies(node):
    """Whether an expression does no more than tidy text, and so can't fail on a new column."""
    match node:
        case ast.Name() | ast.Constant():
            return True
        case ast.Call(ast.Attribute(text, method), arguments, []):
            return method in STRING_METHODS and all(map(only_tidies, [text, *arguments]))
        case ast.IfExp(test, body, orelse):
            return all(map(only_tidies, [test, body, orelse]))
        case ast.BoolOp(_, parts):
            return all(map(only_tidies, parts))
    return False


def is_name(node):
    """Whether it's something like row or self.row."""
    return is_name(node.value) if isinstance(node, ast.Attribute) else isinstance(node, ast.Name)


def stands_alone(node):
    if isinstance(node.parent, ast.Call):
        return node is not node.parent.func
    return isinstance(node.parent, (ast.stmt, ast.keyword, ast.Tuple, ast.List, ast.Dict))


def has_misplaced_fields(text):
    """Before Python 3.12, ast gives wrong columns in an f-string of several lines that's inside another."""
    fields = [node for node in ast.walk(text) if isinstance(node, ast.FormattedValue)]
    inner = [node for field in fields for node in ast.walk(field.value)]
    return any(isinstance(node, ast.JoinedStr) and node.lineno != node.end_lineno for node in inner)


class Expressions(Emitter):
    def value(self, node):
        if literal := literal_number(node):
            return self.number(node, *literal)
        return getattr(self, "lower_" + type(node).__name__, self.use_parts)(node)

    def use_parts(self, node, op=Op.opaque):
        parts = [part for part in ast.iter_child_nodes(node) if isinstance(part, (ast.expr, ast.keyword))]
        return self.emit(op([self.value(part) for part in parts]), node)

    def bundle_parts(self, node):
        return self.use_parts(node, Op.bundle)

    lower_Set = lower_Starred = bundle_parts

    def number(self, node, value, digits):
        self.number_steps[node] = self.emit(Op.number(Number(value, self.span(digits))), node)
        return self.number_steps[node]

    def name_numbers(self, target, value):
        """Records the literals that an assignment or a default gives names to, once its value has been lowered."""
        match target, value:
            case _, ast.IfExp(_, body, orelse):
                self.name_numbers(target, body)
                self.name_numbers(target, orelse)
            case ast.Tuple(targets) | ast.List(targets), ast.Tuple(values) | ast.List(values):
                for pair in zip(targets, values):
                    self.name_numbers(*pair)
            case _ if value in self.number_steps:
                for names in filter(None, self.homes(target)):
                    self.builder.scopes[names.scope].numbers.append(self.number_steps[value])

    def homes(self, target):
        """Returns the Names that a target is among. One such as self.net is also its class's."""
        match target:
            case ast.Name(name) | ast.arg(name):
                return [self.names.owner(name, is_binding=True)[0]]
            case ast.Attribute():
                method = self.names.method()
                return [self.names, method and method.parent]
        return []

    def condition(self, node):
        step = self.value(node)
        self.emit(Op.condition(step), node)
        return step

    def item(self, node):
        return self.emit(Op.item(self.value(node)), node)

    def list_of(self, node, item):
        return self.emit(Op.collect(item), node)

    def tuple_of(self, node, *steps):
        entries = [Entry(Key.position(number), step) for number, step in enumerate(steps)]
        return self.emit(Op.display(Display(CollectionKind.tuple, entries, [])), node)

    def dict_of(self, node, entries, keys=()):
        return self.emit(Op.display(Display(CollectionKind.dict, entries, list(keys))), node)

    def written_dict(self, node, pairs):
        entries, keys = [], []
        for key, value in pairs:
            keys.append(self.emit(Op.bundle([self.value(key)]), key))
            is_text = isinstance(key, ast.Constant) and isinstance(key.value, str)
            entries.append(Entry(Key.text(plain_text(key.value)) if is_text else None, self.value(value)))
        return self.dict_of(node, entries, keys)

    def lower_Tuple(self, node):
        if any(map(is_starred, node.elts)):
            return self.lower_List(node)
        return self.tuple_of(node, *[self.value(part) for part in node.elts])

    def lower_List(self, node):
        """[a, b, *row] is [a, b] + list(row)."""
        pieces = []
        for are_starred, parts in itertools.groupby(node.elts, is_starred):
            if are_starred:
                pieces += [self.as_list(part, part.value) for part in parts]
            else:
                pieces.append(self.written_list(node, parts))
        if not pieces:
            return self.written_list(node, [])
        return functools.reduce(lambda left, right: self.emit(Op.join(left, right), node), pieces)

    def written_list(self, node, parts):
        entries = [Entry(None, self.value(part)) for part in parts]
        return self.emit(Op.display(Display(CollectionKind.list, entries, [])), node)

    def as_list(self, node, items):
        source = self.value(items)
        return self.emit(Op.map(source, self.emit(Op.cell(source), node)), node)

    def lower_BinOp(self, node):
        if isinstance(node.op, ast.BitOr):
            return self.bundle_parts(node)
        if not isinstance(node.op, ast.Add):
            return self.use_parts(node)
        return self.emit(Op.join(self.value(node.left), self.value(node.right)), node)

    def lower_Dict(self, node):
        if None in node.keys:
            return self.bundle_parts(node)
        return self.written_dict(node, zip(node.keys, node.values))

    def lower_Constant(self, node):
        if isinstance(node.value, str):
            return self.emit(Op.text(plain_text(node.value)), node)
        return self.emit(Op.nothing, node) if node.value is None else self.opaque(node)

    def lower_JoinedStr(self, node):
        if not has_misplaced_fields(node):
            return self.use_parts(node)
        return self.opaque(node, *[self.read(part.id, node) for part in ast.walk(node) if isinstance(part, ast.Name)])

    def lower_Name(self, node):
        return self.read(node.id, node)

    def lower_NamedExpr(self, node):
        step = self.value(node.value)
        self.bind(node.target.id, step, node)
        self.name_numbers(node.target, node.value)
        return step

    def lower_Await(self, node):
        return self.value(node.value)

    def lower_IfExp(self, node):
        self.condition(node.test)
        return self.either(node, self.branch(node.body), self.branch(node.orelse))

    def branch(self, node):
        with self.nested():
            return self.value(node)

    def lower_BoolOp(self, node):
        tested = [self.condition(part) for part in node.values[:-1]]
        return self.either(node, *tested, self.value(node.values[-1]))

    def lower_UnaryOp(self, node):
        if not isinstance(node.op, ast.Not):
            return self.use_parts(node)
        self.condition(node.operand)
        return self.opaque(node)

    def lower_Compare(self, node):
        match node.ops:
            case [ast.Is() | ast.IsNot()]:
                self.value(node.left)
                self.value(node.comparators[0])
                return self.opaque(node)
            case [ast.In() | ast.NotIn()]:
                return self.opaque(node, self.value(node.left), self.item(node.comparators[0]))
        return self.use_parts(node)

    def lower_Subscript(self, node):
        match node.slice:
            case ast.Slice(None, None, None):
                return self.emit(Op.duplicate(self.value(node.value)), node)
            case ast.Slice():
                return self.slice(node)
        return self.emit(Op.index(self.value(node.value), self.position(node)), node)

    def position(self, node):
        """row[len(row) - 2] is row[-2]."""
        match node.value, node.slice:
            case ast.Name(name), ast.BinOp(ast.Call(function, [ast.Name(measured)]), ast.Sub(), count):
                literal = literal_number(count)
                if measured == name and self.names.full_name(function) == "len" and literal and literal[0] > 0:
                    return self.number(node.slice, -literal[0], count)
        return self.value(node.slice)

    def slice(self, node):
        base, stride = self.value(node.value), 1
        bounds = [None if is_absent(bound) else bound for bound in (node.slice.lower, node.slice.upper)]
        start, stop = [bound and self.value(bound) for bound in bounds]
        if not is_absent(node.slice.step):
            literal = literal_number(node.slice.step)
            stride = literal[0] if literal and literal[0] != 0 else None
            self.opaque(node, self.value(node.slice.step))
        is_repeatable = is_name(node.value) and self.span(node.value).start == self.span(node).start
        bare = BARE_BOUNDS.fullmatch(self.source.data, *self.source.span(node.slice))
        is_spelled_out = bare and all(bound is None or literal_number(bound) for bound in bounds)
        slicing = Slicing(
            base,
            start,
            stop,
            stride,
            bounds=self.span(node.slice),
            literals=Literals(Span(*bare.span(1)), Span(*bare.span(2))) if is_spelled_out else None,
            name=self.span(node.value) if is_repeatable else None,
            stands_alone=stands_alone(node),
        )
        return self.emit(Op.slice(slicing), node)

    def comprehension(self, node, finish, source=None, take=Op.item):
        """Runs a comprehension's loops, and returns what `finish` gives inside them."""
        if source is None:
            source = self.value(node.generators[0].iter)
        targets = [loop.target for loop in node.generators]
        kind = "generator" if self.may_run_later(node) else "comprehension"
        with self.nested(is_loop=True):
            first = self.emit(take(source), node.generators[0].iter)
            with self.inside(Names(kind, self.running, self.names, targets, suffix=f"@{first}")):
                for loop in node.generators:
                    self.assign(loop.target, first if loop is node.generators[0] else self.item(loop.iter))
                    for test in loop.ifs:
                        self.condition(test)
                return finish()

    def may_run_later(self, node):
        match node.parent:
            case ast.Call(ast.Attribute(attr="join" | "extend" | "writerow" | "writerows")):
                return False
            case ast.Call(function) if self.names.full_name(function) in CONSUMERS:
                return False
        return isinstance(node, ast.GeneratorExp)

    def lower_SetComp(self, node):
        return self.comprehension(node, lambda: self.emit(Op.bundle([self.value(node.elt)]), node))

    def lower_ListComp(self, node):
        loop, *inner_loops = node.generators
        if inner_loops or loop.ifs:
            return self.comprehension(node, lambda: self.list_of(node, self.value(node.elt)))
        source = self.value(loop.iter)
        is_harmless = isinstance(loop.target, ast.Name) and only_tidies(node.elt)
        take = Op.cell if is_harmless else Op.item
        return self.comprehension(node, lambda: self.emit(Op.map(source, self.value(node.elt)), node), source, take)

    lower_GeneratorExp = lower_ListComp

    def lower_DictComp(self, node):
        return self.comprehension(node, lambda: self.written_dict(node, [(node.key, node.value)]))

    def assign(self, target, step):
        match target:
            case ast.Name():
                self.bind(target.id, step, target)
            case ast.Tuple() | ast.List():
                unpacking = self.emit(Op.unpack(patterns.describe(target, step, self.source)), target)
                for number, part in enumerate(target.elts):
                    self.assign(patterns.unstarred(part), self.emit(Op.part(Part(step, unpacking, number)), part))
            case ast.Subscript(slice=ast.Slice()):
                self.emit(Op.grow(self.reshape(target), step), target)
            case ast.Subscript():
                self.update_item(target, lambda _: step)
            case ast.Attribute():
                self.emit(Op.set_attribute(self.value(target.value), target.attr, step), target)

    def update_item(self, target, change):
        """Flow.is_assigned_to tells = from += by whether `change` adds a step between the index and the store."""
        base, position = self.value(target.value), self.position(target)
        step = change(self.emit(Op.index(base, position), target))
        self.emit(Op.store_item(base, position, step), target)

    def reshape(self, subscript):
        base = self.value(subscript.value)
        self.opaque(subscript, self.value(subscript.slice))
        self.emit(Op.reshape(base), subscript)
        return base
