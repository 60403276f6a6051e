"""What the functions of Python's library do with rows.

Each method that's marked `known` lowers a call of those functions. It gets the call's node, and then the nodes of
its arguments. A call that doesn't fit the method's parameters is left as a call of unknown code.
"""
import ast
import inspect

from stet import Call, Entry, Op, Receiver

from .expressions import STRING_METHODS, is_absent
from .functions import Functions

KNOWN = {}


def known(*names):
    def register(method):
        KNOWN.update(dict.fromkeys(names, (method, inspect.signature(method))))
        return method

    return register


class Library(Functions):
    def lower_Call(self, node):
        method, signature = KNOWN.get(self.names.full_name(node.func), (None, None))
        keywords = {keyword.arg or "**": keyword.value for keyword in node.keywords}
        if method and fits(signature, node, keywords):
            return method(self, node, *node.args, **keywords)
        if self.is_inherited(node.func):
            return self.emit(Op.call(self.call(node, self.value(node.func))), node)
        if isinstance(node.func, ast.Attribute) and node.func.attr == "enter_context" and len(node.args) == 1:
            self.use(node, node.func.value)
            return self.emit(Op.manage(self.value(node.args[0])), node)
        if isinstance(node.func, ast.Attribute) and not node.args:
            if node.func.attr == "items" and not keywords:
                return self.dict_items(node, node.func.value)
            if node.func.attr == "copy" and not keywords:
                return self.duplicate(node, node.func.value)
            if node.func.attr == "sort" and keywords.keys() <= {"key", "reverse"}:
                return self.sort_in_place(node, node.func.value, **keywords)
        return super().lower_Call(node)

    def dict_items(self, node, receiver):
        value = self.emit(Op.dict_value(self.value(receiver)), node)
        return self.list_of(node, self.tuple_of(node, self.any_key(node), value))

    def any_key(self, node):
        return self.emit(Op.item(self.opaque(node)), node)

    def sort_in_place(self, node, receiver, key=None, reverse=None):
        items = self.value(receiver)
        self.compare(node, self.emit(Op.item(items), node), key)
        self.use(node, reverse)
        return self.call_method(node, items, "sort")

    def compare(self, node, item, key):
        """Sorting uses all of each item, or all of its key."""
        self.opaque(node, item if is_absent(key) else self.apply_to_each(node, key, item))

    def apply_to_each(self, node, function, item):
        callee = self.value(function)
        with self.nested(is_loop=True):
            return self.apply(node, callee, item)

    def lower_Name(self, node):
        return self.standard_input(node) if self.is_standard_input(node) else super().lower_Name(node)

    def lower_Attribute(self, node):
        if self.is_standard_input(node):
            return self.standard_input(node)
        if (name := self.names.full_name(node)) and self.builder.modules.find(name) is not None:
            return self.imported(name, node)
        if self.is_inherited(node):
            return self.emit(Op.inherited(*self.super_arguments(node.value), node.attr), node)
        return self.emit(Op.attribute(self.value(node.value), node.attr), node)

    def is_inherited(self, node):
        """Whether it's something like super().name."""
        match node:
            case ast.Attribute(ast.Call(function, [] | [_, _])):
                return self.names.full_name(function) == "super"
        return False

    def super_arguments(self, call):
        """Python gives a bare super() the class that it's written in, and its method's first parameter."""
        if call.args:
            return [self.value(argument) for argument in call.args]
        method = self.names.method()
        parameters = self.builder.scopes[method.scope].parameters if method else []
        if not parameters:
            return [self.opaque(call)] * 2
        return [self.emit(Op.class_(method.parent.scope, []), call), self.read(parameters[0].name, call)]

    @known("super")
    def lone_super(self, node, /, *_):
        return self.opaque(node, *self.super_arguments(node))

    def imported(self, dotted_name, node):
        modules = self.builder.modules
        module, _, name = dotted_name.rpartition(".")
        if (script := modules.find(module)) is not None:
            return self.member(script, name, node)
        if (script := modules.find(dotted_name)) is not None:
            return self.emit(Op.module(script), node)

        # Where file names can't settle it, it may be a script's or a library's.
        choices = [self.emit(Op.imported(dotted_name, [modules.library(dotted_name)]), node)]
        if (script := modules.guess(module)) is not None and name in modules.defined(script):
            choices.append(self.member(script, name, node))
        elif not module and (script := modules.guess(name)) is not None:
            choices.append(self.emit(Op.module(script), node))
        return self.either(node, *choices)

    def member(self, script, name, node):
        return self.emit(Op.attribute(self.emit(Op.module(script), node), name), node)

    def is_standard_input(self, node):
        return self.names.full_name(node) in ("sys.stdin", "sys.stdin.buffer")

    def standard_input(self, node):
        return self.emit(Op.open(self.opaque(node), None), node)

    def use(self, node, *parts):
        return self.opaque(node, *[self.value(part) for part in parts if part])

    def call_on(self, node, subject):
        """Returns a call, and the step of one of its arguments, if that's given. The others are used whole."""
        call = self.call(node, self.value(node.func))
        given = [*node.args, *(keyword.value for keyword in node.keywords if keyword.arg)]
        steps = {part: argument.value for part, argument in zip(given, call.arguments)}
        step = steps.pop(subject, None)
        self.opaque(node, *steps.values())
        return call, step

    @known("open", "io.open", "codecs.open", "gzip.open", "bz2.open", "lzma.open")
    def open_file(self, node, /, file, *rest, **options):
        call, path = self.call_on(node, file)
        return self.emit(Op.open(path, call), node)

    @known("fileinput.input")
    def open_arguments(self, node, /, files=None, *rest, **options):
        call, paths = self.call_on(node, files)
        names = self.emit(Op.as_path(paths), node) if files else self.opaque(node)
        with self.nested(is_loop=True):
            return self.emit(Op.open(self.emit(Op.item(names), node), call), node)

    @known("io.StringIO", "io.TextIOWrapper", "codecs.iterdecode")
    def as_file(self, node, source, /, *rest, **options):
        self.use(node, *rest, *options.values())
        return self.emit(Op.as_file(self.value(source)), node)

    @known("contextlib.closing", "contextlib.nullcontext")
    def same_value(self, node, wrapped, /, **options):
        self.use(node, *options.values())
        return self.value(wrapped)

    @known("tqdm.tqdm")
    def progress_bar(self, node, items, /, **options):
        """This gives the same items, but it's still a call of outside code if it's given a path."""
        step = self.value(items)
        others = self.emit(Op.bundle([self.value(option) for option in options.values()]), node)
        self.emit(Op.call(Call(self.value(node.func), [], [step, others])), node)
        return step

    @known("pathlib.Path", "os.fspath", "str")
    def as_path(self, node, name, /):
        return self.emit(Op.as_path(self.value(name)), node)

    @known("csv.reader")
    def csv_reader(self, node, lines, /, *rest, **options):
        call, source = self.call_on(node, lines)
        return self.list_of(node, self.emit(Op.parse(self.emit(Op.item(source), lines), call), node))

    @known("csv.DictReader", "pandas.read_csv", "pandas.read_table", "numpy.loadtxt", "numpy.genfromtxt")
    def read_table(self, node, source, /, *rest, **options):
        self.use(node, *rest, *options.values())
        lines = self.value(source)
        if self.names.full_name(node.func) != "csv.DictReader":  # The others take a path too.
            lines = self.emit(Op.as_file(lines), source)
        self.emit(Op.read_table(self.emit(Op.item(lines), source)), node)
        return self.use(node, node.func)  # What it gives is that library's.

    @known("eval", "exec", "globals", "locals", "vars")
    def dynamic(self, node, /, *arguments):
        self.use(node, *arguments)
        return self.emit(Op.dynamic, node)

    @known("copy.copy", "copy.deepcopy")
    def duplicate(self, node, original, /):
        return self.emit(Op.duplicate(self.value(original)), node)

    @known("dataclasses.replace")
    def replace_fields(self, node, original, /, **_):
        """This does for a dataclass what _replace does for a NamedTuple."""
        changes = ast.Call(node.func, [], node.keywords)
        return self.emit(Op.method("_replace", self.call(changes, self.value(original))), node)

    @known("list", "tuple")
    def make_list(self, node, items=None, /):
        return self.as_list(node, items) if items else self.written_list(node, [])

    @known("len")
    def length(self, node, measured, /):
        return self.emit(Op.length(self.value(measured)), node)

    @known("next")
    def next_item(self, node, items, default=None, /):
        item = self.item(items)
        self.builder.order.nexts.append(item)
        return self.either(node, item, *([self.value(default)] if default else []))

    @known("iter")
    def same_items(self, node, items, /):
        return self.list_of(node, self.item(items))

    @known("reversed")
    def reversed(self, node, items, /):
        return self.starting_elsewhere(self.same_items(node, items))

    @known("itertools.islice")
    def some_items(self, node, items, /, *bounds):
        self.use(node, *bounds)
        step = self.same_items(node, items)
        match bounds:
            case [ast.Constant(start), _, *_] if start:
                return self.starting_elsewhere(step)
        return step

    def starting_elsewhere(self, step):
        self.builder.order.starting_elsewhere.append(step)
        return step

    @known("itertools.chain", "collections.deque")
    def chain(self, node, /, *parts):
        return self.list_of(node, self.either(node, *map(self.item, parts)))

    @known("enumerate")
    def enumerate(self, node, items, /, start=None):
        return self.list_of(node, self.tuple_of(node, self.use(node, start), self.item(items)))

    @known("zip")
    def zip(self, node, /, *parts, strict=None):
        self.use(node, strict)
        return self.list_of(node, self.tuple_of(node, *map(self.item, parts)))

    @known("map")
    def map(self, node, function, items, /):
        source = self.value(items)
        if self.names.full_name(function) in {f"str.{method}" for method in STRING_METHODS}:
            element = self.call_method(node, self.emit(Op.cell(source), items), function.attr)
        else:
            element = self.apply_to_each(node, function, self.emit(Op.item(source), items))
        return self.emit(Op.map(source, element), node)

    @known("filter", "itertools.filterfalse", "itertools.takewhile", "itertools.dropwhile")
    def filter(self, node, test, items, /):
        item = self.item(items)
        self.emit(Op.condition(item if is_absent(test) else self.apply_to_each(node, test, item)), node)
        return self.list_of(node, item)

    @known("sorted")
    def sorted(self, node, items, /, key=None, reverse=None):
        self.use(node, reverse)
        return self.starting_elsewhere(self.list_of(node, self.compared_item(node, items, key)))

    @known("min", "max")
    def extreme(self, node, items, /, *, key=None, default=None):
        return self.either(node, self.compared_item(node, items, key), *([self.value(default)] if default else []))

    @known("itertools.groupby")
    def group(self, node, items, /, key=None):
        members = self.starting_elsewhere(self.list_of(node, self.compared_item(node, items, key)))
        return self.list_of(node, self.tuple_of(node, self.any_key(node), members))

    def compared_item(self, node, items, key):
        item = self.item(items)
        self.compare(node, item, key)
        return item

    @known("operator.itemgetter")
    def item_getter(self, node, first, /, *more):
        """itemgetter(1, 3) is lambda row: (row[1], row[3])."""
        function = ast.parse("lambda row: ()", mode="eval").body
        function.args.args[0].arg = name = "the item"  # No script's own name has a space.
        function.body.elts = [ast.Subscript(ast.Name(name, ast.Load()), None, ast.Load()) for _ in node.args]
        for part in ast.walk(function):
            ast.copy_location(part, node)
        for subscript, position in zip(function.body.elts, node.args):
            subscript.slice = position
        if not more:
            function.body = function.body.elts[0]
        return self.lower_Lambda(function, Receiver.static)

    @known("dict", "collections.OrderedDict")
    def empty_dict(self, node, /):
        return self.dict_of(node, [])

    @known("collections.defaultdict")
    def default_dict(self, node, factory, /):
        return self.dict_of(node, [Entry(None, self.value(ast.copy_location(ast.Call(factory, [], []), factory)))])

    @known("bool", "isinstance")
    def test(self, node, tested, kind=None, /):
        self.condition(tested)
        if kind:
            self.value(kind)
        return self.opaque(node)


def fits(signature, call, keywords):
    try:
        signature.bind(None, call, *call.args, **keywords)
    except TypeError:
        return False
    return not any(isinstance(argument, ast.Starred) for argument in call.args)
