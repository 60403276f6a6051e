"""Lowers statements, and works out which values each name may hold where paths meet."""
import ast

from stet import Op, Receiver, ScopeKind

from .library import Library
from .names import Names, bound_names, imports, own_nodes

JUMPS = (ast.Return, ast.Raise, ast.Continue, ast.Break)
PLAIN_DECORATORS = {"staticmethod", "classmethod", "dataclasses.dataclass"}

# These do nothing with an object's attributes.
PLAIN_BASES = {"object", "abc.ABC", "typing.Generic", "typing.Protocol"}

# Each of these keeps a field out of the arguments that a dataclass takes by position.
NOT_POSITIONAL = {"typing.ClassVar", "dataclasses.KW_ONLY", "init=False", "kw_only=True"}


class Statements(Library):
    def lower_script(self):
        self.block(self.source.tree.body)

    def block(self, body):
        for statement in body:
            getattr(self, "run_" + type(statement).__name__, self.run_other)(statement)

    def run_other(self, node):
        self.use_parts(node)
        for name in bound_names([node]):
            self.bind(name, self.opaque(node), node)

    def run_Import(self, node):
        for name, dotted_name in imports([node]):
            self.bind(name, self.imported(dotted_name, node), node)

    run_ImportFrom = run_Import

    def run_Expr(self, node):
        self.value(node.value)

    def run_Assert(self, node):
        self.condition(node.test)
        if node.msg:
            self.opaque(node.msg, self.value(node.msg))

    def run_Assign(self, node):
        step = self.value(node.value)
        for target in node.targets:
            self.assign(target, step)
            self.name_numbers(target, node.value)

    def run_AnnAssign(self, node):
        if not node.value:
            return
        step = self.value(node.value)

        # A field of a dataclass or a NamedTuple may be given another value in place of its default.
        if isinstance(node.parent, ast.ClassDef) and (node.parent.decorator_list or node.parent.bases):
            step = self.either(node, step, self.emit(Op.override(step), node))
        self.assign(node.target, step)
        self.name_numbers(node.target, node.value)

    def run_AugAssign(self, node):
        def change(old):
            if isinstance(node.op, ast.Add):
                return self.emit(Op.grow(old, self.value(node.value)), node)
            self.emit(Op.reshape(old), node)
            return self.opaque(node, old, self.value(node.value))

        match node.target:
            case ast.Subscript(slice=ast.Slice()):
                change(self.reshape(node.target))
            case ast.Subscript():
                self.update_item(node.target, change)
            case ast.Name():
                self.assign(node.target, change(self.value(node.target)))
            case ast.Attribute(attr=name):
                holder = self.value(node.target.value)
                step = change(self.emit(Op.attribute(holder, name), node.target))
                self.emit(Op.set_attribute(holder, name, step), node)

    def run_Delete(self, node):
        targets = list(node.targets)
        for target in targets:
            if isinstance(target, (ast.Tuple, ast.List)):
                targets += target.elts
            elif isinstance(target, ast.Subscript):
                self.reshape(target)
            else:
                self.value(target)

    def run_FunctionDef(self, node):
        decorators = set(map(self.names.full_name, node.decorator_list))
        receiver = None
        if "staticmethod" in decorators:
            receiver = Receiver.static
        elif self.names.kind == "class":
            receiver = (Receiver.class_ if "classmethod" in decorators else Receiver.object)(self.names.scope)
        self.define(node, self.function(node, node.name, node.body, receiver))

    def run_ClassDef(self, node):
        bases = [self.value(base) for base in node.bases if not self.is_plain_base(base)]
        self.use(node, *node.keywords)
        properties = bound_names(filter(self.makes_setter, own_nodes(node.body)))
        fields = [each.target.id for each in node.body if self.is_positional_field(each)]
        scope = self.builder.add_scope(
            ScopeKind.class_, self.script, node.name, None, bound_names(node.body), properties, fields
        )
        step = self.emit(Op.class_(scope, bases), node)
        with self.inside(Names("class", scope, self.names, node.body)):
            self.block(node.body)
        self.define(node, step)

    def is_plain_base(self, base):
        return self.names.full_name(base.value if isinstance(base, ast.Subscript) else base) in PLAIN_BASES

    def is_positional_field(self, node):
        match node:
            case ast.AnnAssign(ast.Name(), annotation, default):
                marker = self.names.full_name(annotation.value if isinstance(annotation, ast.Subscript) else annotation)
                options = map(ast.unparse, default.keywords if isinstance(default, ast.Call) else [])
                return NOT_POSITIONAL.isdisjoint([marker, *options])
        return False

    def makes_setter(self, node):
        match node:
            case ast.FunctionDef(decorator_list=decorators):
                return any(isinstance(each, ast.Attribute) and each.attr == "setter" for each in decorators)
            case ast.Assign(value=ast.Call(function)):
                return self.names.full_name(function) == "property"
        return False

    def define(self, node, step):
        for decorator in reversed(node.decorator_list):
            name = self.names.full_name(decorator.func if isinstance(decorator, ast.Call) else decorator)
            if name not in PLAIN_DECORATORS:
                step = self.apply(decorator, self.value(decorator), step)
        self.bind(node.name, step, node)

    def branches(self, node, branches):
        """Runs each (node, block) from the same state. `node` is a case or a handler that starts it, or None."""
        start, ends = self.names.current, []
        for head, body in branches:
            self.names.current = dict(start)
            if head:
                self.start_branch(head)
            with self.nested():
                self.block(body)
            if not (body and isinstance(body[-1], JUMPS)):
                ends.append(self.names.current)
        self.merge(node, ends or [start])

    def start_branch(self, head):
        if isinstance(head, ast.ExceptHandler):
            if head.name:
                self.bind(head.name, self.opaque(head), head)
            return
        for name in bound_names([head.pattern]):
            self.bind(name, self.opaque(head.pattern), head.pattern)
        for part in ast.walk(head.pattern):
            if isinstance(part, ast.MatchValue):
                self.use_parts(part)
        if head.guard:
            self.condition(head.guard)

    def run_If(self, node):
        self.condition(node.test)
        self.branches(node, [(None, node.body), (None, node.orelse)])

    def run_Match(self, node):
        self.opaque(node.subject, self.value(node.subject))
        self.branches(node, [(case, case.body) for case in node.cases] + [(None, [])])

    def loop(self, node, start_pass):
        """Before each pass and after the last, a name may hold anything that the loop gives it."""
        names, choices = self.names, {}
        for name in bound_names([node]):
            choices[name] = [names.current[name]] if name in names.current else []
            names.current[name] = self.emit(Op.either(choices[name]), node)
        start, mark = dict(names.current), len(names.history)
        with self.nested(is_loop=True):
            start_pass()
            self.block(node.body)
        for name, step in names.history[mark:]:
            if name in choices:
                choices[name].append(step)  # This adds to the step above.
        names.current = start
        self.branches(node, [(None, node.orelse), (None, [])])

    def run_For(self, node):
        source = self.value(node.iter)
        self.loop(node, lambda: self.assign(node.target, self.emit(Op.item(source), node.iter)))

    def run_While(self, node):
        self.loop(node, lambda: self.condition(node.test))

    def run_Try(self, node):
        start, mark = dict(self.names.current), len(self.names.history)
        self.block(node.body)
        finished = self.names.current
        self.names.current = dict(start)
        self.allow_any_since(node, mark)
        self.branches(node, [(handler, handler.body) for handler in node.handlers])
        handled = self.names.current
        self.names.current = finished
        self.block(node.orelse)
        if any(not isinstance(handler.body[-1], JUMPS) for handler in node.handlers):
            self.merge(node, [self.names.current, handled])
        if node.finalbody:
            self.merge(node, [self.names.current, start])
            self.allow_any_since(node, mark)
            self.block(node.finalbody)

    def run_With(self, node):
        for item in node.items:
            step = self.emit(Op.manage(self.value(item.context_expr)), item.context_expr)
            if item.optional_vars:
                self.assign(item.optional_vars, step)
        start, mark = dict(self.names.current), len(self.names.history)
        self.block(node.body)

        # A manager that isn't given a name may be one that swallows errors, as contextlib.suppress does.
        if any(not item.optional_vars for item in node.items):
            self.merge(node, [self.names.current, start])
            self.allow_any_since(node, mark)

    run_AsyncFunctionDef, run_AsyncFor, run_AsyncWith, run_TryStar = run_FunctionDef, run_For, run_With, run_Try
