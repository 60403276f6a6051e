"""Collects the steps, and keeps track of which one each name holds."""
import contextlib

from stet import Op, Order, Region, Scope, Span, Step, Variable, WholeRows

from .names import Names


class Builder:
    def __init__(self, modules, row_names, names_read):
        self.modules, self.row_names, self.names_read = modules, row_names, names_read
        self.steps, self.scopes, self.regions = [], [], []
        self.variables_read = set()  # Each is a scope and a name.
        self.order = Order([], [])
        self.whole_rows = WholeRows([], [], [], {})

    def add_scope(self, kind, script, name, receiver=None, defines=(), properties=(), fields=()):
        is_mentioned = name in self.names_read
        members = map(list, [defines, properties, fields])
        self.scopes.append(Scope(kind, script, name, is_mentioned, [], [], receiver, *members))
        return len(self.scopes) - 1

    def add_region(self, scope, parent=None, is_loop=False):
        self.regions.append(Region(scope, parent, is_loop))
        return len(self.regions) - 1


class Emitter:
    """Adds the steps of one script. Each method that adds a value returns its step's number."""

    def __init__(self, builder, script, source):
        self.builder, self.script, self.source = builder, script, source
        self.running, self.region = script, builder.add_region(script)
        self.names = Names("script", script, None, source.tree.body)
        self.number_steps = {}  # The step of each integer literal's node.

    def span(self, node):
        return Span(*self.source.span(node))

    def emit(self, op, node):
        self.builder.steps.append(Step(op, self.running, self.region, self.span(node), node.lineno))
        return len(self.builder.steps) - 1

    def opaque(self, node, *operands):
        return self.emit(Op.opaque(list(operands)), node)

    def either(self, node, *steps):
        steps = list(dict.fromkeys(steps))
        return steps[0] if len(steps) == 1 else self.emit(Op.either(steps), node)

    @contextlib.contextmanager
    def inside(self, names):
        outer = self.names, self.running, self.region
        self.names = names
        if names.kind == "function":
            self.running, self.region = names.scope, self.builder.add_region(names.scope)
        yield
        self.names, self.running, self.region = outer

    @contextlib.contextmanager
    def nested(self, is_loop=False):
        outer = self.region
        self.region = self.builder.add_region(self.running, outer, is_loop)
        yield
        self.region = outer

    def read(self, name, node):
        owner, is_running = self.names.owner(name)
        if not owner:
            return self.emit(Op.imported(name, self.builder.modules.libraries_of_unbound(name)), node)
        self.builder.variables_read.add((owner.scope, name + owner.suffix))
        if is_running and name not in owner.volatile:
            return owner.current[name] if name in owner.current else self.opaque(node)
        return self.emit(Op.load(Variable(owner.scope, name + owner.suffix)), node)

    def bind(self, name, step, node):
        if name in self.builder.row_names:
            step = self.emit(Op.declared(name, step), node)
        owner, is_running = self.names.owner(name, is_binding=True)
        if not owner:
            self.opaque(node, step)
            return
        self.emit(Op.store(Variable(owner.scope, name + owner.suffix), step), node)
        if is_running:
            owner.current[name] = step
            owner.history.append((name, step))

    def merge(self, node, states):
        """Continues from any of several states, each of which was once `names.current`."""
        merged = dict(states[0])
        for state in states[1:]:
            for name, step in state.items():
                if merged.setdefault(name, step) != step:
                    merged[name] = self.either(node, merged[name], step)
        self.names.current = merged

    def allow_any_since(self, node, mark):
        """Lets each name also hold whatever it was given after `mark`, which was the length of its history."""
        current = self.names.current
        for name, step in self.names.history[mark:]:
            current[name] = self.either(node, current.get(name, step), step)
