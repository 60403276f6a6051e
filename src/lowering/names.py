"""Python's rules for which scope a name belongs to."""
import ast

FUNCTIONS = (ast.FunctionDef, ast.AsyncFunctionDef)


def own_nodes(body):
    """Yields the nodes of a block, without entering the scopes that it defines."""
    pending = list(body)
    while pending:
        node = pending.pop()
        yield node
        if isinstance(node, ast.comprehension):
            pending += [node.iter, *node.ifs]
        elif not isinstance(node, (*FUNCTIONS, ast.Lambda, ast.ClassDef)):
            pending += ast.iter_child_nodes(node)


def name_bound_by(node):
    match node:
        case ast.Name(ctx=ast.Store()):
            return node.id
        case ast.alias():
            return node.asname or node.name.partition(".")[0]
        case ast.FunctionDef() | ast.AsyncFunctionDef() | ast.ClassDef():
            return node.name
        case ast.ExceptHandler() | ast.MatchAs() | ast.MatchStar():
            return node.name
        case ast.MatchMapping():
            return node.rest


def bound_names(body):
    return sorted(set(map(name_bound_by, own_nodes(body))) - {None})


def declared(nodes, kind):
    return {name for node in nodes if isinstance(node, kind) for name in node.names}


def imports(nodes):
    """Yields each name that these nodes import, with the dotted name of what it stands for."""
    for node in nodes:
        if isinstance(node, ast.Import):
            for alias in node.names:
                yield name_bound_by(alias), alias.name if alias.asname else name_bound_by(alias)
        elif isinstance(node, ast.ImportFrom):
            for alias in node.names:
                yield name_bound_by(alias), f"{'.' * node.level}{node.module or ''}.{alias.name}"


class Names:
    """The names of one script, function, class, comprehension, or generator that may run later."""

    def __init__(self, kind, scope, parent, body, parameters=(), suffix=""):
        self.kind, self.scope, self.parent, self.suffix = kind, scope, parent, suffix
        own = list(own_nodes(body))
        everything = [node for statement in body for node in ast.walk(statement)]
        self.globals = declared(own, ast.Global) if parent else set()
        self.bound = {*bound_names(body), *parameters} - self.globals - declared(own, ast.Nonlocal)

        # These can change at times that the order of statements doesn't show.
        self.volatile = declared(everything, ast.Nonlocal if parent else ast.Global)
        self.volatile |= {node.target.id for node in own if isinstance(node, ast.NamedExpr)}
        if not parent:
            self.bound |= self.volatile

        reassigned = {name_bound_by(node) for node in own if not isinstance(node, ast.alias)}
        self.imports = {name: origin for name, origin in imports(own) if name not in reassigned}
        self.current = {}  # The step that each name holds at this point.
        self.history = []  # Every (name, step) that has been bound so far.

    def owner(self, name, is_binding=False):
        """Returns the Names that a name belongs to, if any, and whether its code is what's running."""
        names, is_running, is_global = self, True, False
        while names:
            is_global = is_global or name in names.globals
            if names.kind == "class":
                is_visible = names is self and (is_binding or name in names.current)
            else:
                is_visible = not (is_global and names.parent)
            if is_visible and name in names.bound:
                return names, is_running
            is_running = is_running and names.kind not in ("function", "generator")
            names = names.parent
        return None, False

    def method(self):
        """Returns the Names of the method that this is, or is inside, or None."""
        if self.kind == "function" and self.parent.kind == "class":
            return self
        return self.parent and self.parent.method()

    def full_name(self, node):
        """Returns the dotted name of a builtin or of something imported, such as csv.reader, or None."""
        if isinstance(node, ast.Attribute):
            base = self.full_name(node.value)
            return base and f"{base}.{node.attr}"
        if isinstance(node, ast.Name):
            owner, _ = self.owner(node.id)
            return owner.imports.get(node.id) if owner else node.id
