"""Matches imports to the scripts that were given, by their file names."""
import ast
import builtins
import sys

from stet import Library

from .library import KNOWN
from .names import bound_names, declared, imports, own_nodes


class Modules:
    def __init__(self, names, sources):
        self.sources = sources
        self.numbers = {names[number].removesuffix(".py"): number for number in sources}
        self.starred = []  # The libraries that any script imports * from.

    def find(self, dotted_name):
        """Returns the number of the script that a name such as firm.helpers stands for, or None."""
        if dotted_name and not is_standard(dotted_name):
            return self.numbers.get(dotted_name.rpartition(".")[2])

    def guess(self, dotted_name):
        """Like find, but also takes a script that may hide a standard module, or be a package's __init__.py."""
        if (number := self.find(dotted_name)) is not None or not dotted_name:
            return number
        return self.numbers.get(dotted_name if is_standard(dotted_name) else "__init__")

    def library(self, dotted_name):
        return Library.standard(dotted_name.partition(".")[0]) if is_standard(dotted_name) else Library.outside

    def libraries_of_unbound(self, name):
        """Returns where a name that a script never binds may be from."""
        if hasattr(builtins, name) or name in ("exit", "quit"):
            return [self.library("builtins")]
        modules = self.starred if self.starred and not is_standard(name) else [name]
        return list(map(self.library, modules))

    def spell_out_stars(self):
        """Replaces the * in each `from module import *` with the names that matter here."""
        stars = [node for node in self.nodes(ast.ImportFrom) if node.names[0].name == "*"]
        for star in stars:
            star.names = []
        self.starred = sorted({module for module in map(module_of, stars) if self.find(module) is None})

        # One star may give names to another, in any order of the scripts.
        while any([self.add_names(star) for star in stars]):
            pass

    def add_names(self, star):
        """Returns the names that are new."""
        names = self.exports(module_of(star)) - {alias.name for alias in star.names}
        star.names += [ast.copy_location(ast.alias(name), star) for name in sorted(names)]
        return names

    def exports(self, module):
        known = {name.rpartition(".")[2] for name in KNOWN if name.rpartition(".")[0] == module}
        if (number := self.guess(module)) is None:
            return known
        nodes = list(own_nodes(self.sources[number].tree.body))
        if (listed := listed_names(nodes)) is not None:
            return known | listed

        # A library is left unbound, so that it's still known by its name.
        modules = imports(node for node in nodes if isinstance(node, ast.Import))
        libraries = {name for name, origin in modules if origin.rpartition(".")[2] not in self.numbers}
        return known | {name for name in self.defined(number) - libraries if not name.startswith("_")}

    def defined(self, number):
        tree = self.sources[number].tree
        return {*bound_names(tree.body), *declared(ast.walk(tree), ast.Global)}

    def share_reads(self):
        """A script's name also counts as read if another script imports it, or may read it as an attribute."""
        attributes = {node.attr for node in self.nodes(ast.Attribute)}
        for source in self.sources.values():
            source.names_read |= attributes
        for _, origin in imports(self.nodes(ast.ImportFrom)):
            module, _, name = origin.rpartition(".")
            if (number := self.guess(module)) is not None:
                self.sources[number].names_read.add(name)

    def nodes(self, kind):
        return [node for source in self.sources.values() for node in ast.walk(source.tree) if isinstance(node, kind)]


def module_of(star):
    return "." * star.level + (star.module or "")


def is_standard(dotted_name):
    return dotted_name.partition(".")[0] in sys.stdlib_module_names


def listed_names(nodes):
    """Returns the names in a module's __all__, if that's written out and never changed."""
    match [node.parent for node in nodes if isinstance(node, ast.Name) and node.id == "__all__"]:
        case [ast.Assign(value=ast.List(names) | ast.Tuple(names))]:
            if all(isinstance(name, ast.Constant) and isinstance(name.value, str) for name in names):
                return {name.value for name in names if name.value.isidentifier()}
