"""Matches imports to the scripts that were given, by their file names."""
import ast
import sys

from .library import KNOWN
from .names import bound_names


class Modules:
    def __init__(self, names, sources):
        self.sources = sources
        self.numbers = {names[number].removesuffix(".py"): number for number in sources}

    def find(self, dotted_name):
        """Returns the number of the script that a name such as firm.helpers stands for, or None."""
        if dotted_name and dotted_name.partition(".")[0] not in sys.stdlib_module_names:
            return self.numbers.get(dotted_name.rpartition(".")[2])

    def spell_out_stars(self):
        """Replaces the * in each `from module import *` with the names that matter here."""
        for source in self.sources.values():
            for node in ast.walk(source.tree):
                if isinstance(node, ast.ImportFrom) and node.names[0].name == "*":
                    names = self.exports("." * node.level + (node.module or ""))
                    node.names = [ast.copy_location(ast.alias(name), node) for name in names]

    def exports(self, module):
        number = self.find(module)
        if number is None:
            return [name.rpartition(".")[2] for name in KNOWN if name.rpartition(".")[0] == module]
        body = [statement for statement in self.sources[number].tree.body if not isinstance(statement, ast.Import)]
        return [name for name in bound_names(body) if not name.startswith(("_", "*"))]
