"""Lowers the scripts' own functions, and calls."""
import ast

from stet import Argument, Call, Op, Parameter, ScopeKind, Variable

from .expressions import Expressions
from .names import Names


class Functions(Expressions):
    def lower_Lambda(self, node, receiver=None):
        return self.function(node, "lambda", [ast.copy_location(ast.Return(node.body), node.body)], receiver)

    def function(self, node, name, body, receiver=None):
        scope = self.builder.add_scope(ScopeKind.function, self.script, name, receiver)
        signature = node.args
        positional = signature.posonlyargs + signature.args
        named = positional + signature.kwonlyargs
        collectors = [each for each in (signature.vararg, signature.kwarg) if each]
        defaults = [None] * (len(positional) - len(signature.defaults)) + signature.defaults + signature.kw_defaults
        for parameter, default in zip(named, defaults):
            if default:
                self.emit(Op.store(default_of(scope, parameter), self.value(default)), default)

        with self.inside(Names("function", scope, self.names, body, [each.arg for each in named + collectors])):
            for parameter in named:
                step = self.emit(Op.parameter(default_of(scope, parameter)), parameter)
                self.builder.scopes[scope].parameters.append(Parameter(parameter.arg, step, parameter in positional))
                self.bind(parameter.arg, step, parameter)
            for parameter in collectors:
                self.bind(parameter.arg, self.emit(Op.extras, parameter), parameter)
            self.block(body)
            if not isinstance(body[-1], ast.Return):
                self.give(node, self.emit(Op.nothing, node))
            for parameter, default in zip(named, defaults):
                self.name_numbers(parameter, default)
                if (scope, parameter.arg) in self.builder.variables_read:
                    self.builder.variables_read.add((scope, default_of(scope, parameter).name))
        return self.emit(Op.function(scope), node)

    def give(self, node, step):
        self.emit(Op.give(step), node)

    def run_Return(self, node):
        self.give(node, self.value(node.value) if node.value else self.emit(Op.nothing, node))

    def lower_Yield(self, node):
        self.give(node, self.list_of(node, self.value(node.value) if node.value else self.emit(Op.nothing, node)))
        return self.opaque(node)

    def lower_YieldFrom(self, node):
        self.give(node, self.list_of(node, self.item(node.value)))
        return self.opaque(node)

    def lower_Call(self, node):
        if isinstance(node.func, ast.Attribute):
            return self.emit(Op.method(node.func.attr, self.call(node, self.value(node.func.value))), node)
        return self.emit(Op.call(self.call(node, self.value(node.func))), node)

    def call(self, node, callee):
        arguments, rest = [], []
        for argument in node.args:
            if rest or isinstance(argument, ast.Starred):  # Its position isn't known.
                rest.append(self.emit(Op.bundle([self.value(argument)]), argument))
            else:
                arguments.append(Argument(None, self.value(argument)))
        for keyword in node.keywords:
            if keyword.arg:
                arguments.append(Argument(keyword.arg, self.value(keyword.value)))
            else:
                rest.append(self.bundle_parts(keyword))
        return Call(callee, arguments, rest)

    def call_method(self, node, receiver, name):
        return self.emit(Op.method(name, Call(receiver, [], [])), node)

    def apply(self, node, callee, *steps):
        return self.emit(Op.call(Call(callee, [Argument(None, step) for step in steps], [])), node)


def default_of(scope, parameter):
    return Variable(scope, f"default of {parameter.arg}")
