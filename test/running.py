"""Runs a generated script on a file whose cells hold their columns' names."""
import builtins
import dataclasses
import functools
import io
import random
import types

# The second table, whose columns never change.
RATES = list("mnorstu")


@dataclasses.dataclass
class Result:
    seen: list[str]  # what the statement gave to probe
    others: list[str]  # what it gave to other, which is only for cells of the second table
    error: str | None = None


@functools.lru_cache(maxsize=10_000)
def compiled(text):
    return compile(text, "statement", "exec")


def table(header):
    return "".join(",".join(name + n for name in header) + "\n" for n in "12")


def run(statements, header):
    """Returns a Result for each statement. One that fails doesn't stop the rest, or change their coin flips."""
    results, coin, tools = [], random.Random(), types.ModuleType("tools")
    modules = {
        "sys": types.SimpleNamespace(argv=["script", "client", "rates"]),
        "options": types.SimpleNamespace(args=types.SimpleNamespace(export="client", prices="rates")),
    }
    provided = vars(builtins) | {
        "__import__": lambda name, *_: tools if name.startswith("tools") else modules.get(name) or __import__(name),
        "open": lambda path: io.StringIO(table({"client": header, "rates": RATES}[path])),
        "probe": lambda *values: results[-1].seen.append(repr(values)),
        "other": lambda *values: results[-1].others.append(repr(values)),
        "flip": lambda: coin.random() < 0.5,
    }
    provided["próbe"] = provided["probe"]
    names = {"__builtins__": provided, "__name__": "script"}
    tools.__builtins__ = provided
    for statement in statements:
        coin.seed(len(results))
        results.append(Result([], []))
        try:
            exec(compiled(statement.helper), vars(tools))
            exec(compiled(statement.text), names)
        except (IndexError, ValueError, TypeError, NameError) as error:
            results[-1].error = repr(error)
    return results
