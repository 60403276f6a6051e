"""The Python side of steps.stet."""
from lowering.source import Source
from stet import Unreadable


def check(source):
    try:
        Source(source)
    except SyntaxError as error:
        return Unreadable(error.lineno or 1, error.msg)
    return None
