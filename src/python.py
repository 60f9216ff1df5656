"""The Python side of python.stet. It parses a script, and never runs it."""
import ast
import gc
import importlib.util
import symtable
import sys
import warnings

from statements import Statements
from stet import Unreadable

# Python's own parser sets the limit on nesting. Lowering takes a few frames for each level.
PARSER_DEPTH = sys.getrecursionlimit()
LOWERING_DEPTH = 30 * PARSER_DEPTH


def lower(source):
    # Nearly all that's made here stays in use, so searching for garbage meanwhile only takes time.
    gc.disable()
    try:
        return lower_parsed(*parse(source))
    finally:
        gc.enable()


def lower_parsed(text, tree, table):
    sys.setrecursionlimit(LOWERING_DEPTH)
    try:
        return Statements(text, table).script(tree)
    except ValueError as error:
        # ast.unparse can't write back some code that parses, such as an integer of thousands of digits.
        raise Unreadable(None, str(error))
    finally:
        sys.setrecursionlimit(PARSER_DEPTH)


def parse(source):
    try:
        with warnings.catch_warnings():
            warnings.simplefilter("ignore")
            text = importlib.util.decode_source(source)
            return text, ast.parse(text), symtable.symtable(text, "script", "exec")
    except SyntaxError as error:
        raise Unreadable(error.lineno, error.msg)
    except (ValueError, LookupError) as error:
        raise Unreadable(None, str(error))
    except (RecursionError, MemoryError):
        raise Unreadable(None, "it's nested too deeply for Python's parser")
