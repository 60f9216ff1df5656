"""Finds what a for loop's header says about its size."""
import ast

from syntax import called_name


def unwrap(iterable):
    """Goes from enumerate(frames) to frames, and from range(len(frames)) too."""
    yield iterable
    name = called_name(iterable)
    if name == "zip":
        for argument in iterable.args:
            yield from unwrap(argument)
    elif name in ("enumerate", "reversed", "sorted", "len") and iterable.args:
        yield from unwrap(iterable.args[0])
    elif name == "range" and len(iterable.args) == 1:
        yield from unwrap(iterable.args[0])


def names(target, iterable):
    targets = [node.id for node in ast.walk(target) if isinstance(node, ast.Name)]
    return [ast.unparse(node) for node in unwrap(iterable)] + targets


def literal_size(iterable):
    """Returns the size of a written-out list or range. An empty one is given one pass, which saves nothing."""
    if isinstance(iterable, (ast.List, ast.Tuple)):
        has_star = any(isinstance(item, ast.Starred) for item in iterable.elts)
        return None if has_star else max(len(iterable.elts), 1)
    if called_name(iterable) in ("enumerate", "reversed") and iterable.args:
        return literal_size(iterable.args[0])
    if called_name(iterable) != "range":
        return None
    try:
        size = len(range(*map(ast.literal_eval, iterable.args)))
    except (ValueError, TypeError, OverflowError):
        return None
    return max(size, 1)
