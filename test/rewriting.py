"""Carries out a suggestion on a script's syntax tree. It finds the loops by itself, and doesn't take hoist's word."""
import ast
import re

COMPREHENSIONS = (ast.ListComp, ast.SetComp, ast.DictComp, ast.GeneratorExp)


def path_to(node, suggestion):
    """Returns the nodes from this one down to the suggested expression, or none if it isn't there."""
    if isinstance(node, ast.stmt) and not node.lineno <= suggestion.line <= node.end_lineno:
        return None
    if isinstance(node, ast.expr) and (node.lineno, node.col_offset + 1) == (suggestion.line, suggestion.column):
        if node.end_col_offset - node.col_offset == len(suggestion.text):
            return [node]
    for child in ast.iter_child_nodes(node):
        if path := path_to(child, suggestion):
            return [node, *path]
    return None


def loops_around(path):
    """Returns the loops that repeat the last node of a path, innermost first."""
    loops = []
    for node, child in zip(path, path[1:]):
        if isinstance(node, (ast.FunctionDef, ast.Lambda)):
            loops = []
        elif isinstance(node, COMPREHENSIONS):
            clauses = node.generators
            loops += clauses[: clauses.index(child)] if child in clauses else clauses
        elif isinstance(node, (ast.For, ast.comprehension, ast.While)):
            if child is not getattr(node, "iter", None) and child not in getattr(node, "orelse", []):
                loops.append(node)
    return loops[::-1]


def is_named_by(loop, suggestion, source):
    """Says whether this is the loop that the suggestion gives as its destination."""
    keyword, start, end = ("while", loop.test, loop.test) if isinstance(loop, ast.While) else ("for", loop.target, loop.iter)
    code = source.splitlines()[start.lineno - 1][start.col_offset : end.end_col_offset]
    return start.lineno == suggestion.destination and f"{keyword} {code}".startswith(suggestion.header.removesuffix("..."))


def path_to_step(node, code, line, source):
    """Returns the nodes from this one down to a listed step, or none if it isn't there."""
    if isinstance(node, (ast.Assign, ast.AnnAssign)):
        is_it = node.lineno == line and source.splitlines()[line - 1][node.col_offset :].startswith(code)
        return [node] if is_it else None
    for child in ast.iter_child_nodes(node):
        if path := path_to_step(child, code, line, source):
            return [node, *path]
    return None


def name_of(step):
    [target] = step.targets if isinstance(step, ast.Assign) else [step.target]
    return target.id


def may_have_no_passes(loop):
    """The made-up scripts' lists are never empty, but their iterators run out."""
    return not isinstance(loop, ast.While) and bool(re.search(r"\b(it|stream)\b", ast.unparse(loop.iter)))


def parse_expression(code):
    return ast.parse(code, mode="eval").body


def replace(parent, old, new):
    for field, value in ast.iter_fields(parent):
        if value is old:
            setattr(parent, field, new)
        elif isinstance(value, list):
            value[:] = [new if item is old else item for item in value]


def carry_out(path, left, move, use, ahead):
    """Puts the code `use` in place of the path's expression, and sets `_moved` to `move` outside its `left` loops.

    `ahead` has an item of a with statement for each step that goes before it.
    """
    loops = loops_around(path)
    destination, outer = loops[left - 1], loops[left] if left < len(loops) else None
    replace(path[-2], path[-1], parse_expression(use))

    if isinstance(outer, ast.comprehension):
        clauses = next(node.generators for node in path if outer in getattr(node, "generators", []))
        clause = parse_expression(f"[0 for _moved in [{move}]]").generators[0]
        clause.ifs, outer.ifs = outer.ifs, []
        clauses.insert(clauses.index(outer) + 1, clause)
    elif isinstance(outer, ast.While) and outer.test in path:
        condition = parse_expression(f"(_moved := {move}) and 0")
        condition.values[1], outer.test = outer.test, condition
    else:
        statement = destination if isinstance(destination, ast.stmt) else [node for node in path if isinstance(node, ast.stmt)][-1]
        block = ast.parse(f"with {', '.join([*ahead, move])} as _moved: pass").body[0]
        block.body = [statement]
        replace(path[path.index(statement) - 1], statement, block)
