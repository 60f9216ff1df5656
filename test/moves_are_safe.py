#!/usr/bin/env python3
"""Lets Python judge the advice. Each suggestion for a made-up script is carried out, and the script must do the same.

To search further, pass the first seed and a count.
"""
import ast
import functools
import json
import os
import re
import subprocess
import sys
import types

sys.dont_write_bytecode = True
import random_scripts

SUGGESTION = re.compile(r"#\d+ (\S+):(\d+):(\d+): (.*)\n.*\n.* to just before `(.*)` on line (\d+)\.\n((?:   .*\n)*)")
RECORD = ast.parse("_record(globals() | locals())").body[0]
WATCHED = "r n m a b c g h u v d G K kept".split()


class Array:
    """Stands in for NumPy's array, whose slices are views."""

    def __init__(self, cells):
        self.cells = cells

    def __getitem__(self, index):
        return Array(self.cells) if isinstance(index, slice) else self.cells[index]

    def __setitem__(self, index, value):
        self.cells[index] = value

    def __repr__(self):
        return f"Array({self.cells})"

    def total(self):
        return sum(self.cells)


sys.modules["numpy"] = types.SimpleNamespace(zeros=lambda size: Array([0] * size))


class TooLarge(BaseException):
    pass


class Rewriter(ast.NodeTransformer):
    """Records the variables after each statement, and may put one expression before its loop."""

    def __init__(self, line=None, column=None, text=None, destination=None, use=None):
        self.place, self.destination, self.use, self.text = (line, column), destination, use, text
        self.replaced = 0

    def visit(self, node):
        if isinstance(node, ast.expr) and (node.lineno, node.col_offset + 1) == self.place:
            if node.end_col_offset - node.col_offset == len(self.text):
                self.replaced += 1
                return ast.parse(self.use.format(self.text), mode="eval").body
        if isinstance(node, ast.stmt) and node.lineno <= random_scripts.HELPERS.count("\n"):
            return node
        node = self.generic_visit(node)
        if not isinstance(node, ast.stmt):
            return node
        before = ast.parse(f"_moved = {self.text}; _was = repr(_moved)").body if node.lineno == self.destination else []
        return [*before, node, RECORD]


def run(source, rewriter):
    """Returns all that the script's variables held along the way, and how it ended."""
    history = []

    def record(variables):
        history.append(repr([variables.get(name) for name in WATCHED]))
        if len(history[-1]) > 3000 or len(history) > 500:
            raise TooLarge

    def check(value, was):
        if repr(value) != was:
            history.append(f"it was {was} before the loop, and is now {value!r}")
        return value

    tree = rewriter.visit(ast.parse(source))
    try:
        exec(compile(tree, "script", "exec"), {"_record": record, "_check": check})
    except (TooLarge, ZeroDivisionError) as error:
        history.append(type(error).__name__)
    return history


@functools.cache
def run_unchanged(source):
    return run(source, Rewriter())


def judge(source, line, column, text, header, destination, notes):
    """Returns false if the suggestion can't be carried out by putting a statement before a line."""
    statement = source.splitlines()[destination - 1].strip()
    if not statement.startswith("for ") and len(re.findall(r"\bfor ", statement)) > 1:
        return False
    if "/" in text:
        return False  # It may raise, which only a caution covers.

    # With a caution about the result, only the value has to stay the same. Otherwise it's shared too.
    use = "_check({}, _was)" if "its result" in "".join(re.findall("Careful.*", notes)) else "_moved"
    rewriter = Rewriter(line, column, text, destination, use)
    if run(source, rewriter) != run_unchanged(source) or rewriter.replaced != 1:
        numbered = "\n".join(f"{number:3} {each}" for number, each in enumerate(source.splitlines(), 1))
        sys.exit(f"{numbered}\nMoving {text} from line {line} to before `{header}` on line {destination} is wrong.")
    return True


def main(first=0, count=800):
    sources = {f"s{seed}.py": random_scripts.script(seed) for seed in range(first, first + count)}
    for name, source in [*sources.items(), ("settings.json", json.dumps(random_scripts.SETTINGS))]:
        with open(name, "w") as file:
            file.write(source)
    command = [os.environ["PROGRAM"], "--settings", "settings.json", *sources]
    report = subprocess.run(command, check=True, stdout=subprocess.PIPE, text=True).stdout

    found = SUGGESTION.findall(report)
    assert len(found) == len(re.findall(r"^#\d", report, re.MULTILINE))
    judged = sum(
        judge(sources[name], int(line), int(column), text, header, int(destination), notes)
        for name, line, column, text, header, destination, notes in found
    )
    print(f"{judged} of {len(found)} suggestions were carried out")
    assert judged > count, "advice that moves nothing would pass"


main(*map(int, sys.argv[1:]))
