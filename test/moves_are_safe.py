#!/usr/bin/env python3
"""Lets Python judge the advice. Each suggestion for a made-up script is carried out, and the script must do the same.

To search further, pass the first seed and a count.
"""
import ast
import functools
import sys
from concurrent.futures import ProcessPoolExecutor

sys.dont_write_bytecode = True
import hoist
import numpy_stand_in
import random_chains
import random_scripts
import rewriting

sys.modules["numpy"] = numpy_stand_in

HELPERS = compile(random_scripts.HELPERS, "helpers", "exec")
RECORD = ast.parse("_record(globals() | locals())").body[0]
WATCHED = "r n m a b c g h u v d G K kept box self s t z frames FLAT".split()


class TooLarge(BaseException):
    pass


class Moved:
    """A calculation that's been done before its loop. If it raised an error, that waits until its old place."""

    def __init__(self, history, calculate, is_sure_to_run, after=None):
        self.history, self.is_sure_to_run = history, is_sure_to_run
        self.value = self.error = self.was = None
        try:
            if after:
                after.shared()  # Nothing runs after a step that raised an error.
            self.value = calculate()
            self.was = repr(self.value)
        except ArithmeticError as error:
            self.error = error

    def shared(self):
        if self.error:
            raise self.error
        return self.value

    def check(self, value):
        if repr(value) != self.was:
            self.history.append(f"it was {self.was} before the loop, and is now {value!r}")
        return value

    def __enter__(self):
        return self

    def __exit__(self, error_type, error, traceback):
        if self.error and self.is_sure_to_run and not error:
            self.history.append("it raises an error that the loop avoided, and had no caution")


class MovedStep(Moved):
    def __enter__(self):
        return self, self.value


def parse(source):
    """Leaves out the helpers, which every script begins with."""
    return ast.parse("\n" * random_scripts.HELPERS.count("\n") + source.removeprefix(random_scripts.HELPERS))


def add_records(node):
    for field in ("body", "orelse", "finalbody", "handlers"):
        parts = getattr(node, field, [])
        for part in parts:
            add_records(part)
        if field != "handlers" and not isinstance(node, ast.ClassDef):
            parts[:] = [each for statement in parts for each in (statement, RECORD)]


def record_reads(node, names, moved):
    """Records each read of these names, apart from those in the code that's moved."""
    for child in list(ast.iter_child_nodes(node)):
        if isinstance(child, ast.Name) and child.id in names and isinstance(child.ctx, ast.Load):
            rewriting.replace(node, child, rewriting.parse_expression(f"_read({child.id})"))
        elif child not in moved:
            record_reads(child, names, moved)


def run(tree, assigned_early=()):
    """Returns all that the script's variables held along the way, and how it ended.

    A moved step assigns to its name early, so that name is judged only by what its reads get.
    """
    history = []

    def record(variables):
        history.append(repr([variables.get(name) for name in WATCHED if name not in assigned_early]))
        if len(history[-1]) > 3000 or len(history) > 500:
            raise TooLarge

    def read(value):
        history.append(repr(value))
        return value

    variables = {"_record": record, "_read": read}
    variables |= {"_move": functools.partial(Moved, history), "_move_step": functools.partial(MovedStep, history)}
    exec(HELPERS, variables)
    try:
        exec(compile(tree, "script", "exec"), variables)
    except (TooLarge, ArithmeticError) as error:
        history.append(type(error).__name__)
    return history


@functools.cache
def run_unchanged(source):
    tree = parse(source)
    add_records(tree)
    return run(tree)


def is_declared(call):
    is_method = isinstance(call.func, ast.Attribute) and ast.unparse(call.func.value) != "numpy"
    return (f".{call.func.attr}" if is_method else ast.unparse(call.func)) in random_scripts.SETTINGS["pure"]


def fault_in(suggestion, source):
    """Says what's wrong with a suggestion, if anything is."""
    tree = parse(source)
    add_records(tree)
    path = rewriting.path_to(tree, suggestion)
    if not path:
        return "it isn't at that place"

    loops, left = rewriting.loops_around(path), suggestion.left
    if not 1 <= left <= len(loops) or not rewriting.is_named_by(loops[left - 1], suggestion, source):
        return "that isn't the loop that it would come out of"
    if ("It stays inside" in suggestion.notes) != (left < len(loops)):
        return "it has the wrong loops around it"

    step_paths = [rewriting.path_to_step(loops[left - 1], *need, source) for need in suggestion.needs()]
    if not all(step_paths):
        return "it needs a step that isn't in those loops"
    steps = [step_path[-1] for step_path in step_paths]
    moved = [*steps, path[-1]]
    if not all(is_declared(node) for code in moved for node in ast.walk(code) if isinstance(node, ast.Call)):
        return "it has a call that isn't declared"

    names = [rewriting.name_of(step) for step in steps]
    if steps:
        record_reads(tree, names, moved)
    expected = run(tree, names) if steps else run_unchanged(source)

    # With a caution about the result, only the value has to stay the same. Otherwise it's shared too.
    is_shared = "its result" not in suggestion.cautions()
    is_sure_to_run = "guards it" not in suggestion.cautions() and not any(map(rewriting.may_have_no_passes, loops[:left]))
    ahead, latest = [], None
    for name, (*_, block, step) in zip(names, step_paths):
        value = ast.unparse(step.value)
        ahead.append(f"_move_step(lambda: ({value}), {is_sure_to_run}, {latest}) as (_step_{name}, {name})")
        latest = f"_step_{name}"
        remnant = f"{latest}.shared()" if is_shared else f"{name} = {latest}.check({value})"
        rewriting.replace(block, step, ast.parse(remnant).body[0])

    use = "_moved.shared()" if is_shared else f"_moved.check({suggestion.text})"
    rewriting.carry_out(path, left, f"_move(lambda: ({suggestion.text}), {is_sure_to_run}, {latest})", use, ahead)
    return None if run(tree, names) == expected else "the script behaves differently"


def main(first=0, count=1200):
    sources = {f"s{seed}.py": random_scripts.script(seed) for seed in range(first, first + count)}
    sources |= {f"chain{seed}.py": random_chains.script(seed) for seed in range(first, first + count // 2)}
    found = sorted(hoist.suggestions(sources, random_scripts.SETTINGS))
    with ProcessPoolExecutor(4) as pool:
        faults = list(pool.map(fault_in, found, [sources[suggestion.script] for suggestion in found], chunksize=200))
    for suggestion, fault in zip(found, faults):
        if fault:
            sys.exit(f"{hoist.numbered(sources[suggestion.script])}\n{suggestion} is wrong: {fault}.")

    print(f"{len(found)} suggestions were carried out")
    check_variety([each for each in found if not each.script.startswith("chain")], count)
    check_chain_variety([each for each in found if each.needs()], count)


def check_variety(found, count):
    assert len(found) > count, "advice that moves nothing would pass"
    for code in ("/", ".level()", "corrected(", "v * 2", "s.total()"):
        assert sum(code in suggestion.text for suggestion in found) > count / 40, f"too few of them have {code}"
    assert sum(suggestion.header.startswith("while") for suggestion in found) > count / 4, "too few leave a while loop"


def check_chain_variety(found, count):
    print(f"{len(found)} of them needed steps")
    assert sum(len(suggestion.needs()) > 2 for suggestion in found) > count / 10, "too few need a long chain"
    assert sum(not suggestion.cautions() for suggestion in found) > count / 4, "too few chains have no caution"
    for note in ("guards it", "hands its result", "It stays inside"):
        assert sum(note in suggestion.notes for suggestion in found) > count / 100, f"too few chains say {note}"


if __name__ == "__main__":
    main(*map(int, sys.argv[1:]))
