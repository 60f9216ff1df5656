"""Collects the steps, loops and variables of python.stet's Script."""
import ast
import itertools
from collections import deque
from contextlib import contextmanager

from scopes import Scope
from stet import Action, Body, Loop, Origin, Span, Step, Unreadable


class Builder:
    def __init__(self, text, table):
        self.source = text.encode()
        self.line_starts = [0, *itertools.accumulate(len(line) + 1 for line in self.source.split(b"\n"))]
        self.steps, self.loops, self.methods, self.named_steps = [], [], [], []
        self.bodies = {}  # by their scopes
        self.nones = set()  # the steps that are the literal None
        self.misplaced = set()  # the nodes whose place in the source isn't known
        self.scope = Scope(None, [], table)
        self.deferred = deque()  # bodies that run later, each with its scope
        self.loop, self.loop_depth = None, 0
        self.statement_start = 0  # the nearest step that a moved calculation could be put before
        self.guard = None
        self.loop_exits = self.function_exits = 0  # how many break, continue, return, raise and exit were seen
        self.has_generators = False

    def span(self, node, last=None):
        last = last or node
        start = self.line_starts[node.lineno - 1] + node.col_offset
        return Span(node.lineno, start, self.line_starts[last.end_lineno - 1] + last.end_col_offset)

    def is_well_placed(self, node):
        try:
            span = self.span(node)
            found = ast.parse(self.source[span.start : span.end].decode(), mode="eval").body
        except (IndexError, SyntaxError, ValueError):
            return False
        return span.start >= 0 and ast.dump(found) == ast.dump(node)

    def note_misplaced(self, node, enclosing):
        """The node and its parts take the enclosing one's place. They can't be quoted, so aren't offered as moves."""
        for part in ast.walk(node):
            ast.copy_location(part, enclosing)
            self.misplaced.add(part)

    def emit(self, action, node, *operands):
        number = len(self.steps)
        first = min((self.steps[operand].first for operand in operands), default=number)
        loop = None if node in self.misplaced else self.loop
        self.steps.append(Step(action, list(operands), first, self.span(node), loop, self.guard))
        return number

    def read(self, slot, node):
        return self.emit(Action.read(slot.number), node)

    def bind(self, slot, node, value, origin=Origin.assigned, action=Action.bind):
        is_elsewhere = slot.scope.frame is not self.scope.frame
        slot.is_set_elsewhere |= is_elsewhere
        may_repeat = self.loop_depth > 0 or is_elsewhere
        origin = None if value in self.nones else origin
        slot.note_binding(origin, may_repeat, is_certain=not may_repeat and self.guard is None)
        return self.emit(action(slot.number), node, value)

    def hold(self, node, value):
        """Puts a value that's needed more than once in a variable of its own."""
        slot = self.scope.new_slot("")
        self.bind(slot, node, value)
        return slot

    def add_body(self, scope, value, names, can_pause):
        """Its parameters, returns and yields are added as its code is lowered."""
        self.bodies[scope] = Body(value, names, parameters=[], returns=[], yields=[], can_pause=can_pause)
        return self.bodies[scope]

    def defer(self, node, scope, lower_body, turn=None):
        """`turn` is its position among the bodies that are waiting, if that isn't last."""
        self.deferred.insert(len(self.deferred) if turn is None else turn, (node, scope, lower_body))

    def lower_deferred(self):
        while self.deferred:
            node, self.scope, lower_body = self.deferred.popleft()
            self.guard = None
            self.statement_start = self.emit(Action.enter, node)
            lower_body()

    @contextmanager
    def block(self, node, closer=Action.end):
        yield self.emit(Action.begin, node)
        self.emit(closer, node)

    @contextmanager
    def guarded_by(self, step):
        """If the guarded code can jump, the guard also decides whether the code after it runs."""
        outer, exits = self.guard, self.loop_exits + self.function_exits
        self.guard = step
        yield
        if self.loop_exits + self.function_exits == exits:
            self.guard = outer

    @contextmanager
    def guarded_block(self, node):
        with self.block(node) as begin, self.guarded_by(begin):
            yield

    @contextmanager
    def repeating(self, first, header_start, header_end, keyword, literal_size, names):
        """Makes a loop of the steps that are emitted inside. Those since `first` count as its changes too."""
        number, parent = len(self.loops), self.loop
        self.loops.append(None)
        self.loop, self.loop_depth = number, self.loop_depth + 1
        guard, loop_exits, function_exits = self.guard, self.loop_exits, self.function_exits
        with self.block(header_start, Action.again) as begin:
            yield
        self.loop_exits = loop_exits
        if self.function_exits == function_exits:
            self.guard = guard
        elif self.guard == guard:
            self.guard = begin  # What follows only runs if this loop has no passes.
        self.loop, self.loop_depth = parent, self.loop_depth - 1
        header = self.span(header_start, header_end)
        self.loops[number] = Loop(first, len(self.steps), parent, keyword, header, literal_size, names)

    @contextmanager
    def unrepeated(self):
        """Steps made here still count as changes in their loops, but aren't offered as moves."""
        loop, self.loop = self.loop, None
        yield
        self.loop = loop

    def dispatch(self, node):
        method = getattr(self, "lower_" + type(node).__name__, None)
        if method is None:
            raise Unreadable(node.lineno, f"{type(node).__name__} isn't supported")
        return method(node)
