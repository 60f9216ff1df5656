"""Lowers statements. A statement's method returns a NamedStep if the statement is one, and otherwise None."""
import ast

from comments import kept_lines, without_comments
from comprehensions import Comprehensions
from stet import Action, Method, NamedStep, Origin, Reach, Script
from syntax import parameters


def is_plain_tuple(node):
    return isinstance(node, (ast.Tuple, ast.List)) and not any(isinstance(e, ast.Starred) for e in node.elts)


def is_property(function):
    decorators = getattr(function, "decorator_list", [])
    return any(ast.unparse(each).endswith(("property", ".setter", ".deleter")) for each in decorators)


def captured_names(pattern):
    names = (getattr(node, "name", None) or getattr(node, "rest", None) for node in ast.walk(pattern))
    return [name for name in names if name]


def pattern_values(pattern):
    """Returns the dotted names and the classes that a pattern looks up."""
    values = []
    for node in ast.walk(pattern):
        if isinstance(node, ast.pattern):
            values += [child for child in ast.iter_child_nodes(node) if isinstance(child, (ast.Name, ast.Attribute))]
    return values


class Statements(Comprehensions):
    def script(self, tree):
        self.run(tree.body)
        self.lower_deferred()
        variables = [slot.finish() for slot in self.scope.all_slots]
        text, kept = without_comments(self.source).decode(), kept_lines(self.source)
        bodies = list(self.bodies.values())
        return Script(text, kept, self.steps, self.loops, variables, self.has_generators, bodies, self.methods, self.named_steps)

    def run(self, statements):
        own_named_steps = []
        for statement in statements:
            self.statement_start = len(self.steps)
            if named := self.dispatch(statement):
                own_named_steps.append(len(self.named_steps))
                self.named_steps.append(named)
        for number in own_named_steps:
            named = self.named_steps[number]
            self.named_steps[number] = named._replace(reach=Reach(named.reach.first, len(self.steps)))

    def named_step(self, statement, target, value, bind, annotation=None):
        """Describes a finished `name = value`, if it's in a loop. Its reach is empty until its block ends."""
        if self.loop is None:
            return None
        variable, end = self.scope.resolve(target.id).number, len(self.steps)
        return NamedStep(variable, value, bind, annotation, self.span(statement), Reach(end, end))

    def maybe_run(self, node, statements):
        if statements:
            with self.guarded_block(node):
                self.run(statements)

    def evaluate(self, node):
        return self.apply(Action.discard, node, node)

    def bind_foreign(self, name, node, origin=Origin.assigned):
        self.bind(self.scope.resolve(name), node, self.emit(Action.foreign, node), origin)

    def bind_import(self, name, node, full_name):
        self.scope.resolve(name).note_import(full_name, is_module=isinstance(node, ast.Import))
        self.bind_foreign(name, node, Origin.imported)

    def lower_Expr(self, node):
        self.evaluate(node.value)

    def lower_Pass(self, node):
        pass

    lower_Global = lower_Nonlocal = lower_Pass

    def lower_Break(self, node):
        # A block may be left at any step, so a jump needs no step of its own.
        self.loop_exits += 1

    lower_Continue = lower_Break

    def lower_Assign(self, node):
        target, value = node.targets[0], node.value
        if len(node.targets) == 1 and isinstance(target, ast.Name):
            return self.assign_one_name(node, target)
        if isinstance(value, ast.Constant):
            # A constant can't change, so a = b = None doesn't make two names for one object.
            for target in node.targets:
                self.assign(target, self.dispatch(value))
        elif len(node.targets) > 1:
            held = self.hold(node, self.dispatch(value))
            for target in node.targets:
                self.assign(target, self.read(held, node))
        elif is_plain_tuple(target) and is_plain_tuple(value) and len(target.elts) == len(value.elts):
            for part, part_value in zip(target.elts, self.values(*value.elts)):
                self.assign(part, part_value)
        else:
            self.assign(target, self.dispatch(value))
        return None

    def assign_one_name(self, node, target):
        if isinstance(node.value, ast.Lambda):
            value = self.lower_Lambda(node.value, target.id)
            bind = self.define(target.id, node.value, value)
        else:
            value = self.dispatch(node.value)
            bind = self.bind_name(target, value)
        return self.named_step(node, target, value, bind)

    def lower_AnnAssign(self, node):
        target = node.target
        if node.value and isinstance(target, ast.Name):
            value = self.dispatch(node.value)
            bind = self.bind_name(target, value)
            annotation = self.annotation(node.annotation)
            is_evaluated = self.scope.table.get_type() != "function"
            return self.named_step(node, target, value, bind, annotation if is_evaluated else None)
        if node.value:
            self.assign(target, self.dispatch(node.value))
        elif not isinstance(target, ast.Name):
            with self.unrepeated():
                self.apply(Action.discard, node, target.value, getattr(target, "slice", None))
        self.annotation(node.annotation)
        return None

    def annotation(self, node):
        with self.unrepeated():
            value = self.dispatch(node)
            self.emit(Action.discard, node, value)
        return value

    def lower_AugAssign(self, node):
        target, action = node.target, Action.scale if isinstance(node.op, ast.Mult) else Action.update
        if isinstance(target, ast.Name):
            self.assign(target, self.apply(action, node, target, node.value))
            return
        is_item = isinstance(target, ast.Subscript)
        held = [self.hold(node, value) for value in self.values(target.value, target.slice if is_item else None)]
        lookup = Action.item if is_item else Action.attribute(target.attr)
        current = self.emit(lookup, target, *(self.read(slot, node) for slot in held))
        updated = self.emit(action, node, current, self.dispatch(node.value))
        base, *index = (self.read(slot, node) for slot in held)
        self.emit(Action.store(None if is_item else target.attr), target, base, updated, *index)

    def lower_Delete(self, node):
        for target in node.targets:
            self.assign(target, self.emit(Action.constant, node))

    def lower_If(self, node):
        self.test(node.test)
        self.maybe_run(node, node.body)
        self.maybe_run(node, node.orelse)

    def lower_For(self, node):
        with self.for_loop(node, len(self.steps), self.dispatch(node.iter), isinstance(node, ast.AsyncFor)):
            self.run(node.body)
        self.maybe_run(node, node.orelse)

    lower_AsyncFor = lower_For

    def lower_While(self, node):
        with self.repeating(len(self.steps), node.test, node.test, "while", None, [ast.unparse(node.test)]):
            self.test(node.test)
            self.run(node.body)
        self.maybe_run(node, node.orelse)

    def lower_Try(self, node):
        with self.guarded_block(node):
            self.run(node.body)
            self.run(node.orelse)
        for handler in node.handlers:
            with self.guarded_block(handler):
                if handler.type:
                    self.evaluate(handler.type)
                if handler.name:
                    self.bind_foreign(handler.name, handler)
                self.run(handler.body)
        self.run(node.finalbody)

    lower_TryStar = lower_Try

    def lower_With(self, node):
        # Entering and leaving both run the manager's code, which may also swallow an exception.
        run_manager = Action.pause if isinstance(node, ast.AsyncWith) else Action.unknown
        with self.guarded_block(node):
            for item in node.items:
                entered = self.apply(run_manager, item.context_expr, item.context_expr)
                if item.optional_vars:
                    self.assign(item.optional_vars, entered)
                else:
                    self.emit(Action.discard, node, entered)
            self.run(node.body)
        self.emit(Action.discard, node, self.emit(run_manager, node.items[0].context_expr))

    lower_AsyncWith = lower_With

    def lower_Match(self, node):
        # A pattern may name any part of the subject, so the subject is no longer followed.
        self.apply(Action.release, node.subject, node.subject)
        for case in node.cases:
            with self.guarded_block(case.pattern):
                for value in pattern_values(case.pattern):
                    self.evaluate(value)
                for name in captured_names(case.pattern):
                    self.bind_foreign(name, case.pattern)
                if case.guard:
                    self.test(case.guard)
                self.run(case.body)

    def lower_FunctionDef(self, node):
        for decorator in node.decorator_list:
            self.emit(Action.discard, node, self.apply(Action.unknown, decorator, decorator))
        with self.unrepeated():
            self.apply(Action.discard, node, node.returns, *(each.annotation for each in parameters(node.args)))
        scope = self.scope.of_definition(node)
        self.define(node.name, node, self.function(node, node.name, scope, lambda: self.run(node.body)))

    lower_AsyncFunctionDef = lower_FunctionDef

    def define(self, name, node, value):
        if self.scope.is_class and not is_property(node):
            self.methods.append(Method(name, value))
        return self.bind(self.scope.resolve(name), node, value, Origin.defined(self.scope.qualify(name)))

    def lower_ClassDef(self, node):
        keywords = (keyword.value for keyword in node.keywords)
        value = self.apply(Action.unknown, node, *node.decorator_list, *node.bases, *keywords)
        scope = self.scope.of_definition(node)
        self.defer(node, scope, lambda: self.run(node.body))
        self.bind(self.scope.resolve(node.name), node, value, Origin.defined(scope.path))

    def lower_Return(self, node):
        self.function_exits += 1
        with self.unrepeated():
            self.give_back(node, node.value)

    def lower_Raise(self, node):
        self.function_exits += 1
        with self.unrepeated():
            self.apply(Action.release, node, node.exc, node.cause)

    def lower_Assert(self, node):
        self.guard = self.test(node.test)
        self.function_exits += 1
        with self.unrepeated():
            self.apply(Action.release, node, node.msg)

    def lower_Import(self, node):
        self.emit(Action.discard, node, self.emit(Action.unknown, node))
        for alias in node.names:
            module = alias.name if alias.asname else alias.name.partition(".")[0]
            self.bind_import(alias.asname or module, node, module)

    def lower_ImportFrom(self, node):
        self.emit(Action.discard, node, self.emit(Action.unknown, node))
        prefix = "." * node.level + (node.module + "." if node.module else "")
        for alias in node.names:
            if alias.name == "*":
                self.scope.star_prefixes.append(prefix)
                self.import_everything(node)
            else:
                self.bind_import(alias.asname or alias.name, node, prefix + alias.name)

    def import_everything(self, node):
        for symbol in self.scope.table.get_symbols():
            if symbol.is_assigned():
                slot = self.scope.resolve(symbol.get_name())
                value = self.emit(Action.may_bind(slot.number), node, self.emit(Action.foreign, node))
                self.emit(Action.discard, node, value)
