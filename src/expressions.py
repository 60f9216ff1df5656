"""Lowers expressions. Each method returns the number of the step that has the value."""
import ast
from contextlib import contextmanager

import loop_sizes
from builder import Builder
from stet import Action, Call, Parameter
from syntax import called_name, parameters

# A call of one of these names, such as sys.exit, is taken to end the program.
EXITS = {"exit", "quit", "_exit", "abort"}


def is_single_item_list(node):
    return isinstance(node, ast.List) and len(node.elts) == 1 and not isinstance(node.elts[0], ast.Starred)


def is_string(node):
    return isinstance(node, ast.JoinedStr) or (isinstance(node, ast.Constant) and isinstance(node.value, (str, bytes)))


def defaults_of(arguments):
    """Returns each parameter that has a default, along with that expression."""
    positional = arguments.posonlyargs + arguments.args
    optional = positional[len(positional) - len(arguments.defaults) :] + arguments.kwonlyargs
    return [(each, default) for each, default in zip(optional, arguments.defaults + arguments.kw_defaults) if default]


def positions_of(arguments, has_self):
    """Returns where a call puts each parameter that it may give by position."""
    positional = arguments.posonlyargs + arguments.args
    return {each: at for at, each in enumerate(positional[1:] if has_self else positional)}


def can_pause(function):
    return isinstance(function, ast.AsyncFunctionDef) or any(
        isinstance(node, (ast.Yield, ast.YieldFrom)) for node in ast.walk(function)
    )


def is_static(function):
    return any(ast.unparse(each) == "staticmethod" for each in getattr(function, "decorator_list", []))


def reaches_variables(node):
    """Says whether this name, attribute or call can get at variables without naming them."""
    if isinstance(node, ast.Name):
        return node.id in ("globals", "locals", "exec", "eval", "__main__")
    if isinstance(node, ast.Attribute):
        return node.attr in ("modules", "f_globals", "f_locals", "__globals__")
    return called_name(node) == "vars" and not node.args


class Expressions(Builder):
    def dispatch(self, node):
        if reaches_variables(node):
            self.scope.expose()
        return super().dispatch(node)

    def values(self, *nodes):
        return [self.dispatch(node) for node in nodes if node is not None]

    def apply(self, action, node, *operands):
        return self.emit(action, node, *self.values(*operands))

    def test(self, node):
        return self.apply(Action.test, node, node)

    def operator(self, action, node, *operands):
        values = self.values(*operands)
        is_folded = all(self.steps[value].action == Action.constant for value in values)
        return self.emit(Action.constant if is_folded else action, node, *values)

    def bind_name(self, target, value):
        return self.bind(self.scope.resolve(target.id), target, value)

    def assign(self, target, value):
        if isinstance(target, ast.Name):
            self.bind_name(target, value)
        elif isinstance(target, ast.Attribute):
            self.emit(Action.store(target.attr), target, self.dispatch(target.value), value)
        elif isinstance(target, ast.Subscript):
            self.emit(Action.store(None), target, self.dispatch(target.value), value, self.dispatch(target.slice))
        elif isinstance(target, ast.Starred):
            self.assign(target.value, self.emit(Action.collection, target, value))
        else:
            held = self.hold(target, value)
            for part in target.elts:
                self.assign(part, self.emit(Action.next, target, self.read(held, target)))

    @contextmanager
    def for_loop(self, node, first, iterable, is_async):
        held = self.hold(node.iter, iterable)
        size, names = loop_sizes.literal_size(node.iter), loop_sizes.names(node.target, node.iter)
        with self.repeating(first, node.target, node.iter, "for", size, names):
            advance = Action.pause if is_async else Action.next
            self.assign(node.target, self.emit(advance, node.iter, self.read(held, node.iter)))
            yield

    def lower_Constant(self, node):
        if node.value is None:
            self.nones.add(len(self.steps))
        return self.emit(Action.constant, node)

    def lower_Name(self, node):
        return self.read(self.scope.resolve(node.id), node)

    def lower_Attribute(self, node):
        return self.apply(Action.attribute(node.attr), node, node.value)

    def lower_Subscript(self, node):
        return self.apply(Action.item, node, node.value, node.slice)

    def lower_Slice(self, node):
        return self.apply(Action.collection, node, node.lower, node.upper, node.step)

    def lower_Starred(self, node):
        return self.apply(Action.next, node, node.value)

    def lower_UnaryOp(self, node):
        action = Action.scalar if isinstance(node.op, ast.Not) else Action.arithmetic
        return self.operator(action, node, node.operand)

    def lower_BinOp(self, node):
        is_repetition = isinstance(node.op, ast.Mult) and is_single_item_list(node.left)
        action = Action.repetition if is_repetition else Action.arithmetic
        return self.operator(action, node, node.left, node.right)

    def lower_Compare(self, node):
        is_scalar = all(isinstance(op, (ast.Is, ast.IsNot, ast.In, ast.NotIn)) for op in node.ops)
        values = self.values(node.left, node.comparators[0])
        with self.guarded_by(values[-1]):
            values += self.values(*node.comparators[1:])
        return self.emit(Action.scalar if is_scalar else Action.arithmetic, node, *values)

    def lower_BoolOp(self, node):
        first = self.dispatch(node.values[0])
        with self.guarded_by(first):
            rest = self.values(*node.values[1:])
        return self.emit(Action.choice, node, first, *rest)

    def lower_IfExp(self, node):
        test = self.test(node.test)
        with self.guarded_by(test):
            branches = self.values(node.body, node.orelse)
        return self.emit(Action.choice, node, test, *branches)

    def lower_JoinedStr(self, node):
        # Python 3.11 may misplace an f-string's fields.
        for field in ast.walk(node):
            if isinstance(field, ast.FormattedValue) and not self.is_well_placed(field.value):
                self.note_misplaced(field, enclosing=node)
        return self.apply(Action.scalar, node, *node.values)

    def lower_FormattedValue(self, node):
        fields = node.format_spec.values if node.format_spec else []
        return self.apply(Action.discard, node, node.value, *fields)

    def lower_List(self, node):
        return self.apply(Action.collection, node, *node.elts)

    lower_Tuple = lower_Set = lower_List

    def lower_Dict(self, node):
        values = []
        for key, value in zip(node.keys, node.values):
            values += self.values(key, value) if key else [self.apply(Action.next, value, value)]
        return self.emit(Action.collection, node, *values)

    def lower_Call(self, node):
        method = node.func.attr if isinstance(node.func, ast.Attribute) else None
        values = self.values(node.func.value if method else node.func) + self.arguments(node)
        by_keyword = [keyword.value for keyword in node.keywords]
        values += self.values(*by_keyword)
        if (method or called_name(node)) in EXITS:
            self.function_exits += 1
        keywords = [keyword.arg or "**" for keyword in node.keywords]
        strings = [value for value, argument in zip(values[1:], node.args + by_keyword) if is_string(argument)]
        return self.emit(Action.call(Call(method, keywords, strings)), node, *values)

    def arguments(self, call):
        return self.values(*call.args)

    def lower_NamedExpr(self, node):
        value = self.dispatch(node.value)
        return self.bind(self.scope.resolve(node.target.id), node, value, action=Action.may_bind)

    def lower_Yield(self, node):
        # Any code may run before the function is resumed.
        self.has_generators = True
        values = self.values(node.value)
        if body := self.bodies.get(self.scope.frame):
            (body.yields if isinstance(node, ast.Yield) else body.returns).extend(values)
        return self.emit(Action.pause, node, *values)

    lower_YieldFrom = lower_Yield

    def lower_Await(self, node):
        return self.apply(Action.pause, node, node.value)

    def give_back(self, node, value):
        values = self.values(value)
        if body := self.bodies.get(self.scope.frame):
            body.returns.extend(values)
        self.emit(Action.give_back, node, *values)

    def lower_Lambda(self, node, name=None):
        return self.function(node, name, self.scope.of_lambda(node), lambda: self.give_back(node, node.body))

    def function(self, node, name, scope, lower_code):
        """Lowers the making of a def or a lambda, which runs its defaults. Its parameters and code come later."""
        turn = len(self.deferred)  # They still come before those of any lambda in the defaults.
        defaults = {each: self.dispatch(default) for each, default in defaults_of(node.args)}
        function = self.emit(Action.foreign, node, self.emit(Action.release, node, *defaults.values()))
        names = self.scope.called_names(name) if name else []
        body = self.add_body(scope, function, names, can_pause(node))
        positions = positions_of(node.args, has_self=self.scope.is_class and not is_static(node))

        def lower_body():
            self.bind_parameters(body, node.args, positions, defaults)
            lower_code()

        self.defer(node, scope, lower_body, turn)
        return function

    def bind_parameters(self, body, arguments, positions, defaults):
        for each in parameters(arguments):
            value = self.emit(Action.parameter(self.scope.qualify(each.arg)), each)
            self.bind(self.scope.resolve(each.arg), each, value)
            is_variadic = each in (arguments.vararg, arguments.kwarg)
            body.parameters.append(Parameter(each.arg, value, positions.get(each), defaults.get(each), is_variadic))
