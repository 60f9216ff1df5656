"""Lowers comprehensions and generator expressions, which are loops inside expressions."""
import ast

from expressions import Expressions
from stet import Action
from syntax import called_name

# These use up a generator expression at once, so it can be treated as a list.
EAGER_BUILTINS = {"sum", "min", "max", "any", "all", "list", "tuple", "set", "frozenset", "dict", "sorted"}


def runs_code_early(call, keyword):
    """Says whether a keyword may run code before the generator expression beside it has given its last item."""
    if keyword.arg in ("key", None) and called_name(call) != "sorted":
        return True
    effects = (ast.Call, ast.NamedExpr, ast.Await, ast.Yield, ast.YieldFrom)
    return not isinstance(keyword.value, ast.Lambda) and any(isinstance(node, effects) for node in ast.walk(keyword))


class Comprehensions(Expressions):
    def arguments(self, call):
        if len(call.args) == 1 and isinstance(call.args[0], ast.GeneratorExp) and self.is_eager(call):
            return [self.gather(call.args[0], Action.collected)]
        return super().arguments(call)

    def is_eager(self, call):
        if any(runs_code_early(call, keyword) for keyword in call.keywords):
            return False
        function = call.func
        if isinstance(function, ast.Attribute):
            # Not extend, which changes its list between one item and the next.
            is_join = function.attr == "join" and isinstance(function.value, ast.Constant)
            return is_join or ast.unparse(function) in ("math.fsum", "math.prod")
        if not isinstance(function, ast.Name) or function.id not in EAGER_BUILTINS:
            return False
        slot = self.scope.resolve(function.id)
        return slot.scope is self.scope.module and not slot.origins

    def lower_ListComp(self, node):
        return self.gather(node, Action.comprehension)

    lower_SetComp = lower_DictComp = lower_ListComp

    def gather(self, node, action):
        first, outer_scope, statement_start = len(self.steps), self.scope, self.statement_start
        result = self.hold(node, self.emit(Action.collection, node))
        parts = (node.key, node.value) if isinstance(node, ast.DictComp) else (node.elt,)

        # The first iterable belongs to the enclosing scope.
        iterable = self.dispatch(node.generators[0].iter)
        self.scope = outer_scope.of_comprehension(node, runs_later=False)
        self.nest(
            node.generators,
            iterable,
            lambda: self.emit(Action.collect, node, self.read(result, node), *self.values(*parts)),
        )
        self.scope, self.statement_start = outer_scope, statement_start

        value = self.emit(action, node, self.read(result, node))
        self.steps[value] = self.steps[value]._replace(first=first)
        return value

    def nest(self, generators, iterable, lower_element):
        generator, *inner = generators
        with self.for_loop(generator, self.statement_start, iterable, generator.is_async):
            self.statement_start = len(self.steps)
            for condition in generator.ifs:
                self.guard = self.test(condition)
            if inner:
                self.nest(inner, self.dispatch(inner[0].iter), lower_element)
            else:
                lower_element()

    def lower_GeneratorExp(self, node):
        self.has_generators = True
        scope = self.scope.of_comprehension(node, runs_later=True)

        def lower_body():
            self.nest(node.generators, self.emit(Action.foreign, node), lower_element)

        def lower_element():
            element = self.dispatch(node.elt)
            self.bodies[scope].yields.append(element)
            self.emit(Action.discard, node, self.emit(Action.unknown, node, element))

        self.defer(node, scope, lower_body)
        generator = self.emit(Action.generator, node, self.apply(Action.release, node, node.generators[0].iter))
        self.add_body(scope, generator, names=[], can_pause=False)
        return generator
