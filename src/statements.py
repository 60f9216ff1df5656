"""Lowers statements."""
from expressions import Expressions
from stet import Action, Script


class Statements(Expressions):
    def script(self, tree):
        self.run(tree.body)
        variables = [slot.finish() for slot in self.slots]
        return Script(self.text, self.steps, self.loops, variables, self.has_generators)

    def run(self, statements):
        for statement in statements:
            self.dispatch(statement)

    def lower_Expr(self, node):
        self.apply(Action.discard, node, node.value)
