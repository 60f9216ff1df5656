"""Writes a script's lines from templates, in which <x> stands for any variable or expression of the kind x."""
import random


class Templates:
    def __init__(self, seed, variables, expressions):
        """Each kind's first expression is a plain one, which ends the nesting."""
        self.random = random.Random(seed)
        self.variables, self.expressions = variables, expressions
        self.lines = []

    def fill(self, template, depth=0):
        before, found, after = template.partition("<")
        if not found:
            return template
        kind, _, after = after.partition(">")
        if kind in self.variables:
            text = self.random.choice(self.variables[kind])
        else:
            choices = self.expressions[kind][: 1 if depth > 2 else None]
            # Python doesn't allow := in what a comprehension loops over.
            choices = [choice for choice in choices if depth == 0 or ":=" not in choice]
            text = self.fill(self.random.choice(choices), depth + 1)
        return before + text + self.fill(after, depth)

    def add(self, indent, *templates):
        """Adds one of these as a line. An @ in it is the variable that the line begins with."""
        line = self.fill(self.random.choice(templates))
        self.lines.append("    " * indent + line.replace("@", line.split()[0]))
