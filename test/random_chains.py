"""Makes up scripts whose calculations go through named steps, and now and then misuse a step's name."""
from random_scripts import Writer

# The names that steps assign to, by their type, and what's done with one. A % stands for the name.
NAMES = {kind: [f"{kind}{number}" for number in range(6)] for kind in "nlmv"}
LINKS = {
    "n": [("n", "% * 2"), ("n", "% + <n>"), ("n", "1 / (% - 1)"), ("l", "[%, 1]"), ("l", "[e + % for e in <l>]"), ("v", "<v> * %")],
    "l": [("n", "sum(%)"), ("n", "%[0]"), ("l", "%"), ("l", "same(%)"), ("l", "% + <l>"), ("m", "[%, <l>]")],
    "m": [("n", "sum(%[0])"), ("l", "%[0]"), ("m", "%[:]")],
    "v": [("n", "%.total()"), ("v", "%"), ("v", "%[::-1]"), ("v", "% * 2"), ("v", "corrected(%)")],
}
ALTERATIONS = {
    "n": ["% += 1", "n = %"],
    "l": ["%[0] += 1", "bump(%)", "keep(%)", "a = %", "g.append(%)", "box.x = %"],
    "m": ["%[0][0] += 1", "%.reverse()", "g = %"],
    "v": ["%[0] += 1", "u = %", "u = %[:]; u += 1", "frames.append(%)"],
}
MISUSES = ["r = %", "% = <T>", "if j: % = <T>", "%, r = <T>, 0", "r = (lambda: %)()"]


class ChainWriter(Writer):
    def __init__(self, seed):
        super().__init__(seed)
        self.is_probe = True

    def probe(self, indent):
        self.add(indent, "; ".join(f"{' = '.join(names)} = <{kind}>" for kind, names in NAMES.items()))
        self.chain_loop(indent, [])
        self.add(indent, "frames[-1] += 1; g[-1][0] += 1; a[0] += 1", "self.last = r, a, u, g, frames", "pass")

    def chain_loop(self, indent, in_reach):
        self.open_loop(indent, "for i in range(2):", "for j in range(2):")
        self.chain_block(indent + 1, in_reach)

    def chain_block(self, indent, in_reach):
        """`in_reach` has the type and the name of each step that reaches this block."""
        in_reach = list(in_reach)
        for _ in range(self.random.randint(1, 4)):
            roll = self.random.uniform(0 if indent < 5 else 0.25, 1)
            if roll < 0.15:
                self.chain_loop(indent, in_reach)
            elif roll < 0.25:
                self.branch(indent, in_reach)
            elif roll < 0.35:
                self.add(indent, *self.changes, *self.renames)
            elif roll < 0.5:
                self.disturb(indent, in_reach)
            else:
                for _ in range(self.random.randint(1, 3)):
                    self.step(indent, in_reach)
        self.add(indent, f"r = {self.link(in_reach)[1]}")
        self.add(indent, "pass", f"r = [{', '.join(name for _, name in in_reach)}]")

    def branch(self, indent, in_reach):
        start, other = self.random.choice([("if j:", "else:"), ("if n != 1:", "else:"), ("try:", "except ZeroDivisionError:")])
        self.add(indent, start)
        self.chain_block(indent + 1, in_reach)
        self.add(indent + 1, "break", "continue", "pass", "pass")
        self.add(indent, other)
        self.disturb(indent + 1, [])

    def link(self, in_reach):
        """Returns the type and the code of a value, which usually reads one of the latest steps."""
        if not in_reach or self.random.random() < 0.2:
            kind = self.random.choice("nnlmv")
            return kind, self.random.choice([f"<{kind}>", f"<{kind.upper()}>"])
        source_kind, source = self.random.choice(in_reach[-2:])
        kind, code = self.random.choice(LINKS[source_kind])
        for other_kind, other in self.random.sample(in_reach, len(in_reach)):
            code = code.replace(f"<{other_kind}>", other)
        return kind, code.replace("%", source)

    def step(self, indent, in_reach):
        kind, code = self.link(in_reach)
        name = self.random.choice([name for name in NAMES[kind] if (kind, name) not in in_reach] or NAMES[kind])
        self.add(indent, f"{name} = {code}", f"{name} = {code}", f"{name}: object = {code}")
        in_reach.append((kind, name))

    def disturb(self, indent, in_reach):
        """Changes a step's result, assigns to its name or reads it, whether or not it's in reach."""
        everything = [(kind, name) for kind, names in NAMES.items() for name in names]
        kind, name = self.random.choice(self.random.choice([in_reach, everything]) or everything)
        self.add(indent, *(each.replace("%", name).replace("T", kind.upper()) for each in ALTERATIONS[kind] + MISUSES))


def script(seed):
    return ChainWriter(seed).script()
