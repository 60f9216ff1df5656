#!/usr/bin/env python3
"""Lets Python say how far each calculation in a made-up script can go. The advice must take it exactly that far.

These scripts keep to code in which hoist should know just which names are the same object. Each change only ever makes
a number larger, so a calculation can leave a loop exactly when its value is the same on all of that loop's passes.

To search further, pass the first seed and a count.
"""
import collections
import sys

sys.dont_write_bytecode = True
import hoist
import numpy_stand_in
from templates import Templates

sys.modules["numpy"] = numpy_stand_in

SETTINGS = {
    "pure": {
        "sum": {"cost": 9},
        "math.hypot": {"cost": 4},
        "corrected": {"cost": 7, "returns": "array"},
        ".copy": {"cost": 4, "returns": "array"},
        ".total": {"cost": 5, "returns": "number"},
    },
    "separate_arrays": ["main.s", "main.t", "Camera.main.s", "Camera.main.t"],
}

HELPERS = """\
import math, numpy
GAIN = 3
FLAT = numpy.array([1, 2])
def corrected(x): return x * FLAT
def poke(*_): FLAT[0] += 1
class Box:
    x = FLAT
    def poke(self): self.x[1] += 1
    def __enter__(self): self.poke()
    def __exit__(self, *_): pass
"""

# N is a number, L a list and V an array. O is FLAT, the one array that other code can reach, by any of its names.
VARIABLES = {"n": "nm", "l": "abc", "v": "uvst", "o": "pq"}
EXPRESSIONS = {
    "N": ["<n>", "GAIN", "i", "j", "k", "sum(<l>)", "sum(g[0])", "<l>[0]", "<v>.total()", "<O>.total()", "math.pi"],
    "L": ["<l>", "<l>", "[1, 2]", "([1] * 2)", "<L>[:]", "list(<L>)", "sorted(<L>)", "[e + 1 for e in <L>]", "g[0]", "d['k']"],
    "V": ["<v>", "<v>", "<V>[:]", "<V>[::-1]", "<V>.T", "(<V> * 2)", "(<V> + <V>)", "<V>.copy()", "corrected(<V>)",
          "corrected(<O>)", "numpy.array(<O>)", "numpy.array(<L>[:2])"],
    "O": ["<o>", "<o>", "FLAT", "self.x"],
}
RENAMES = ["<l> = <L>", "<l> = <L>", "<v> = <V>", "<v> = <V>", "<l> = <l> = <L>", "a, b = b, a", "u, s = s, u", "g = [<L>]",
           "g = g[:]", "g = list(g)", "d = {'k': <L>}", "<l>, = g", "n = m", "<o> = <O>", "poke(<n>, <O>)"]
CHANGES = ["<l>[0] += 1", "r = <l>; r[0] = r[0] + <l>[1]", "g[0][0] += 1", "d['k'][0] += 1", "<n> += 1", "<v>[0] += 1", "<v> += 1",
           "<v> *= 2", "<v> += <O>", "r = <v>; r[:] = r + <v>", "<O>[0] += 1", "<o> += 1", "poke()", "poke(<n>)", "self.poke()",
           "with self: pass"]
HARMLESS = ["r = len(<l>) + abs(<n>) + max(<l>)", "r = '{}'.format(<v>)", "r = math.sqrt(<n>)", "r = <v>.size * 2",
            "log.append(<l>)", "log.append(<O>)", "log += [<v>]", "table[i] = <O>", "table.setdefault(j, <l>)",
            "out[0] += <O>[1] * <v>[0]", "out += <O>", "r = numpy.zeros(2); r[0] = <O>[0]", "r = 0; r += <O>",
            "r = <l>[:]; r[0] += 1", "r = <v> * 2; r += 1", "r = corrected(<O>); r[0] = 5", "r = <O>.copy(); r *= 2",
            "r = <n>; r += 1", "r = list(zip(<l>, <O>))", "if i: r = <l>", "r = d.get('k')", "r = sorted(<l>); r.reverse()"]
CALCULATIONS = ["<N> * 2", "<N> * 2", "<N> + <N>", "math.hypot(0, <n> + <l>[0])", "<v> * 2", "<v> + <O>", "corrected(<v>)",
                "sum(e * <N> for e in <l>)", "[e + 1 for e in <l>]"]
# Each is the value of a chain's first step, and a number that depends on that step, whose name is %. A number goes
# through hypot, since the result of a `sum` that's declared without `returns` may hold its list.
CHAIN_STARTS = [("<n>", "%"), ("math.hypot(0, <N>)", "%"), ("<l>", "sum(%)"), ("[<n>, 1]", "%[0]"), ("<v>", "%.total()"),
                ("<v> + corrected(<O>)", "%.total()"), ("<O>", "%.total()")]
LINKS = ["% * 2", "% + <N>", "sum(e * % for e in <l>)"]
LOOPS = ["for {} in range(2):", "for {} in (0, 1):", "for {}, _ in enumerate('ab'):", "while 1 > {}:"]


class Writer(Templates):
    def __init__(self, seed, has_chains=False):
        super().__init__(seed, VARIABLES, EXPRESSIONS)
        self.has_chains = has_chains
        self.calculations = {}  # each one's code and its loops' variables, by its line

    def loop(self, indent, counters, in_reach=()):
        """`in_reach` has a number that depends on each named step that reaches the loop."""
        counter, header = counters[-1], self.random.choice(LOOPS)
        self.add(indent, f"{counter} = -1")
        self.add(indent, header.format(counter))
        self.add(indent + 1, f"{counter} += 1" if header.startswith("while") else "pass")

        parts = ["calculation"] * 3 + ["harmless", self.random.choice(["harmless", "change", "change"])]
        parts += ["loop"] * self.random.choice([0, 1, 1, 1, 2]) * (len(counters) < 3)
        parts += ["step"] * 3 * self.has_chains
        for part in self.random.sample(parts, len(parts)):
            if part == "loop":
                self.loop(indent + 1, "ijk"[: len(counters) + 1], in_reach)
            elif part == "calculation":
                self.calculate(indent + 1, counters, in_reach)
            elif part == "step":
                in_reach = [*in_reach, self.step(indent + 1, counters, in_reach)]
            else:
                self.add(indent + 1, *(CHANGES if part == "change" else HARMLESS))

    def code(self, template, counters):
        # An inner loop's variable ends each pass with the same value, which hoist can't be expected to know.
        self.expressions = EXPRESSIONS | {"N": [each for each in EXPRESSIONS["N"] if each not in set("ijk") - set(counters)]}
        return self.fill(template)

    def link(self, in_reach):
        return self.random.choice(LINKS).replace("%", self.random.choice(in_reach))

    def step(self, indent, counters, in_reach):
        is_link = in_reach and self.random.random() < 0.6
        value, number = (f"math.hypot(0, {self.link(in_reach)})", "%") if is_link else self.random.choice(CHAIN_STARTS)
        name = f"step{len(self.lines)}"
        self.add(indent, f"{name} = {self.code(value, counters)}")
        return number.replace("%", name)

    def calculate(self, indent, counters, in_reach):
        code = self.code(self.link(in_reach) if in_reach else self.random.choice(CALCULATIONS), counters)
        self.add(indent, f"r = {code}")
        self.calculations[len(self.lines)] = code, counters

    def script(self):
        self.lines += HELPERS.splitlines()
        indent = self.random.randint(0, 2)
        arguments = "FLAT, FLAT, numpy.array([3, 4]), numpy.array([5, 6])"
        if indent == 2:
            self.add(0, "class Camera(Box):")
        self.add(max(indent - 1, 0), "def main(self, p, q, s, t):" if indent else f"self, p, q, s, t = Box(), {arguments}")
        self.add(indent, "j = k = 0; n = 1; m = 2; a = [1, 2]; b = [3, 4]; c = [5, 6]; g = [[7, 8]]; d = {'k': [9, 1]}")
        self.add(indent, "u = numpy.array([1, 2]); v = numpy.array([3, 4]); out = numpy.zeros(2); log = []; table = {}")
        for _ in range(self.random.randint(0, 6)):
            self.add(indent, *RENAMES)
        self.loop(indent, "i")
        self.add(0, ["pass", f"main(Box(), {arguments})", f"Camera().main({arguments})"][indent])
        return "\n".join(self.lines) + "\n"

    def distances(self):
        """Runs the script, and returns how many loops each calculation could leave, by its line."""
        lines = list(self.lines)
        for line, (code, counters) in self.calculations.items():
            lines[line - 1] += f"; _see({line}, [{', '.join(counters)}], r)"
        seen = collections.defaultdict(list)
        exec("\n".join(lines), {"_see": lambda line, passes, value: seen[line].append((tuple(passes), repr(value)))})

        def is_decided_by(line, outer_loops):
            values = {}
            return all(values.setdefault(passes[:outer_loops], value) == value for passes, value in seen[line])

        return {
            line: sum(is_decided_by(line, outer_loops) for outer_loops in range(len(counters)))
            for line, (_, counters) in self.calculations.items()
        }


def main(first=0, count=600):
    writers = {f"s{seed}.py": Writer(seed) for seed in range(first, first + count)}
    writers |= {f"chain{seed}.py": Writer(seed, has_chains=True) for seed in range(first, first + count)}
    sources = {name: writer.script() for name, writer in writers.items()}
    advised = {(each.script, each.line, each.text): each.left for each in hoist.suggestions(sources, SETTINGS)}

    tally = collections.Counter()
    for name, writer in writers.items():
        for line, distance in writer.distances().items():
            left = advised.get((name, line, writer.calculations[line][0]), 0)
            if left != distance:
                sys.exit(f"{hoist.numbered(sources[name])}\nLine {line} of {name} can leave {distance} loops, not {left}.")
            tally[writer.has_chains, distance] += 1

    print(f"{tally.total()} calculations went as far as they could")
    for has_chains in (False, True):
        assert all(tally[has_chains, distance] > count / 2 for distance in range(4)), f"some distances are too rare: {tally}"


main(*map(int, sys.argv[1:]))
