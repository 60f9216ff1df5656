"""Makes up scripts that change things through other names. moves_are_safe.py runs them."""
from templates import Templates

SETTINGS = {
    "pure": {
        "sum": {"cost": 9},
        "len": {"cost": 1},
        "list": {"cost": 3},
        "zip": {"cost": 3},
        "same": {"cost": 2},
        "scaled": {"cost": 2, "returns": "number"},
        "numpy.zeros": {"cost": 5},
        ".total": {"cost": 5, "returns": "number"},
        ".level": {"cost": 2, "returns": "number"},
        ".get": {"cost": 1},
        "corrected": {"cost": 7, "returns": "array"},
        ".copy": {"cost": 4, "returns": "array"},
    },
    "separate_arrays": ["main.s", "Camera.main.s"],
}

HELPERS = """\
import numpy
K = 1
G = [1, 2]
kept = [[0]]
FLAT = numpy.array([1, 2])
def corrected(x): return x * FLAT
def same(x): return x
def scaled(): return K * G[0]
def bump(x): x[0] += 1
def keep(x): kept.append(x)
def poke(): kept[-1][0] += 1
def set_k():
    global K
    K += 1
class Box:
    def __init__(self, x): self.x, self.k = x, 1
    def __repr__(self): return f"Box({self.x}, {self.k})"
    def level(self): return self.k * self.x[0]
    def get(self): return self.x
    def add(self, x): self.x[0] += x[0]
    def update(self, x): self.x = x
    def clear(self): self.k += 1
    def __enter__(self): self.k += 1; return self.x
    def __exit__(self, kind, *_): self.x[0] += 1; return kind is ZeroDivisionError
"""

GENERATOR = """\
def ticks(x):
    for _ in range(2):
        x[0] += 1
        yield 1
"""

# Each is defined beside the script's own variables, and comes with a statement that runs it.
CLOSURES = [
    ("def step(): {outer} n; n += 1", "step()"),
    ("def step(): {outer} a; a = [a[0] + 1]", "step()"),
    ("def step(): {outer} a, b; a, b = b, a", "step()"),
    ("def step(): b[0] += 1", "step()"),
    ("def step(x=c): x[0] += 1", "step()"),
    ("step = a.append", "step(1)"),
    ("step = Box(<l>).add", "step([1])"),
]

# N is a number, L a list of numbers, M a list of lists, V an array of two numbers, W an array of two such rows, B a Box
# and I an iterator of pairs. In lower case, each is a variable of that type. The parameter s is separate, and t isn't.
VARIABLES = {"n": "nm", "l": "abc", "m": "gh", "v": "uvst", "w": "z", "b": ["box", "self"]}
EXPRESSIONS = {
    "N": ["<n>", "2", "K", "i", "j", "(<N> + <N>)", "(<N> * 2)", "<L>[0]", "sum(<L>)", "len(<L>)", "scaled()",
          "<V>[0]", "<V>.total()", "sum(e * <N> for e in <L>)", "len(list(<I>))", "(n := <N>)",
          "(<N> / <N>)", "max(<L>)", "sum(e * <N> for f in <M> if f[0] % 2 for e in f)", "<b>.k", "<b>.level()"],
    "L": ["<l>", "<l>", "<l>", "G", "[<N>, 1]", "([0] * 2)", "<L>[:]", "(<L> + <L>)", "<M>[0]", "<M>[-1]", "same(<L>)",
          "list(<L>)", "(<L> if <N> % 2 else <L>)", "[e + <N> for e in <L>]", "<b>.x", "d['k']",
          "<b>.get()", "d.get('k')"],
    "M": ["<m>", "<m>", "[<L>, <L>]", "<M>[:]", "(<M> + <M>)", "list(<M>)", "([<L>] * 2)", "[<L> for _ in 'ab']"],
    "V": ["<v>", "<v>", "numpy.zeros(2)", "<V>[:]", "same(<V>)", "FLAT", "(<V> + <V>)", "(<V> * <N>)", "(2 * <V>)",
          "corrected(<V>)", "<V>.copy()", "<V>[::-1]", "<V>[[1, 0]]", "<V>[both]", "<W>[0]", "<W>[-1]", "numpy.array([<N>, 1])"],
    "W": ["<w>", "<w>", "<W>.T", "(<W> + <V>)", "<W>.copy()", "numpy.array([<V>, <V>])"],
    "I": ["it", "zip(<L>, <L>)"],
}
CALCULATIONS = ["r = <N>", "r = sum(<l>) + <N>", "r = <L>", "r = <M>", "r = <v>.total()", "r = <V>",
                "r = 1 / (<n> - 1)", "r = <n> != 1 and 1 / (<n> - 1)"]
RENAMES = ["<l> = <L>", "<m> = <M>", "<v> = <V>", "<n> = <N>", "<l> = <l> = <L>", "a, b = b, a", "<l>, *_ = <M>",
           "it = zip(<L>, <L>)", "<b>.x = <L>", "d['k'] = <L>", "<m>.append(<L>)", "<m>[0] = <L>", "keep(<L>)",
           "<l> = same(<l>)", "<l> = (<m> + <m>)[0]", "<v> = <v>[:]", "<m>[:1] = <M>", "<m> += <M>", "<m>.extend(<M>)", "d.update({'k': <L>})",
           "copies = 2; @ *= <M>; <m> = @", "box = Box(<L>)", "box = self", "<b>.update(<L>)", "with <b> as <l>: pass"]
CHANGES = ["<L>[0] += 1", "<l>[0] = <N> + 1", "<l> += [1]", "<l>.append(<N>)", "<l>.reverse()", "<V>[0] += 1", "<n> += 1",
           "bump(<L>)", "poke()", "set_k()", "(lambda: bump(<l>))()", "r = 1 / (<N> % 2)",
           "<b>.add(<L>)", "<b>.clear()", "<b>.k += 1", "<b>.x[0] += 1", "with <b>: pass", "with Box(<L>): pass"]

# Nearly half of the scripts mostly use these.
ARRAY_RENAMES = ["<v> = <V>", "<v> = <V>", "<v> = <v>", "<v> = <v>[::-1]", "<v> = <w>[0]", "<v>, <v> = <W>", "<w> = <W>",
                 "total = 0; @ += <V>; <v> = @", "<v> = <V>; @ += j", "<v> = <V>; @[0] = j", "keep(<V>)", "frames.append(<V>)",
                 "<v> = frames[-1]", "frames = [<V>, <V>]"]
ARRAY_CHANGES = ["<v> += 1", "<v> += <V>", "<v> *= 2", "<v>[0] = j + 5", "<v>[:] = <V> + 1", "<v>[1:] += 1", "<w> += <V>",
                 "<w>[0] += 1", "<W>[1][0] += 1", "<v>.fill(j + 5)", "bump(<V>)", "FLAT[0] += 1", "frames[-1] += 1",
                 "for row in <W>: row += 1"]
LOOPS = ["for i in range(2):", "for j in range(3):", "for <l> in <m>:", "for j, <l> in enumerate(<m>):", "for j, _ in it:"]


class Writer(Templates):
    def __init__(self, seed):
        super().__init__(seed, VARIABLES, EXPRESSIONS)
        self.has_generator = self.random.random() < 0.2
        self.is_probe = seed % 4 != 0
        self.uses_arrays = self.random.random() < 0.4
        self.changes = ARRAY_CHANGES * 4 + CHANGES if self.uses_arrays else CHANGES[:4] + CHANGES
        self.renames = ARRAY_RENAMES * 4 + RENAMES if self.uses_arrays else RENAMES

    def block(self, indent, loops):
        for _ in range(self.random.randint(1, 3)):
            roll = self.random.random() if indent < 5 else 1
            if roll < 0.25:
                self.loop(indent, loops)
            elif roll < 0.35:
                self.add(indent, "if (i + j) % 2:", "if <n> > 2:", "if <n> == 1:")
                self.block(indent + 1, loops)
                if loops:
                    self.add(indent + 1, "break", "continue", "pass")
            elif roll < 0.4:
                self.add(indent, "try:")
                self.block(indent + 1, loops)
                self.add(indent, "except ZeroDivisionError:", "finally:")
                self.add(indent + 1, *self.renames)
            elif roll < 0.45:
                self.add(indent, "with <b>:", "with <b> as <l>:", "with Box(<L>) as <l>:")
                self.block(indent + 1, loops)
            else:
                self.add(indent, *self.random.choice([CALCULATIONS, CALCULATIONS, self.renames, self.changes]))

    def open_loop(self, indent, *headers):
        """One loop in four is a while loop. It counts its passes, so that it ends."""
        if self.random.random() < 0.75:
            return self.add(indent, *headers)
        counter = f"w{indent}"
        limit = self.random.choice(["3", "2 + 0 * len(<L>)", "2 + 0 * len([e + <n> * 2 for e in <l>])"])
        self.add(indent, f"{counter} = 0")
        self.add(indent, f"while {limit} > {counter}:")
        self.add(indent + 1, f"{counter} += 1")

    def loop(self, indent, loops):
        generated = ["for _ in stream:", "for _ in ticks(<L>):"] if self.has_generator else []
        self.open_loop(indent, *LOOPS, *generated)
        self.block(indent + 1, loops + 1)
        self.add(indent + 1, *CALCULATIONS)

    def probe(self, indent):
        """A loop with one change, and a calculation for each thing that it might reach."""
        self.open_loop(indent, "for j in range(3):")
        body = [self.random.choice(self.changes), *self.random.choices(self.renames, k=self.random.randint(0, 2))]
        body += ["r = u.total()", "r = n * 2", "r = self.level()"]
        if self.uses_arrays:
            body += ["r = v * 2", "r = s.total()", "r = corrected(t)", "r = z.total()", "r = frames[0].total()"]
        else:
            body += [f"r = sum({name})" for name in ("a", "b", "c", "g[0]", "h[-1]")]
        self.random.shuffle(body)
        for statement in body:
            self.add(indent + 1, statement)

    def script(self):
        """The code is a module's, a function's or a method's."""
        indent = self.random.randint(0, 2)
        if indent == 2:
            self.add(0, "class Camera(Box):")
        self.add(max(indent - 1, 0), "def main(self, p, q, s, t):" if indent else "p = q = [5, 6]; s = t = FLAT; self = Box(G)")
        is_paused = indent and self.random.random() < 0.15
        if is_paused:
            self.changes = self.changes + ["yield", "yield <V>", "yield <L>"] * (len(self.changes) // 3)
        self.body(indent)
        if indent:
            call = "Camera({}).main({}, image, FLAT)" if indent == 2 else "main(Box({}), {}, image, FLAT)"
            call = call.format(self.random.choice(["G", "[3]"]), self.random.choice(["G, G", "[1], G", "kept[0], [2]"]))
            self.add(0, "image = FLAT + 2")

            # Between a generator's passes, its caller changes what it gave and what it got.
            self.add(0, f"for got in {call} or []: image += 1; bump(got or G)" if is_paused else call)
        return HELPERS + (GENERATOR if self.has_generator else "") + "\n".join(self.lines) + "\n"

    def body(self, indent):
        self.add(indent, "i = j = r = 0; n = 1; m = 2; a = [1, 2]; b = [3, 4]; g = [[5], [6]]; h = [[7]]")
        self.add(indent, "c = p", "c = [8]", "c = [8]")
        self.add(indent, "u = numpy.zeros(2); v = numpy.zeros(2); it = zip([1, 2], [3, 4])")
        self.add(indent, "box = Box(q); d = {'k': [9]}; z = numpy.array([[1, 2], [3, 4]]); frames = [numpy.zeros(2)]; both = range(2)")
        if self.random.random() < 0.2:
            definition, call = self.random.choice(CLOSURES)
            self.add(indent, definition.format(outer="nonlocal" if indent else "global"))
            self.changes = self.changes + [call] * len(self.changes)
        if self.has_generator:
            self.add(indent, "stream = ticks(<l>)")
        for _ in range(self.random.randint(0, 4)):
            self.add(indent, *self.renames)
        if self.is_probe:
            self.probe(indent)
            self.add(indent, "frames[-1] += 1" if self.uses_arrays else "g[0][0] += 1; h[-1][0] += 2", "pass")
        else:
            self.loop(indent, 0)
            self.block(indent, 0)


def script(seed):
    return Writer(seed).script()
