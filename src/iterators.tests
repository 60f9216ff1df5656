// An iterator shows in the moves that it holds back, so these tests ask how far a calculation goes.
import ./declarations { declaring }
import ./import_styles { ImportStyle, each_import }
import ./moves { move_in, move_of }

const iterator_helpers = """
  import gzip, io, itertools, numpy as np
  from itertools import product as pairs
  p = unknown()
  def ticks(p): yield p
  def same(x): return x
  def lazy(p): return (j for j in p)
  def zipped(p):
    if p: return zip(p, p)
  class Camera:
    def rows(self): yield 1
    def pixels(self): return iter(self.p)
  """

fn each_iterator() -> Str {
  each(
    "zip(p, p)",
    "reversed(p)",
    "map(abs, p)",
    "open(p)",
    "p.open()",
    "gzip.open(p)",
    "itertools.product(p, p)",
    "itertools.chain.from_iterable(p)",
    "pairs(p, p)",
    "np.ndindex(p)",
    "(j for j in p)",
    "ticks(p)",
    "p.rows()",
  )
}

// Whether an expression can leave a function's loop, after these definitions.
fn leaves_loop(
  definitions: Str,
  expression: Str,
  declared_names: Str,
  helpers: Str = iterator_helpers,
) -> Bool {
  source = "{helpers}\n{definitions}\ndef last(p):\n for x in range(9): v = {expression}"
  move_in(source, expression, declaring(declared_names)).left > 0
}

test "a call that plainly makes an iterator is known to, whether or not it's declared" {
  made = each(
    "ticks(p)",
    "lazy(p)",
    "zipped(p)",
    "p.rows()",
    "p.pixels()",
    "Camera.rows(p)",
    "p.open()",
    "gzip.open(p)",
    "io.open(p)",
  )
  makers = "ticks lazy zipped .rows .pixels Camera.rows .open gzip.open io.open"
  settings = declaring("pure {each("", makers)}")
  start = "{iterator_helpers}\ndef f(p):\n"
  expect move_in("{start} it = {made}\n for x in range(9): v = pure(it)", "pure(it)", settings).left
    == 0
  expect move_in("{start} for x in range(9): v = {made}", made, settings).left == 0
}

test "a declared generator method gives each pass a generator of its own" {
  source = """
    class C:
      def rows(self): yield 1
    def f(c):
      for x in range(9): v = c.rows(); w = sum(v) * x
    """
  expect move_in(source, "c.rows()").left == 0
}

test "an iterator is known to be one, however its function is imported" {
  (module, function) = each(
    ("itertools", "product"),
    ("itertools", "cycle"),
    ("numpy", "ndindex"),
    ("pylab", "ndindex"),
  )
  ImportStyle { start, name, is_in_variable } = each_import(module, function)
  if is_in_variable { return }
  expect not leaves_loop(start, "{name}(p)", name)
  expect not leaves_loop("{start}\ndef make(p): return {name}(p)", "make(p)", "make")
}

test "after an import * of itertools, other calls don't make iterators" {
  start = "import numpy as np\nfrom itertools import *\nfor header in p: pass"
  call = each("np.median(p)", "header.get(p)", "pure(p)")
  expect leaves_loop(start, call, "numpy.median .get pure")
}

test "a generator may change things each time it's resumed" {
  expect move_in("s = camera.stream()\nfor x in s: v = camera.gain * 2", "camera.gain * 2").left
    == 0

  source = "def f(s, p):\n for x in s: v = p * 2\n"
  expect move_in(source, "p * 2").left == 1
  expect move_in(source + "def g(p):\n yield p.pop()", "p * 2").left == 0
}

test "a generator expression that's kept runs its code later" {
  setup = "g = (rows.pop() for j in p)"
  expect move_of("pure(rows)", "v = pure(rows); 1 in g", before: setup).left == 0
  expect move_of("pure(g)", "v = pure(g)", before: setup).left == 0
}

test "each pass reads the next array from a file that `with` opened" {
  source = "import numpy\nwith open(name) as f:\n for x in range(9): v = numpy.load(f) * x"
  expect move_in(source, "numpy.load(f)").left == 0
}

test "whatever reads from an iterator stays, however the iterator came to it" {
  made = each("zip(p, q)", "iter(p)", "open(p)", "(j for j in p)")
  route = each(
    "it = IT",
    "it = [IT][0]",
    "it = IT if p else q",
    "with IT as it: pass",
    "it = [IT].pop()",
    "it = \{1: IT}.get(1)",
    "it = list([IT])[0]",
    "it = max([IT])",
    "it = pure(IT)",
    "for it in \{1: IT}.values(): pass",
    "for k, it in enumerate([IT]): pass",
    "global it",
  )
  reader = each("pure(it)", "[j for j in it]", "1 in it")
  source = """
    def f(p, q):
      {route.replace("IT", made)}
      for x in range(9): v = {reader}
    def set_up(p, q):
      global it
      it = {made}
    """
  expect move_in(source, reader).left == 0
}

test "what a well-known function takes from an iterator isn't an iterator" {
  taken = each("list", "sorted", "sum", "max", "''.join")
  made = each("zip(p, q)", "map(p, q)", "enumerate(map(p, q))")
  expect move_of("pure(t)", "v = pure(t)", before: "t = {taken}({made})").left == 2
}

// Each way to write a function `make` that may return IT.
fn each_maker() -> Str {
  each(
    "def make(p): return IT",
    "make = lambda p: IT",
    "def make(p): a = IT; b = c = a; return c",
    "def make(p): (a := IT); return a",
    "def make(p): a, b = t = IT, 0; return a",
    "def make(p): return [] if p else IT",
    "def make(p): return p or IT",
    "def make(p):\n if p: return []\n return IT",
    "def make(p):\n a = IT\n if p: a = []\n return a",
    "def make(p):\n try: a = IT; a = [1 / p]\n except: pass\n return a",
    "def make(p):\n a = b = []\n for j in p:\n  if j: return b\n  b = a; a = IT",
    "def make(p):\n with IT as a: return a",
    "def make(p):\n for k, a in enumerate([IT]): return a",
    "def make(p): return \{1: [IT]}[1][0]",
    "def make(p): return ([] + [IT] * 2)[1:].pop()",
    "def make(p): return pure(IT)",
    "def make(p): return same(IT)",
    "def make(p): return a(p)\ndef a(p): return b(p)\ndef b(p): return IT",
    "def make(p): return make(p - 1) if p else IT",
    "def make(p):\n def inner(): return IT\n return inner()",
    "def make(p):\n a = IT\n def inner(): return a\n return inner()",
    "def a(p): return IT\nb = a\ndef make(p): return b(p)",
    "def a(p): return IT\ndef make(p, b=a): return b(p)",
    "if p:\n def a(p): return IT\nelse:\n def a(p): return []\ndef make(p): return a(p)",
    "class C:\n def cells(self, p): return IT\ndef make(p): return C().cells(p)",
  )
}

test "a function makes an iterator if it may return one, by any route" {
  maker = each_maker().replace("IT", each_iterator())
  expect not leaves_loop(maker, "make(p)", "make pure")
  expect not leaves_loop("{maker}\nit = make(p)", "pure(it)", each("make pure", "pure"))
}

test "a function makes no iterator if it returns a list of one's items" {
  maker = each_maker().replace("IT", "list({each_iterator()})")
  expect leaves_loop(maker, "make(p)", "make pure")
  expect leaves_loop("{maker}\nit = make(p)", "pure(it)", "pure")
}

test "a function makes no iterator if it only uses one along the way" {
  body = each(
    "a = IT; a = list(a); return a",
    "a = IT; a = list(a)\n if p: return a",
    "a = []\n if p: b = a; a = IT; return b",
    "for k, a in enumerate(IT): return k",
    "return [(k, a) for k, a in enumerate(IT)]",
    "def inner(): return IT\n return sorted(inner())",
    "with IT as a: return a.read()",
    "return dict(zip(p, IT))",
    "return 1 if IT else 0",
  )
  expect leaves_loop("def make(p):\n {body.replace("IT", each_iterator())}", "make(p)", "make")
}

test "a function that returns an imported stand-in for zip makes an iterator" {
  expect not leaves_loop("from six.moves import zip\ndef make(p): return zip(p)", "make(p)", "make")
}

test "a result that holds an iterator isn't shared between passes" {
  held = each("IT, 0", "[IT]", "\{0: IT}", "[IT for j in p]").replace("IT", each_iterator())
  maker = "def make(p): return {held}"
  expect not leaves_loop(maker, "make(p)", "make")
  expect not leaves_loop("{maker}\nit = make(p)[0]", "pure(it)", each("make pure", "pure"))
}

test "a new iterator may move with what uses it up, but one that a function only hands on may not" {
  expect leaves_loop(
    "def make(p): return numpy.ndindex(p)",
    "list(make(p))",
    "make list",
    helpers: "",
  )

  maker = "log = open(p)\ndef make(p): return {each("log", "zip(log, p)", "iter(log)")}"
  expect not leaves_loop(maker, "list(make(p))", "make list", helpers: "")
}

// Each way to make a global collection that holds IT, and an expression that finds it there.
fn each_global_collection() -> (Str, Str) {
  each(
    ("logs = \{0: IT}", "logs[0]"),
    ("logs = [IT]", "logs[:1][0]"),
    ("logs = 0, IT", "logs[1]"),
    ("logs = \{j: IT for j in p}", "logs.get(0)"),
    ("logs = dict(red=IT)", "logs['red']"),
    ("logs = dict(zip(p, [IT]))", "list(logs.values())[0]"),
    ("logs = collections.OrderedDict([(0, IT)])", "list(logs.items())[0][1]"),
    ("logs = tuple(IT for j in p)", "logs[0]"),
    ("logs = list(map(lambda j: IT, p))", "logs[0]"),
    ("logs = \{0: [(IT,)]}", "logs[0][0][0]"),
    ("logs = [[[[[[[IT]]]]]]]", "logs[0][0][0][0][0][0][0]"),
    ("a = [IT]; logs = [] + a * 2", "logs[0]"),
    ("a = \{0: IT}; logs = \{**a}.copy()", "logs[0]"),
    ("with IT as a: logs = [a]", "logs[0]"),
    ("def set_up():\n global logs\n logs = [IT]", "logs[0]"),
    ("def make(): return [IT]\nlogs = make()", "logs[0]"),
    ("def box(a): return [a]\nlogs = box(IT)", "logs[0]"),
    ("def make(): yield IT\nlogs = list(make())", "logs[0]"),
    ("def make(): yield from [IT]\nlogs = [*make()]", "logs[0]"),
    ("logs = [IT]\ndef log(k): return logs[k]", "log(0)"),
  )
}

// A reader has to stay if the collection has an iterator, and move if it has a list instead.
fn check_readers(setup: Str, item: Str) {
  reader = each("pure({item})", "[j for j in {item}]")
  names = "pure log list .get .values .items"
  made = each("open(p)", "zip(p, p)", "(j for j in p)")
  expect not leaves_loop(setup.replace("IT", made), reader, names, helpers: "")

  plain = "others = [{made}]\n{setup.replace("IT", "list({made})")}"
  expect leaves_loop(plain, "pure({item})", names, helpers: "")
}

test "a reader of a global collection's item stays just if that may be an iterator" {
  (setup, item) = each_global_collection()
  check_readers(setup, item)
}

test "a reader of a global collection, or of its item, stays for every kind of iterator" {
  reader = each("pure(logs[0])", "1 in logs[0]", "pure(logs)", "pure([logs])")
  expect not leaves_loop("logs = [{each_iterator()}]", reader, "pure")
  expect leaves_loop("logs = [[1]]", reader, "pure")
}

test "a reader of a global collection stays if its files are opened by way of another name" {
  setup = each("logs = list(map(open, p))", "opener = gzip.open if p else open; logs = [opener(p)]")
  expect not leaves_loop(setup, "pure(logs[0])", "pure")
}

test "a reader of a global collection stays if an iterator is added later, under any name" {
  adding = each(
    "logs[0] = IT",
    "logs[:] = [IT]",
    "logs.append(IT)",
    "logs.insert(0, IT)",
    "logs.setdefault(0, IT)",
    "logs.extend(IT for k in p)",
    "logs.update(red=IT)",
    "logs.update(\{0: IT})",
    "logs.update(zip(p, [IT]))",
    "a = logs; a += [IT]",
    "a = [logs]; a[0][0] = IT",
    "(logs if p else []).append(IT)",
    "get_logs().append(IT)",
    "put(logs, IT)",
    "put(item=IT, into=logs)",
    "Keeper(0, IT)",
    "p.keep(0, IT)",
  )
  setup = """
    logs = {each("[]", "unknown()")}
    def get_logs(): return logs
    def put(into, item): into.append(item)
    class Keeper:
      def __init__(self, k, item): logs[k] = item
      def keep(self, *items): logs.extend(items)
    {each("", "def set_up(p): ")}{adding}
    """
  check_readers(setup, "logs[0]")
}

test "a collection that only uses up an iterator, or is used beside one, doesn't hold it" {
  code = each(
    "gains.extend(IT)",
    "gains.update(IT)",
    "gains += IT",
    "dump(gains, IT)",
    "np.append(p, IT); gains.append(np.copy(p))",
    "for k, a in enumerate(IT): gains[k] = a",
    "a = IT\nfor a in p: gains.append(a)",
    "a = gains; a = []; a.append(IT)",
    "a = list(gains); a.append(IT)",
    "a = [gains]; a.append([IT])",
    "logs = gains = None\ndef set_up(): logs[0] = IT",
    "class C:\n def keep(self, a, b): gains.append(a)\np.keep([], IT)",
  )
  expect leaves_loop(
    "gains = [[1]]\n{code.replace("IT", each_iterator())}",
    "pure(gains[0])",
    "pure",
  )
}

test "a collection still holds its iterator once other code has seen it" {
  source = "logs = [open(p)]\nother(logs)\nfor f in logs:\n for x in range(9): v = pure(f)"
  expect move_in(source, "pure(f)").left == 0
}

test "a loop over a global collection of files doesn't read from them" {
  source = "logs = [open(p)]\ndef f(p):\n for log in logs: v = pure(p)"
  expect move_in(source, "pure(p)").left == 1
}
