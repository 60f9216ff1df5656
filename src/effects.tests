import ./declarations { declaring }
import ./python { Python }

// Whether running `change` in a loop may alter what the variable `a` holds. `p` and `q` are
// parameters, and `pure` is declared pure.
fn changes_a(setup: Str, change: Str) -> Bool {
  body = "{setup}\nfor i in range(9):\n {change.replace("\n", "\n ")}\n a"
  script = Python.lower("import numpy as np\ndef f(p, q):\n {body.replace("\n", "\n ")}")
  config = declaring("pure")
  effects = trace(script, config, Calls.new(script, config))
  steps = script.loops.last() else panic("there's a loop")
  reads = effects[steps.end - 3].reads
  effects[steps.first..steps.end].any(effect => effect.changes.has_any(reads))
}

test "a change is seen through another name" {
  (setup, change) = each(
    ("a = [0]", "a = [i]"),
    ("a = [0]", "del a[0]"),
    ("a = [0]; b = a", "b[0] = i"),
    ("a = [0]; b = a", "b += [i]"),
    ("a = [0]; b = a", "b.append(i)"),
    ("a = b = [0]", "b.sort()"),
    ("a = [0]; b = [a]", "b[0][0] = i"),
    ("b = [0]; a = \{'k': b}", "b[0] = i"),
    ("a = [[0]]; b = a[:]", "b[0][0] = i"),
    ("a = [[0]]; b = a + []", "b[0][0] = i"),
    ("a = [[0]]; b = list(a)", "b[0][0] = i"),
    ("a = [[0]]; *b, = a", "b[0][0] = i"),
    ("a = [0]; b = [0]; b[:] = [a]", "b[0][0] = i"),
    ("a = [0]; b = []; b.extend([a])", "b.pop()[0] = i"),
    ("a = [0]; b = \{}; b |= [(1, a)]", "b[1][0] = i"),
    ("a = [0]; b = \{}", "b.setdefault(1, a)[0] = i"),
    ("a = [0]; b = (); b += (a,)", "b[0][0] = i"),
    ("a = 0; a += p; b = a", "b += p"),
    ("a = [0]; b = 2; b *= [a]", "b[0][0] = i"),
    ("a = p[0]; b = 2; b *= p", "b[0][0] = i"),
    ("a = [0]; b = np.zeros(9).shape; b += (a,)", "b[1][0] = i"),
    ("a = [0]; b = a if p else [1]", "b[0] = i"),
    ("a = [0]; b = pure(a)", "b[0] = i"),
    ("a = [0]; add = a.append", "add(i)"),
    ("a = np.zeros(9); b = a[2:].T", "b[0] = i"),
    ("a = [[0]]\nfor k, b in enumerate(a): pass", "b[0] = i"),
    ("a = [0]\nfor b in reversed([a]): pass", "b[0] = i"),
    ("a = [0]; b = (c := a)", "b[0] = i"),
    ("a = [0]; b = [a] * 2", "b[1][0] = i"),
    ("a = [0]; b = \{**\{1: a}}", "b[1][0] = i"),
    ("a = np.zeros(9) * [2]; b = a[0]", "b[0] = i"),
    ("a = p; b = p.size", "b[0] = i"),
    ("a = [0]\ntry: raise ValueError(a)\nexcept Exception as e: b = e.args[0]", "b[0] = i"),
    ("a = [0]\ntry: assert p, a\nexcept Exception as e: b = e.args[0]", "b[0] = i"),
  )
  expect changes_a(setup, change)
}

test "a name that only becomes another later in the loop, or on some paths, is seen" {
  (setup, change) = each(
    ("a = [0]; b = [1]; c = [2]", "b[0] = i\nb = c\nc = a"),
    ("a = [0]; b = a\nif p: b = [1]", "b[0] = i"),
    ("a = [0]; b = a; p and (b := [1])", "b[0] = i"),
    ("a = [0]\ntry:\n b = a\n b = [1 / p]\nexcept: pass", "b[0] = i"),
    ("a = [0]\nwhile p:\n b = a\n if q: break\n b = [1]", "b[0] = i"),
    ("a = [0]; b = a\nwhile p: break\nelse: b = [1]", "b[0] = i"),
    ("a = [0]; b = a\nfor j in p: break\nelse: b = [1]", "b[0] = i"),
    ("a = [0]; b = [1]\ntry: pass\nfinally: b = a", "b[0] = i"),
  )
  expect changes_a(setup, change)
}

test "other code may change whatever it can reach" {
  (setup, change) = each(
    ("a = p", "q[0] = i"),
    ("a = p.x", "unknown()"),
    ("a = [0]", "unknown([a])"),
    ("a = [0]; unknown(a)", "unknown()"),
    ("a = [0]; p.x = a", "q.x[0] = i"),
    ("a = [0]; g = lambda: a.pop()", "g()"),
    ("a = 0\ndef g():\n nonlocal a\n a += 1", "g()"),
    ("a = p", "yield"),
    ("a = p", "with q: pass"),
    ("a = p", "np.seterr()"),
    ("a = p; b = unknown()", "[*b]"),
    ("a = zip(p, q)", "pure(a)"),
    ("a = iter(p)", "1 in a"),
    ("a = p", "import other"),
    ("a = p", "class C: pass"),
    ("a = p", "@q\ndef g(): pass"),
    ("a = p; b = []", "b.sort(key=q)"),
    ("a = b = p\ndef g():\n nonlocal b\n b = unknown()", "[*b]"),
  )
  expect changes_a(setup, change)
}

test "reading from an iterator changes it, however it was made and wherever it has been" {
  setup = each(
    "a = enumerate(p)",
    "a = reversed(p)",
    "a = itertools.chain(p)",
    "a = itertools.cycle(p)",
    "a = np.ndindex(p)",
    "a = zip(p, q); unknown(a)",
    "a = 0; a = zip(p, q); g = lambda: a",
  )
  change = each("pure(a)", "b = []; b += a", "b = []; b[:] = a", "0 < i in a", "b, c = a")
  expect changes_a(setup, change)
}

test "a well-known function or method may give back a part of its arguments" {
  part = each(
    "max([a])",
    "min(a, a)",
    "sum([[a]], [])[0]",
    "sorted([a])[0]",
    "tuple([a])[0]",
    "dict(k=a)['k']",
    "[a].copy()[0]",
    "[a].pop()",
    "\{1: a}.get(1)",
    "\{1: a}.popitem()[1]",
    "[*\{1: a}.values()][0]",
    "[*\{1: a}.items()][0][1]",
    "np.asarray(a)",
  )
  expect changes_a("a = np.zeros(9); b = {part}", "b[0] = i")
}

test "a well-known function may give back a new array, which can be changed" {
  array = each("abs(p)", "pow(p, 2)", "math.prod(p)", "np.ones_like(p)", "np.arange(9)")
  expect changes_a("a = b = {array}", "b[0] = i")
  expect not changes_a("a = p; b = {array}", "b[0] = i")
}

test "a collection is changed by each of its methods that writes" {
  adding = "append insert extend add update setdefault symmetric_difference_update"
  others = "pop popitem remove discard clear sort reverse difference_update intersection_update"
  method = each(adding.words().list() + others.words().list())
  expect changes_a("a = []", "a.{method}(i)")
}

test "a change to a separate object leaves a variable's value alone" {
  (setup, change) = each(
    ("a = [0]; b = [0]", "b[0] = i"),
    ("a = [0]; b = a; b = [1]", "b[0] = i"),
    ("a = [0]; b = list(a)", "b[0] = i"),
    ("a = p; b = []", "b.append(a)"),
    ("a = p; b = np.zeros(9)", "b[i] += a[i]"),
    ("a = p; b = [0] * q", "b[i] += a[i] * 2"),
    ("a = p; b = 0", "b += a[i]"),
    ("a = p; b = 1", "b *= a[i]"),
    ("a = p", "print('\{}'.format(len(a)))"),
    ("a = [0]", "unknown(p)"),
    ("a = 2.5; b = a", "b *= 2; unknown(a)"),
    ("a = p", "b = np.zeros(9); b[0] = a[i]"),
  )
  expect not changes_a(setup, change)
}

test "a list that's put in an array of dtype 'object' is changed through it" {
  expect changes_a("a = [0]; b = np.empty(2, dtype='object'); b[0] = a", "b[0][0] = i")
}

test "an array holds objects, however its dtype is spelled" {
  dtype = each("object", "np.object_", "'object'", `"object"`, "'O'", `"O"`)
  made = each("np.empty(2, dtype={dtype})", "np.full(2, None, {dtype})", "np.array([0], {dtype})")
  expect changes_a("a = [0]; b = {made}; b[0] = a", "b[0][0] = i")
}

test "a product has the items of a list that it repeats, or else its own rows" {
  (setup, change) = each(
    ("a = [0]; b = {each("[a] * 2", "2 * [a]", "math.prod([[a], 2])")}", "b[0][0] = i"),
    (
      "g = np.ones((2, 2)); a = {each("[2] * g", "g * [2]", "math.prod([g, 2])")}; b = a[0]",
      "b[0] = i",
    ),
  )
  expect changes_a(setup, change)
}
