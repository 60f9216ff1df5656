import ./declarations { declaring }
import ./python { Python }

fn usual_settings() -> Config {
  var settings = declaring("pure math.sqrt numpy.zeros numpy.load numpy.random.get_state zip .rows")
  settings.pure["calib.gain"] = config.Pure { cost: 5, returns: :number }
  settings.separate_arrays.push("f.out")
  settings
}

pub const declared: Config = usual_settings()

pub fn move_in(source: Str, expression: Str, settings: Config = declared) -> Move {
  analysis = Analysis.new(Python.lower(source), settings)
  root = analysis.script.steps.find_last_where(step => {
    step.action is not :discard and analysis.script.quote(step.span) == expression
  })

  analysis.move(root else panic("the script has no {expression}"))
}

// Puts `body` in a loop over x, in one over y, in a function.
pub fn move_of(expression: Str, body: Str, before: Str = "pass", after: Str = "pass") -> Move {
  source = """
    import calib, math, numpy
    def f(p, q, out):
      k = 3; rows = []; {before}
      for y in range(9):
        for x in range(9):
          {body}
      {after}
    """
  move_in(source, expression)
}

test "an expression leaves the loops that don't assign to its variables" {
  expect move_of("p * q", "v = p * q * y * x") == Move { left: 2, obstacle: none }
  expect move_of("p * q * y", "v = p * q * y * x").left == 1
  expect move_of("p * q * y * x", "v = p * q * y * x").left == 0
  expect move_of("k * 2", "v = k * 2; k = v").left == 0
}

test "parameters may be the same object, unless the settings say that one is separate" {
  expect move_of("pure(p)", "q[x] = pure(p)").obstacle is some(:changed_input(_, :object(:outside)))
  expect move_of("pure(p)", "out[x] = pure(p)").left == 2
  expect move_of("pure(out)", "out[x] = pure(out)").left == 0
}

test "a separate array may be changed by the caller while its function is paused" {
  pause = each("yield", "yield from q", "await q", "async with q: pass", "async for y in q: pass")
  source = "async def f(q, out):\n for x in range(9):\n  v = out * 2\n  "
  expect move_in(source + pause, "out * 2").left == 0
  expect move_in(source + "with q: other()", "out * 2").left == 1
}

test "an undeclared call stays put, with whatever contains it" {
  expect move_of("other(k)", "v = other(k)").obstacle is some(:undeclared_call(_))
  expect move_of("pure(len(p)) + 1", "v = pure(len(p)) + 1").obstacle is some(:undeclared_call(_))
  expect move_of("k * 2", "v = other(k * 2)").left == 2
  expect move_of("(j := k) * 2", "v = (j := k) * 2").obstacle is some(:side_effect(_))
}

test "a pure function's module and files are its inputs too" {
  expect move_of("calib.gain()", "v = calib.gain()").left == 2
  expect move_of("calib.gain()", "v = calib.gain(); calib.warm_up()").left == 0
  expect move_of("calib.gain()", "v = calib.gain(); calib.scale = x").left == 0
  expect move_of("numpy.load('a')", "v = numpy.load('a'); numpy.save('a', x)").left == 0
  expect move_of("numpy.random.get_state()", "v = numpy.random.get_state()").left == 2
  expect move_of("numpy.random.get_state()", "v = numpy.random.get_state(); other()").left == 0
  expect move_of("math.sqrt(math.pi)", "v = math.sqrt(math.pi); other()").left == 2
  expect move_of("math.sqrt(math.pi)", "v = math.sqrt(math.pi); math.pi = x").left == 0
}

test "the globals that a pure function reads are its inputs" {
  source = "def pure(): return scale\nfor scale in a:\n for x in b: v = pure()"
  expect move_in(source, "pure()").left == 1
}

test "a global number is safe from other code only if it's assigned once" {
  source = "K = 2\ndef f():\n for x in range(9): other(K * 3)\n"
  expect move_in(source, "K * 3").left == 1
  expect move_in(source + "def g():\n global K\n K = 4", "K * 3").left == 0
  expect move_in("K = 2\nfor x in range(9): v = K * 3; globals()['K'] = x", "K * 3").left == 0
  expect move_in("K = 2\nfor x in range(9):\n v = K * 3\n from a import *", "K * 3").left == 0
}

test "a loop's header runs after the place where a calculation would go" {
  expect move_in("a = [1]\nfor x in [a.pop()]: v = pure(a)", "pure(a)").left == 0
}

test "an array that's saved after the inner loops is still private inside them" {
  source = """
    import numpy
    dark = load()
    for name in names:
      out = numpy.zeros(9)
      for x in range(9): out[x] = pure(dark)
      save(out)
    """
  expect move_in(source, "pure(dark)").left == 1
}

test "a result that's filled in isn't shared between passes" {
  expect move_of("[0] * k", "r = [0] * k; r[0] += x").obstacle is some(:altered_result(_))
  expect move_of("p * 2", "v = p * 2; v += x").obstacle is some(:altered_result(_))
  expect move_of("numpy.zeros(k)", "other(numpy.zeros(k))").left == 0
  expect move_of("pure(k)", "other(pure(k))").left == 0
  expect move_of("zip(p, q)", "v = zip(p, q)").obstacle is some(:iterator_result)

  expect move_of("t[:]", "rows.append(t[:])", before: "t = [0]", after: "return rows").left == 0
  expect move_of("[0] * k", "rows.append([0] * k)").left == 2
  expect move_of("[0] * k", "rows.append([0] * k)", after: "rows[0][0] = 1").left == 0
  expect move_of("[0] * k", "rows.append([0] * k)", after: "return rows").obstacle
    is some(:exported_result(_))
}

test "a new list or array that other code will get isn't shared between passes" {
  expect move_of("[0] * k", "p[x] = [0] * k").obstacle is some(:exported_result(_))
  expect move_of("[0] * k", "global z; z = [0] * k").obstacle is some(:exported_result(_))
  expect move_of("numpy.zeros(k)", "rows.append(numpy.zeros(k))", after: "return rows").obstacle
    is some(:exported_result(_))
}

test "a range as an index makes a new array, as a list of positions does" {
  index = each("[0, 1]", "range(2)")
  before = "r = {index}"
  expect move_of("out[r]", "rows.append(out[r])", before).left == 2
  expect move_of("out[r]", "rows.append(out[r])", before, after: "rows[0][0] = 1").left == 0
}

test "a comprehension's variables are its own, but what it loops over is an input" {
  expect move_of("[x * 2 for x in p]", "v = [x * 2 for x in p]").left == 2
  expect move_of("[x * 2 for x in x]", "v = [x * 2 for x in x]").left == 0
  expect move_of("[v for v in rows]", "w = [v for v in rows]; rows.append(x)").left == 0
  expect move_of("[other(v) for v in p]", "w = [other(v) for v in p]").left == 0
  expect move_of("[(j := v) for v in p]", "w = [(j := v) for v in p]").left == 0
}

test "a calculation isn't taken past an earlier part of its comprehension's statement" {
  expect move_of("pure(rows)", "v = rows.pop() + sum(pure(rows) * j for j in p)").left == 0
  expect move_of("pure(rows)", "v = sum(pure(rows) * j for j in p) + rows.pop()").left == 1
}

test "the rows of a grid stay separate" {
  grid = "g = [[0] * k for j in range(k)]"
  expect move_of("[0] * k", "g[x][y] = 1", before: grid).obstacle is some(:altered_result(_))
  expect move_of("[0] * k", "pass", before: grid, after: "return g").left == 0
  expect move_of("pure(p)", "g[x][y] += q[x] * pure(p)", before: grid).left == 2
}

test "a list that's extended from a generator expression changes while that runs" {
  expect move_of("pure(rows)", "rows.extend(pure(rows) for j in p)").left == 0
  expect move_of("pure(rows)", "v = ''.join(pure(rows) + j for j in p)").left == 3
}

test "a median along an axis is an array, which isn't shared if it's changed" {
  settings = declaring("numpy.median", returns: :number)
  source = "import numpy\nfor x in range(9):\n sky = numpy.median(stack, axis=0)\n sky -= x"
  expect move_in(source, "numpy.median(stack, axis=0)", settings).left == 0
}

test "a declared eval stays in the loop that assigns to a variable in its formula" {
  settings = declaring("eval", returns: :number)
  source = "def f():\n for x in range(9): v = eval('x * 2')"
  expect move_in(source, "eval('x * 2')", settings).left == 0
}

test "a builtin that reaches variables without naming them has those as its inputs" {
  call = each("eval(p)", "exec(p)", "locals()", "globals()", "vars()")
  settings = declaring(call.cut('(').0)
  source = each("for x in range(9): {call}", "def f(p):\n global x\n for x in range(9): {call}")
  expect move_in(source, call, settings).left == 0
}

test "max runs its key between the items of a generator expression" {
  body = "v = max((pure(rows) + j for j in p), key=rows.append)"
  expect move_of("pure(rows)", body).left == 0
}

test "a generator expression sees whatever the rest of its call does before its last item" {
  (rest, left) = each(
    ("", 3),
    (", default=0", 3),
    (", key=q", 0),
    (", **q", 0),
    (", default=rows.pop()", 0),
    (", default=(rows := q)", 0),
  )
  expect move_of("pure(rows)", "{each("min", "max")}((pure(rows) + j for j in p){rest})").left
    == left
  expect move_of("pure(p)", "sorted((pure(p) + j for j in p), key=lambda v: f(v))").left == 1
}

test "a function named top can assign to a nonlocal variable" {
  source = "def f():\n k = 1\n def top():\n  nonlocal k\n  k += 1\n for x in range(9): top(k * 2)"
  expect move_in(source, "k * 2").left == 0
}

test "a copy of a list doesn't depend on the original" {
  expect move_of("pure(b)", "rows.append(x); v = pure(b)", before: "b = list(rows)").left == 2
}

test "an optional import's function stays in a loop that may be the one to import it" {
  looping = "def f():\n for x in range(9): load(); v = math.sqrt(2)"
  expect move_in("try: import math\nexcept: math = None\n{looping}", "math.sqrt(2)").left == 1

  start = "math = None\ndef load():\n global math\n import math"
  expect move_in("{start}\n{looping}", "math.sqrt(2)").left == 0
}
