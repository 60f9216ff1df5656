import ./calls { CallFacts, is_declared, last_call }
import ./declarations { declaring }
import ./import_styles { ImportStyle, each_import, each_namesake }

test "a lambda that has a name is still a lambda when it's given to a declared call" {
  expect not is_declared("noisy = lambda x: x + random()\ndef f(): quad(noisy, 0, 1)", "quad")
}

// Each way for the script to have a function `g`, and the name to declare that by.
fn own_function() -> (Str, Str) {
  each(
    ("def g(x): pass", "g"),
    ("g = lambda x: x", "g"),
    ("def h(x): pass\ng = h", "h"),
    ("h = lambda x: x\ng = k = h", "h"),
    ("def h(x): pass\ng = h if a else None", "h"),
    ("def h(x): pass\ndef set_up():\n global g, k\n g = k\n k = h", "h"),
    ("class C:\n def step(self, x): pass\nc = C()\ng = c.step", ".step"),
  )
}

test "a call that's given one of the script's functions is declared just if that one is too" {
  (definition, name) = own_function()
  source = "{definition}\ndef last(): {each("quad(g, 0)", "quad(func=g)", "quad(a or g)")}"
  expect not is_declared(source, "quad")
  expect is_declared(source, "quad {name}")
}

test "data isn't taken for a function" {
  start = "class C:\n def size(self): pass\n @property\n def gain(self): pass\ndef f(c): "
  expect is_declared("{start}quad(c.gain)", "quad")
  expect is_declared("{start}abs(c.size)", "abs")
}

// Each function that runs its first argument, with its module and that argument's label.
fn runner() -> (Str, Str, Str) {
  each(
    ("numpy", "apply_along_axis", "func1d="),
    ("numpy", "apply_over_axes", "func="),
    ("numpy", "fromfunction", "function="),
    ("functools", "reduce", ""),
    ("scipy.integrate", "quad", "func="),
    ("scipy.integrate", "dblquad", "func="),
    ("scipy.optimize", "curve_fit", "f="),
    ("scipy.optimize", "brentq", "f="),
    ("scipy.optimize", "minimize", "fun="),
    ("scipy.optimize", "least_squares", "fun="),
  )
}

test "a call that runs its first argument is declared just if both are, however it's imported" {
  (module, function, label) = runner()
  ImportStyle { start, name, is_in_variable } = each_import(module, function)
  arguments = if label != "" and each(false, true) { "x=a, {label}g, y=b" } else { "g, a, y=b" }
  source = "{start}\nfrom noise import g, a, b\n{name}({arguments})"
  expect is_declared(source, "{name} .{function} g") == not is_in_variable
  expect not is_declared(source, "{name} .{function} a b")
  expect not is_declared(source, "g")
}

test "a call that runs its first argument is recognized in the other modules that offer it" {
  name = each(
    "pylab.fromfunction",
    "numpy.lib.shape_base.apply_along_axis",
    "numpy.core.numeric.fromfunction",
    "scipy.integrate.quadpack.quad",
    "scipy.optimize.minpack.curve_fit",
    "scipy.optimize.zeros.brentq",
  )
  expect is_declared("{name}(g)", "{name} g")
  expect not is_declared("{name}(g)", name)
}

test "a function that only has the name of one that runs its argument may be given anything" {
  (module, function, _) = runner()
  ImportStyle { start, name, .. } = each_namesake(module, function)
  expect is_declared("{start}\n{name}(frame)", "{name} .{function}")
}

test "once a module is passed around, any object's method may be its call that runs an argument" {
  (module, function, _) = runner()
  call = "def f(camera, p): camera.{function}"
  expect is_declared("import {module}\n{call}(p)", ".{function}")

  start = "import {module}\n{each("xp = ", "print")}({each(module, module.cut('.').0)})"
  expect not is_declared("{start}\n{call}(p)", ".{function}")
  expect is_declared("{start}\n{call}(abs)", ".{function} abs")
}

// Gives a declared quad this function, by each route.
fn quad_of(function: Str) -> CallFacts {
  route = each(
    "def f(p): quad(IT, 0)",
    "def f(p): quad(a=0, func=IT)",
    "def f(p): quad(IT if p else steady)",
    "def f(p): quad(steady or IT)",
    "def f(p): g = k = IT; quad(g)",
    "def f(p):\n g = steady\n for x in p: k = g; g = k; g = IT; quad(k)",
    "g = IT\ndef f(): quad(g)",
  )
  source = """
    import math, noise
    from scipy.integrate import quad
    def steady(x): pass
    def shaky(x): pass
    flat = lambda x: 1
    p = make()
    {route.replace("IT", function)}
    """
  last_call(source, declaring("quad steady flat noise.profile .level abs open"))
}

test "a declared function is known to be one by any route" {
  expect quad_of(each("steady", "flat", "noise.profile", "p.level", "abs")).cost == 5
}

test "quad can't be declared if it's given anything but a declared function" {
  function = each(
    "shaky",
    "noise.jitter",
    "noise.level",
    "math.sin",
    "input",
    "open",
    "never_set",
    "p",
    "p.jitter",
    "p[0]",
    "steady(p)",
    "(lambda x: x)",
    "None",
  )
  expect quad_of(function) == CallFacts {}
}

test "quad can't be declared if its function can't be seen, or may have been swapped" {
  code = each(
    "quad()",
    "quad(*p)",
    "quad(*p, steady)",
    "quad(f=steady)",
    "def f(steady): quad(steady)",
    "def f(g=steady): quad(g)",
    "g = steady\nglobals()['g'] = p\nquad(g)",
    "g = steady\nfrom noise import *\nquad(g)",
    "if p: input = steady\nquad(input)",
  )
  source = "from scipy.integrate import quad\nfrom noise import steady\n{code}"
  expect not is_declared(source, "quad steady")
}
