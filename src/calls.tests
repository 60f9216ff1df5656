import ./declarations { declaring }
import ./import_styles { ImportStyle, each_namesake, each_numpy_import }
import ./python { Python }

// All that's found out about one call.
pub data CallFacts {
  name: Text? = none,
  cost: Cost? = none,
  result: Result? = none,
  makes_iterator: Bool = false,
  may_read_open_file: Bool = false,
}

pub fn last_call(source: Str, settings: Config) -> CallFacts {
  script = Python.lower(source)
  calls = Calls.new(script, settings)
  step = script.steps.find_last_where(step => step.action is :call(_)) else panic("no call")
  callee = calls.callee(step)
  CallFacts {
    name: callee.name,
    cost: callee.cost,
    result: calls.result_of(step),
    makes_iterator: calls.iterators.is_made_by(step),
    may_read_open_file: callee.may_read_open_file,
  }
}

pub fn is_declared(source: Str, names: Str) -> Bool {
  last_call(source, declaring(names)).cost == 5
}

// What the last call gives, if this name is declared a number. It's none if the call may write.
pub fn result_as_number(source: Str, name: Str) -> Result? {
  last_call(source, declaring(name, returns: :number)).result
}

test is_declared {
  "import numpy as np\nnp.median(a)", "numpy.median"    => true
  "import numpy as np\nnp.median(a)", "np.median"       => true
  "from numpy import median as m\nm(a)", "numpy.median" => true
  "import numpy as np\nnp.mean(a)", "numpy.median"      => false
  "def gain(): pass\ngain()", "gain"                    => true
  "len(a)", "len"                                       => true
  "def f(a): a.mean()", ".mean"                         => true
  "def f(): pass\ndef g(): pass\nf(g)", "f"             => false
  "def f(): pass\nf(lambda: 1)", "f"                    => false
}

test "a declaration doesn't cover something else of the same name" {
  expect not is_declared("def gain(): pass\ndef f(gain): gain()", "gain")
  expect not is_declared("def gain(): pass\ngain = other\ngain()", "gain")
  expect not is_declared("def gain(): pass\ndef f():\n def gain(): pass\n gain()", "gain")
  expect not is_declared("import shutil\nshutil.copy(a, b)", ".copy")
  expect not is_declared("import noisy as math\nmath.sqrt(a)", "math.sqrt")
  expect not is_declared("def len(a): pass\nlen(a)", "len")
  expect is_declared("def len(a): pass\nlen(a)", "__main__.len")
}

test "a pure function isn't pure when it's told to write to an argument" {
  arguments = each(
    "a, out=b",
    "a, overwrite_input=True",
    "a, **b",
    "a, output=b",
    "a, inplace=True",
    "a, copy=False",
    "a, key=b",
  )
  callee = last_call("import numpy\nnumpy.median({arguments})", declaring("numpy.median"))
  expect callee.cost is none and callee.result is none
}

test "a pure function of NumPy's isn't pure when it's given `out` by position" {
  (function, inputs) = each(
    ("sqrt", "a"),
    ("multiply", "a, b"),
    ("median", "a, 0"),
    ("clip", "a, 0, 1"),
    ("mean", "a, 0, float"),
  )
  call = "import numpy as np\nnp.{function}({inputs}"
  expect is_declared("{call})", "numpy.{function}")
  expect is_declared("{call}, order=c)", "numpy.{function}")
  expect last_call("{call}, c)", declaring("numpy.{function}")).result is none
  expect not is_declared("{call}, c)", "numpy.{function}")
}

test "a function that does its work later can't be declared" {
  function = each("map", "filter", "iter", "open", "itertools.starmap")
  expect not is_declared("{function}(a)", function)
}

test "a declaration says what a function returns, unless that's known to be an iterator" {
  (returns, expected) =
    each((config.Returns.number, Result.number), (config.Returns.array, Result.array))
  settings = declaring("f zip", returns)
  expect last_call("f(a)", settings).result == expected
  expect last_call("zip(a)", settings).result == :iterator
}

test "a well-known function changes nothing, but isn't declared by that" {
  expect last_call("range(n)", Config {}) == CallFacts { name: "range", result: :positions }

  expect last_call("print(a, file=b)", Config {}).result is none
  expect last_call("import numpy\nnumpy.empty(3)", Config {}).result == :array
  expect last_call("import numpy\nnumpy.empty(3, dtype=object)", Config {}).result == :anything
  expect last_call("def f(): yield\nf()", declaring("f")).result == :iterator
}

test "a reduction only gives a number if it's of the whole array" {
  function = each("sum mean median std var min max nanmean nanmedian any all argmax".words().list())
  (name, whole) = each(("numpy.{function}", "numpy.{function}(a"), (".{function}", "a.{function}("))
  settings = declaring(name, returns: :number)
  start = "import numpy\ndef f(a): {whole}"
  expect last_call("{start})", settings).result == :number

  comma = if whole.ends_with("(") { "" } else { ", " }
  expect last_call("{start}{comma}dtype=float)", settings).result == :number

  part = each("0", "(1, 2)", "axis=0", "keepdims=True")
  expect last_call("{start}{comma}{part})", settings).result == :array
}

test "a percentile, or any other function, gives an array if it's given an axis" {
  (name, whole, part) = each(
    ("numpy.percentile", "a, 5", "0"),
    ("stats.skew", "a", "axis=0"),
    ("any", "a", "axis=0"),  // NumPy's, after `from numpy import *`
  )
  settings = declaring(name, returns: :number)
  expect last_call("{name}({whole})", settings).result == :number
  expect last_call("{name}({whole}, {part})", settings).result == :array
}

test "a lambda is declared by the name that it's assigned to" {
  expect is_declared("gauss = lambda x: x\ngauss(a)", "gauss")
  expect not is_declared("gauss = lambda x: x\ngauss = other\ngauss(a)", "gauss")
  expect last_call("each = lambda a: (x for x in a)\neach(a)", declaring("each")).result
    == :iterator
}

// NumPy's universal functions, by how many inputs come before `out`.
const unary = """
  negative positive absolute abs fabs rint sign conj conjugate exp exp2 log log2 log10 expm1 log1p
  sqrt square cbrt reciprocal sin cos tan arcsin arccos arctan sinh cosh tanh arcsinh arccosh arctanh
  asin acos atan asinh acosh atanh degrees radians deg2rad rad2deg invert bitwise_not bitwise_invert
  bitwise_count logical_not isfinite isinf isnan isnat signbit spacing modf frexp floor ceil trunc
  """

const binary = """
  add subtract multiply matmul divide logaddexp logaddexp2 true_divide floor_divide power pow
  float_power remainder mod fmod divmod heaviside gcd lcm arctan2 atan2 hypot bitwise_and bitwise_or
  bitwise_xor left_shift right_shift bitwise_left_shift bitwise_right_shift greater greater_equal
  less less_equal not_equal equal logical_and logical_or logical_xor maximum minimum fmax fmin
  copysign nextafter ldexp vecdot
  """

test "each of NumPy's universal functions writes into an argument that follows its inputs" {
  (functions, inputs) = each((unary, "a"), (binary, "a, b"))
  function = "numpy.{each(functions.words().list())}"
  expect is_declared("{function}({inputs})", function)
  expect not is_declared("{function}({inputs}, c)", function)
}

test "an array's method takes `out` where the function does" {
  (method, inputs) = each(
    ("clip", "0, 1"),
    ("dot", "b"),
    ("round", "2"),
    ("max", "0"),
    ("any", "0"),
    ("argmax", "0"),
    ("sum", "0, float"),
    ("cumprod", "0, float"),
    ("take", "b, 0"),
  )
  expect is_declared("def f(a): a.{method}({inputs})", ".{method}")
  expect not is_declared("def f(a): a.{method}({inputs}, c)", ".{method}")
  expect not is_declared("numpy.{method}(a, {inputs}, c)", "numpy.{method}")
  expect is_declared("def f(a): a.power({inputs}, c)", ".power")
}

test "np.log1p(a, a) and a.clip(0, 1, a) write into a" {
  expect not is_declared("import numpy as np\nnp.log1p(a, a)", "numpy.log1p")
  expect not is_declared("def f(a): a.clip(0, 1, a)", ".clip")
}

test "NumPy's arguments mean the same, however its function is imported" {
  function = each("sqrt multiply median nanmean sum max clip percentile".words().list())
  ImportStyle { start, name, .. } = each_numpy_import(function)

  // A name that may have several values can't be declared at all.
  can_declare = is_declared("{start}\n{name}(a)", name)
  for arguments in ["a", "a, b", "a, b, c", "a, b, c, d"] {
    plain = result_as_number("import numpy\nnumpy.{function}({arguments})", "numpy.{function}")
    expect result_as_number("{start}\n{name}({arguments})", name)
      == if can_declare { plain } else { none }
  }
}

test "a function that only has the name of NumPy's takes no output or axis by position" {
  ImportStyle { start, name, .. } =
    each_namesake(each("numpy", "numpy.ma", "pylab"), each("multiply", "median"))
  if name.starts_with("camera.") { return }  // It may be an array, whose methods take them too.
  expect result_as_number("{start}\n{name}({each("a, b", "a, b, c")})", name) == :number
}

test "a function that may come from the script's own package takes no axis by position" {
  expect result_as_number("from . import *\nmax(a, b)", "max") == :number
}
