// What's known about Python's and NumPy's own functions. It never lets a call move, which takes a
// declaration. It only keeps a call such as range(n) from holding back everything around it.

// What a call that changes nothing gives back.
pub type Result =
  | number     // or anything else that can't be changed
  | positions  // a range, which isn't a number when it's an index
  | array      // a new array of numbers
  | items      // a new list, tuple or set of the argument's items
  | container  // a new dict or slice of parts of the arguments
  | total      // a new object that may hold the arguments' items
  | product    // a new object that may hold any part of the arguments
  | iterator   // reads from the arguments later
  | selection  // a new object, or any part of the arguments but an iterator that it has used up
  | anything   // a new object, or any part of the arguments

// Returns none if the function may change something.
pub fn result_of(name: Str) -> Result? {
  if iterator_maker(name) == :harmless { return :iterator }
  (module, some(function)) = name.cut('.') else return none
  match module {
    "builtins" => builtin_result(function)
    "math" | "cmath" => if function == "prod" { :product } else { :number }
    "numpy" => numpy_result(function)
    else => none
  }
}

// How a function's result has parts of its arguments, even if the function may change something.
pub fn handing_on(name: Str) -> Result? {
  match name {
    "collections.OrderedDict" | "collections.defaultdict" => :container
    "collections.deque" | "copy.copy" => :items
    "builtins.next" => :selection
    else => result_of(name)
  }
}

fn builtin_result(function: Str) -> Result? {
  match function {
    "range" => :positions
    "len" | "int" | "float" | "complex" | "bool" | "str" | "repr" | "format" => :number
    "print" | "isinstance" | "any" | "all" | "ord" | "chr" => :number
    "list" | "tuple" | "set" | "frozenset" | "sorted" => :items
    "dict" | "slice" => :container
    "abs" | "round" | "pow" | "divmod" => :total
    "sum" | "min" | "max" => :selection
    "Exception" => :anything
    else => if function.ends_with("Error") { :anything } else { none }
  }
}

fn numpy_result(function: Str) -> Result? {
  match function {
    "zeros" | "ones" | "empty" | "full" | "arange" | "linspace" | "eye" | "array" | "copy" => :array
    "zeros_like" | "ones_like" | "empty_like" | "full_like" => :array
    else => none
  }
}

// The kinds of function that return an iterator or an open file.
type IteratorMaker =
  | harmless      // it's known to change nothing
  | undeclarable  // its result may do any work as it's read from, which no declaration covers

// Even itertools takes a list, since after its import * any name may be one of its functions.
fn iterator_maker(name: Str) -> IteratorMaker? {
  (module, some(function)) = name.cut('.') else return none
  match module {
    "builtins" => match function {
      "enumerate" | "zip" | "reversed" => :harmless
      "map" | "filter" | "iter" | "open" => :undeclarable
      else => none
    }
    "itertools" => match function {
      "product" | "combinations" | "permutations" | "chain" | "count" | "islice" => :harmless
      "accumulate" | "batched" | "chain.from_iterable" | "compress" | "cycle" => :undeclarable
      "combinations_with_replacement" | "dropwhile" | "filterfalse" | "groupby" => :undeclarable
      "pairwise" | "repeat" | "starmap" | "takewhile" | "tee" | "zip_longest" => :undeclarable
      "ifilter" | "ifilterfalse" | "imap" | "izip" | "izip_longest" => :undeclarable
      else => none
    }
    "numpy" if function is "ndindex" | "ndenumerate" => :harmless

    // A method has no module.
    "" | "io" | "codecs" | "gzip" | "bz2" | "lzma" if function == "open" => :undeclarable
    else => none
  }
}

// Whether the function is known to return an iterator or an open file, wherever it's imported from.
pub fn makes_iterator(name: Str) -> Bool {
  (module, some(function)) = name.cut_last('.') else return false
  iterator_maker("{usual_module(module)}.{function}") is not none
}

// Whether the function does its work later, so that declaring it has no effect.
pub fn is_undeclarable(name: Str) -> Bool { iterator_maker(name) == :undeclarable }

// With one of these keywords, even a pure function may write to an argument, share one or call one.
pub fn is_unsafe_keyword(keyword: Str) -> Bool {
  keyword is "out" | "output" | "inplace" | "copy" | "file" | "key" | "**"
    or keyword.starts_with("overwrite")
}

pub type Argument =
  | function  // the call runs it
  | file      // a path, or an open file that the call reads on from

// The functions whose first argument needs a closer look. `keyword` may give it instead.
pub table Special  | module: Str       | keyword: Str? | first: Argument {
  apply_along_axis | "numpy"           | "func1d"      | :function
  apply_over_axes  | "numpy"           | "func"        | :function
  fromfunction     | "numpy"           | "function"    | :function
  reduce           | "functools"       | none          | :function
  quad             | "scipy.integrate" | "func"        | :function
  dblquad          | "scipy.integrate" | "func"        | :function
  curve_fit        | "scipy.optimize"  | "f"           | :function
  brentq           | "scipy.optimize"  | "f"           | :function
  minimize         | "scipy.optimize"  | "fun"         | :function
  least_squares    | "scipy.optimize"  | "fun"         | :function
  load             | "numpy"           | "file"        | :file
  loadtxt          | "numpy"           | "fname"       | :file
  genfromtxt       | "numpy"           | "fname"       | :file
  fromfile         | "numpy"           | "file"        | :file
}

pub fn special(name: Str) -> Special? {
  (module, some(function)) = name.cut_last('.') else return none
  found = try Special.from_name(function)
  if usual_module(module) == found.module { found } else { none }
}

// A function can also be imported from the inner module that defines it. pylab has all of NumPy's
// names, and NumPy itself.
fn usual_module(module: Str) -> Text {
  parts = module.split('.').filter(part => not is_inner_module(part))
  in_pylab = match parts {
    ["pylab", ..] => parts[1..]
    ["matplotlib", "pylab", ..] => parts[2..]
    else => return parts.join(".")
  }

  "numpy" + in_pylab.filter(part => part is not "np" | "numpy").map(part => ".{part}").join("")
}

fn is_inner_module(name: Str) -> Bool {
  name.starts_with("_")
    or name is "core" | "lib" | "numeric" | "shape_base" | "npyio" | "extras"
    or name is "umath" | "multiarray" | "fromnumeric" | "function_base" | "nanfunctions"
    or name is "quadpack" | "minpack" | "zeros"
}

// NumPy also takes `out` by position, as in np.multiply(a, gain, a) or a.clip(0, 1, a).
pub fn is_given_output(name: Str, positional_count: Int) -> Bool {
  (function, argument_count) = as_numpy_call(name, positional_count) else return false
  before_output = match function.trim_prefix("nan") {
    "min" | "max" | "amin" | "amax" | "argmin" | "argmax" | "any" | "all" | "median" => 2
    "round" | "around" | "dot" | "outer" => 2
    "sum" | "prod" | "mean" | "std" | "var" | "cumsum" | "cumprod" => 3
    "clip" | "take" | "percentile" | "quantile" => 3
    _ if name.starts_with(".") => return false
    else => universal_input_count(function) else return false
  }

  argument_count > before_output
}

// These work on each item of an array, and none of them is a method.
fn universal_input_count(function: Str) -> Int? {
  match function {
    "sqrt" | "cbrt" | "square" | "exp" | "exp2" | "expm1" | "log" | "log2" | "log10" | "log1p" => 1
    "sin" | "cos" | "tan" | "arcsin" | "arccos" | "arctan" | "asin" | "acos" | "atan" => 1
    "sinh" | "cosh" | "tanh" | "arcsinh" | "arccosh" | "arctanh" | "asinh" | "acosh" | "atanh" => 1
    "abs" | "absolute" | "fabs" | "negative" | "positive" | "reciprocal" | "sign" | "signbit" => 1
    "floor" | "ceil" | "rint" | "trunc" | "modf" | "frexp" | "spacing" | "conj" | "conjugate" => 1
    "radians" | "degrees" | "deg2rad" | "rad2deg" | "isnan" | "isinf" | "isfinite" | "isnat" => 1
    "logical_not" | "invert" | "bitwise_not" | "bitwise_invert" | "bitwise_count" => 1
    "add" | "subtract" | "multiply" | "divide" | "true_divide" | "floor_divide" | "divmod" => 2
    "mod" | "fmod" | "remainder" | "power" | "pow" | "float_power" | "gcd" | "lcm" => 2
    "hypot" | "arctan2" | "atan2" | "logaddexp" | "logaddexp2" | "matmul" | "vecdot" => 2
    "minimum" | "maximum" | "fmin" | "fmax" | "copysign" | "nextafter" | "ldexp" | "heaviside" => 2
    "less" | "less_equal" | "greater" | "greater_equal" | "equal" | "not_equal" => 2
    "logical_and" | "logical_or" | "logical_xor" | "bitwise_and" | "bitwise_or" | "bitwise_xor" => 2
    "left_shift" | "right_shift" | "bitwise_left_shift" | "bitwise_right_shift" => 2
    else => none
  }
}

// Whether a call reduces an array along some axes only, and so gives an array and not a number.
pub fn keeps_axes(name: Str, positional_count: Int, keywords: [Text]) -> Bool {
  if keywords.any(keyword => keyword is "axis" | "keepdims") { return true }
  (function, argument_count) = as_numpy_call(name, positional_count) else return false
  match function.trim_prefix("nan") {
    "sum" | "prod" | "mean" | "median" | "average" | "std" | "var" | "count_nonzero" | "ptp" =>
      argument_count > 1
    "min" | "max" | "amin" | "amax" | "argmin" | "argmax" | "any" | "all" => argument_count > 1
    "percentile" | "quantile" => argument_count > 2
    else => false
  }
}

// The function's own name, and how many arguments it gets by position. a.mean(0) is np.mean(a, 0).
fn as_numpy_call(name: Str, positional_count: Int) -> (Str, Int)? {
  if name.strip_prefix(".") is some(method) { return (method, positional_count + 1) }
  (module, some(function)) = name.cut_last('.') else return none
  if usual_module(module) is "numpy" | "numpy.ma" { (function, positional_count) } else { none }
}

const stateless_modules: List<Text> = [
  "builtins", "math", "cmath", "statistics", "itertools", "numpy", "scipy",
]

const stateful_prefixes: List<Text> = [
  "builtins.open", "builtins.input", "numpy.random", "numpy.load", "numpy.genfromtxt",
  "numpy.fromfile", "numpy.memmap", "scipy.io", "builtins.eval", "builtins.exec",
  "builtins.locals", "builtins.globals", "builtins.vars",
]

// Whether a function's answer depends on its arguments alone. Any other may read its module's
// state, a file or the script's variables, which makes those its inputs.
pub fn is_stateless(name: Str) -> Bool {
  stateless_modules.has(name.cut('.').0)
    and not stateful_prefixes.any(prefix => name.starts_with(prefix))
}

pub fn is_constant(name: Str) -> Bool {
  name.starts_with("math.")
    or name is "numpy.pi" | "numpy.e" | "numpy.inf" | "numpy.nan" | "numpy.newaxis"
}

// Whether an import may have functions of its own. One that's in capitals is taken to be data.
pub fn may_be_module(name: Str) -> Bool {
  (module, member) = name.cut_last('.')
  last = member else name
  if last == last.upper_ascii() or is_constant(name) { return false }
  usual_module(module) != "numpy"
    or is_inner_module(last)
    or last is "char" | "ctypeslib" | "emath" | "fft" | "linalg" | "ma" | "math" | "matlib"
    or last is "polynomial" | "random" | "rec" | "strings" | "testing"
    // pylab adds these.
    or last is "cbook" | "cm" | "datetime" | "matplotlib" | "mlab" | "mpl" | "np" | "numpy"
    or last is "plt" | "pyplot"
}

// What a method of a list, tuple, set or dict does.
pub type Method = reads | rearranges | adds_arguments | adds_their_parts | adds_default

pub fn container_method(name: Str) -> Method? {
  match name {
    "get" | "keys" | "values" | "items" | "index" | "count" | "copy" => :reads
    "pop" | "popitem" | "remove" | "discard" | "clear" | "sort" | "reverse" => :rearranges
    "append" | "insert" | "add" => :adds_arguments
    "setdefault" => :adds_default
    "extend" | "update" => :adds_their_parts
    else => none
  }
}
