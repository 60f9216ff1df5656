// Each way for a script to get at a module's function, as its first lines and the name that it then
// calls.
pub fn each_import(module: Str, function: Str) -> (Text, Text) {
  (package, inner) = module.cut_last('.')
  plain = "import {module}"
  (start, prefix) = each(
    (plain, "{module}."),
    ("import {module} as m", "m."),
    ("from {module} import {function}", ""),
    ("from {module} import {function} as my_{function}", "my_"),
    ("from {module}._impl import {function}", ""),
    ("from {module} import *\nfrom other import *", ""),
    ("from other import {function}\nfrom {module} import *", ""),
    ("try: from {module} import *\nexcept ImportError: from other import {function}", ""),
    (inner.map(name => "from {package} import {name}") else plain, "{inner else module}."),
    (inner.map(_ => "from {package} import *") else plain, "{inner else module}."),
    ("try: import {module} as m\nexcept ImportError: m = None", "m."),
    ("import {module}\nm = {module}", "m."),
  )
  (start, "{prefix}{function}")
}

// Whether those first lines put the module in a variable, through which no call can be declared.
pub fn is_in_variable(start: Str, module: Str) -> Bool { start.ends_with("m = {module}") }

// Each way to get at a function that only has the name of the module's.
pub fn each_namesake(module: Str, function: Str) -> (Text, Text) {
  (start, prefix) = each(
    ("import {module}, other", "other."),
    ("import {module}\nfrom other import *", ""),
    ("from {module} import *\nfrom other import {function}", ""),
    ("from {module} import *\ndef {function}(a): pass", ""),
    ("import {module}\ncamera = make()", "camera."),
  )
  (start, "{prefix}{function}")
}

// Each way to import one of NumPy's functions, or its version for masked arrays, from any module.
pub fn each_numpy_import(function: Str) -> (Text, Text) {
  module = each(
    "numpy",
    "numpy.ma",
    "numpy.ma.extras",
    "numpy.core.fromnumeric",
    "pylab",
    "pylab.ma",
    "pylab.np",
    "matplotlib.pylab",
  )
  each_import(module, function)
}
