// A way for a script to get at a module's function.
pub data ImportStyle {
  start: Text,  // the script's first lines
  name: Text,   // what it then calls

  // The module is put in a variable, through which no call can be declared.
  is_in_variable: Bool = false,
}

pub fn each_import(module: Str, function: Str) -> ImportStyle {
  if each(false, true) {
    start = "import {module}\nm = {module}"
    return ImportStyle { start, name: "m.{function}", is_in_variable: true }
  }

  (package, inner) = module.cut_last('.')
  plain = "import {module}"
  (start, prefix) = each(
    (plain, "{module}."),
    ("import {module} as m", "m."),
    ("from {module} import {function}", ""),
    ("from {module} import {function} as my_{function}", "my_"),
    ("from {module}._impl import {function}", ""),
    ("from {module} import *\nfrom other import *", ""),
    ("from other import {function}\nfrom {module} import *", ""),
    ("try: from {module} import *\nexcept ImportError: from other import {function}", ""),
    (inner.map(name => "from {package} import {name}") else plain, "{inner else module}."),
    (inner.map(_ => "from {package} import *") else plain, "{inner else module}."),
    ("try: import {module} as m\nexcept ImportError: m = None", "m."),
  )
  ImportStyle { start, name: "{prefix}{function}" }
}

// Each way to get at a function that only has the name of the module's.
pub fn each_namesake(module: Str, function: Str) -> ImportStyle {
  (start, prefix) = each(
    ("import {module}, other", "other."),
    ("import {module}\nfrom other import *", ""),
    ("from {module} import *\nfrom other import {function}", ""),
    ("from {module} import *\ndef {function}(a): pass", ""),
    ("import {module}\ncamera = make()", "camera."),
  )
  ImportStyle { start, name: "{prefix}{function}" }
}

// Each way to import one of NumPy's functions, or its version for masked arrays, from any module.
pub fn each_numpy_import(function: Str) -> ImportStyle {
  module = each(
    "numpy",
    "numpy.ma",
    "numpy.ma.extras",
    "numpy.core.fromnumeric",
    "pylab",
    "pylab.ma",
    "pylab.np",
    "matplotlib.pylab",
  )
  each_import(module, function)
}
