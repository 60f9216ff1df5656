import ./calls { is_declared, last_call, result_as_number }
import ./config { Config }
import ./import_styles { ImportStyle, each_import }

test "a method's declaration doesn't cover a function, however it's imported" {
  ImportStyle { start, name, .. } = each_import(each("shutil", "numpy", "numpy.ma"), "copy")
  expect not is_declared("{start}\n{each("", "def f(): ")}{name}(a)", ".copy")
  expect not is_declared("{start}\nscipy.integrate.quad({name})", "scipy.integrate.quad .copy")
}

test "a function of the script's own package is declared by its name, and not as a method" {
  function = each("copy", "get", "sum")
  source = "from {each(".", "..", ".tools")} import {each(function, "{function} as {function}")}\n{function}(a)"
  expect not is_declared(source, ".{function}")

  name = last_call(source, Config {}).name else panic("--explain names it")
  expect is_declared(source, name)
}

test "a method's declaration doesn't cover an import that a name may have among other values" {
  start = each(
    "try: import cupy as m\nexcept ImportError: import numpy as m",
    "try: from a import m\nexcept ImportError: m = Stub()",
    "try: from a import *\nexcept ImportError: m = None",
    "m = \{}\ndef load():\n global m\n import m",
  )
  expect not is_declared("{start}\ndef f(): {each("m", "m.inner")}.get(a)", ".get")
  expect not is_declared("class C:\n import m\n def f(self): self.m.get(a)", ".get")
}

// Whether .get covers a call on this value, by each route.
fn covers_get(start: Str, value: Str) -> Bool {
  route = each(
    "m = IT\ndef f(): m.get()",
    "def f(): k = m = IT; m.inner.get()",
    "def f(p): (p or IT).get()",
    "def f(p):\n if p is None: p = IT\n p.get()",
    "def f(m=IT): m.get()",
    "f(0, IT)\ndef f(p, m): m.get()",
    "def pick(): return IT\ndef f(): pick().get()",
    "for m in (IT, 0): m.get()",
    "ways = \{}; ways[0] = IT\ndef f(): ways[0].get()",
    "class C:\n m = IT\n def f(self): self.m.get()",
    "C(IT)\nclass C:\n def __init__(self, m): self.m = m\n def f(self): self.m.get()",
    "def f(p): p.get = IT.get; p.get()",
    "class C:\n get = staticmethod(IT.get)\n def f(self): self.get()",
  )
  is_declared("{start}\n{route.replace("IT", value)}", ".get")
}

test "a method's declaration doesn't cover a module that's passed around, by any route" {
  (start, module) = each(
    ("import requests", "requests"),
    ("import numpy", "numpy.random"),
    ("import RPi.GPIO as GPIO", "GPIO"),
    ("from . import client", "client"),
    ("from tools import *", "client"),
    ("import importlib", "importlib.import_module(name)"),
    ("try: import a as http\nexcept ImportError: import b as http", "http"),
  )
  expect not covers_get(start, module)
}

test "a method's declaration covers an object that's passed around, by any route" {
  expect covers_get("import fits\nfrom tools import *", each("\{}", "fits.header(fits)"))
}

test "a method's declaration covers an object that's beside an import, or has a former one's name" {
  code = each(
    "for m in headers: m.get()",
    "m = np; m = \{}; m.get()",
    "m = np.nan if p else \{}; m.get()",
    "\{RED: \{}, 0: np.float32}[RED].get()",
    "f(np, \{})\ndef f(p, m): m.get()",
  )
  expect is_declared("from bands import *\nimport numpy as np\n{code}", ".get")
}

test "a name whose only values are one import and None is that import" {
  (plain, variable, name) = each(
    ("import numpy as np", "np", "np.median"),
    ("import numpy", "numpy", "numpy.median"),
    ("from numpy import median", "median", "median"),
  )
  start = each(
    "try: {plain}\nexcept ImportError: {variable} = None",
    "try: {plain}\nexcept ImportError: other = {variable} = None",
    "try: {plain}\nexcept ImportError: {variable}, other = None, False",
    "{variable}: object = None\nif p: {plain}",
    "{variable} = None\ndef load():\n global {variable}\n {plain}",
  )
  call = "def f(): {name}({each("a", "a, 0", "a, 0, b")})"
  declared = each("numpy.median", name, ".median")
  expect result_as_number("{start}\n{call}", declared)
    == result_as_number("{plain}\n{call}", declared)
  expect not is_declared("{start}\n{variable} = 0\n{call}", declared)
}
