import ./python { Python }

fn follows_k(source: Str) -> Bool {
  script = Python.lower(source)
  followed_steps(script).any(named => script.variables[named.variable].name == "k")
}

// The same code at a script's top level, in a function and in a method.
fn each_scope(code: Str) -> Text {
  (start, indent) = each(("", ""), ("def f(p):\n", " "), ("class C:\n def f(p):\n", "  "))
  start + code.lines().map(line => "{indent}{line}\n").join("")
}

const chain = "for i in p:\n k = a\n v = k"

test "a name is followed if each read is in the reach of one of its steps" {
  code = each<Text>(
    chain,
    "k = 0\n{chain}\nk = 1\ndel k",
    "{chain}\n{chain}",
    "{chain}\n if a:\n  while b: v = k",
    "{chain}\n v = [k for j in p], sum(k for j in p), (j for j in k)",
    "{chain}\n v = [k for k in p], lambda k: k, lambda j=k: j",
    "for i in p:\n if a: k = a; v = k\n else: k = b; v = k",
    "for i in p:\n k = 0\n for j in p: k = a; v = k",
  )
  expect follows_k(each_scope(code))
}

test "a name isn't followed if any read is outside the reach of its steps" {
  read = each("v = k", "k += 1", "k[0] = 1", "v = f'\{k}'", "v = [k for j in p]", "k.j: int")
  code = each(
    "{read}\n{chain}",
    "{chain}\n{read}",
    "{chain}\nelse: {read}",
    "for i in p: {read}; k = a",
    "for i in p:\n if a: k = a\n {read}",
    "for i in p:\n try: k = a\n except b: pass\n else: {read}",
    "for i in p: k = j = a; {read}\n{chain}",
  )
  expect not follows_k(each_scope(code))
}

test "a step's own value, a loop's condition and a later pattern are outside its reach" {
  code = each<Text>(
    "for i in p: k = k + 1",
    "while k: k = a",
    "{chain}\nmatch p:\n case k.j: pass",
    "{chain}\nmatch p:\n case k(): pass",
  )
  expect not follows_k(each_scope(code))
}

test "a name isn't followed if a step's reach assigns to it again, before or after the read" {
  again = each(
    "if b: k = 0",
    "k += 1",
    "k, j = p",
    "del k",
    "(k := 0)",
    "[(k := j) for j in p]",
    "for k in p: pass",
    "with p as k: pass",
    "import k",
    "def k(): pass",
    "class k: pass",
    "try: pass\n except b as k: pass",
    "match p:\n  case k: pass",
  )
  rest = each("{again}\n v = k", "v = k\n {again}")
  expect not follows_k(each_scope("for i in p:\n k = a\n {rest}"))
}

test "a name isn't followed if other code uses the variable" {
  use = each(
    "def g(): return k",
    "g = lambda: k",
    "class G: j = k",
    "g = (k for j in p)",
    "locals()",
  )
  expect not follows_k(each_scope("{chain}\n {use}"))
  expect not follows_k("class C:\n for i in p: k = a; v = k")
  expect not follows_k("def f():\n global k\n for i in p: k = a; v = k")
}
