// The script's steps, as one word each.
fn outline(source: Str) -> Text {
  script = Python.lower(source)
  words = script.steps.map(step => match step.action {
    :read(id) => script.variables[id].name
    :bind(id) => "{script.variables[id].name}="
    :may_bind(id) => "{script.variables[id].name}:="
    :call(call) => "call{call.method.map(name => ".{name}") else ""}{call.keywords.join(",")}"
    :attribute(name) => ".{name}"
    :store(attribute) => "store{attribute.map(name => ".{name}") else ""}"
    else => "{step.action}"
  })

  words.filter(word => not word.is_empty()).join(" ")
}

test outline {
  "a[i] * b.c"    => "a i item b .c arithmetic discard"
  "2 * -3"        => "constant constant constant constant discard"
  "[0] * n"       => "constant collection n repetition discard"
  "a.mean(*b)"    => "a b next call.mean discard"
  "f(out=a)"      => "f a callout discard"
  "a if b else c" => "b test a c choice discard"
  "not (a := b)"  => "b a:= scalar discard"
}

test "a step's source is found by bytes, whatever the file's encoding and line ends" {
  script = Python.lower(concat(["# coding: latin-1\r\n'", [0xb5], "'; (a *\r\n  b)\r\n"]))
  step = script.steps.first_where(step => step.action is :arithmetic) else panic("no product")
  expect script.quote(step.span) == "a * b" and step.span.line == 2
}

test "what Python can't parse is refused" {
  expect Python.lower("a\nb +") fails Unreadable { line: 2, reason: "invalid syntax" }
  expect Python.lower([0xff, 0xfe]) fails Unreadable { .. }
  expect Python.lower("for i in 0x{"f".repeat(5000)}: pass") fails Unreadable { .. }
  expect Python.lower([0]) fails Unreadable { .. }
  expect Python.lower("# coding: rot13\na") fails Unreadable { .. }
  expect Python.lower("a" + " + a".repeat(100_000)) fails Unreadable { .. }
}

test "a long sum that Python can parse is read" {
  expect Python.lower("a" + " + a".repeat(2000)).steps.size == 4002
}

test "statements are lowered in the order that Python runs them" {
  expect outline("a, b = b, a") == "b a a= b="
  expect outline("a[i] = b") == "b a i store"
  expect outline("a.c = b") == "b a store.c"
  expect outline("a += b") == "a b update a="
  expect outline("del a") == "constant a="
  expect outline("if a: b\nelse: c") == "a test begin b discard end begin c discard end"
  expect outline("while a: b") == "begin a test b discard again"
  expect outline("for a in b: c") == "b = begin next a= c discard again"
  expect outline("with a as b: c") == "begin a unknown b= c discard end unknown discard"
  expect outline("match a:\n case [b, *c]: pass") == "a release begin foreign b= foreign c= end"
  expect outline("try: a\nexcept b as c: raise")
    == "begin a discard end begin b discard foreign c= release end"
}

test "a pattern reads names too, and so does a target that's only annotated" {
  expect outline("match a:\n case b.c | d(e=\{f.g: 1}): pass")
    == "a release begin b .c discard d discard f .g discard end"
  expect outline("a[i]: b") == "a i discard b discard"
  expect outline("a.c: b") == "a discard b discard"
  expect outline("a: b") == "b discard"
  expect sharing("k = a\ndef f(p):\n match p:\n  case k.kind: pass", "k") == [:fixed]
}

test "a loop's header gives its size, or the names to look it up by" {
  loops = Python.lower("""
    for i, frame in enumerate(frames):
      for y in range(2, 12, 5):
        for x in range(len(frame[y])): pass
    """).loops

  expect loops.map(each_loop => each_loop.parent) == [none, 0, 1]
  expect loops.map(each_loop => each_loop.literal_size) == [none, 2, none]
  expect loops[0].names == ["enumerate(frames)", "frames", "i", "frame"]
  expect loops[2].names == ["range(len(frame[y]))", "len(frame[y])", "frame[y]", "x"]
}

fn origin(source: Str, name: Str) -> Origin? {
  Python.lower(source).variables.first_where(variable => variable.name == name)?.origin
}

// The full name of the import that a name stands for.
fn only_import(source: Str, name: Str) -> Text? {
  variables = Python.lower(source).variables
  found = try variables.first_where(variable => variable.name == name)
  if found.origin is :imported { found.imports.full_names[0] } else { none }
}

test "a name stands for an import only if nothing else assigns to it" {
  expect only_import("import numpy as np", "np") == "numpy"
  expect only_import("from a.b import c as d", "d") == "a.b.c"
  expect only_import("import os.path\nimport os", "os") == "os"
  expect origin("import cupy as np\nimport numpy as np", "np") == :assigned
  expect origin("np.pi", "np") == :unset
  expect origin("import math\nmath = 1", "math") == :assigned
  expect origin("len(a)", "len") == :builtin
  expect origin("len = a", "len") == :assigned
}

// Every variable that has this name, from the outermost.
fn sharing(source: Str, name: Str) -> List<Sharing> {
  Python.lower(source).variables
    .filter(each_one => each_one.name == name)
    .map(found => found.sharing)
}

test "a variable is shared only if another function can see it" {
  expect sharing("k = 1\ndef f(k): return k", "k") == [:local, :local]
  expect sharing("k = 1\ndef f(): return k", "k") == [:fixed]
  expect sharing("for k in a: f = lambda: k", "k") == [:changing]
  expect sharing("k = 1; f = lambda k: k; g = lambda: (k := 2)", "k") == [:local, :local, :local]
  expect sharing("def f():\n global k\n k = 1", "k") == [:changing]
  expect sharing("def f():\n k = 1\n def g():\n  nonlocal k\n  k = 2", "k") == [:changing]
  expect sharing("k = 1\nglobals()", "k") == [:changing]
  expect sharing("k = 1\nvars(a)", "k") == [:local]
}

test "a variable can change at any time once the script reaches it without its name" {
  way = each("locals()", "vars()", "exec(a)", "eval(a)", "sys.modules", "a.f_globals", "__main__")
  expect sharing("k = 1\n{way}", "k") == [:changing]
}

test "a generator expression runs later, unless a builtin uses it up at once" {
  expect sharing("k = 1; g = (k for j in p); k = 2", "k") == [:changing]
  expect sharing("k = 1; g = sum(k for j in p); k = 2", "k") == [:local]
  expect sharing("sum = f; k = 1; g = sum(k for j in p); k = 2", "k") == [:changing]
}

test "a method doesn't see its class's variables, and private names are mangled" {
  expect sharing("k = 1\nclass C:\n k = 2\n def f(self): return k", "k") == [:fixed, :changing]
  expect sharing("_C__k = 1\nclass C:\n def f(self): return __k", "_C__k") == [:fixed]
}

test "a function's body comes after the code that defines it" {
  expect outline("def f(a=b): return a\nc")
    == "discard b release foreign f= c discard enter parameter(\"f.a\") a= a give_back"

  expect origin("def f():\n def g(): yield", "g") == :defined("f.g")
  expect Python.lower("def f():\n def g(): yield").bodies[1].can_pause
}

test "a function's name has no bearing on its variables, even one that symtable gives a scope" {
  name = each("g", "top", "listcomp", "genexpr", "setcomp", "dictcomp")
  (body, expected): (Str, List<Sharing>) = each(
    ("nonlocal k; k = 2", [:local, :changing]),
    ("global k; k = 2", [:changing, :local]),
    ("k = 2", [:local, :local, :local]),
    ("return k", [:local, :fixed]),
  )
  source = "k = 0\ndef f():\n k = 1\n def {name}(a=[j for j in p], b=(j for j in p)): {body}"
  expect sharing(source, "k") == expected
}

test "a quote leaves out a comment" {
  script = Python.lower("(a  # gain\n * b)")
  step = script.steps.first_where(step => step.action is :arithmetic) else panic("no product")
  expect script.quote(step.span) == "a * b"
}

test "a quote is the same code, however its lines are broken" {
  gap = each("\n", "\n\n", " # µ's \"\n", "\n # a\\\n", " \\\n", " #\r\n")
  text =
    each("c", `'#'`, `"it's # \\"`, `'\' # '`, `r'\' #'`, `"""a" # b"""`, `'''#'''`, `f'{c:#x}'`)
  script = Python.lower("'''\n' # '''\nv = (f({text},{gap}b) *{gap}{text})  # '")
  step = script.steps.first_where(step => step.action is :arithmetic) else panic("no product")
  expect script.quote(step.span) == "f({text}, b) * {text}"
}

test "enumerate has the size of what it counts, wherever it starts" {
  expect Python.lower("for i, frame in enumerate(frames, 1): pass").loops[0].names.has("frames")
}

test "each wrapper that keeps a loop's size leads to the name inside it" {
  wrappers = [
    "_",
    "enumerate(_)",
    "enumerate(_, 1)",
    "enumerate(_, start=1)",
    "reversed(_)",
    "sorted(_, key=k)",
    "zip(a, _)",
    "range(len(_))",
  ]
  iterable = each(wrappers).replace("_", each(wrappers)).replace("_", "frames")
  expect Python.lower("for i in {iterable}: pass").loops[0].names.has("frames")
}

// Each named step, and the names that are read in its reach.
fn named_steps(source: Str) -> List<(Text, Text)> {
  script = Python.lower(source)
  script.named_steps.map(named => {
    bind = script.steps[named.bind]
    expect bind.action == :bind(named.variable) and bind.operands == [named.value]

    reads = script.steps[named.reach.first..named.reach.end].filter_map(step => {
      :read(id) = step.action else return none
      script.variables[id].name
    })

    (script.quote(named.span), reads.join(""))
  })
}

test "a named step assigns to one plain name, in a loop" {
  statement = each("k = a", "k: list[a] = (a + b)", "k: [j for j in a] = a, b", "k = lambda: a")
  expect named_steps("{each("for i in p", "while p")}: {statement}; c") == [(statement, "c")]
  expect named_steps(each("", "for i in p: pass\nelse: ", "for i in p:\n def f(): ") + statement)
    .is_empty()
}

test "an assignment isn't a named step unless it gives a value to one plain name" {
  statement = each("k, = a", "k, j = a, b", "k = j = 0", "k += 1", "(k := 1)", "k: int", "k.j = 1")
  expect named_steps("for i in p: {statement}").is_empty()
}

test "a step's reach is the rest of its own block, at any depth" {
  block = "a; k = b; c\n   if d:\n    while e: f"
  (start, end) = each(
    ("if p:", "else: z"),
    ("while p:", "else: z"),
    ("with p:", "z"),
    ("try:", "except z: z\n else: z\n finally: z"),
    ("match p:\n  case 1:", " case z.z: z"),
  )
  expect named_steps("for i in p:\n {start}\n   {block}\n {end}\n z") == [("k = b", "cdef")]
}

// The names that are read in kept code, in order. A % in the source stands for the comment.
fn kept_reads(source: Str) -> Text {
  script = Python.lower(source.replace("%", "# hoist: keep"))
  reads = script.steps.filter(step => script.is_kept(step.span)).filter_map(step => {
    :read(id) = step.action else return none
    script.variables[id].name
  })

  reads.sorted().join("")
}

test "a comment keeps its line if it has `hoist: keep`, spelled just so" {
  (comment, expected) = each(
    ("%", "bc"),
    ("#hoist: keep, it's (open", "bc"),
    ("# noqa: µ  % this", "bc"),
    ("# hoist: keeping this", "bc"),
    ("# Hoist: Keep", ""),
    ("# hoist:keep", ""),
    ("# hoist:  keep", ""),
    ("# hoist:\n# keep", ""),
  )
  expect kept_reads("a\nb; c  {comment}\nd") == expected
}

test "in a string, `hoist: keep` means nothing" {
  text = each(`'%'`, `"it's %"`, `'\' %'`, `r'\' %'`, `f'{b} %'`, "'''\n%\n'''", `"""a" %"""`)
  expect kept_reads("a; {text}  # another comment").is_empty()
}

test "joined lines are kept together, whichever has the comment" {
  joined = each(
    "b(  %\n c)",
    "b[\n %\n\n c]",
    "\{b:\n (c)}  %",
    "b; (\n); (  %\n); c",
    "b + \\\n c  %",
    "b + c \\\n  %",
    "b; '''\n\n'''; c  %",
    "b; 'µ\\\n'; c  %",
    "f'''\{b}\n\n\{c}'''  %",
    "(lambda: b,\n (0 for _ in c))  %",
  )
  expect kept_reads("a\n{joined}\nd".replace("\n", each("\n", "\r\n", "\r"))) == "bc"
}

test "a bracket, a backslash or a quote joins nothing from inside a string or a comment" {
  other = each("'('", "')'", `'\\'`, `"'''"`, "0 # (", "0 # ]", `0 # \`, "0 # '''")
  expect kept_reads("a; {other}\nb; {other} %\nc; {other}") == "b"
}

test "a header's comment keeps its own line, and not the block below" {
  (header, expected) = each(
    ("if a:", "a"),
    ("while (a,\n b):", "ab"),
    ("for _ in a:", "a"),
    ("with a:", "a"),
    ("@a\ndef f(p=b):", "b"),
    ("class C(a):", "a"),
    ("if a: b\nelif c:", "c"),
    ("if a: b\nelse:", ""),
    ("try: a\nexcept b:", "b"),
  )
  expect kept_reads("{header}  %\n z") == expected
  expect kept_reads("{header} z  %") == "{expected}z"
}

test "a comment on a line of its own keeps nothing" {
  expect kept_reads(each("%", "%\na", "a\n%", "a\n  %\nb", "if a:\n %\n b")).is_empty()
}

// Each body's names and parameters, and then what it returns and yields.
fn bodies(source: Str) -> List<Text> {
  script = Python.lower(source)
  script.bodies.map(body => {
    parameters = body.parameters.map(parameter => {
      position = parameter.position.map(at => "@{at}") else ""
      default_value =
        parameter.default_value.map(id => "={script.quote(script.steps[id].span)}") else ""
      "{if parameter.is_variadic { "*" } else { "" }}{parameter.name}{position}{default_value}"
    })

    returns = body.returns.map(id => "returns {script.quote(script.steps[id].span)}")
    yields = body.yields.map(id => "yields {script.quote(script.steps[id].span)}")
    (body.names + parameters + returns + yields).join(" ")
  })
}

test bodies {
  "def f(a, /, b=x, *c, d, e=y, **g): return b"        => ["f a@0 b@1=x *c d e=y *g returns b"]
  "f = lambda a: a"                                    => ["f a@0 returns a"]
  "def f():\n def g(): yield a; yield from b\n return" => ["f", "g returns b yields a"]
  "(a for b in c)"                                     => ["yields a"]
  "class C:\n def __init__(self, a): pass"             => [".__init__ C self a@0"]
  "class C:\n @staticmethod\n def f(a): pass"          => [".f a@0"]
  "return a; yield b"                                  => []
}
