import ./declarations { declaring }
import ./import_styles { ImportStyle, each_import, each_namesake }
import ./python { Python }

fn report_for(source: Str, declared: Str) -> Text {
  text([Findings.new("a.py", Python.lower(source), declaring(declared))], explains: false)
}

// The cautions for a script that has one suggestion.
fn cautions_for(source: Str, declared: Str) -> List<Text> {
  report = report_for(source, declared)
  expect report.lines().count(line => line.starts_with("#")) == 1
  report.lines().filter_map(line => line.strip_prefix("   Careful: ").map(rest => copy rest))
}

fn reads_file(line: Int) -> Text {
  "line {line} reads a file. If that's an open file and not a path, each pass reads something new, so don't move it."
}

// Each of NumPy's functions that takes a path or an open file.
fn reader() -> Str { each("load", "loadtxt", "genfromtxt", "fromfile") }

test "each reader gets a caution, however it's imported" {
  function = reader()
  ImportStyle { start, name, is_in_variable } = each_import("numpy", function)
  source = "def f(p):\n for x in range(9): v = {name}(p)\n{start}"
  if is_in_variable {
    expect report_for(source, "{name} .{function}").starts_with("No repeated work")
  } else {
    expect cautions_for(source, "{name} .{function}") == [reads_file(2)]
  }
}

test "a function that only has a reader's name gets no caution" {
  function = reader()
  ImportStyle { start, name, .. } = each_namesake("numpy", function)
  source = "def f(p):\n for x in range(9): v = {name}(p)\n{start}"
  expect cautions_for(source, "{name} .{function}").is_empty()
}

test "once NumPy is passed around, any object's method of a reader's name gets a caution" {
  function = reader()
  source = "import numpy as np\ndef f(camera, p):\n for x in range(9): v = camera.{function}(p)"
  expect cautions_for(source, ".{function}").is_empty()
  expect cautions_for("{source}\nxp = np", ".{function}") == [reads_file(3)]
}

// `body` begins on line 4, in a loop.
fn cautions_for_reads(body: Str) -> List<Text> {
  names = "np.load np.loadtxt np.genfromtxt np.fromfile np.lib.npyio.load"
  cautions_for("import numpy as np\ndef f(p, q):\n for x in range(9):\n  {body}", names)
}

test "a read needs a caution unless its file is written in it as a string" {
  (file, is_string) = each(
    ("'a.npy'", true),
    ("r'a' '.npy'", true),
    ("b'a.npy'", true),
    ("f'\{p}.npy'", true),
    ("p", false),
    ("p.log", false),
    ("p['log']", false),
    ("p + '.npy'", false),
    ("p or 'a.npy'", false),
    ("LOG", false),
    ("0", false),
  )
  call = match each(0..3) {
    0 => "{reader()}({file}, 'r')"
    1 => "{reader()}({file}, q, dtype=q)"
    else => "{each("loadtxt", "genfromtxt")}(dtype='f', like=q, fname={file})"
  }

  expected: List<Text> = if is_string { [] } else { [reads_file(4)] }
  expect cautions_for_reads("v = np.{call}") == expected
}

test "a file's caution is given once, with the line where the first read that needs it starts" {
  (expression, line) = each(
    ("np.load(*p)", 4),
    ("np.lib.npyio.load(p)", 4),
    ("[np.load(j) for j in p]", 4),
    ("(q *\n np.load(\n p))[0]", 5),
    ("(np.load(p) +\n np.loadtxt(q))", 4),
    ("(np.load('a') +\n np.loadtxt(q))", 5),
    ("np.fromfile(p, count=\n np.load(q))", 4),
    ("(np.load(p) if\n np.load(q) else 0)", 4),
  )
  expect cautions_for_reads("v = {expression}") == [reads_file(line)]
}

test "a read outside the suggestion gets no caution" {
  expect cautions_for_reads("np.load(x); np.load(p * 2, x)").is_empty()
}

test "the caution about a file comes after all the others" {
  cautions = cautions_for_reads("if q: v = np.load(p)\n for y in v: pass\n return v")
  expect cautions.size == 4 and cautions[3] == reads_file(4)
}

// What follows the "Move it" line of `slow`'s entry. `body` begins on line 4, in a loop.
fn notes_in(body: Str) -> List<Text> {
  settings = config.parse(`{"pure": {"slow": {"cost": 99}, "np.load": {"cost": 1}}}`)
  source = "import numpy as np\ndef f(p, q):\n for x in range(9):\n  {body}"
  report = text([Findings.new("a.py", Python.lower(source), settings)], explains: false)
  entry = report.cut_text("\n\n").0.lines()
  expect entry[0].contains(": slow(")
  entry[3..].map(line => copy line.trim())
}

test "a needed step is quoted on one line, shortened, with the line where it starts" {
  expect notes_in("k = (  # gain\n p)\n  j = k{" + k".repeat(20)}\n  v = slow(j)") == [
    "It needs `k = ( p)` on line 4 moved ahead of it.",
    "It needs `j = k{" + k".repeat(13)}...` on line 6 moved ahead of it.",
  ]
}

test "the steps' cautions come in their order, and then the entry's own" {
  notes =
    notes_in("a = np.load(p)\n  z = np.load(p)\n  b = np.load(q)\n  v = q and slow(b, a, x=1) + x")
  expect notes[2..] == [
    "Careful: {reads_file(4)}",
    "Careful: {reads_file(6)}",
    "Careful: line 7 guards it now. Once moved, it always runs, and could raise an error.",
  ]
}

test "a caution isn't repeated for another step on the same line" {
  notes = notes_in("a = np.load(p); b = np.load(q); v = slow(a, b, np.load(p))")
  expect notes[2..] == ["Careful: {reads_file(4)}"]
}

test "an entry warns if a step's result is handed on, even by a step that it doesn't need" {
  notes = notes_in("a = p * 2\n  b = a is None\n  v = slow(b) * x\n  last = a\n return last")
  expect notes[2..] == [
    "Careful: line 8 hands its result to other code. If that's a list or array, copy it on each pass.",
  ]
}
