// Which cautions a move gets. report.tests has their words and order, and those about files.
import ./moves { Analysis, declared }
import ./python { Python }

// The cautions about taking `pure(p)` out of the first loop, as their names and lines.
fn caution_lines(body: Str) -> List<(Text, Int)> {
  analysis = Analysis.new(Python.lower("def f(p, q):\n rows = []\n {body}"), declared)
  root = analysis.script.steps.find_where(step => analysis.script.quote(step.span) == "pure(p)")
  analysis.cautions(root else panic("no call"), 0).map(caution => {
    (name, step) = match caution {
      :guarded(step) => ("guarded", step)
      :shared(step) => ("shared", step)
      :looped_over(step) => ("looped over", step)
      :reads_file(step) => ("reads a file", step)
    }

    (copy name, Int(analysis.script.steps[step].span.line))
  })
}

test "leaving a condition or a handler gets a caution" {
  body = each(
    "if q: v = pure(p)",
    "v = q and pure(p)",
    "v = pure(p) if q else 0",
    "v = 0 < q < pure(p)",
    "v = [pure(p) for j in q if j]",
    "if not q: continue\n  v = pure(p)",
    "if not q: return\n  v = pure(p)",
    "if not q: raise q\n  v = pure(p)",
    "if not q: {each("exit", "quit", "sys.exit", "os._exit", "os.abort")}()\n  v = pure(p)",
    "q or sys.exit()\n  v = pure(p)",
    "for y in q: return\n  v = pure(p)",
    "assert q\n  v = pure(p)",
    "try: v = pure(p)\n  except ValueError: pass",
  )
  expect caution_lines("for x in range(9):\n  {body}") == [("guarded", 4)]
}

test "leaving a condition that can return from an earlier loop gets a caution" {
  body = "for x in range(9):\n  for y in q:\n   if y: return\n  v = pure(p)"
  expect caution_lines(body) == [("guarded", 5)]
}

test "a check that ends the program guards what follows it" {
  body = "for x in range(9):\n  if not q: sys.exit('no frames')\n  v = pure(p)"
  expect caution_lines(body) == [("guarded", 4)]
}

test "a condition that's finished with, or that a move stays under, gets no caution" {
  body = each(
    "for x in range(9):\n  if q: v = 0\n  v = pure(p)",
    "for x in range(9):\n  if pure(p): break",
    "for x in range(9):\n  for y in q:\n   if y: break\n  v = pure(p)",
    "if q:\n  for x in range(9): v = pure(p)",
    "for x in range(9): rows.append(pure(p) * x)\n return rows",
  )
  expect caution_lines(body).is_empty()
}

test "a result of unknown type gets a caution if it's handed on or looped over" {
  expect caution_lines("for x in range(9): rows.append(pure(p))\n return rows") == [("shared", 4)]
  expect caution_lines("for x in range(9):\n  for y in pure(p): pass") == [("looped over", 4)]
}

test "a result that the next pass loops over gets a caution" {
  body = "for x in range(9):\n  for y in rows: pass\n  rows = pure(p)"
  expect caution_lines(body) == [("looped over", 4)]
}

test "a result that's looped over anywhere outside its expression gets a caution" {
  use = each("for y in v: pass", "w = [y for y in v]", "a, b = v", "print(*v)")
  (line, body) = each(
    (5, "for x in range(9):\n  v = pure(p)\n  {use}"),
    (4, "for x in range(9):\n  {use}\n  v = pure(p)"),
    (5, "for x in range(9):\n  v = pure(p)\n {use}"),
  )
  expect caution_lines(body) == [("looped over", line)]
}
