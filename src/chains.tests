import ./declarations { declaring }
import ./python { Python }

// How many loops `pure(k)` leaves, and the steps that it needs.
fn chain_in(source: Str) -> (Int, Text) {
  analysis = Analysis.new(Python.lower(source), declaring("pure zip"))
  script = analysis.script
  root = script.steps.find_where(step => script.quote(step.span) == "pure(k)") else panic("no call")
  left = analysis.move(root).left
  if left == 0 { return (0, "") }
  needs = analysis.needs(root, analysis.nest(root)[left - 1])
  (left, needs.map(named => script.quote(named.span)).join("; "))
}

// `inner` is in a loop over x, which is between `before` and `after` in a loop over y.
fn chain_of(inner: Str, before: Str = "pass", after: Str = "pass") -> (Int, Text) {
  chain_in("""
    def f(p, q):
      rows = []
      for y in range(9):
        {before}
        for x in range(9): {inner}; v = pure(k)
        {after}
      return rows
    """)
}

test "a calculation needs just the steps that it reads, once each and in the script's order" {
  expect chain_of("b = p; z = q; a = b * 2; c = b + 1; k = c + a")
    == (2, "b = p; a = b * 2; c = b + 1; k = c + a")
  expect chain_of("a = 1; k = [a for a in p]") == (2, "k = [a for a in p]")
  expect chain_of("a = 1; k = [a for j in p]") == (2, "a = 1; k = [a for j in p]")
}

test "a step outside the loops that it leaves isn't needed" {
  expect chain_of("k = a * 2", before: "a = p[y]") == (1, "k = a * 2")
  expect chain_of("k = a * 2", before: "a = p[0]") == (2, "a = p[0]; k = a * 2")
}

test "a step whose value has to stay holds back the rest of its chain" {
  start = each(
    "a = x",
    "a = len(p)",
    "a = (j := 1)",
    "a = lambda: 1",
    "a = zip(p, q)",
    "a = p[0]; q[0] = x",
    "a = []; a.append(1)",
    "a = p * 2; b = a; b += 1",
    "a = [0]; rows.append(a)",
  )
  expect chain_of("{start}; k = a is None") == (0, "")
}

test "a step stays in a loop in which anything else assigns to its name" {
  other = each("k = 0", "k, j = p", "del k", "for k in p: pass", "for j in p: k = 1; w = k")
  expect chain_of("k = 1", before: other) == (1, "k = 1")
  expect chain_of("k = 1", after: other) == (1, "k = 1")
}

test "a step stays in a loop whose header, or whose import of *, assigns to its name" {
  start = each("for k in p:", "for x in (k := p):", "while (k := p):", "while p: from a import *;")
  expect chain_in("def pure(a): pass\n{start} k = 1; v = pure(k)") == (0, "")
}

test "an annotation keeps its step only if Python evaluates it, and it can't move" {
  (annotation, can_move) = each(
    ("int", true),
    ("list[int] | None", true),
    ("pure(p)", true),
    ("len(p)", false),
    ("p[x]", false),
    ("kind", false),
  )
  step = "k: {annotation} = 1"
  code = "for x in range(9): kind = int; {step}; v = pure(k)"
  expect chain_in(code).0 == if can_move { 1 } else { 0 }
  expect chain_in("def f(p):\n {code}") == (1, step)
}

test "a kept step holds the rest of its chain in the loops around it, and in no others" {
  keep = "# hoist: keep"
  expect chain_of("k = b", before: "a = {each("1", "p", "p[0]")} {keep}\n    b = a") == (1, "k = b")
  expect chain_of("k = b", before: "a = 1\n    b: int = (\na) {keep}") == (1, "k = b")
  expect chain_in("def f():\n for x in range(9):\n  k = 1 {keep}\n  v = pure(k)") == (0, "")
}

test "kept code doesn't hold back a step that it only reads" {
  expect chain_of("k = a", before: "a = p[0]", after: "b = a * 2  # hoist: keep")
    == (2, "a = p[0]; k = a")
}
