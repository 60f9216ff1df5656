import ./advice_model { Expected, Line, Model, Passes }
import ./python { Python }

// Each suggestion, as its expression, the number of loops that it leaves and its saving.
fn advice_for(body: Str) -> List<(Text, Int, Text)> {
  settings = config.parse(`
    {
      "loops": {"frames": 5, "rows": 10, "x": 20},
      "pure": {"slow": {"cost": 1000, "returns": "number"}, "free": {"cost": 0}}
    }
    `)
  source = "for f in frames:\n for y in rows:\n  for x in range(w):\n   {body}"
  analysis = Analysis.new(Python.lower(source), settings)
  advise(analysis, settings, "a.py").suggestions.map(
    suggestion => (
      analysis.script.quote(analysis.script.steps[suggestion.root].span),
      suggestion.move.left,
      suggestion.saving.decimal(),
    )
  )
}

test "an expression that moves as a whole is suggested once, for all of its parts" {
  expect advice_for("v = x * (slow(a) + slow(b))") == [("slow(a) + slow(b)", 3, "{2001 * 999}")]
}

test "a part that goes farther is suggested too, and its cost isn't counted again" {
  expect advice_for("v = slow(a) * f * y * x")
    == [("slow(a)", 3, "{1000 * 999}"), ("slow(a) * f", 2, "995"), ("slow(a) * f * y", 1, "950")]
}

test "neighbors don't share savings" {
  expect advice_for("v = slow(f) * x + slow(y)")
    == [("slow(f)", 2, "995000"), ("slow(y)", 1, "950000")]
}

test "the arguments of an undeclared call can move without it" {
  expect advice_for("print(slow(a), x)") == [("slow(a)", 3, "999000")]
}

test "what saves nothing isn't suggested" {
  body = each("v = 2 * 3", "v = a.b", "v = free(a)", "v = a * x", "raise ValueError(slow(a))")
  expect advice_for(body).is_empty()
}

test "ranking is by saving, and keeps ties in order" {
  ranked = [5, 70, 5, 600].map(saving => Suggestion {
    root: 0,
    move: Move { left: 1, obstacle: none },
    saving: Integer.from_int(saving),
    part_of: none,
  })

  order = rank([0, 1, 2, 3].map(script => Ranked { script, start: 0, suggestion: ranked[script] }))
  expect order.map(entry => entry.script) == [3, 1, 0, 2]
}

test "a comprehension is a loop too" {
  expect advice_for("v = [slow(x) * row for row in rows]") == [("slow(x)", 1, "9000000")]
}

test "a comprehension moves as a whole, with the work of all its passes" {
  whole = "[slow(row) for row in rows]"
  expect advice_for("v = {whole}[x]") == [(whole, 3, "{1001 * 10 * 999}")]
}

test "a part of a comprehension that moves isn't counted again with the comprehension" {
  whole = "[slow(a) * row * f for row in rows]"
  expect advice_for("v = {whole}[x]") == [("slow(a)", 4, "9999000"), (whole, 2, "{3 * 10 * 995}")]
}

test "an f-string or one of its fields can move" {
  expect advice_for("v = f'\{slow(a):\{b}}'") == [("f'\{slow(a):\{b}}'", 3, "{1001 * 999}")]
  expect advice_for("v = f'µ \{slow(a)} \{x}'") == [("slow(a)", 3, "999000")]
}

test "a field that Python misplaces is never misquoted" {
  body = each(
    "v = f'''µ\n\{x}\{slow(a)}'''",
    "v = f'''µµµ\nµ\{x}µ\{slow(\na)}\n'''",
    "v = f'\{x}\{slow(a), 1}'",
  )
  expect advice_for(body).all(found => found.0.replace(" ", "") == "slow(a)")
}

test "a comprehension isn't moved out of its own inner loop" {
  expect advice_for("v = [a for b in x for c in x]").is_empty()
  expect advice_for("v = [slow(b) for b in x for c in rows]")
    == [("slow(b)", 1, "{1000 * 20 * 9 * 1000}")]
}

// `a` is the same everywhere, and the others belong to the three loops, from the outermost.
table Leaf | runs_needed: Int {
  a        | 1
  f        | 5
  y        | 50
  x        | 1000
}

type Formula = leaf(Leaf) | slow(Formula) | product(Formula, Formula)

fn Formula.code(self) -> Text {
  match self {
    :leaf(leaf) => leaf.name
    :slow(inner) => "slow({inner.code()})"
    :product(left, right) => "({left.code()} * {right.code()})"
  }
}

fn Formula.runs_needed(self) -> Int {
  match self {
    :leaf(leaf) => leaf.runs_needed
    :slow(inner) => inner.runs_needed()
    :product(left, right) => max(left.runs_needed(), right.runs_needed())
  }
}

// Each operation runs 1,000 times now, and only needs to run when one of its variables changes.
fn Formula.wasted_work(self) -> Int {
  needless_runs = 1000 - @runs_needed()
  match self {
    :leaf(_) => 0
    :slow(inner) => 1000 * needless_runs + inner.wasted_work()
    :product(left, right) => needless_runs + left.wasted_work() + right.wasted_work()
  }
}

test "the savings add up to exactly the work that's wasted" (formula: Formula) {
  savings =
    advice_for("v = {formula.code()}").map(found => found.2.to_int() else panic("too large"))
  expect savings.sum() == formula.wasted_work()
}

fn expect_as_modeled(lines: [Line]) {
  model = Model.new(lines)
  settings = config.parse(advice_model.settings)
  analysis = Analysis.new(Python.lower(model.source), settings)
  script = analysis.script
  found = advise(analysis, settings, "a.py").suggestions.map(suggestion => Expected {
    code: script.quote(script.steps[suggestion.root].span),
    left: suggestion.move.left,
    saving: suggestion.saving.to_int() else panic("too large"),
    whole: suggestion.part_of.map(root => script.quote(script.steps[root].span)),
    needs: analysis.needs(suggestion.root, analysis.nest(suggestion.root)[suggestion.move.left - 1])
      .map(named => script.variables[named.variable].name),
  })

  expect found == model.suggestions()
  expect found.sum(suggestion => suggestion.saving) == model.wasted_work()
}

type Lines = List<Line> where it.size <= 12

test "in any nest, each suggestion is credited with what it saves on top of its parts" (
  outer: [Passes; 2],
  lines: Lines,
) {
  expect_as_modeled(outer.map(passes => Line.open_loop(passes)) + lines)
}

// Drawn formulas are seldom this deep with each part in a loop of its own.
test "each of a chain of parts gets its own saving, whatever the loops' sizes and the costs" {
  passes: List<Passes> = [each(1, 2), each(1, 3), each(1, 4), 5]
  var formula = advice_model.Formula.variable(4)
  for reach in reverse 1..4 {
    formula = match each(0..4) {
      0 => :slow(:product(formula, :variable(reach)))
      1 => :free(formula)
      2 => :product(:free(:variable(reach)), :slow(formula))
      else => :comprehension(:product(formula, :variable(reach)), 2)
    }
  }

  expect_as_modeled(passes.map(size => Line.open_loop(size)) + [Line.calculate(formula)])
}

test "a named step's saving is counted once, however many suggestions need it" {
  latest = advice_model.Formula.name(0)
  var lines: List<Line> = [:open_loop(2), :open_loop(3), :step(:slow(:variable(each(0, 1, 2))))]
  for _ in 0..2 {
    lines.push(each(Line.open_loop(4), Line.calculate(:slow(latest))))
    lines.push(:step(match each(0..3) {
      0 => latest
      1 => :product(latest, :name(1))
      else => :comprehension(:product(:slow(latest), :variable(2)), 2)
    }))
  }

  expect_as_modeled(lines + [Line.calculate(:slow(latest))])
}

test "a chain goes as far as its kept steps allow, whichever they are" {
  var lines: List<Line> = [:open_loop(2)]
  for _ in 0..3 {
    value = advice_model.Formula.product(:slow(:name(0)), :slow(:variable(4)))
    lines.push(each(Line.step(value), Line.kept_step(value)))
    lines.push(each(Line.open_loop(3), Line.calculate(value)))
  }

  expect_as_modeled(lines + [Line.calculate(:comprehension(:slow(:name(0)), 2))])
}
