// Chooses the expressions to suggest, and works out what each would save.
part advice_rules, advice_proofs

import big { Integer }
import ./config { Config, Estimate }
import ./moves { Analysis, Move, Obstacle }
import ./python { Script }
import ./savings { Cost, Level, Operation }

pub data Suggestion {
  root: Size,  // the expression's own step
  move: Move,
  saving: Integer,

  // The suggestion for a larger expression that this one is a part of, by its root.
  part_of: Size?,
}

pub data Advice { suggestions: List<Suggestion>, loop_sizes: List<Estimate> }

// `path` is the script's, for the settings' keys such as night/calibrate.py:12.
pub fn advise(analysis: Analysis, config: Config, path: Str) -> Advice {
  claim every suggestion in result.suggestions { suggestion.is_sound(analysis) }

  // **Counted once.** The savings add up to exactly the work that the script would no longer do.
  claim result.suggestions.sum(suggestion => suggestion.saving.value())
    == range_list(0, analysis.script.steps.size)
      .sum(id => work_saved(analysis, result.loop_sizes, result.suggestions, id))

  // **None missed.** Alone or inside a larger one, each calculation goes as far out as it can.
  claim every id in 0..analysis.script.steps.size {
    if is_calculation(analysis, id) {
      goes_far(analysis, result.loop_sizes, result.suggestions, id)
    }
  }

  // No expression is suggested twice.
  claim every at in 1..result.suggestions.size {
    result.suggestions[at - 1].root < result.suggestions[at].root
  }

  loop_sizes = analysis.script.loops.map(each_loop => {
    config.loop_size("{path}:{each_loop.header.line}", each_loop.literal_size, each_loop.names)
  })

  plan = choose(analysis, loop_sizes)
  shares = savings.share(plan.operations, plan.choices.size)
  suggestions = worthwhile(analysis, plan.choices, shares)
  proof saves_the_same(analysis, loop_sizes, plan, shares, suggestions)
  proof misses_none(analysis, loop_sizes, plan, shares, suggestions)
  Advice { suggestions, loop_sizes }
}

// An expression to move, before it's known what that saves.
data Choice { root: Size, move: Move }

// The choices run from the end of the script to its start. There's an operation for each step.
data Plan { choices: List<Choice>, operations: List<Operation> }

fn choose(analysis: Analysis, loop_sizes: [Estimate]) -> Plan {
  claim are_sound(analysis, result.choices)
  claim result.operations.size == analysis.script.steps.size
  claim every id, operation in result.operations {
    describes(analysis, loop_sizes, result.choices, id, operation)
      and is_covered(analysis, id, operation)
  }

  var choices = List<Choice>()
  var operations = List.filled(analysis.script.steps.size, Operation { cost: 0, levels: [] })

  // The choices that contain the current step, from the outermost. Going backward meets an
  // expression before its parts.
  var around = List<Size>()
  for id in reverse 0..analysis.script.steps.size {
    invariant are_sound(analysis, choices) and every choice in choices { choice.root >= id }
    invariant operations.size == analysis.script.steps.size
    invariant every later in 0..id {
      operations[later].cost == 0 and operations[later].levels.is_empty()
    }

    invariant every done in id..operations.size {
      describes(analysis, loop_sizes, choices, done, operations[done])
    }

    invariant every done in id..operations.size { is_covered(analysis, done, operations[done]) }
    invariant every index in around { index < choices.size }
    invariant every index, choice in choices {
      if analysis.script.steps[choice.root].first < id { around.has(index) }
    }

    cost = own_cost(analysis, id) else continue
    around.retain(index => analysis.script.steps[choices[index].root].first <= id)
    nest = analysis.nest(id)

    // A part is worth naming only if it leaves a loop that its expression doesn't. Adding an item
    // to a comprehension has a cost, but isn't an expression.
    step = analysis.script.steps[id]
    may_suggest = step.action is not :collect and not analysis.script.is_kept(step.span)
    move = if may_suggest { analysis.move(id) } else { Move { left: 0, obstacle: none } }
    if nest[..move.left].any(loop_id => left_by(analysis, choices, around, loop_id) is none) {
      around.push(choices.size)
      choices.push(Choice { root: id, move })
    }

    levels = nest.reversed().map(loop_id => Level {
      size: loop_sizes[loop_id].size,
      left_by: left_by(analysis, choices, around, loop_id),
    })

    prove if may_suggest { is_covered_for(analysis, id, move, levels) }
    operations[id] = Operation { cost, levels }
  }

  Plan { choices, operations }
}

// The choices that save something, in the order of the script.
fn worthwhile(analysis: Analysis, choices: [Choice], shares: [Integer]) -> List<Suggestion> {
  proved require shares.size == choices.size
  proved require are_sound(analysis, choices) and every share in shares { share.value() >= 0 }
  claim every suggestion in result { suggestion.is_sound(analysis) }
  claim every at in 1..result.size { result[at - 1].root < result[at].root }
  claim result.sum(suggestion => suggestion.saving.value()) == savings.total(shares)
  claim lists_what_saves(result, choices, shares)

  var suggestions = List<Suggestion>(), around = List<Size>()
  for at, choice in choices {
    invariant every done in 1..suggestions.size {
      suggestions[done - 1].root > suggestions[done].root
    }

    // Only shares of zero are skipped, so no saving is lost.
    invariant suggestions.sum(suggestion => suggestion.saving.value())
      == savings.total(shares[..at])
    invariant lists_what_saves(suggestions, choices[..at], shares[..at])

    if shares[at].is_zero() { continue }
    around.retain(whole => analysis.script.steps[whole].first <= choice.root)
    suggestions.push(Suggestion {
      root: choice.root,
      move: choice.move,
      saving: shares[at],
      part_of: around.last(),
    })

    around.push(choice.root)
  }

  suggestions.reversed()
}

// What a step costs apart from its operands. It's none unless the step is a calculation in a loop.
fn own_cost(analysis: Analysis, id: Size) -> Cost? {
  claim if result is some(cost) {
    cost == cost_of(analysis, id)
  } else {
    cost_of(analysis, id) == 0 or analysis.loops_around(id).is_empty()
  }

  step = analysis.script.steps[id]
  if step.repeated_by is none { return none }
  match step.action {
    :item | :arithmetic | :scalar | :choice | :repetition | :collect => 1
    :comprehension => 0
    :call(_) => analysis.calls.callee(id).cost
    else => none
  }
}

// The smallest of the expressions `around` a step that leaves this loop.
fn left_by(analysis: Analysis, choices: [Choice], around: [Size], loop_id: Size) -> Size? {
  proved require every index in around { index < choices.size }
  claim if result is some(index) {
    around.has(index) and leaves(analysis, choices[index].root, choices[index].move, loop_id)
  } else {
    every index in around {
      not leaves(analysis, choices[index].root, choices[index].move, loop_id)
    }
  }

  around.last_where(index => {
    choice = choices[index]
    analysis.nest(choice.root)[..choice.move.left].has(loop_id)
  })
}

pub data HeldBack { root: Size, obstacle: Obstacle }

// The largest expressions that look repeated, but can't leave even their innermost loop. Kept code
// is left out.
pub fn held_back(analysis: Analysis) -> List<HeldBack> {
  claim every held in result { not starts_on_kept_line(analysis.script, held.root) }

  var found = List<HeldBack>(), covered_from = analysis.script.steps.size
  skipped = not_calculations(analysis.script)
  for id, step in reverse analysis.script.steps {
    if id >= covered_from or skipped.has(id) or step.action is :collect { continue }
    if own_cost(analysis, id) is none and step.action is not :call(_) { continue }
    if analysis.script.is_kept(step.span) or not analysis.looks_repeated(id) { continue }

    covered_from = step.first
    if analysis.move(id) is Move { left: 0, obstacle: some(obstacle) } {
      found.push(HeldBack { root: id, obstacle })
    }
  }

  found.reversed()
}

// Nobody expects to move a call that's a statement, a loop's range, or the a[y] of a[y][x] = 0.
fn not_calculations(script: Script) -> Set<Size> {
  Set.of(script.steps.filter_map(step => match step.action {
    :discard | :store(_) => step.operands.first()
    :bind(id) if script.variables[id].name.is_empty() => step.operands.first()
    else => none
  }))
}

// A suggestion, which script it's for, and where in that its expression starts.
pub data Ranked { script: Size, start: Size, suggestion: Suggestion }

// Puts the largest saving first. Equal ones go in the order of the scripts and their code.
pub fn rank(take all: List<Ranked>) -> List<Ranked> {
  claim is_permutation(result, old all)
  claim every at in 1..result.size { not result[at].precedes(result[at - 1]) }

  all.sort_with((a, b) => a.precedes(b))
  all
}

pub fn Ranked.precedes(self, other: Ranked) -> Bool {
  order = @suggestion.saving.compare(other.suggestion.saving)
  if order != 0 { return order > 0 }
  if @script != other.script { @script < other.script } else { @start < other.start }
}
