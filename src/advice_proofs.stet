// Why the savings that `advise` returns add up to the work that its suggestions take away, and why
// it misses no move.
part of advice

// Each is a sound move, and they run from the end of the script to its start.
spec fn are_sound(analysis: Analysis, choices: [Choice]) -> Bool {
  (every choice in choices { is_sound_move(analysis, choice.root, choice.move) })
    and every at in 1..choices.size { choices[at - 1].root > choices[at].root }
}

// Whether this is the step's operation. One that has no work to save may leave out its loops.
spec fn describes(
  analysis: Analysis,
  sizes: [Estimate],
  choices: [Choice],
  id: Size,
  operation: Operation,
) -> Bool {
  loops = analysis.loops_around(id).reversed()
  if operation.levels.is_empty() { return cost_of(analysis, id) == 0 or loops.is_empty() }
  operation.cost == cost_of(analysis, id)
    and operation.levels.size == loops.size
    and every at, level in operation.levels {
      level.size == size_of(sizes, loops[at])
        and is_left_by(analysis, choices, id, loops[at], level.left_by)
    }
}

// Whether this choice takes the step out of the loop, or if it's none, that no choice does.
spec fn is_left_by(
  analysis: Analysis,
  choices: [Choice],
  id: Size,
  loop_id: Size,
  by: Size?,
) -> Bool {
  if by is some(index) {
    index < choices.size and takes_out(analysis, choices[index], id, loop_id)
  } else {
    every choice in choices { not takes_out(analysis, choice, id, loop_id) }
  }
}

spec fn takes_out(analysis: Analysis, choice: Choice, id: Size, loop_id: Size) -> Bool {
  analysis.is_part(id, choice.root) and leaves(analysis, choice.root, choice.move, loop_id)
}

// Each suggestion is one of the choices, and each choice that has a saving is suggested.
spec fn lists_what_saves(suggestions: [Suggestion], choices: [Choice], shares: [Integer]) -> Bool {
  shares.size == choices.size
    and (every suggestion in suggestions {
      any choice in choices {
        choice.root == suggestion.root and choice.move == suggestion.move
      }
    })
    and every at, choice in choices {
      if shares[at].value() > 0 {
        any suggestion in suggestions {
          choice.root == suggestion.root and choice.move == suggestion.move
        }
      }
    }
}

proof fn saves_the_same(
  analysis: Analysis,
  sizes: [Estimate],
  plan: Plan,
  shares: [Integer],
  suggestions: [Suggestion],
) {
  require plan.operations.size == analysis.script.steps.size
  require every id, operation in plan.operations {
    describes(analysis, sizes, plan.choices, id, operation)
      and savings.is_credited(shares, operation.cost, operation.levels)
  }

  require lists_what_saves(suggestions, plan.choices, shares)
  claim plan.operations.sum(
    op => savings.work_now(op.cost, op.levels) - savings.work_left(op.cost, op.levels)
  )
    == range_list(0, analysis.script.steps.size)
      .sum(id => work_saved(analysis, sizes, suggestions, id))

  prove every id, op in plan.operations {
    savings.work_now(op.cost, op.levels) - savings.work_left(op.cost, op.levels)
      == work_saved(analysis, sizes, suggestions, id)
  } by {
    step_saves_the_same(analysis, sizes, plan.choices, shares, suggestions, id, op)
  }
}

proof fn step_saves_the_same(
  analysis: Analysis,
  sizes: [Estimate],
  choices: [Choice],
  shares: [Integer],
  suggestions: [Suggestion],
  id: Size,
  op: Operation,
) {
  require id < analysis.script.steps.size and describes(analysis, sizes, choices, id, op)
  require savings.is_credited(shares, op.cost, op.levels)
  require lists_what_saves(suggestions, choices, shares)
  claim savings.work_now(op.cost, op.levels) - savings.work_left(op.cost, op.levels)
    == work_saved(analysis, sizes, suggestions, id)

  if not op.levels.is_empty() {
    works_the_same(
      analysis,
      sizes,
      suggestions,
      id,
      analysis.loops_around(id).reversed(),
      op.levels,
    )
  }
}

// A choice that was dropped only leaves loops of one pass, or only has steps that cost nothing.
proof fn works_the_same(
  analysis: Analysis,
  sizes: [Estimate],
  suggestions: [Suggestion],
  id: Size,
  loops: [Size],
  levels: [Level],
) {
  spec cost = cost_of(analysis, id)

  require levels.size == loops.size
  require every at, level in levels {
    level.size == size_of(sizes, loops[at])
      and (cost == 0
        or level.size == 1
        or (level.left_by is not none) == is_taken_out(analysis, suggestions, id, loops[at]))
  }

  claim savings.work_now(cost, levels) == work(analysis, sizes, [], id, loops)
  claim savings.work_left(cost, levels) == work(analysis, sizes, suggestions, id, loops)

  if loops.size > 0 {
    works_the_same(
      analysis,
      sizes,
      suggestions,
      id,
      loops[..loops.size - 1],
      levels[..levels.size - 1],
    )
  }
}

// Whether some choice takes the calculation out of each loop that it can leave.
spec fn is_covered(analysis: Analysis, id: Size, operation: Operation) -> Bool {
  if not is_calculation(analysis, id) or analysis.loops_around(id).is_empty() { return true }
  any move: Move { is_covered_for(analysis, id, move, operation.levels) }
}

spec fn is_covered_for(analysis: Analysis, id: Size, move: Move, levels: [Level]) -> Bool {
  loops = analysis.loops_around(id).reversed()
  analysis.is_outermost(id, move) and levels.size == loops.size and every at, level in levels {
    if leaves(analysis, id, move, loops[at]) { level.left_by is not none }
  }
}

proof fn misses_none(
  analysis: Analysis,
  sizes: [Estimate],
  plan: Plan,
  shares: [Integer],
  suggestions: [Suggestion],
) {
  require plan.operations.size == analysis.script.steps.size
  require every id, operation in plan.operations {
    describes(analysis, sizes, plan.choices, id, operation)
      and is_covered(analysis, id, operation)
      and savings.is_credited(shares, operation.cost, operation.levels)
  }

  require lists_what_saves(suggestions, plan.choices, shares)
  claim every id in 0..analysis.script.steps.size {
    if is_calculation(analysis, id) { goes_far(analysis, sizes, suggestions, id) }
  } by {
    misses_no_loop(analysis, sizes, plan.choices, shares, suggestions, id, plan.operations[id])
  }
}

proof fn misses_no_loop(
  analysis: Analysis,
  sizes: [Estimate],
  choices: [Choice],
  shares: [Integer],
  suggestions: [Suggestion],
  id: Size,
  op: Operation,
) {
  require is_calculation(analysis, id) and is_covered(analysis, id, op)
  require describes(analysis, sizes, choices, id, op)
  require savings.is_credited(shares, op.cost, op.levels)
  require lists_what_saves(suggestions, choices, shares)
  claim goes_far(analysis, sizes, suggestions, id)

  if analysis.loops_around(id).is_empty() {
    prove analysis.is_outermost(id, Move { left: 0, obstacle: none })
  }
}
