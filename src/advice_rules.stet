// The terms of the claims about the advice.
part of advice

// It isn't kept. It leaves at least one loop, safely, goes as far as it can, and saves something.
pub spec fn Suggestion.is_sound(self, analysis: Analysis) -> Bool {
  is_sound_move(analysis, @root, @move) and @saving.value() > 0
}

spec fn is_sound_move(analysis: Analysis, root: Size, move: Move) -> Bool {
  opaque
  move.left > 0
    and analysis.is_safe(root, move.left)
    and analysis.is_outermost(root, move)
    and not starts_on_kept_line(analysis.script, root)
}

spec fn starts_on_kept_line(script: Script, id: Size) -> Bool {
  script.steps.get(id) is some(step) and script.kept_lines.has(step.span.line)
}

// What one step does as the script stands, less what it does once these suggestions are followed.
spec fn work_saved(analysis: Analysis, sizes: [Estimate], followed: [Suggestion], id: Int) -> Int {
  if not 0 <= id < analysis.script.steps.size { return 0 }
  loops = analysis.loops_around(id).reversed()
  work(analysis, sizes, [], id, loops) - work(analysis, sizes, followed, id, loops)
}

// The step's cost, times the size of each loop that it's still in. `loops` starts at the outermost.
spec fn work(
  analysis: Analysis,
  sizes: [Estimate],
  followed: [Suggestion],
  id: Size,
  loops: [Size],
) -> Int {
  claim if cost_of(analysis, id) == 0 { result == 0 }

  loop_id = loops.last() else return cost_of(analysis, id)
  outer = work(analysis, sizes, followed, id, loops[..loops.size - 1])
  if is_taken_out(analysis, followed, id, loop_id) {
    outer
  } else {
    outer * size_of(sizes, loop_id)
  }
}

spec fn cost_of(analysis: Analysis, id: Size) -> Cost {
  match analysis.script.steps.get(id)?.action {
    some(:item | :arithmetic | :scalar | :choice | :repetition | :collect) => 1
    some(:call(_)) => analysis.calls.declared_cost(id) else 0
    else => 0
  }
}

spec fn size_of(sizes: [Estimate], loop_id: Size) -> Int { sizes.get(loop_id)?.size else 1 }

spec fn is_taken_out(analysis: Analysis, followed: [Suggestion], id: Size, loop_id: Size) -> Bool {
  any suggestion in followed {
    analysis.is_part(id, suggestion.root)
      and leaves(analysis, suggestion.root, suggestion.move, loop_id)
  }
}

spec fn leaves(analysis: Analysis, root: Size, move: Move, loop_id: Size) -> Bool {
  opaque
  loops = analysis.loops_around(root)
  loops[..min(move.left, loops.size)].has(loop_id)
}

// An operator, an index or a declared call, if it costs anything and isn't kept.
spec fn is_calculation(analysis: Analysis, id: Size) -> Bool {
  cost_of(analysis, id) > 0
    and analysis.script.steps[id].action is not :collect
    and not starts_on_kept_line(analysis.script, id)
}

// Whether the step is taken out of each loop short of its obstacle, except those of a single pass.
spec fn goes_far(analysis: Analysis, sizes: [Estimate], followed: [Suggestion], id: Size) -> Bool {
  any move: Move {
    analysis.is_outermost(id, move) and every loop_id in analysis.loops_around(id) {
      if leaves(analysis, id, move, loop_id) and size_of(sizes, loop_id) > 1 {
        is_taken_out(analysis, followed, id, loop_id)
      }
    }
  }
}
