// Decides how many loops a calculation can leave, given what each step of a script may change.

// The steps of one loop, from `first` up to but not including `end`.
pub data Steps { first: Size, end: Size }

// The first and the last step of a loop that may change something.
data Extent { first: Size, last: Size }

// What each step may change, with a summary for each loop so that a question needn't search it.
pub type Changes<T: Key + Plain> {
  pub readonly by_step: List<Set<T>>,
  pub readonly loops: List<Steps>,
  by_loop: List<Map<T, Extent>>,
}
  claim @by_loop.size == @loops.size
  claim every id, steps in @loops { summarizes(@by_loop[id], @by_step, steps) }

spec fn changes_at<T: Key + Plain>(by_step: [Set<T>], steps: Steps, step: Int, thing: T) -> Bool {
  steps.first <= step < steps.end and 0 <= step < by_step.size and by_step[step].has(thing)
}

// A summary has all that the loop changes and no more, each with the extent of its changes.
spec fn summarizes<T: Key + Plain>(
  summary: Map<T, Extent>,
  by_step: [Set<T>],
  steps: Steps,
) -> Bool {
  (every thing, extent in summary { changes_at(by_step, steps, extent.first, thing) })
    and every step in steps.first..min(steps.end, by_step.size) {
      every thing in by_step[step] {
        summary.get(thing) is some(extent) and extent.first <= step <= extent.last
      }
    }
}

fn summarize<T: Key + Plain>(by_step: [Set<T>], steps: Steps) -> Map<T, Extent> {
  require steps.end <= by_step.size
  claim summarizes(result, by_step, steps)

  var summary = Map<T, Extent>()
  for step in steps.first..steps.end {
    for thing in by_step[step] {
      summary.get_or_insert(thing, Extent { first: step, last: step }).last = step
    }
  }

  summary
}

pub fn Changes.new<T: Key + Plain>(
  take by_step: List<Set<T>>,
  take loops: List<Steps>,
) -> Changes<T> {
  claim identical(result.by_step, old by_step) and result.loops == old loops

  by_loop = loops.map(steps => summarize(by_step, steps))
  Changes { by_step, loops, by_loop }
}

// Whether this step of the loop may change the thing, and no other may.
pub fn Changes.is_only_change(self, id: Size, step: Size, thing: T) -> Bool {
  require id < @loops.size
  claim if result {
    every other: Int {
      changes_at(@by_step, @loops[id], other, thing) == (other == step)
    }
  }

  @by_loop[id].get(thing) == Extent { first: step, last: step }
}

// Why a calculation can't leave a loop: this step of the loop may change this input.
pub data Conflict<T> { step: Size, input: T }

// A calculation leaves its `left` innermost loops. If that isn't all of them, `conflict` says why.
pub data Placement<T> { left: Size, conflict: Conflict<T>? }

// `nest` has the loops around the calculation, innermost first. `is_excused` says whether what
// changes an input will leave that loop too.
pub fn Changes.place(
  self,
  inputs: [T],
  nest: [Size],
  is_excused: fn(Size, T) -> Bool,
) -> Placement<T> {
  require every id in nest { id < @loops.size }
  claim result.left <= nest.size

  // **Safe.** No step of any loop that it leaves may change an input that isn't excused.
  claim every id in nest[..result.left] {
    every step in 0..@by_step.size {
      every input in inputs {
        is_excused(id, input) or not changes_at(@by_step, @loops[id], step, input)
      }
    }
  }

  // **Outermost.** It only stops at a loop that may change an input.
  claim (result.conflict is none) == (result.left == nest.size)
  claim if result.conflict is some(conflict) {
    inputs.has(conflict.input)
      and not is_excused(nest[result.left], conflict.input)
      and changes_at(@by_step, @loops[nest[result.left]], conflict.step, conflict.input)
  }

  for left, id in nest {
    for input in inputs {
      if @by_loop[id].get(input) is some(extent) and not is_excused(id, input) {
        return Placement { left, conflict: Conflict { step: extent.first, input } }
      }
    }
  }

  Placement { left: nest.size, conflict: none }
}
