// Decides how many loops a calculation can leave, given what each step of a script may change.

// The steps of one loop, from `first` up to but not including `end`.
pub data Steps { first: Size, end: Size }

// What each step may change, with a summary for each loop so that a question needn't search it.
pub type Changes<T: Key + Plain> {
  pub readonly by_step: List<Set<T>>,
  pub readonly loops: List<Steps>,
  by_loop: List<Map<T, Size>>,
}
  claim @by_loop.size == @loops.size
  claim every id, steps in @loops { summarizes(@by_loop[id], @by_step, steps) }

spec fn changes_at<T: Key + Plain>(by_step: [Set<T>], steps: Steps, step: Int, thing: T) -> Bool {
  steps.first <= step < steps.end and 0 <= step < by_step.size and by_step[step].has(thing)
}

// A summary has all that the loop changes and no more, each with a step that changes it.
spec fn summarizes<T: Key + Plain>(summary: Map<T, Size>, by_step: [Set<T>], steps: Steps) -> Bool {
  (every thing, step in summary { changes_at(by_step, steps, step, thing) })
    and every step in steps.first..min(steps.end, by_step.size) {
      every thing in by_step[step] { summary.has(thing) }
    }
}

fn summarize<T: Key + Plain>(by_step: [Set<T>], steps: Steps) -> Map<T, Size> {
  require steps.end <= by_step.size
  claim summarizes(result, by_step, steps)

  var summary = Map<T, Size>()
  for step in steps.first..steps.end {
    for thing in by_step[step] {
      if not summary.has(thing) { summary[thing] = step }
    }
  }

  summary
}

pub fn Changes.new<T: Key + Plain>(
  take by_step: List<Set<T>>,
  take loops: List<Steps>,
) -> Changes<T> {
  claim identical(result.by_step, old by_step) and result.loops == old loops

  by_loop = loops.map(steps => summarize(by_step, steps))
  Changes { by_step, loops, by_loop }
}

// Why a calculation can't leave a loop: this step of the loop may change this input.
pub data Conflict<T> { step: Size, input: T }

// A calculation leaves its `left` innermost loops. If that isn't all of them, `conflict` says why.
pub data Placement<T> { left: Size, conflict: Conflict<T>? }

// `nest` has the loops around the calculation, innermost first.
pub fn Changes.place(self, inputs: [T], nest: [Size]) -> Placement<T> {
  require every id in nest { id < @loops.size }
  claim result.left <= nest.size

  // **Safe.** No step of any loop that it leaves may change any of its inputs.
  claim every id in nest[..result.left] {
    every step in 0..@by_step.size {
      every input in inputs { not changes_at(@by_step, @loops[id], step, input) }
    }
  }

  // **Outermost.** It only stops at a loop that may change an input.
  claim (result.conflict is none) == (result.left == nest.size)
  claim if result.conflict is some(conflict) {
    inputs.has(conflict.input)
      and changes_at(@by_step, @loops[nest[result.left]], conflict.step, conflict.input)
  }

  for left, id in nest {
    for input in inputs {
      if @by_loop[id].get(input) is some(step) {
        return Placement { left, conflict: Conflict { step, input } }
      }
    }
  }

  Placement { left: nest.size, conflict: none }
}
