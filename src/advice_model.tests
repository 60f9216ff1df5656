// A plain model of the advice for drawn scripts, in which nothing is changed in place. It finds a
// move's saving by adding up all of the script's work with that move, and without it.

pub type Passes = Int where 1 <= it <= 5

// Counts outward from the innermost loop around a formula. Past the outermost is `a`, a constant.
pub type Reach = Int where 0 <= it <= 4

pub type Formula =
  | variable(Reach)
  | name(Reach)  // counts back through the named steps that reach it
  | slow(Formula)
  | free(Formula)
  | undeclared(Formula)
  | product(Formula, Formula)
  | comprehension(Formula, Passes)

pub type Line =
  | open_loop(Passes)
  | close_loop
  | calculate(Formula)
  | step(Formula)
  | kept_step(Formula)

pub const settings = `
  {"pure": {"slow": {"cost": 1000, "returns": "number"}, "free": {"cost": 0, "returns": "number"}}}
  `

// `whole` is the smallest other suggestion that contains this one.
pub data Expected { code: Text, left: Int, saving: Int, whole: Text?, needs: List<Text> }

// One operation. Its `path` begins with that of each expression that contains it.
data Part {
  path: Text,
  code: Text,
  cost: Int,
  loops: List<Int>,
  loops_needed: Int,
  steps: List<Int>,
}

fn Part.contains(self, other: Part) -> Bool { other.path.starts_with(@path) }

fn Part.can_leave(self, depth: Int) -> Bool { @loops_needed <= depth < @loops.size }

// A named step, which has `depth` loops around it. Its name is s and its number.
data Step { number: Int, depth: Int, value: Written }

pub type Model {
  pub readonly source: Text = "",
  parts: List<Part> = [],
  steps: List<Step> = [],
  in_reach: List<Step> = [],
}

pub fn Model.new(lines: [Line]) -> Model {
  var model = Model {}, loops = List<Int>()
  for at, line in lines {
    indent = " ".repeat(loops.size)
    match line {
      :open_loop(passes) => {
        model.source.add("{indent}for x{loops.size} in range({passes}):\n{indent} pass\n")
        loops.push(passes)
      }
      :close_loop => {
        _ = loops.pop()
        model.in_reach.retain(step => step.depth <= loops.size)
      }
      :step(formula) => {
        step = Step { number: at, depth: loops.size, value: model.write(formula, "{at}:", loops) }
        model.source.add("{indent}s{at} = {step.value.code}\n")
        model.steps.push(step)
        model.in_reach.push(step)
      }
      :kept_step(formula) => {
        // None of its operations can save anything, and its name stays in every loop around it.
        earlier_parts = model.parts.size
        code = model.write(formula, "{at}:", loops).code
        model.parts.truncate(earlier_parts)
        model.source.add("{indent}s{at} = {code}  # hoist: keep\n")
        value = Written { code, depths: List.filled_by(loops.size, depth => depth) }
        model.in_reach.push(Step { number: at, depth: loops.size, value })
      }
      :calculate(formula) => {
        written = model.write(formula, "{at}:", loops)
        model.source.add("{indent}v = {written.code}\n")
      }
    }
  }

  model
}

// `depths` has the loops that a formula has to stay in, where the outermost is 0. `steps` has the
// named steps that it reads, directly or not.
data Written { code: Text, depths: List<Int>, steps: List<Int> = [] }

// Adds a formula's operations to the model, in the order that Python does them.
fn Model.write(edit self, formula: Formula, path: Str, loops: [Int]) -> Written {
  (written, cost) = match formula {
    :variable(reach) => {
      depth = loops.size - 1 - reach
      if depth < 0 { return Written { code: "a", depths: [] } }
      return Written { code: "x{depth}", depths: [depth] }
    }
    :name(back) => {
      step = @in_reach.get(@in_reach.size - 1 - back) else return Written { code: "a", depths: [] }
      return Written {
        ..step.value,
        code: "s{step.number}",
        steps: step.value.steps + [step.number],
      }
    }
    :slow(inner) => (@call("slow", inner, path, loops), 1000)
    :free(inner) => (@call("free", inner, path, loops), 0)
    :undeclared(inner) => {
      call = @call("float", inner, path, loops)
      return Written { ..call, depths: List.filled_by(loops.size, depth => depth) }
    }
    :product(left, right) => {
      a = @write(left, "{path}a", loops)
      b = @write(right, "{path}b", loops)
      code = "({a.code}) * ({b.code})"
      (Written { code, depths: a.depths + b.depths, steps: a.steps + b.steps }, 1)
    }
    :comprehension(inner, passes) => {
      inside = loops + [Int(passes)]
      item = @write(inner, "{path}a", inside)

      // Adding each item to the list is an operation too.
      @parts.push(Part {
        path: "{path}b",
        code: "",
        cost: 1,
        loops: inside,
        loops_needed: inside.size,
        steps: [],
      })

      code = "[{item.code} for x{loops.size} in ({"0, ".repeat(passes)})]"
      (Written { ..item, code, depths: item.depths.filter(depth => depth < loops.size) }, 0)
    }
  }

  loops_needed = (written.depths.max() else -1) + 1
  @parts.push(Part { path, code: written.code, cost, loops, loops_needed, steps: written.steps })
  written
}

fn Model.call(edit self, function: Str, argument: Formula, path: Str, loops: [Int]) -> Written {
  written = @write(argument, "{path}a", loops)
  Written { ..written, code: "{function}({written.code})" }
}

fn takes_out(moves: [Part], part: Part, depth: Int) -> Bool {
  moves.any(move => move.contains(part) and move.can_leave(depth))
}

// All that the script does once these moves are made.
fn Model.work(self, moves: [Part]) -> Int {
  @parts.sum(part => {
    var work = part.cost
    for depth, passes in part.loops {
      if not takes_out(moves, part, depth) { work *= passes }
    }

    work
  })
}

// The work that goes away if every operation leaves every loop that it can.
pub fn Model.wasted_work(self) -> Int { @work([]) - @work(@parts) }

// What a move saves on top of the moves of its own parts.
fn Model.saving(self, move: Part, moves: [Part]) -> Int {
  inner = moves.filter(other => move.contains(other) and other != move)
  @work(inner) - @work(inner + [move])
}

pub fn Model.suggestions(self) -> List<Expected> {
  var moves = List<Part>()
  for _, part in reverse @parts {
    depths = List.filled_by(part.loops.size, depth => depth)
    if depths.any(depth => part.can_leave(depth) and not takes_out(moves, part, depth)) {
      moves.insert(0, part)
    }
  }

  listed = moves.filter(move => @saving(move, moves) > 0)
  listed.map(move => Expected {
    code: move.code,
    left: move.loops.size - move.loops_needed,
    saving: @saving(move, moves),
    whole: listed.first_where(other => other != move and other.contains(move))?.code,
    needs: @steps
      .filter(step => move.steps.has(step.number) and step.depth > move.loops_needed)
      .map(step => "s{step.number}"),
  })
}
