// A plain model of the advice for drawn scripts, in which only the loops' variables ever change. It
// finds a move's saving by adding up all of the script's work with that move, and without it.

pub type Passes = Int where 1 <= it <= 5

// Counts outward from the innermost loop around a formula. Past the outermost is `a`, a constant.
pub type Reach = Int where 0 <= it <= 4

pub type Formula =
  | variable(Reach)
  | slow(Formula)
  | free(Formula)
  | undeclared(Formula)
  | product(Formula, Formula)
  | comprehension(Formula, Passes)

pub type Line = open_loop(Passes) | close_loop | calculate(Formula)

pub const settings = `
  {"pure": {"slow": {"cost": 1000, "returns": "number"}, "free": {"cost": 0, "returns": "number"}}}
  `

// `whole` is the smallest other suggestion that contains this one.
pub data Expected { code: Text, left: Int, saving: Int, whole: Text? }

// One operation. Its `path` begins with that of each expression that contains it.
data Part { path: Text, code: Text, cost: Int, loops: List<Int>, loops_needed: Int }

fn Part.contains(self, other: Part) -> Bool { other.path.starts_with(@path) }

fn Part.can_leave(self, depth: Int) -> Bool { @loops_needed <= depth < @loops.size }

pub type Model { pub readonly source: Text = "", parts: List<Part> = [] }

pub fn Model.new(lines: [Line]) -> Model {
  var model = Model {}, loops = List<Int>()
  for at, line in lines {
    indent = " ".repeat(loops.size)
    match line {
      :open_loop(passes) => {
        model.source.add("{indent}for x{loops.size} in range({passes}):\n{indent} pass\n")
        loops.push(passes)
      }
      :close_loop => _ = loops.pop()
      :calculate(formula) => {
        written = model.write(formula, "{at}:", loops)
        model.source.add("{indent}v = {written.code}\n")
      }
    }
  }

  model
}

// `depths` has the loops that a formula has to stay in, where the outermost is 0.
data Written { code: Text, depths: List<Int> }

// Adds a formula's operations to the model, in the order that Python does them.
fn Model.write(edit self, formula: Formula, path: Str, loops: [Int]) -> Written {
  (written, cost) = match formula {
    :variable(reach) => {
      depth = loops.size - 1 - reach
      if depth < 0 { return Written { code: "a", depths: [] } }
      return Written { code: "x{depth}", depths: [depth] }
    }
    :slow(inner) => (@call("slow", inner, path, loops), 1000)
    :free(inner) => (@call("free", inner, path, loops), 0)
    :undeclared(inner) => {
      call = @call("float", inner, path, loops)
      return Written { ..call, depths: List.filled_by(loops.size, depth => depth) }
    }
    :product(left, right) => {
      a = @write(left, "{path}a", loops)
      b = @write(right, "{path}b", loops)
      (Written { code: "({a.code}) * ({b.code})", depths: a.depths + b.depths }, 1)
    }
    :comprehension(inner, passes) => {
      inside = loops + [Int(passes)]
      item = @write(inner, "{path}a", inside)

      // Adding each item to the list is an operation too.
      @parts.push(Part {
        path: "{path}b",
        code: "",
        cost: 1,
        loops: inside,
        loops_needed: inside.size,
      })

      code = "[{item.code} for x{loops.size} in ({"0, ".repeat(passes)})]"
      (Written { code, depths: item.depths.filter(depth => depth < loops.size) }, 0)
    }
  }

  loops_needed = (written.depths.max() else -1) + 1
  @parts.push(Part { path, code: written.code, cost, loops, loops_needed })
  written
}

fn Model.call(edit self, function: Str, argument: Formula, path: Str, loops: [Int]) -> Written {
  written = @write(argument, "{path}a", loops)
  Written { ..written, code: "{function}({written.code})" }
}

fn takes_out(moves: [Part], part: Part, depth: Int) -> Bool {
  moves.any(move => move.contains(part) and move.can_leave(depth))
}

// All that the script does once these moves are made.
fn Model.work(self, moves: [Part]) -> Int {
  @parts.sum(part => {
    var work = part.cost
    for depth, passes in part.loops {
      if not takes_out(moves, part, depth) { work *= passes }
    }

    work
  })
}

// The work that goes away if every operation leaves every loop that it can.
pub fn Model.wasted_work(self) -> Int { @work([]) - @work(@parts) }

// What a move saves on top of the moves of its own parts.
fn Model.saving(self, move: Part, moves: [Part]) -> Int {
  inner = moves.filter(other => move.contains(other) and other != move)
  @work(inner) - @work(inner + [move])
}

pub fn Model.suggestions(self) -> List<Expected> {
  var moves = List<Part>()
  for _, part in reverse @parts {
    depths = List.filled_by(part.loops.size, depth => depth)
    if depths.any(depth => part.can_leave(depth) and not takes_out(moves, part, depth)) {
      moves.insert(0, part)
    }
  }

  listed = moves.filter(move => @saving(move, moves) > 0)
  listed.map(move => Expected {
    code: move.code,
    left: move.loops.size - move.loops_needed,
    saving: @saving(move, moves),
    whole: listed.first_where(other => other != move and other.contains(move))?.code,
  })
}
