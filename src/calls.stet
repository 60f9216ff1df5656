// Works out which function each call means, and whether it was declared free of side effects.
import ./callbacks { Callbacks }
import ./config { Config }
import ./imports { Imports }
import ./iterators { Iterators }
import ./library { Result, Special }
import ./python { Call, Script }
import ./references { References }
import ./savings { Cost }

pub data Callee {
  // The name to declare it by, if it has one.
  name: Text?,

  // Only a call that's declared pure has a cost.
  cost: Cost?,

  // This is none if the call may change something.
  result: Result?,
  is_lazy: Bool,  // it may be a library's function that makes an iterator
  may_read_open_file: Bool = false,
}

pub type Calls {
  pub readonly references: References,
  imports: Imports,
  callbacks: Callbacks,
  pub readonly callees: Map<Size, Callee>,
  pub readonly iterators: Iterators,
}

pub fn Calls.new(script: Script, config: Config) -> Calls {
  found_references = References.new(script)
  found_imports = Imports.new(script, found_references)
  var calls = Calls {
    callbacks: Callbacks.new(script, config, found_references, found_imports),
    imports: found_imports,
    references: found_references,
    callees: Map(),
    iterators: Iterators.empty(),
  }

  for id, step in script.steps {
    if step.action is :call(call) {
      calls.callees[id] = calls.identify(script, config, call, step.operands)
    }
  }

  calls.iterators = Iterators.new(script, calls)
  for id, edit callee in calls.callees {
    if callee.cost is not none and calls.iterators.is_returned_to(id) { callee.result = :iterator }
  }

  calls
}

pub fn Calls.callee(self, step: Size) -> read Callee { @callees[step] }

// The cost that the step's call was declared with.
pub spec fn Calls.declared_cost(self, step: Size) -> Cost? { @callees.get(step)?.cost }

// Whether the step is a call that reads a file, which the script doesn't show to be a path.
pub fn Calls.may_read_open_file(self, step: Size) -> Bool {
  @callees.get(step)?.may_read_open_file == true
}

// Whether the step is an import, a function or a class, or something in one.
pub fn Calls.is_named(self, step: Size) -> Bool { @references.is_named(step) }

// Whether the step names a constant or leads to a function that nothing can alter, as math.pi does.
pub fn Calls.is_unalterable(self, step: Size) -> Bool {
  name = @references.names[step] else return false
  if @imports.has_escaped(name.full.cut('.').0) { return false }
  next = @references.prefixes.get(step) else return library.is_constant(name.full)
  library.is_stateless(if next is some(last) { name.dot(last).full } else { name.full })
}

fn Calls.identify(self, script: Script, config: Config, call: Call, operands: [Size]) -> Callee {
  name = @references.function_name(operands[0], call.method)
    else return Callee { name: none, cost: none, result: none, is_lazy: false }

  positional_count = operands.size - 1 - call.keywords.size
  candidates = @references.possible_functions(script, call, operands[0]) + [name.full]
  is_lazy = candidates.any(full => library.makes_iterator(full))

  // A function that's passed as an argument will probably be called, unless it's to len or the
  // like.
  may_call_back = library.result_of(name.full) is none
    and operands[1..].any(operand => @callbacks.may_be_own_undeclared(operand))

  special = @special(script, call, operands[0])
  first = first_argument(call, operands, special?.keyword)
  runs_undeclared = special?.first == :function
    and not (first is some(function) and @callbacks.is_declared_function(function))
  if library.is_lazy(name.full)
      or call.keywords.any(keyword => library.is_unsafe_keyword(keyword))
      or candidates.any(full => library.is_given_output(full, positional_count))
      or @imports.may_be_receiver(operands[0])
      or may_call_back
      or runs_undeclared {
    return Callee { name: none, cost: none, result: none, is_lazy }
  }

  pure = config.declaration(name)
  known = if is_lazy and pure is not none { Result.iterator } else { library.result_of(name.full) }

  holds_objects = operands.any(operand => @is_object_dtype(script, operand))
  usual = match (known, pure?.returns) {
    (some(:iterator), _) => known
    (_, some(:number)) => Result.number
    (some(:array), _) | (_, some(:array)) => if holds_objects {
      Result.anything
    } else {
      Result.array
    }
    (some(_), none) => known
    (none, none) => pure.map(_ => Result.anything)
  }

  is_array = usual is some(:number)
    and candidates.any(full => library.keeps_axes(full, positional_count, call.keywords))
  result = if is_array { Result.array } else { usual }
  may_read_open_file =
    special?.first == :file and not (first is some(file) and call.strings.has(file))
  Callee { name: name.written, cost: pure?.cost, result, is_lazy, may_read_open_file }
}

// The special function that a call may be of. `step` is the call's function or its receiver.
fn Calls.special(self, script: Script, call: Call, step: Size) -> Special? {
  if call.method is some(method) and Special.from_name(method) is some(found) {
    // Once a module is passed around, as in xp = numpy, any object may be that module.
    if @imports.has_escaped(found.module) and not @is_named(step) { return found }
  }

  @references.possible_functions(script, call, step)
    .filter_map(name => library.special(name))
    .first()
}

fn first_argument(call: Call, operands: [Size], keyword: Str?) -> Size? {
  if operands.size > 1 + call.keywords.size { return operands[1] }
  label = try keyword
  call.keywords.find_where(given => given == label).map(at => operands[1 + at])
}

fn Calls.is_object_dtype(self, script: Script, step: Size) -> Bool {
  if @references.names[step] is some(name) {
    return name.full is "builtins.object" | "numpy.object_"
  }

  script.steps[step].action is :constant
    and script.quote(script.steps[step].span) is "'object'" | `"object"` | "'O'" | `"O"`
}
