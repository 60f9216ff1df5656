// Works out which function each call means, and whether it was declared free of side effects.
import ./config { Config, Pure }
import ./imports { Imports }
import ./iterators { Iterators }
import ./library { Result, Special }
import ./python { Call, Script, Variable }
import ./references { Name, References }
import ./savings { Cost }

pub data Callee {
  // The name to declare it by, if it has one.
  name: Text?,

  // Only a call that's declared pure has a cost.
  cost: Cost?,

  // This is none if the call may change something.
  result: Result?,
  is_lazy: Bool,  // it may be a library's function that makes an iterator
  may_read_open_file: Bool = false,
}

pub type Calls {
  pub readonly references: References,
  imports: Imports,

  // The steps whose value may be a function of the script's that isn't declared.
  undeclared_functions: Set<Size>,

  // For each variable, the steps whose values are assigned to it.
  assigned_values: List<List<Size>>,
  pub readonly callees: Map<Size, Callee>,
  pub readonly iterators: Iterators,
}

pub fn Calls.new(script: Script, config: Config) -> Calls {
  found_references = References.new(script)
  var calls = Calls {
    imports: Imports.new(script, found_references),
    references: found_references,
    undeclared_functions: Set(),
    assigned_values: List.filled(script.variables.size, List<Size>()),
    callees: Map(),
    iterators: Iterators.empty(),
  }

  for step in script.steps {
    if step.action is :bind(id) | :may_bind(id) { calls.assigned_values[id].push(step.operands[0]) }
  }

  calls.undeclared_functions = calls.find_undeclared_functions(script, config)
  for id, step in script.steps {
    if step.action is :call(call) {
      calls.callees[id] = calls.identify(script, config, call, step.operands)
    }
  }

  calls.iterators = Iterators.new(script, calls)
  for id, edit callee in calls.callees {
    if callee.cost is not none and calls.iterators.is_returned_to(id) { callee.result = :iterator }
  }

  calls
}

pub fn Calls.callee(self, step: Size) -> read Callee { @callees[step] }

// The cost that the step's call was declared with.
pub spec fn Calls.declared_cost(self, step: Size) -> Cost? { @callees.get(step)?.cost }

// Whether the step is a call that reads a file, which the script doesn't show to be a path.
pub fn Calls.may_read_open_file(self, step: Size) -> Bool {
  @callees.get(step)?.may_read_open_file == true
}

// Whether the step is an import, a function or a class, or something in one.
pub fn Calls.is_named(self, step: Size) -> Bool { @references.is_named(step) }

// Whether the step names a constant or leads to a function that nothing can alter, as math.pi does.
pub fn Calls.is_unalterable(self, step: Size) -> Bool {
  name = @references.names[step] else return false
  if @imports.has_escaped(name.full.cut('.').0) { return false }
  next = @references.prefixes.get(step) else return library.is_constant(name.full)
  library.is_stateless(if next is some(last) { name.dot(last).full } else { name.full })
}

fn declaration(config: Config, name: Name) -> Pure? {
  config.pure.get(name.full) else config.pure.get(name.written)
}

fn Calls.identify(self, script: Script, config: Config, call: Call, operands: [Size]) -> Callee {
  name = @references.function_name(operands[0], call.method)
    else return Callee { name: none, cost: none, result: none, is_lazy: false }

  positional_count = operands.size - 1 - call.keywords.size
  candidates = @references.possible_functions(script, call, operands[0]) + [name.full]
  is_lazy = candidates.any(full => library.makes_iterator(full))

  // A function that's passed as an argument will probably be called, unless it's to len or the
  // like.
  may_call_back = library.result_of(name.full) is none
    and operands[1..].any(operand => @undeclared_functions.has(operand))

  special = @special(script, call, operands[0])
  first = first_argument(call, operands, special?.keyword)
  runs_undeclared = special?.first == :function
    and not (first is some(function) and @is_declared_function(script, config, function))
  if library.is_lazy(name.full)
      or call.keywords.any(keyword => library.is_unsafe_keyword(keyword))
      or candidates.any(full => library.is_given_output(full, positional_count))
      or @imports.may_be_receiver(operands[0])
      or may_call_back
      or runs_undeclared {
    return Callee { name: none, cost: none, result: none, is_lazy }
  }

  pure = declaration(config, name)
  known = if is_lazy and pure is not none { Result.iterator } else { library.result_of(name.full) }

  holds_objects = operands.any(operand => @is_object_dtype(script, operand))
  usual = match (known, pure?.returns) {
    (some(:iterator), _) => known
    (_, some(:number)) => Result.number
    (some(:array), _) | (_, some(:array)) => if holds_objects {
      Result.anything
    } else {
      Result.array
    }
    (some(_), none) => known
    (none, none) => pure.map(_ => Result.anything)
  }

  is_array = usual is some(:number)
    and candidates.any(full => library.keeps_axes(full, positional_count, call.keywords))
  result = if is_array { Result.array } else { usual }
  may_read_open_file =
    special?.first == :file and not (first is some(file) and call.strings.has(file))
  Callee { name: name.written, cost: pure?.cost, result, is_lazy, may_read_open_file }
}

// The special function that a call may be of. `step` is the call's function or its receiver.
fn Calls.special(self, script: Script, call: Call, step: Size) -> Special? {
  if call.method is some(method) and Special.from_name(method) is some(found) {
    // Once a module is passed around, as in xp = numpy, any object may be that module.
    if @imports.has_escaped(found.module) and not @is_named(step) { return found }
  }

  @references.possible_functions(script, call, step)
    .filter_map(name => library.special(name))
    .first()
}

fn first_argument(call: Call, operands: [Size], keyword: Str?) -> Size? {
  if operands.size > 1 + call.keywords.size { return operands[1] }
  label = try keyword
  call.keywords.find_where(given => given == label).map(at => operands[1 + at])
}

// Whether all that the step's value may be is a declared function.
fn Calls.is_declared_function(self, script: Script, config: Config, step: Size) -> Bool {
  @sources(script, step).all(id => {
    found = match script.steps[id].action {
      :attribute(_) if @imports.may_be_receiver(script.steps[id].operands[0]) => none
      :attribute(attribute) => @references.function_name(script.steps[id].operands[0], attribute)
      else => @references.names[id]
    }

    found is some(name) and declaration(config, name) is not none and not library.is_lazy(name.full)
  })
}

// The steps that a value may come from, by way of variables and conditionals.
fn Calls.sources(self, script: Script, step: Size) -> List<Size> {
  var sources = List<Size>(), seen = Set<Size>(), waiting: List<Size> = [step]
  while waiting.pop() is some(id) {
    if not seen.add(id) { continue }
    match script.steps[id].action {
      :read(variable) if is_only_assigned(script.variables[variable]) =>
        waiting.extend(@assigned_values[variable])
      :choice => waiting.extend(script.steps[id].operands)
      :test => {}
      else => sources.push(id)
    }
  }

  sources
}

// Whether its assignments show all that a variable may be. One that has a builtin's name may still
// be the builtin.
fn is_only_assigned(variable: Variable) -> Bool {
  variable.origin is :assigned and variable.sharing is not :changing and not variable.is_misleading
}

fn Calls.is_object_dtype(self, script: Script, step: Size) -> Bool {
  if @references.names[step] is some(name) {
    return name.full is "builtins.object" | "numpy.object_"
  }

  script.steps[step].action is :constant
    and script.quote(script.steps[step].span) is "'object'" | `"object"` | "'O'" | `"O"`
}

fn Calls.find_undeclared_functions(self, script: Script, config: Config) -> Set<Size> {
  methods =
    Set.of(script.methods.map(method => method.name)).filter(name => not config.pure.has(".{name}"))
  var steps = Set<Size>(), variables = Set<Size>()

  // A variable may be read before the step that assigns to it, which takes another round to see.
  loop {
    known = variables.size
    for id, step in script.steps {
      takes_one = step.operands.any(operand => steps.has(operand))
      is_declared = @references.names[id] is some(name) and declaration(config, name) is not none
      is_one = match step.action {
        :foreign => not step.operands.is_empty()
        :read(variable) =>
          variables.has(variable) or script.variables[variable].origin is :defined(_)
        :attribute(attribute) => methods.has(attribute)
        :choice | :may_bind(_) => takes_one
        else => false
      }

      if is_one and not is_declared { steps.add(id) }
      if takes_one and step.action is :bind(variable) | :may_bind(variable) {
        variables.add(variable)
      }
    }

    if variables.size == known { return steps }
  }
}
