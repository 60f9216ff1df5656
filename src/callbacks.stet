// Finds which functions a value may be, since a call that's given one will probably run it.
//
// A function is only followed through variables and conditionals, in any order. `flows` would
// answer differently: it also goes through collections and calls, where a function is taken on
// trust, and it lets an assignment hide an earlier one. Nor can it say that it has seen all that a
// value may be, which `is_declared_function` needs.
import ./config { Config }
import ./imports { Imports }
import ./library
import ./python { Script, Variable }
import ./references { References }

// Each has an answer for every step.
pub type Callbacks { own_undeclared: List<Bool>, doubtful: List<Bool> }

pub fn Callbacks.new(
  script: Script,
  config: Config,
  references: References,
  imports: Imports,
) -> Callbacks {
  undeclared_methods =
    Set.of(script.methods.map(method => method.name)).filter(name => not config.pure.has(".{name}"))
  users = Users.new(script)
  Callbacks {
    own_undeclared: users.spread(
      id => is_own_undeclared(script, config, references, undeclared_methods, id)
    ),
    doubtful: users.spread(id => is_doubtful(script, config, references, imports, id)),
  }
}

// Whether the step's value may be a function of the script's that isn't declared.
pub fn Callbacks.may_be_own_undeclared(self, step: Size) -> Bool { @own_undeclared[step] }

// Whether all that the step's value may be is a declared function.
pub fn Callbacks.is_declared_function(self, step: Size) -> Bool { not @doubtful[step] }

// What one step says about its own value.
type Answer =
  | yes
  | no
  | inherited  // yes if that's so of an operand, or for a read, of anything given to its variable

fn is_own_undeclared(
  script: Script,
  config: Config,
  references: References,
  undeclared_methods: Set<Text>,
  id: Size,
) -> Answer {
  if references.names[id] is some(name) and config.declaration(name) is not none { return :no }
  match script.steps[id].action {
    :foreign if not script.steps[id].operands.is_empty() => :yes  // a def or a lambda
    :attribute(attribute) if undeclared_methods.has(attribute) => :yes
    :read(variable) if script.variables[variable].origin is :defined(_) => :yes
    :read(_) | :choice | :may_bind(_) => :inherited
    else => :no
  }
}

// Whether the step's value may be anything but a declared function.
fn is_doubtful(
  script: Script,
  config: Config,
  references: References,
  imports: Imports,
  id: Size,
) -> Answer {
  step = script.steps[id]
  name = match step.action {
    :read(variable) if is_only_assigned(script.variables[variable]) => return :inherited
    :choice => return :inherited
    :test => return :no  // A conditional takes its test, but never gives that back.
    :attribute(_) if imports.may_be_receiver(step.operands[0]) => none
    :attribute(attribute) => references.function_name(step.operands[0], attribute)
    else => references.names[id]
  }

  found = name else return :yes
  if config.declaration(found) is none or library.is_undeclarable(found.full) { :yes } else { :no }
}

// Whether its assignments show all that a variable may be. One that has a builtin's name may still
// be the builtin.
fn is_only_assigned(variable: Variable) -> Bool {
  variable.origin is :assigned and variable.sharing is not :changing and not variable.is_misleading
}

// The step that takes each step's value, and the steps that read each variable.
type Users { script: read Script, takers: List<Size?>, readers: List<List<Size>> }

fn Users.new(script: Script) -> Users {
  var takers = List<Size?>.filled(script.steps.size, none)
  var readers = List.filled(script.variables.size, List<Size>())
  for id, step in script.steps {
    for operand in step.operands { takers[operand] = id }
    if step.action is :read(variable) { readers[variable].push(id) }
  }

  Users { script, takers, readers }
}

// For each step, whether its answer is yes, or it inherits one.
fn Users.spread(self, answer: fn(Size) -> Answer) -> List<Bool> {
  var answers = List.filled_by(@script.steps.size, answer)
  var waiting = List<Size>(), is_reached = List.filled(@script.variables.size, false)
  for id, given in answers {
    if given is :yes { waiting.push(id) }
  }

  while waiting.pop() is some(id) {
    taker = @takers[id] else continue
    inherit(edit answers, edit waiting, taker)
    if @script.steps[taker].action is :bind(variable) | :may_bind(variable)
        and not is_reached[variable] {
      is_reached[variable] = true
      for reader in @readers[variable] { inherit(edit answers, edit waiting, reader) }
    }
  }

  answers.map(found => found is :yes)
}

fn inherit(edit answers: List<Answer>, edit waiting: List<Size>, heir: Size) {
  if answers[heir] is :inherited {
    answers[heir] = :yes
    waiting.push(heir)
  }
}
