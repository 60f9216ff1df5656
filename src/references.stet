// Works out which import, builtin, function or class each step names. That takes only the script's
// own words, so it comes before anything that follows a value or reads the settings.
import ./python { Call, Script, Variable }

// A dotted name, in full and as the script writes it, such as numpy.median and np.median.
pub data Name { full: Text, written: Text }

pub fn Name.dot(self, attribute: Str) -> Name {
  Name { full: "{@full}.{attribute}", written: "{@written}.{attribute}" }
}

pub type References {
  pub readonly names: List<Name?>,  // for each step

  // The steps that only lead to a longer name or a call, as `np` does in np.median(a), each with
  // the name that comes next.
  pub readonly prefixes: Map<Size, Text?>,
}

pub fn References.new(script: Script) -> References {
  var names = List<Name?>(), prefixes = Map<Size, Text?>()
  for step in script.steps {
    names.push(match step.action {
      :read(id) => name_of(script.variables[id])
      :attribute(attribute) => names[step.operands[0]]?.dot(attribute)
      else => none
    })

    match step.action {
      :attribute(attribute) => prefixes[step.operands[0]] = attribute
      :call(call) => prefixes[step.operands[0]] = call.method
      else => {}
    }
  }

  References { names, prefixes }
}

fn name_of(variable: Variable) -> Name? {
  (full, written) = match variable.origin {
    :assigned => return none
    :builtin => ("builtins.{variable.name}", variable.name)
    :unset => (variable.name, variable.name)
    :imported => (variable.imports.full_names[0], variable.name)
    :defined(path) => ("__main__.{path}", path)
  }

  Name { full, written: if variable.is_misleading { full } else { written } }
}

// Whether the step is an import, a function or a class, or something in one.
pub fn References.is_named(self, step: Size) -> Bool { @names[step] is not none }

// Whether the step's value may go elsewhere, as that of `np` does in xp = np but not in np.pi.
pub fn References.is_passed_on(self, step: Size) -> Bool { not @prefixes.has(step) }

// The name to declare a step's value by, or else its method. A declaration of ".copy" is for
// objects, so it doesn't match a module's shutil.copy.
pub fn References.function_name(self, step: Size, method_name: Text?) -> Name? {
  match (@names[step], method_name) {
    (some(base), some(method)) => base.dot(method)
    (some(base), none) => Name {
      full: unlike_method(base.full),
      written: unlike_method(base.written),
    }
    (none, some(method)) => Name { full: ".{method}", written: ".{method}" }
    (none, none) => none
  }
}

// After `from . import copy`, the function's full name would be the method's.
fn unlike_method(name: Str) -> Text {
  if name.cut_last('.').0.is_empty() { "__package__{name}" } else { name }
}

// The full name of the function that the step calls, or .NAME for a method.
pub fn References.full_name(self, script: Script, step: Size) -> Text? {
  :call(call) = script.steps[step].action else return none
  @function_name(script.steps[step].operands[0], call.method)?.full
}

// The full name of the function that the step calls, and of each other that its imports may make
// it. A relative import isn't among the others, since it's never a library's function.
pub fn References.possible_functions(self, script: Script, step: Size) -> List<Text> {
  :call(call) = script.steps[step].action else return []
  own = @full_name(script, step) else return []
  suffix = call.method.map(method => ".{method}") else ""
  var functions = @possible_names(script, script.steps[step].operands[0])
    .filter(name => not name.starts_with("."))
    .map(name => name + suffix)
  functions.push_unique(own)
  functions
}

// The step's full name, and any others that its imports may give it.
pub fn References.possible_names(self, script: Script, step: Size) -> List<Text> {
  var names: List<Text> = match script.steps[step].action {
    :read(id) => script.variables[id].imports.full_names
    :attribute(attribute) =>
      @possible_names(script, script.steps[step].operands[0]).map(base => "{base}.{attribute}")
    else => []
  }

  if @names[step] is some(name) { names.push_unique(name.full) }
  names
}
