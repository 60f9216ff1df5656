// Finds the imports that a script passes around, as in xp = numpy, and where they may turn up.
import ./flows { Flows, Place }
import ./library
import ./python { Script, Variable }
import ./references { References }
import ./trails { Part }

// These start from the same steps, but one can't stand for the other. A module that has escaped may
// be anywhere, even in code that can't be seen, so `escaped` doesn't ask where it went. `receivers`
// has to ask, or one xp = numpy would keep every method in the script from being declared.
pub type Imports {
  // The full names of what the script passes around or assigns into, as in math.pi = 3, and of each
  // module whose variable a call may assign to.
  escaped: Set<Text>,

  // The steps that look like an object but may be an import, as `xp` does in xp.copy(a).
  receivers: Set<Size>,
}

pub fn Imports.new(script: Script, references: References) -> Imports {
  Imports {
    escaped: find_escaped(script, references),
    receivers: find_receivers(script, references),
  }
}

// Whether any object may be this module, or its package, and any code may change it.
pub fn Imports.has_escaped(self, module: Str) -> Bool {
  @escaped.has(module) or @escaped.has(module.cut('.').0)
}

// Whether the step's method or attribute may be an imported function, which a method's declaration
// doesn't cover.
pub fn Imports.may_be_receiver(self, step: Size) -> Bool { @receivers.has(step) }

fn find_escaped(script: Script, references: References) -> Set<Text> {
  var escaped = Set<Text>()
  for id in 0..script.steps.size {
    if references.names[id] is some(name) and references.is_passed_on(id) { escaped.add(name.full) }
  }

  for variable in script.variables {
    if variable.is_set_elsewhere and variable.origin is :imported {
      escaped.add(variable.imports.full_names[0].cut('.').0)
    }
  }

  escaped
}

fn find_receivers(script: Script, references: References) -> Set<Size> {
  var imports = List<(Place, Part)>(), modules = List<(Place, Part)>()
  for id in 0..script.steps.size {
    if references.full_name(script, id) is some("importlib.import_module" | "builtins.__import__") {
      modules.push((:step(id), :whole))
    }

    if not references.is_passed_on(id) { continue }
    variable = leading_import(script, id) else continue
    imports.push((:step(id), :whole))
    is_module = variable.imports.kind is :module and script.steps[id].action is :read(_)
    if is_module or references.possible_names(script, id).any(name => library.may_be_module(name)) {
      modules.push((:step(id), :whole))
    }
  }

  for id, variable in script.variables {
    if variable.is_attribute and variable.imports.kind is not :nothing {
      modules.push((:variable(id), :whole))
    }
  }

  found = flows_with_attributes(script, references)
  (with_import, with_module) = (found.follow(imports + modules), found.follow(modules))
  Set.of(references.prefixes.filter_map((receiver, method) => {
    is_one = leading_import(script, receiver) is not none
      or with_module.any_at(:step(receiver), sighting => sighting.trail.may_be_whole())
      or with_import.any_at(:attribute(try method), sighting => sighting.trail.may_be_whole())
    if is_one and not references.is_named(receiver) { receiver } else { none }
  }))
}

// The variable that a dotted name starts with, if that may be an import.
fn leading_import(script: Script, id: Size) -> read Variable? {
  match script.steps[id].action {
    :read(variable) if script.variables[variable].imports.kind is not :nothing =>
      script.variables[variable]
    :attribute(_) => leading_import(script, script.steps[id].operands[0])
    else => none
  }
}

// An attribute may have whatever any object's attribute of that name was given. And what's in a
// module may be another module.
fn flows_with_attributes(script: Script, references: References) -> Flows {
  var found = Flows.new(script, references, declared: Set())
  for id, variable in script.variables {
    if variable.is_attribute { found.join(:variable(id), :attribute(variable.name)) }
  }

  for id, step in script.steps {
    match step.action {
      :store(some(name)) => found.join(:step(step.operands[1]), :attribute(name))
      :attribute(name) => {
        found.join(:attribute(name), :step(id))
        found.pass(step.operands, :whole, id, :whole)
      }
      :call(_)
        if references.full_name(script, id) is some("builtins.getattr" | "builtins.staticmethod") =>
          found.pass(step.operands[1..], :whole, id, :whole)
      else => {}
    }
  }

  found
}
