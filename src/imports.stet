// Finds what looks like an object's method but may be an imported function, as xp.copy is after
// xp = numpy.
import ./flows { Flows, Place, Trail }
import ./library
import ./python { Script, Variable }
import ./references { References }

// The steps whose method or attribute may be an imported function.
pub fn find_receivers(script: Script, references: References) -> Set<Size> {
  var imports = List<(Place, Trail)>(), modules = List<(Place, Trail)>()
  for id in 0..script.steps.size {
    if references.full_name(script, id) is some("importlib.import_module" | "builtins.__import__") {
      modules.push((:step(id), ""))
    }

    if not references.is_passed_on(id) { continue }
    variable = leading_import(script, id) else continue
    imports.push((:step(id), ""))
    is_module = variable.importing is :module and script.steps[id].action is :read(_)
    if is_module or references.possible_names(script, id).any(name => library.may_be_module(name)) {
      modules.push((:step(id), ""))
    }
  }

  for id, variable in script.variables {
    if variable.is_attribute and variable.importing is not :nothing {
      modules.push((:variable(id), ""))
    }
  }

  found = flows_with_attributes(script, references)
  (with_import, with_module) = (found.follow(imports + modules), found.follow(modules))
  Set.of(references.prefixes.filter_map((receiver, method) => {
    is_one = leading_import(script, receiver) is not none
      or with_module.any_at(:step(receiver), sighting => sighting.is_whole())
      or with_import.any_at(:attribute(try method), sighting => sighting.is_whole())
    if is_one and not references.is_named(receiver) { receiver } else { none }
  }))
}

// The variable that a dotted name starts with, if that may be an import.
fn leading_import(script: Script, id: Size) -> read Variable? {
  match script.steps[id].action {
    :read(variable) if script.variables[variable].importing is not :nothing =>
      script.variables[variable]
    :attribute(_) => leading_import(script, script.steps[id].operands[0])
    else => none
  }
}

// An attribute may have whatever any object's attribute of that name was given. And what's in a
// module may be another module.
fn flows_with_attributes(script: Script, references: References) -> Flows {
  var found = Flows.new(script, references, declared: Set())
  for id, variable in script.variables {
    if variable.is_attribute { found.join(:variable(id), :attribute(variable.name)) }
  }

  for id, step in script.steps {
    match step.action {
      :store(some(name)) => found.join(:step(step.operands[1]), :attribute(name))
      :attribute(name) => {
        found.join(:attribute(name), :step(id))
        found.pass(step.operands, "", id, "")
      }
      :call(_)
        if references.full_name(script, id) is some("builtins.getattr" | "builtins.staticmethod") =>
          found.pass(step.operands[1..], "", id, "")
      else => {}
    }
  }

  found
}
