// Finds where the iterators and open files that a script makes may turn up, in any of its
// functions.
import ./callees { Callee }
import ./flows { Flows, Place, Route, Sightings }
import ./library
import ./python { Body, Script }
import ./references { References }
import ./trails { Part }

pub type Iterators {
  library_makers: Set<Size>,  // the calls that may be of a library's function that makes one
  sightings: Sightings,
}

pub fn Iterators.new(
  script: Script,
  references: References,
  callees: Map<Size, Callee>,
) -> Iterators {
  library_makers = Set.of(callees.keys().filter(id => {
    references.possible_functions(script, id).any(name => library.makes_iterator(name))
  }))

  found = flows_through_calls(script, references, callees, library_makers)
  Iterators { sightings: found.follow(origins(script, references, library_makers)), library_makers }
}

// Each iterator that the script makes, and each function whose calls make one.
fn origins(
  script: Script,
  references: References,
  library_makers: Set<Size>,
) -> List<(Place, Part)> {
  var starts = List<(Place, Part)>()
  for id in library_makers { starts.push((:step(id), :whole)) }

  // A library's function may be passed around too, as in map(open, names).
  for id in 0..script.steps.size {
    if not references.is_passed_on(id) { continue }
    if references.possible_names(script, id).any(name => library.makes_iterator(name)) {
      starts.push((:step(id), :result))
    }
  }

  for body in script.bodies {
    if script.steps[body.value].action is :generator { starts.push((:step(body.value), :whole)) }
    if is_own_maker(script, body) { starts.push((:step(body.value), :result)) }
  }

  starts
}

// Whether a function of the script's is where an iterator starts, and doesn't only hand one on.
fn is_own_maker(script: Script, body: Body) -> Bool {
  body.can_pause or body.returns.any(value => {
    imported_builtin_called(script, value) is some(name) and library.makes_iterator(name)
  })
}

// The builtin whose name the step calls, if an import may have taken that name, as in
// `from six.moves import zip`. Only a `return` goes by this. Elsewhere it's a plain import.
fn imported_builtin_called(script: Script, id: Size) -> Text? {
  step = script.steps[id]
  :call(call) = step.action else return none
  :read(called) = script.steps[step.operands[0]].action else return none
  variable = script.variables[called]
  if call.method is not none or variable.imports.full_names.is_empty() { return none }
  "builtins.{variable.name}"
}

// Adds the ways that an iterator gets from a call's arguments to its result.
fn flows_through_calls(
  script: Script,
  references: References,
  callees: Map<Size, Callee>,
  library_makers: Set<Size>,
) -> Flows {
  declared = Set.of(callees.keys().filter(id => callees[id].cost is not none))
  var found = Flows.new(script, references, declared)
  for id, callee in callees {
    arguments = script.steps[id].operands[1..]
    if library_makers.has(id) {
      found.link_view(arguments, id)

      // Reading from it reads from those that it was given.
      found.pass(arguments, :whole, id, :whole)
    } else if callee.stated_result is some(:anything) {
      found.pass(arguments, :whole, id, :whole)
      found.pass(arguments, :item, id, :whole)
    }

    if references.full_name(script, id) == "builtins.map" {
      found.pass(arguments, :result, id, :item)
    }
  }

  found
}

// Whether the step's value may be an iterator that came by this route.
pub fn Iterators.may_be_one(self, step: Size, route: Route) -> Bool {
  @sightings.any_at(
    :step(step),
    sighting => sighting.route == route and sighting.trail.may_be_whole(),
  )
}

// The same, or a collection that holds one at any depth.
pub fn Iterators.may_have_one(self, step: Size, route: Route) -> Bool {
  @sightings.any_at(
    :step(step),
    sighting => sighting.route == route and not sighting.trail.needs_call(),
  )
}

// Whether the step calls a library's function that makes an iterator, or a function of the script's
// whose result may be or hold one.
pub fn Iterators.is_made_by(self, step: Size) -> Bool {
  @library_makers.has(step)
    or @sightings.any_at(:result(step), sighting => not sighting.trail.needs_call())
}
