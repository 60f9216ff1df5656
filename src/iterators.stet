// Finds where the iterators and open files that a script makes may turn up, in any of its
// functions.
import ./callees { Callee }
import ./flows { Flows, Place, Route, Sightings, Trail }
import ./library
import ./python { Script }
import ./references { References }

pub type Iterators {
  library_makers: Set<Size>,  // the calls that may be of a library's function that makes one
  sightings: Sightings,
}

pub fn Iterators.new(
  script: Script,
  references: References,
  callees: Map<Size, Callee>,
) -> Iterators {
  library_makers = Set.of(callees.keys().filter(id => {
    references.possible_functions(script, id).any(name => library.makes_iterator(name))
  }))

  declared = Set.of(callees.keys().filter(id => callees[id].cost is not none))
  var found = Flows.new(script, references, declared), starts = List<(Place, Trail)>()
  for id, callee in callees {
    arguments = script.steps[id].operands[1..]
    if library_makers.has(id) {
      starts.push((:step(id), ""))
      found.link_view(arguments, id)
      found.pass(arguments, "", id, "")  // Reading from it reads from those that it was given.
    } else if callee.stated_result is some(:anything) {
      found.pass(arguments, "", id, "")
      found.pass(arguments, "[]", id, "")
    }

    if references.full_name(script, id) == "builtins.map" { found.pass(arguments, "()", id, "[]") }
  }

  // A library's function may be passed around too, as in map(open, names).
  for id in 0..script.steps.size {
    if not references.is_passed_on(id) { continue }
    if references.possible_names(script, id).any(name => library.makes_iterator(name)) {
      starts.push((:step(id), "()"))
    }
  }

  for body in script.bodies {
    if script.steps[body.value].action is :generator { starts.push((:step(body.value), "")) }
    if body.is_lazy or body.returns.any(value => calls_stand_in(script, value)) {
      starts.push((:step(body.value), "()"))
    }
  }

  Iterators { library_makers, sightings: found.follow(starts) }
}

// Whether the step calls an import that has taken the name of a builtin such as zip or open.
fn calls_stand_in(script: Script, id: Size) -> Bool {
  step = script.steps[id]
  step.action is :call(call)
    and call.method is none
    and script.steps[step.operands[0]].action is :read(variable)
    and not script.variables[variable].imports.is_empty()
    and library.makes_iterator("builtins.{script.variables[variable].name}")
}

// Whether the step's value may be an iterator that came by this route.
pub fn Iterators.may_be_one(self, step: Size, route: Route) -> Bool {
  @sightings.any_at(:step(step), sighting => sighting.route == route and sighting.is_whole())
}

// The same, or a collection that holds one at any depth.
pub fn Iterators.may_have_one(self, step: Size, route: Route) -> Bool {
  @sightings.any_at(:step(step), sighting => sighting.route == route and not sighting.needs_call())
}

// Whether the step calls a library's function that makes an iterator, or a function of the script's
// whose result may be or hold one.
pub fn Iterators.is_made_by(self, step: Size) -> Bool {
  @library_makers.has(step)
    or @sightings.any_at(:result(step), sighting => not sighting.needs_call())
}
