// Finds where the iterators and open files that a script makes may turn up, in any of its
// functions.
import ./calls { Calls }
import ./flows { Flows, Place, Route, Sightings, Trail }
import ./library
import ./python { Script }

pub type Iterators { sightings: Sightings }

pub fn Iterators.empty() -> Iterators { Iterators { sightings: Sightings.empty() } }

pub fn Iterators.new(script: Script, calls: Calls) -> Iterators {
  declared = Set.of(calls.callees.keys().filter(id => calls.callee(id).cost is not none))
  var found = Flows.new(script, calls.references, declared), starts = List<(Place, Trail)>()
  for id, callee in calls.callees {
    arguments = script.steps[id].operands[1..]
    if callee.is_lazy {
      starts.push((:step(id), ""))
      found.link_view(arguments, id)
      found.pass(arguments, "", id, "")  // Reading from it reads from those that it was given.
    } else if callee.result is some(:anything) {
      found.pass(arguments, "", id, "")
      found.pass(arguments, "[]", id, "")
    }

    if calls.references.full_name(script, id) == "builtins.map" {
      found.pass(arguments, "()", id, "[]")
    }
  }

  // A library's function may be passed around too, as in map(open, names).
  for id in 0..script.steps.size {
    if not calls.references.is_passed_on(id) { continue }
    if calls.references.possible_names(script, id).any(name => library.makes_iterator(name)) {
      starts.push((:step(id), "()"))
    }
  }

  for body in script.bodies {
    if script.steps[body.value].action is :generator { starts.push((:step(body.value), "")) }
    if body.is_lazy or body.returns.any(value => calls_stand_in(script, value)) {
      starts.push((:step(body.value), "()"))
    }
  }

  Iterators { sightings: found.follow(starts) }
}

// Whether the step calls an import that has taken the name of a builtin such as zip or open.
fn calls_stand_in(script: Script, id: Size) -> Bool {
  step = script.steps[id]
  step.action is :call(call)
    and call.method is none
    and script.steps[step.operands[0]].action is :read(variable)
    and not script.variables[variable].imports.is_empty()
    and library.makes_iterator("builtins.{script.variables[variable].name}")
}

// Whether the step's value may be an iterator that came by this route.
pub fn Iterators.may_be_one(self, step: Size, route: Route) -> Bool {
  @sightings.any_at(:step(step), sighting => sighting.route == route and sighting.is_whole())
}

// The same, or a collection that holds one at any depth.
pub fn Iterators.may_have_one(self, step: Size, route: Route) -> Bool {
  @sightings.any_at(:step(step), sighting => sighting.route == route and not sighting.needs_call())
}

// Whether the step calls a function of the script's whose result may be or hold an iterator.
pub fn Iterators.is_returned_to(self, step: Size) -> Bool {
  @sightings.any_at(:result(step), sighting => not sighting.needs_call())
}
