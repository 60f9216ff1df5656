// Follows chosen values all through a script, by way of its variables, collections and functions.
// `effects` looks at one function at a time, and forgets what an object is once others can reach
// it.
import ./library
import ./python { Body, Call, Script, Step }
import ./references { References }
import ./trails { Part, Trail }

// Somewhere that a value can be.
pub type Place =
  | step(Size)
  | variable(Size)                       // one that several functions can see
  | merged(block: Size, variable: Size)  // all that a local variable is before or during a block
  | method(Text)                         // the script's methods of this name
  | attribute(Text)                      // any object's attribute of this name
  | argument(function: Text, key: Key)   // what calls give to any function of this name
  | result(Size)                         // what this call gets from one of the script's functions

pub type Key = position(Size) | keyword(Text) | any_argument

pub type Route =
  | direct
  | passed  // it's here as part of a parameter
  | shared  // it has been where other functions see it, so it may be the same one on each call

// A followed value may be at the end of this trail from a place.
pub data Sighting { trail: Trail, route: Route = :direct }

pub type Sightings { by_place: Map<Place, Set<Sighting>> }

pub fn Sightings.any_at(self, place: Place, matches: fn(Sighting) -> Bool) -> Bool {
  @by_place.get(place) is some(found) and found.any(matches)
}

// The part `from_part` of what's in `from` may become the part `to_part` of what's in `to`. An
// addition changes `to` in place.
data Link { from: Place, from_part: Part, to: Place, to_part: Part, is_addition: Bool }

pub type Flows {
  script: read Script,
  references: read References,
  declared: Set<Size>,
  links: List<Link> = [],

  // The positions of the links that start and end at each place.
  links_from: Map<Place, List<Size>> = Map(),
  links_to: Map<Place, List<Size>> = Map(),
}

// A `declared` call isn't taken to give back its argument, since its declaration says whether it
// may.
pub fn Flows.new(script: Script, references: References, take declared: Set<Size>) -> Flows {
  var flows = Flows { script, references, declared }
  flows.link_variables()
  for id, step in script.steps { flows.link_step(id, step) }
  for body in script.bodies { flows.link_body(body) }
  for method in script.methods { flows.join(:step(method.value), :method(method.name)) }
  flows
}

pub fn Flows.join(edit self, from: Place, to: Place) { @link(from, :whole, to, :whole) }

fn Flows.link(
  edit self,
  from: Place,
  from_part: Part,
  to: Place,
  to_part: Part,
  is_addition: Bool = false,
) {
  @links_from.get_or_insert(from, []).push(@links.size)
  @links_to.get_or_insert(to, []).push(@links.size)
  @links.push(Link { from, from_part, to, to_part, is_addition })
}

// A part of each of these steps may become a part of the step `to`.
pub fn Flows.pass(edit self, steps: [Size], from_part: Part, to: Size, to_part: Part) {
  for from in steps { @link(:step(from), from_part, :step(to), to_part) }
}

// Puts a part of each of these steps in a collection that already exists.
fn Flows.put(edit self, steps: [Size], from_part: Part, collection: Size) {
  for from in steps {
    @link(:step(from), from_part, :step(collection), :item, is_addition: true)
  }
}

// A sighting at a place. If `added_to` is set, the value was put in the collection at that trail,
// and is being followed back to where the collection came from, to reach its other names.
data Lead { place: Place, sighting: Sighting, added_to: Trail? = none }

// Everywhere that the values may be, given the places where they start, and as which part.
pub fn Flows.follow(self, starts: [(Place, Part)]) -> Sightings {
  var leads = Set.of(starts.map(((place, part)) => Lead {
    place,
    sighting: Sighting { trail: Trail.to(part) },
  }))

  var found = Map<Place, Set<Sighting>>(), at = 0
  while at < leads.size {
    lead = leads.key_at(at)
    if lead.added_to is some(collection) {
      leads.extend(@follow_back(lead, collection))
    } else {
      found.get_or_insert(lead.place, Set()).add(lead.sighting)
      leads.extend(@follow_on(lead))
    }

    at += 1
  }

  Sightings { by_place: found }
}

fn Flows.follow_on(self, lead: Lead) -> List<Lead> {
  ids = @links_from.get(lead.place) else return []
  ids.filter_map(id => {
    link = @links[id]
    trail = try lead.sighting.trail.reroot(link.from_part, link.to_part)
    route = try @route_at(link.to, Sighting { trail, route: lead.sighting.route })
    added_to: Trail? = if link.is_addition { Trail.to(:whole) } else { none }
    Lead { place: link.to, sighting: Sighting { trail, route }, added_to }
  })
}

fn Flows.follow_back(self, lead: Lead, collection: Trail) -> List<Lead> {
  var leads: List<Lead> = [Lead { ..lead, added_to: none }]
  ids = @links_to.get(lead.place) else return leads

  // Back in the caller, it's no longer a parameter.
  route = if lead.place is :argument(_, _) { Route.shared } else { lead.sighting.route }
  for id in ids {
    link = @links[id]
    added_to = collection.reroot(link.to_part, link.from_part) else continue
    trail = lead.sighting.trail.reroot(link.to_part, link.from_part) else continue
    leads.push(Lead { place: link.from, sighting: Sighting { trail, route }, added_to })
  }

  leads
}

// A sighting's route once it reaches this place, or none if it stops there.
fn Flows.route_at(self, place: Place, sighting: Sighting) -> Route? {
  if sighting.trail.needs_call() { return sighting.route }
  match place {
    :variable(_) => Route.shared
    :step(id) if @script.steps[id].action is :parameter(_) => Route.passed

    // It may be any call's argument.
    :result(id) if sighting.route is :passed => {
      is_argument_itself = sighting.trail == Trail.to(:whole)
      if is_argument_itself and @declared.has(id) { none } else { Route.shared }
    }
    else => sighting.route
  }
}

// Where each local variable's value is at one point, and the blocks that are open there.
type Locals { places: Map<Size, Place> = Map(), blocks: List<Block> = [] }
type Block { start: Size, assigned: Set<Size> = Set() }

// A read of a local variable only gets the assignments that can reach it, so that after
// a = list(a), it's just a list.
fn Flows.link_variables(edit self) {
  loop_ends = loop_ends_by_start(@script)
  var locals = Locals {}
  for id, step in @script.steps {
    match step.action {
      :read(variable) => @join(locals.places.get(variable) else :variable(variable), :step(id))
      :bind(variable) => @assign(edit locals, variable, :step(id))
      :may_bind(variable) => {
        locals.blocks.push(Block { start: id })
        @assign(edit locals, variable, :step(id))
        @end_block(edit locals)
      }
      :begin => {
        locals.blocks.push(Block { start: id })

        // A pass of a loop may start with anything that an earlier one assigned.
        end = loop_ends.get(id) else continue
        for inner in @script.steps[id..end] {
          if inner.action is :bind(variable) | :may_bind(variable) {
            @assign(edit locals, variable, :merged(id, variable))
          }
        }
      }
      :end | :again => @end_block(edit locals)
      else => {}
    }
  }
}

fn loop_ends_by_start(script: Script) -> Map<Size, Size> {
  var ends = Map<Size, Size>(), starts = List<Size>()
  for id, step in script.steps {
    if step.action is :begin { starts.push(id) }
    if step.action is :end | :again {
      start = starts.pop() else panic("each block is closed once")
      if step.action is :again { ends[start] = id }
    }
  }

  ends
}

fn Flows.assign(edit self, edit locals: Locals, variable: Size, value: Place) {
  if @script.variables[variable].sharing is not :local { return @join(value, :variable(variable)) }
  if not locals.blocks.is_empty() {
    edit block = locals.blocks[locals.blocks.size - 1]
    merged = Place.merged(block.start, variable)
    if block.assigned.add(variable) and locals.places.get(variable) is some(earlier) {
      @join(earlier, merged)
    }

    if value != merged { @join(value, merged) }
  }

  locals.places[variable] = value
}

// A block may be skipped or left at any step, so afterward a variable may be anything that it was.
fn Flows.end_block(edit self, edit locals: Locals) {
  block = locals.blocks.pop() else panic("each block is closed once")
  for variable in block.assigned {
    @assign(edit locals, variable, :merged(block.start, variable))
  }
}

fn Flows.link_step(edit self, id: Size, step: Step) {
  operands = step.operands
  match step.action {
    // `with` may give back what it's given.
    :bind(_) | :may_bind(_) | :choice | :comprehension | :collected | :unknown =>
      @pass(operands, :whole, id, :whole)
    :collection => @pass(operands, :whole, id, :item)
    :arithmetic | :repetition | :release | :generator => @pass(operands, :item, id, :item)
    :collect => @put(operands[1..], :whole, operands[0])
    :update | :scale => {
      @put(operands[1..], :item, operands[0])
      @pass(operands[..1], :whole, id, :whole)
    }
    :store(_) => if operands is [collection, value, index] {
      @put([value], :whole, collection)
      if @may_be_slice(index) { @put([value], :item, collection) }
    }
    :next => @pass(operands, :item, id, :whole)
    :item => {
      @pass(operands[..1], :item, id, :whole)
      if @may_be_slice(operands[1]) { @pass(operands[..1], :item, id, :item) }
    }
    :attribute(name) => @join(:method(name), :step(id))
    :call(call) => @link_call(id, call, operands)
    else => {}
  }
}

fn Flows.may_be_slice(self, index: Size) -> Bool { @script.steps[index].action is :collection }

fn Flows.link_call(edit self, id: Size, call: Call, operands: [Size]) {
  name = @references.full_name(@script, id) else ""
  first_keyword = operands.size - call.keywords.size
  (by_position, by_keyword) = (operands[1..first_keyword], operands[first_keyword..])
  match library.handing_on(name) {
    some(:items) => @pass(by_position, :item, id, :item)
    some(:selection) => @pass(by_position, :item, id, :whole)
    some(:container) => {
      @pass(by_position, :item, id, :item)
      @pass(by_position, :item_of_item, id, :item)
      @pass(by_keyword, :whole, id, :item)
    }
    some(:iterator) => @link_view(by_position, id)
    else => {}
  }

  if library.is_stateless(name) { return }  // np.append isn't a list's method, or the script's.
  if call.method is some(method) {
    @link_method(id, method, operands[0], by_position, by_keyword)
  }

  @link_own_call(id, call, operands)
}

// Any object may be a list or a dict, if it has one of their methods.
fn Flows.link_method(
  edit self,
  id: Size,
  method: Str,
  receiver: Size,
  by_position: [Size],
  by_keyword: [Size],
) {
  match method {
    "get" | "pop" | "setdefault" => {
      @pass([receiver], :item, id, :whole)
      if by_position is [_, default_value] { @pass([default_value], :whole, id, :whole) }
    }
    "copy" | "keys" | "values" | "popitem" => @pass([receiver], :item, id, :item)
    "items" => @link_view([receiver], id)
    else => {}
  }

  match library.container_method(method) {
    some(:adds_arguments | :adds_default) => @put(by_position.last_items(1), :whole, receiver)
    some(:adds_their_parts) => {
      @put(by_position, :item, receiver)
      @put(by_keyword, :whole, receiver)
      if method == "update" { @put(by_position, :item_of_item, receiver) }
    }
    else => {}
  }
}

// The step gives the items of these, alone or in tuples.
pub fn Flows.link_view(edit self, sources: [Size], id: Size) {
  @pass(sources, :item, id, :item)
  @pass(sources, :item, id, :item_of_item)
}

// Links a call to any of the script's functions that it may be of.
fn Flows.link_own_call(edit self, id: Size, call: Call, operands: [Size]) {
  function = call.method.map(name => Place.method(name)) else :step(operands[0])
  @link(function, :result, :result(id), :whole)
  @join(:result(id), :step(id))

  name: Text = match (call.method, @script.steps[operands[0]].action) {
    (some(method), _) => ".{method}"
    (none, :read(variable)) => @script.variables[variable].name
    else => return
  }

  positions = List.filled_by(operands.size - 1 - call.keywords.size, at => Key.position(at))
  for at, key in positions + call.keywords.map(keyword => Key.keyword(keyword)) {
    @join(:step(operands[1 + at]), :argument(name, key))
    @join(:step(operands[1 + at]), :argument(name, :any_argument))
  }
}

fn Flows.link_body(edit self, body: Body) {
  // A generator expression gives its items without being called.
  is_function = @script.steps[body.value].action is not :generator
  @pass(body.returns, :whole, body.value, if is_function { :result } else { :whole })
  @pass(body.yields, :whole, body.value, if is_function { :item_of_result } else { :item })
  for parameter in body.parameters {
    place = Place.step(parameter.value)
    if parameter.default_value is some(value) { @join(:step(value), place) }
    for name in body.names {
      if parameter.is_variadic { @link(:argument(name, :any_argument), :whole, place, :item) }
      if parameter.position is some(at) { @join(:argument(name, :position(at)), place) }
      @join(:argument(name, :keyword(parameter.name)), place)
    }
  }
}
