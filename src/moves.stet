// Says how far out one expression can go, and what stops it there.
part chains, move_rules

import ./calls { Calls }
import ./config { Config }
import ./effects { Effect, Thing }
import ./memory { Object, Objects }
import ./names
import ./placement { Changes, Placement, Steps }
import ./python { Action, Loop, NamedStep, Script }

// Each case holds the step that's responsible.
pub type Obstacle =
  | undeclared_call(Size)
  | side_effect(Size)  // such as := or yield
  | changed_input(by: Size, input: Thing)  // an input, or the result
  | altered_result(Size)  // each pass needs a result of its own
  | exported_result(Size)  // the same, since other functions get the new list or array
  | iterator_result  // only the first pass could use it

// The expression can leave its `left` innermost loops. There's an obstacle unless that's all of
// them.
pub data Move { left: Size, obstacle: Obstacle? }

pub type Analysis {
  pub readonly script: Script,
  pub readonly calls: Calls,
  pub readonly effects: List<Effect>,
  changes: Changes<Thing>,

  // The first step that does each of these to an object.
  altered_by: Map<Object, Size>,
  exported_by: Map<Object, Size>,
  looped_over_by: Map<Object, Size>,

  // The named steps that can leave a loop, by that loop and the variable that they assign to.
  departures: Map<(Size, Thing), NamedStep>,
}
  claim @changes.by_step.size == @effects.size and @changes.loops.size == @script.loops.size
  claim @effects.size == @script.steps.size
  claim every id, effect in @effects { identical(@changes.by_step[id], effect.changes) }
  claim every id, found in @script.loops {
    @changes.loops[id].first == found.first and @changes.loops[id].end == found.end
  }

  claim indexes(@altered_by, @effects.map(effect => effect.alters))
  claim indexes(@exported_by, @effects.map(effect => effect.exports))

pub fn Analysis.new(take script: Script, config: Config) -> Analysis {
  claim result.has_sound_departures()

  found_calls = Calls.new(script, config)
  traced = effects.trace(script, config, found_calls)
  changes = Changes.new(
    traced.map(effect => effect.changes),
    script.loops.map(each_loop => Steps { first: each_loop.first, end: each_loop.end }),
  )

  var analysis = Analysis {
    script,
    calls: found_calls,
    changes,
    altered_by: first_steps(traced, effect => effect.alters),
    exported_by: first_steps(traced, effect => effect.exports),
    looped_over_by: first_steps(traced, effect => effect.loops_over),
    effects: traced,
    departures: Map(),
  }

  analysis.find_departures()
  analysis
}

// Whether `index` has all the objects of all the steps and no others, each with a step that has it.
spec fn indexes(index: Map<Object, Size>, by_step: [Objects]) -> Bool {
  (every object, step in index { step < by_step.size and by_step[step].has(object) })
    and every objects in by_step {
      every object in objects { index.has(object) }
    }
}

fn first_steps(traced: [Effect], objects: fn(Effect) -> Objects) -> Map<Object, Size> {
  claim indexes(result, traced.map(objects))

  var first = Map<Object, Size>()
  for id, effect in reverse traced {
    for object in objects(effect) { first[object] = id }
  }

  first
}

// The loops that repeat a step, innermost first.
pub fn Analysis.nest(self, step: Size) -> List<Size> {
  claim result == @loops_around(step)

  var nest = List<Size>(), next = @script.steps[step].repeated_by
  while next is some(id) {
    invariant nest + loops_from(@script.loops, next) == @loops_around(step)

    nest.push(id)
    next = @script.loops[id].parent
    if next is some(parent) and parent >= id { panic("a loop comes after the one around it") }
  }

  nest
}

pub fn Analysis.move(self, root: Size) -> Move {
  claim @is_safe(root, result.left)
  claim @is_outermost(root, result)

  if (@impure_step(root) else @unshareable_result(root)) is some(obstacle) {
    return Move { left: 0, obstacle }
  }

  // Every pass will share one result, so a loop mustn't change that either.
  inputs = @inputs(root) + @new_objects(root).map(object => Thing.object(object))
  place = @place(root, inputs)
  Move {
    left: place.left,
    obstacle: place.conflict.map(conflict => Obstacle.changed_input(conflict.step, conflict.input)),
  }
}

// Whether the innermost loop leaves an expression's variables alone, so that it looks repeated.
pub fn Analysis.looks_repeated(self, root: Size) -> Bool { @place(root, @variables(root)).left > 0 }

// The assignment of a named step that can leave a loop doesn't keep anything in it.
fn Analysis.place(self, root: Size, inputs: [Thing]) -> Placement<Thing> {
  @changes.place(
    inputs,
    @nest(root),
    (loop_id, input) => @step_ahead(root, loop_id, input) is not none,
  )
}

fn Analysis.variables(self, root: Size) -> List<Thing> {
  @inputs(root).filter(input => input is :variable(_))
}

fn Analysis.impure_step(self, root: Size) -> Obstacle? {
  claim if result is some(obstacle) { @rules_out(root, obstacle) } else { @has_no_effects(root) }

  for id in @script.steps[root].first..root + 1 {
    match @script.steps[id].action {
      :call(_) => if @calls.callee(id).cost is none { return :undeclared_call(id) }
      :foreign | :generator | :parameter(_) | :unknown | :may_bind(_) => return :side_effect(id)
      :pause | :store(_) | :update | :scale | :release | :give_back | :enter =>
        return :side_effect(id)
      :constant | :read(_) | :attribute(_) | :item | :arithmetic | :scalar | :choice => {}
      :collection | :repetition | :next | :test | :discard | :begin | :end | :again => {}

      // Inside an expression, these only touch a comprehension's own variables and result.
      :comprehension | :collected | :collect | :bind(_) => {}
    }
  }

  none
}

// Variables come first, since an assignment is the plainest reason to give for staying.
fn Analysis.inputs(self, root: Size) -> List<Thing> {
  spec first = @script.steps[root].first
  claim every id in first..root + 1 {
    is_own_read(@script, first, id) or every thing in @effects[id].reads { result.has(thing) }
  }

  claim every thing in result { @is_input(root, thing) }

  var inputs = Set<Thing>(), own_variables = Set<Size>()
  for id in @script.steps[root].first..root + 1 {
    invariant every variable in own_variables {
      any earlier in first..id { @script.steps[earlier].action == :bind(variable) }
    }

    invariant every earlier in first..id {
      if @script.steps[earlier].action is :bind(variable) { own_variables.has(variable) }
    }

    invariant every thing in inputs { @is_input(root, thing) }

    invariant every done in first..id {
      is_own_read(@script, first, done) or inputs.has_all(@effects[done].reads)
    }

    action = @script.steps[id].action
    if action is :read(variable) and own_variables.has(variable) { continue }
    if action is :bind(variable) { own_variables.add(variable) }
    inputs.add_all(@effects[id].reads)
  }

  inputs.keys().sorted_by(input => input is :object(_))
}

// The objects in an expression's result that it makes itself.
fn Analysis.new_objects(self, root: Size) -> List<Object> {
  claim every object: Object { result.has(object) == @is_new_in_result(root, object) }

  @effects[root].value_reach.keys().filter(object => @is_made_by(object, root))
}

fn Analysis.is_made_by(self, object: Object, root: Size) -> Bool {
  object is :made(step, _) and @script.steps[root].first <= step <= root
}

fn Analysis.unshareable_result(self, root: Size) -> Obstacle? {
  claim if result is some(obstacle) { @rules_out(root, obstacle) } else { @is_shareable(root) }

  for object in @new_objects(root) {
    if object is :made(_, :iterator) { return :iterator_result }
    if @altered_by.get(object) is some(step) { return :altered_result(step) }
    if @effects[root].value.has(object) and @is_surely_collection(object) {
      if @exported_by.get(object) is some(step) { return :exported_result(step) }
    }
  }

  none
}

// Indexing an array, or arithmetic on one of its items, is more likely to give a number.
fn Analysis.is_surely_collection(self, object: Object) -> Bool {
  :made(id, shape) = object else return false
  maker = @script.steps[id]
  match shape {
    :container =>
      maker.action is not :item or @script.steps[maker.operands[1]].action is :collection
    :array => maker.action is :call(_)
    :iterator | :other => false
  }
}

// Something to check before making a move, with the step that's the reason.
pub type Caution =
  | guarded(Size)      // it would no longer be under this condition or handler
  | shared(Size)       // other functions get its result, which may be a list or an array
  | looped_over(Size)  // its result may be an iterator
  | reads_file(Size)   // if the file is an open one, each pass reads something new

// `destination` is the outermost loop that the expression leaves.
pub fn Analysis.cautions(self, root: Size, destination: Size) -> List<Caution> {
  claim @warns_of_sharing(root, result)
  claim @warns_of_reading(root, result)

  var cautions = List<Caution>()
  if @script.steps[root].guard is some(guard) and guard >= @script.loops[destination].first {
    cautions.push(:guarded(guard))
  }

  objects = @new_objects(root)
  if objects.filter_map(object => @exported_by.get(object)).min() is some(step) {
    cautions.push(:shared(step))
  }

  untyped = objects.filter(
    object => object is :made(step, :other) and @script.steps[step].action is :call(_)
  )
  users = untyped
    .filter_map(object => @looped_over_by.get(object))
    .filter(step => not @script.steps[root].first <= step <= root)
  if users.max() is some(step) { cautions.push(:looped_over(step)) }
  if @first_file_read(root) is some(step) { cautions.push(:reads_file(step)) }

  cautions
}

// This goes by the code and not the steps, in which a call comes after its arguments.
fn Analysis.first_file_read(self, root: Size) -> Size? {
  claim if result is some(id) { @is_first_file_read(id, root) } else { not @has_file_read(root) }

  var reads = List<Size>()
  for id in @script.steps[root].first..root + 1 {
    invariant every found in reads { @is_file_read(found, root) }
    invariant every done in 0..id {
      if @is_file_read(done, root) { reads.has(done) }
    }

    if @calls.may_read_open_file(id) { reads.push(id) }
  }

  reads.min_by(id => @script.steps[id].span.start)
}
