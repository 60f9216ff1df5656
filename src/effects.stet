// Follows each function's steps to find what every one of them may read and change.
import ./callees { Callee }
import ./calls { Calls }
import ./config { Config }
import ./flows { Route }
import ./library { Method, Result }
import ./memory { Memory, Object, Objects, Shape }
import ./python { Call, Script, Step }

// An input of a calculation: which object a variable refers to, or what an object holds.
pub type Thing = variable(Size) | object(Object)

// What a step may do, over all the times that it runs.
pub data Effect {
  reads: Set<Thing> = Set(),
  changes: Set<Thing> = Set(),

  // What its value may be, and that with all that it holds.
  value: Objects = Set(),
  value_reach: Objects = Set(),

  // The objects that it alters in place.
  alters: Objects = Set(),

  // The objects that it hands to other functions, which may alter them at any time.
  exports: Objects = Set(),

  // The objects that it takes an item from.
  loops_over: Objects = Set(),
}

type Tracer {
  script: read Script,
  config: read Config,
  calls: read Calls,
  effects: List<Effect>,
  memory: Memory,

  // What has been assigned to the variables that several functions can see.
  shared_values: Map<Size, Objects>,

  // The function's separate arrays. Nothing that it calls can reach them, but its caller can.
  separate_arrays: Objects,
  at: Size,  // the step that's being followed
}

pub fn trace(script: Script, config: Config, calls: Calls) -> List<Effect> {
  claim result.size == script.steps.size

  var tracer = Tracer {
    script,
    config,
    calls,
    effects: List.filled(script.steps.size, Effect {}),
    memory: Memory.new(),
    shared_values: Map(),
    separate_arrays: Set(),
    at: 0,
  }

  // A function may read an iterator that a later one assigns, which takes another round to see.
  loop {
    known = tracer.shared_iterator_count()
    tracer.follow_all()
    if tracer.shared_iterator_count() == known { break }
  }

  take tracer.effects
}

fn Tracer.shared_iterator_count(self) -> Int {
  @shared_values.count((_, value) => value.has(:generator))
}

fn Tracer.follow_all(edit self) {
  claim @effects.size == (old @effects).size

  @start_function()
  @at = 0
  var open_blocks = List<Size>()
  while @at < @script.steps.size {
    match @script.steps[@at].action {
      :begin => {
        open_blocks.push(@at)
        @memory.begin_block()
      }
      :end | :again => {
        start = open_blocks.pop() else panic("each block is closed once")

        // Memory only grows from one pass to the next, so this comes to an end.
        if @memory.end_block() and @script.steps[@at].action is :again {
          @at = start
          continue
        }
      }
      else => @follow(@script.steps[@at])
    }

    @at += 1
  }
}

fn Tracer.start_function(edit self) {
  @memory = Memory.new()
  @separate_arrays = Set()
}

const nothing: Objects = Set()
const outside: Objects = Set.of([Object.outside])
const outside_iterator: Objects = Set.of([Object.outside, Object.generator])
const unknown_result: Objects = Set.of([Object.outside, Object.maybe_generator])

fn Tracer.follow(edit self, step: Step) {
  // These may release operands, so they come before anything looks at one.
  if step.action is :arithmetic | :scalar | :update | :scale | :store(_) | :call(_) {
    @use_up_iterators()
  }

  var value = @evaluate(step)
  if has_lost_iterator(value, route => @calls.iterators.may_be_one(@at, route)) {
    value.add_all(outside_iterator)
  }

  for operand in step.operands { @memory.forget(:value(operand)) }
  @memory.set(:value(@at), value)
  if step.repeated_by is none { return }

  reach = @memory.reach(value)
  edit effect = @effects[@at]
  effect.value.add_all(value)
  effect.value_reach.add_all(reach)
}

fn Tracer.evaluate(edit self, step: Step) -> Objects {
  match step.action {
    :constant | :scalar | :test | :discard | :begin | :end | :again => {}
    :enter => @start_function()
    :foreign => return outside
    :parameter(name) => return @parameter(name)
    :read(id) => return @read_variable(id)
    :attribute(name) => return @attribute(name)
    :item => return @item()
    :arithmetic => return @total()
    :generator => return outside_iterator
    :collect => _ = @memory.put(@operand(0), @operands(from: 1))
    :choice | :comprehension | :collected => return @operands()
    :collection => return @make(:container, @operands())
    :repetition => return @repetition()
    :next => {
      @advance(@operand(0))
      return @memory.items(@operand(0))
    }
    :call(call) => return @call(call, @calls.callee(@at))
    :unknown => {
      // `with` may give back the file or the iterator that it's given.
      value = @run_unknown_code(@operands())
      return value.union(@operands())
    }
    :pause => {
      @note_change(@separate_arrays)
      return @run_unknown_code(@operands())
    }
    :bind(id) => @bind(id, is_certain: true)
    :may_bind(id) => {
      @bind(id, is_certain: false)
      return @operand(0)
    }
    :store(_) => @store(step)
    :update => return @update(may_repeat: false)
    :scale => return @update(may_repeat: true)
    :give_back => {
      returned = @memory.reach(@operands())
      @effects[@at].exports.add_all(returned)
    }
    :release => @export(@memory.release(@operands()))
  }

  nothing
}

fn Tracer.operand(self, position: Size) -> Objects {
  @memory.get(:value(@script.steps[@at].operands[position]))
}

fn Tracer.operands(self, from: Size = 0) -> Objects {
  var objects = Objects()
  for operand in @script.steps[@at].operands[from..] {
    objects.add_all(@memory.get(:value(operand)))
  }

  objects
}

fn Tracer.make(edit self, shape: Shape, contents: Objects) -> Objects {
  made = Set.of([Object.made(@at, shape)])
  _ = @memory.put(made, contents)
  made
}

fn Tracer.note_read(edit self, objects: Objects) {
  for object in @memory.reach(objects) { @effects[@at].reads.add(:object(object)) }
}

fn Tracer.note_change(edit self, objects: Objects) {
  for object in objects { @effects[@at].changes.add(:object(object)) }
}

fn Tracer.alter(edit self, objects: Objects) {
  @note_change(objects)
  @effects[@at].alters.add_all(objects)
}

// Later changes to these objects will be known only as changes to `outside`, so this counts as one.
fn Tracer.export(edit self, objects: Objects) {
  @note_change(objects)
  @effects[@at].exports.add_all(objects)
}

fn Tracer.parameter(edit self, name: Str) -> Objects {
  if not @config.separate_arrays.has(name) { return outside }
  array = @make(:array, nothing)
  @separate_arrays.add_all(array)
  array
}

fn Tracer.read_variable(edit self, id: Size) -> Objects {
  @effects[@at].reads.add(:variable(id))
  if @calls.is_named(@at) { return @read_named() }

  value = match @script.variables[id].sharing {
    :local => @memory.get(:variable(id))
    :fixed => @shared_values.get(id) else nothing
    :changing => (@shared_values.get(id) else nothing).union(unknown_result)
  }

  @note_read(value)
  value
}

fn Tracer.read_named(edit self) -> Objects {
  if @calls.is_unalterable(@at) { return nothing }
  @note_read(outside)
  outside
}

fn Tracer.bind(edit self, id: Size, is_certain: Bool) {
  @effects[@at].changes.add(:variable(id))
  if @script.variables[id].sharing is :local {
    if is_certain {
      @memory.set(:variable(id), @operand(0))
    } else {
      @memory.add(:variable(id), @operand(0))
    }

    return
  }

  // Any of the script's functions may have this variable as a hidden input, even a pure one.
  @note_change(outside)
  @export(@memory.release(@operand(0)))
  value = @operand(0)
  @shared_values.get_or_insert(id, Set()).add_all(value)
}

fn Tracer.attribute(edit self, name: Str) -> Objects {
  if @calls.is_named(@at) { return @read_named() }
  base = @operand(0)
  if name is "shape" | "size" | "ndim" and are_all(base, :array) { return nothing }

  // It may be a view or a bound method, through which the whole can be changed.
  base.filter(object => object is :made(_, _)).union(@memory.contents(base))
}

fn Tracer.item(edit self) -> Objects {
  base = @operand(0)
  items = @memory.items(base)

  // An index that isn't a number may be a slice or a mask, which makes a copy.
  if base.is_empty() or @operand(1).is_empty() { return items }
  items.union(@make(shape_like(base), @memory.contents(base)))
}

// An operator's result is new, but joining two lists copies their items into it.
fn Tracer.total(edit self) -> Objects {
  operands = @operands()
  if operands.is_empty() { return nothing }
  @make(if are_all(operands, :array) { :array } else { :other }, @memory.contents(operands))
}

// [a] * n repeats the list, unless n is an array.
fn Tracer.repetition(edit self) -> Objects {
  if @operand(1).any(object => object is :made(_, :array)) { return @total() }
  @make(:container, @memory.contents(@operand(0)))
}

fn Tracer.store(edit self, step: Step) {
  var stored = @operands(from: 1)

  // Assigning to a slice stores the value's items.
  if step.operands.size > 2 and not @operand(2).is_empty() {
    stored.add_all(@memory.items(@operand(1)))
  }

  @add_to(@operand(0), stored)
}

fn Tracer.add_to(edit self, targets: Objects, objects: Objects) {
  @alter(targets)
  @export(@memory.put(targets, objects))
}

// The result is the same object after a change, or a new one like it, which can go by the same
// name. That keeps a long run of += from piling up objects.
fn Tracer.update(edit self, may_repeat: Bool) -> Objects {
  if @operands().is_empty() { return nothing }
  @add_to(@operand(0), @memory.reach(@operand(1)))
  if not @operand(0).is_empty() { return @operand(0) }

  // A number may become an array. But it may repeat a list, and a shape may be joined to a tuple.
  may_hold_items = may_repeat or @operand(1).any(object => object is :made(_, :container))
  if may_hold_items { @total() } else { @make(:array, nothing) }
}

// The shape of a copy of one of these objects.
fn shape_like(objects: Objects) -> Shape {
  if are_all(objects, :array) {
    :array
  } else if are_all(objects, :container) {
    :container
  } else {
    :other
  }
}

fn are_all(objects: Objects, shape: Shape) -> Bool {
  objects.all(object => object is :made(_, its_shape) and its_shape == shape)
}

fn Tracer.run_unknown_code(edit self, given: Objects) -> Objects {
  @note_change(outside)
  @export(@memory.release(given))
  unknown_result
}

// Takes an item from these objects. That changes an iterator, and runs a generator's code.
fn Tracer.advance(edit self, objects: Objects) {
  sources = @memory.sources(objects)
  @effects[@at].loops_over.add_all(sources)
  @alter(sources.filter(source => source is :made(_, :iterator)))
  may_run_code = sources.has(:generator)
    or sources.has(:maybe_generator)
    or (sources.has(:outside) and @script.has_generators)
  if may_run_code { _ = @run_unknown_code(nothing) }
}

// Even a pure function, or `in`, empties an iterator that it's given.
fn Tracer.use_up_iterators(edit self) {
  var given = @memory.reach(@operands())
  operands = @script.steps[@at].operands
  if has_lost_iterator(
    given,
    route => operands.any(id => @calls.iterators.may_have_one(id, route)),
  ) {
    given.add_all(outside_iterator)
  }

  @advance(given.filter(object => is_iterator(object)))
}

// Whether these objects leave out an iterator that was followed here, since `outside` stands for
// it. A parameter is trusted not to have one.
fn has_lost_iterator(objects: Objects, came_by: fn(Route) -> Bool) -> Bool {
  if came_by(:shared) { return not objects.is_empty() }
  came_by(:direct) and objects.has(:outside) and not objects.any(object => is_iterator(object))
}

fn is_iterator(object: Object) -> Bool { object is :generator | :made(_, :iterator) }

fn Tracer.call(edit self, call: Call, callee: Callee) -> Objects {
  if @calls.result_of(@at) is some(result) { return @harmless_call(result) }

  // A receiver that has no objects is a string or a number, whose methods change nothing.
  if call.method is some(name) and are_all(@operand(0), :container) and callee.name is not none {
    if @operand(0).is_empty() and not @calls.is_named(@script.steps[@at].operands[0]) {
      return @harmless_call(:selection)
    }

    if not @operand(0).is_empty() and library.container_method(name) is some(method) {
      return @container_call(method)
    }
  }

  @run_unknown_code(@operands())
}

fn Tracer.harmless_call(edit self, result: Result) -> Objects {
  match result {
    :number => nothing
    :positions => @make(:container, nothing)
    :array => @make(:array, nothing)

    // An iterator's items may be tuples, for which its sources stand.
    :items if not @operands().any(object => is_iterator(object)) =>
      @make(:container, @memory.items(@operands()))
    :items | :container => @make(:container, @parts(@used_up_operands()))
    :total => @total()
    :product if @operands().is_empty() => nothing
    :product => @make(:other, @parts(@used_up_operands()))
    :iterator => @make(:iterator, @operands())
    :selection => @new_or_part(@used_up_operands())
    :anything => @new_or_part(@operands())
  }
}

// The operands, with each iterator replaced by what it reads from.
fn Tracer.used_up_operands(self) -> Objects {
  @memory.sources(@operands()).filter(object => not is_iterator(object))
}

fn Tracer.parts(self, objects: Objects) -> Objects {
  @memory.reach(objects).filter(object => object is not :maybe_generator)
}

fn Tracer.new_or_part(edit self, objects: Objects) -> Objects {
  parts = @parts(objects)
  @make(:other, parts).union(parts)
}

fn Tracer.container_call(edit self, method: Method) -> Objects {
  match method {
    :reads => {}
    :rearranges => @alter(@operand(0))
    :adds_arguments | :adds_default => @add_to(@operand(0), @operands(from: 1))
    :adds_their_parts => @add_to(@operand(0), @memory.reach(@operands(from: 1)))
  }

  if method is :adds_arguments | :adds_their_parts { nothing } else { @harmless_call(:anything) }
}
