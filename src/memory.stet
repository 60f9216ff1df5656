// Which objects each variable may refer to, at one point in a function. Two names may be the same
// thing only if they have an object in common. A number or a string can't be changed, so it has
// none.

pub type Shape =
  | container  // a list, tuple, set or dict
  | array      // holds only numbers, and a part of it is a view of the whole
  | iterator   // is changed by reading from it
  | other      // may be any of those

pub type Object =
  | made(Size, Shape)  // all that this step has made, and no other function can reach
  | outside            // all that other functions can reach
  | generator          // goes with `outside`: reading from it runs code
  | maybe_generator    // goes with `outside`: it came from a call that could have returned one

pub type Objects = Set<Object>

// Something that refers to objects. A `value` is a step's result, until another step takes it.
pub type Holder = variable(Size) | value(Size) | inside(Object)

// `displaced` has what the holders referred to earlier in the block.
type Block { displaced: Map<Holder, Objects>, links_before: Int }

pub type Memory {
  holds: Map<Holder, Objects> = Map(),
  links: Int = 0,  // the total size of `holds`
  blocks: List<Block> = [],

  // Every holder that has ever referred to an object, so that an escape needn't search them all.
  holders: Map<Object, Set<Holder>> = Map(),
}

pub fn Memory.new() -> Memory { Memory {} }

pub fn Memory.get(self, holder: Holder) -> Objects { @holds.get(holder) else Set() }

pub fn Memory.add(edit self, holder: Holder, objects: Objects) {
  for object in objects {
    if @holds.get_or_insert(holder, Set()).add(object) {
      @links += 1
      @holders.get_or_insert(object, Set()).add(holder)
    }
  }
}

// Empties a holder that will never be read again.
pub fn Memory.forget(edit self, holder: Holder) {
  if @holds.swap_remove(holder) is some(objects) { @links -= objects.size }
}

pub fn Memory.set(edit self, holder: Holder, objects: Objects) {
  if @holds.get(holder) is some(earlier) and not @blocks.is_empty() {
    @blocks[@blocks.size - 1].displaced.get_or_insert(holder, Set()).add_all(earlier)
  }

  @forget(holder)
  @add(holder, objects)
}

pub fn Memory.begin_block(edit self) {
  @blocks.push(Block { displaced: Map(), links_before: @links })
}

// A block may be skipped or left at any step, so afterward a holder may refer to anything that it
// did along the way. Returns true if that's more than before, so that a loop needs another pass.
pub fn Memory.end_block(edit self) -> Bool {
  block = @blocks.pop() else panic("each block is closed once")
  for holder, objects in block.displaced { @add(holder, objects) }
  @links > block.links_before
}

// These objects, and all that can be reached through them.
pub fn Memory.reach(self, objects: Objects) -> Objects {
  var found = copy objects, at = 0
  while at < found.size {
    if @holds.get(:inside(found.key_at(at))) is some(inner) { found.add_all(inner) }
    at += 1
  }

  found
}

// These objects, and those that the iterators among them read from.
pub fn Memory.sources(self, objects: Objects) -> Objects {
  var found = copy objects, at = 0
  while at < found.size {
    source = found.key_at(at)
    if source is :made(_, :iterator) { found.add_all(@get(:inside(source))) }
    at += 1
  }

  found
}

// What these objects hold directly.
pub fn Memory.contents(self, objects: Objects) -> Objects {
  var found = Objects()
  for object in objects {
    match object {
      :made(_, _) => found.add_all(@get(:inside(object)))
      :outside => found.add(:outside)
      :generator | :maybe_generator => {}
    }
  }

  found
}

// What looping over these objects or indexing them may give.
pub fn Memory.items(self, objects: Objects) -> Objects {
  var found = @contents(objects)
  for object in objects {
    :made(_, shape) = object else continue
    match shape {
      :container => {}
      :array | :other => found.add(object)

      // It holds its sources, and may give their items in tuples.
      :iterator => found.add_all(@reach(@get(:inside(object))))
    }
  }

  found
}

// Makes `objects` part of `targets`. Returns those that other functions can now reach.
pub fn Memory.put(edit self, targets: Objects, objects: Objects) -> Objects {
  for target in targets {
    if target is :made(_, shape) and shape != :array { @add(:inside(target), objects) }
  }

  if targets.has(:outside) { @release(objects) } else { Set() }
}

// Hands these objects to other functions, along with all that they hold, and returns them. They
// become `outside` everywhere, so the next object that the same step makes is private again.
pub fn Memory.release(edit self, objects: Objects) -> Objects {
  released = @reach(objects).filter(object => object is :made(_, _))
  for object in released { @set(:inside(object), Set()) }
  for object in released {
    for holder in @holders.swap_remove(object) else Set() {
      var held = @get(holder)
      if not held.swap_remove(object) { continue }
      held.add(:outside)
      if object is :made(_, :iterator) { held.add(:generator) }
      @set(holder, held)
    }
  }

  released
}
