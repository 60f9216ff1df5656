// Says which loops each named step can leave, and which steps a calculation needs to take with it.
part of moves

// A step only reads earlier ones, so one pass finds a whole chain.
fn Analysis.find_departures(edit self) {
  proved require @has_sound_departures()
  claim @has_sound_departures()

  for named in names.followed_steps(@script) {
    for loop_id in @loops_left_by(named) { @add_departure(named, loop_id) }
  }
}

fn Analysis.add_departure(edit self, named: NamedStep, loop_id: Size) {
  proved require @has_sound_departures() and @can_leave(named, loop_id)
  claim @has_sound_departures() and identical(@script, old @script)
  claim every id: Size {
    if (old self).can_leave(named, id) { @can_leave(named, id) }
  }

  spec before = self
  @departures[(loop_id, :variable(named.variable))] = named
  proof still_can_leave(before, self)
}

// More departures never hold a step back.
proof fn still_can_leave(before: Analysis, after: Analysis) {
  require identical(after, Analysis { ..before, departures: after.departures })
  require every key, named in before.departures { after.departures.get(key)?.bind == named.bind }
  claim every named: NamedStep {
    every id: Size {
      if before.can_leave(named, id) { after.can_leave(named, id) }
    }
  }
}

// The loops that a followed name's step can leave, given the departures of the steps before it.
fn Analysis.loops_left_by(self, named: NamedStep) -> List<Size> {
  proved require names.is_followed(@script, named.variable)
  claim every loop_id in result { @can_leave(named, loop_id) }

  if @script.is_kept(named.span) { return [] }
  @nest(named.value)[..@move(named.value).left].filter(loop_id => {
    @changes.is_only_change(loop_id, named.bind, :variable(named.variable))
      and @can_annotation_leave(named, loop_id)
  })
}

// A step moves as a whole statement, so an annotation that Python evaluates moves too. Its value
// isn't used, so only its calls and its variables matter.
fn Analysis.can_annotation_leave(self, named: NamedStep, loop_id: Size) -> Bool {
  annotation = named.annotation else return true
  @impure_step(annotation) is none
    and @changes.place(@variables(annotation), [loop_id], (_, _) => false).conflict is none
}

// The named step before `root` that assigns to this input, if it can leave the loop.
fn Analysis.step_ahead(self, root: Size, loop_id: Size, input: Thing) -> NamedStep? {
  named = try @departures.get((loop_id, input))
  if named.bind < root { named } else { none }
}

// The named steps that have to be moved ahead of an expression, in the script's order.
// `destination` is the outermost loop that it leaves.
pub fn Analysis.needs(self, root: Size, destination: Size) -> List<NamedStep> {
  proved require @has_sound_departures() and @leaves_alone(destination, root)
  claim @are_enough(result, root, destination)

  var found = Set.of(@direct_needs(root, destination)), at = 0
  while at < found.size {
    invariant every named in found { @can_leave(named, destination) }
    invariant @leaves_nothing_behind(found.keys(), root, destination)
    invariant every done in 0..at {
      @leaves_nothing_behind(found.keys(), found.key_at(done).value, destination)
    }

    found.extend(@direct_needs(found.key_at(at).value, destination))
    at += 1
  }

  found.keys().sorted_by(named => named.bind)
}

fn Analysis.direct_needs(self, root: Size, destination: Size) -> List<NamedStep> {
  proved require @has_sound_departures() and @leaves_alone(destination, root)
  claim every named in result { @can_leave(named, destination) }
  claim @leaves_nothing_behind(result, root, destination)

  inputs = @inputs(root)
  needs = inputs.filter_map(input => @step_ahead(root, destination, input))
  prove every thing: Thing {
    if @step_ahead(root, destination, thing) is some(named) and @depends_on(root, thing) {
      thing == :variable(named.variable)
        and @is_only_assignment(named, destination)
        and inputs.has(thing)
        and needs.has(named)
    }
  }

  needs
}
