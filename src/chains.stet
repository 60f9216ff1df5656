// Says which loops each named step can leave, and which steps a calculation needs to take with it.
part of moves

// The loops that a followed name's step can leave, given the departures of the steps before it.
fn Analysis.loops_left_by(self, named: NamedStep) -> List<Size> {
  @nest(named.value)[..@move(named.value).left].filter(loop_id => {
    @changes.is_only_change(loop_id, named.bind, :variable(named.variable))
      and @can_annotation_leave(named, loop_id)
  })
}

// A step moves as a whole statement, so an annotation that Python evaluates moves too. Its value
// isn't used, so only its calls and its variables matter.
fn Analysis.can_annotation_leave(self, named: NamedStep, loop_id: Size) -> Bool {
  annotation = named.annotation else return true
  @impure_step(annotation) is none
    and @changes.place(@variables(annotation), [loop_id], (_, _) => false).conflict is none
}

// The named step before `root` that assigns to this input, if it can leave the loop.
fn Analysis.step_ahead(self, root: Size, loop_id: Size, input: Thing) -> NamedStep? {
  named = try @departures.get((loop_id, input))
  if named.bind < root { named } else { none }
}

// The named steps that have to be moved ahead of an expression, in the script's order.
// `destination` is the outermost loop that it leaves.
pub fn Analysis.needs(self, root: Size, destination: Size) -> List<NamedStep> {
  var found = Set.of(@direct_needs(root, destination)), at = 0
  while at < found.size {
    found.extend(@direct_needs(found.key_at(at).value, destination))
    at += 1
  }

  found.keys().sorted_by(named => named.bind)
}

fn Analysis.direct_needs(self, root: Size, destination: Size) -> List<NamedStep> {
  @inputs(root).filter_map(input => @step_ahead(root, destination, input))
}
