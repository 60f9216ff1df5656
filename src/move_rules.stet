// What makes a move safe, and what may stop it. The claims about moves, about the advice and about
// the report are all in these terms. An expression is named by `root`, the last of its steps.
part of moves

// The loops that repeat a step, innermost first.
pub spec fn Analysis.loops_around(self, step: Size) -> [Size] {
  loops_from(@script.loops, @script.steps.get(step)?.repeated_by)
}

spec fn loops_from(loops: [Loop], innermost: Size?) -> [Size] {
  decreases innermost.map(id => id + 1) else 0

  id = innermost else return []
  parent = loops.get(id)?.parent
  if parent is some(outer) and outer < id { [id] + loops_from(loops, parent) } else { [id] }
}

// Whether an expression may be taken out of its `left` innermost loops.
pub spec fn Analysis.is_safe(self, root: Size, left: Size) -> Bool {
  loops = @loops_around(root)
  root < @script.steps.size
    and left <= loops.size
    and (every loop_id in loops[..left] { @leaves_alone(loop_id, root) })
    and (left == 0 or (@has_no_effects(root) and @is_shareable(root)))
}

// **Inputs.** No step of the loop may change anything that any part of the expression reads, or
// its result, which every pass will share. A named step that can leave the loop doesn't count.
pub spec fn Analysis.leaves_alone(self, loop_id: Size, root: Size) -> Bool {
  every step, effect in @effects {
    if @is_in_loop(step, loop_id) {
      every thing in effect.changes {
        not @depends_on(root, thing) or @step_ahead(root, loop_id, thing) is not none
      }
    }
  }
}

spec fn Analysis.is_in_loop(self, step: Int, loop_id: Size) -> Bool {
  @script.loops.get(loop_id) is some(found) and found.first <= step < found.end
}

pub spec fn Analysis.is_part(self, step: Int, root: Size) -> Bool {
  root < @script.steps.size and @script.steps[root].first <= step <= root
}

spec fn Analysis.depends_on(self, root: Size, thing: Thing) -> Bool {
  @is_input(root, thing) or (thing is :object(object) and @is_new_in_result(root, object))
}

spec fn Analysis.is_input(self, root: Size, thing: Thing) -> Bool {
  any id, effect in @effects {
    @is_part(id, root)
      and effect.reads.has(thing)
      and not is_own_read(@script, @script.steps[root].first, id)
  }
}

// A read of a variable that the expression itself has assigned, as a comprehension does.
spec fn is_own_read(script: Script, first: Size, id: Size) -> Bool {
  script.steps[id].action is :read(variable)
    and any earlier in first..id { script.steps[earlier].action == :bind(variable) }
}

// An object that the expression makes, and that its result is or holds.
spec fn Analysis.is_new_in_result(self, root: Size, object: Object) -> Bool {
  object is :made(step, _) and @is_part(step, root) and @effects[root].value_reach.has(object)
}

// **Calls.** Every call in it was declared pure, and it has no other side effect.
pub spec fn Analysis.has_no_effects(self, root: Size) -> Bool {
  every id, step in @script.steps {
    if @is_part(id, root) {
      not @is_undeclared_call(id) and not has_side_effect(step.action)
    }
  }
}

spec fn Analysis.is_undeclared_call(self, id: Size) -> Bool {
  @script.steps.get(id)?.action is some(:call(_)) and @calls.declared_cost(id) is none
}

spec fn has_side_effect(action: Action) -> Bool {
  action is :unknown | :pause | :may_bind(_) | :store(_) | :update | :scale | :release | :give_back
    or action is :foreign | :generator | :parameter(_) | :enter
}

// **Results.** Nothing new in its result is an iterator, or is changed in place by any step.
pub spec fn Analysis.is_shareable(self, root: Size) -> Bool {
  every object: Object {
    if @is_new_in_result(root, object) {
      object is not :made(_, :iterator)
        and every effect in @effects { not effect.alters.has(object) }
    }
  }
}

// **Named steps.** Each one that's taken to leave a loop really can.
pub spec fn Analysis.has_sound_departures(self) -> Bool {
  opaque
  every key, named in @departures {
    key.1 == :variable(named.variable) and @can_leave(named, key.0)
  }
}

spec fn Analysis.can_leave(self, named: NamedStep, loop_id: Size) -> Bool {
  names.is_followed(@script, named.variable)
    and not @script.kept_lines.has(named.span.line)
    and @is_only_assignment(named, loop_id)
    and @leaves_alone(loop_id, named.value)
    and @has_no_effects(named.value)
    and @is_shareable(named.value)
}

// The named step is in the loop, and nothing else there assigns to its name.
spec fn Analysis.is_only_assignment(self, named: NamedStep, loop_id: Size) -> Bool {
  named.bind < @effects.size
    and @is_in_loop(named.bind, loop_id)
    and every step, effect in @effects {
      if @is_in_loop(step, loop_id) {
        effect.changes.has(:variable(named.variable)) == (step == named.bind)
      }
    }
}

// Each of these steps can leave the loop, and they're all that has to go with the expression.
pub spec fn Analysis.are_enough(self, needs: [NamedStep], root: Size, loop_id: Size) -> Bool {
  opaque
  @leaves_nothing_behind(needs, root, loop_id)
    and (every named in needs {
      @can_leave(named, loop_id) and @leaves_nothing_behind(needs, named.value, loop_id)
    })
    and every at in 1..needs.size { needs[at - 1].bind <= needs[at].bind }
}

// Whatever changes one of the expression's inputs in the loop is an earlier step that's moved too.
spec fn Analysis.leaves_nothing_behind(
  self,
  moved: [NamedStep],
  root: Size,
  loop_id: Size,
) -> Bool {
  every step, effect in @effects {
    every thing in effect.changes {
      if @is_in_loop(step, loop_id) and @depends_on(root, thing) {
        step < root and any named in moved { named.bind == step }
      }
    }
  }
}

// **Outermost.** It leaves every loop, or else it names an obstacle that's really there.
pub spec fn Analysis.is_outermost(self, root: Size, move: Move) -> Bool {
  loops = @loops_around(root)
  match move.obstacle {
    none => move.left == loops.size
    some(:changed_input(step, input)) => move.left < loops.size
      and @is_in_loop(step, loops[move.left])
      and step < @effects.size
      and @effects[step].changes.has(input)
      and @depends_on(root, input)
      and @step_ahead(root, loops[move.left], input) is none
    some(obstacle) => move.left == 0 and @rules_out(root, obstacle)
  }
}

// Whether the expression has this obstacle, which keeps it from leaving any loop.
spec fn Analysis.rules_out(self, root: Size, obstacle: Obstacle) -> Bool {
  match obstacle {
    :undeclared_call(id) => @is_part(id, root) and @is_undeclared_call(id)
    :side_effect(id) => @is_part(id, root) and has_side_effect(@script.steps[id].action)
    :altered_result(step) => step < @effects.size
      and any object in @effects[step].alters { @is_new_in_result(root, object) }
    :exported_result(step) => step < @effects.size and any object in @effects[step].exports {
      @is_new_in_result(root, object)
        and @effects[root].value.has(object)
        and object is :made(_, :container | :array)
    }
    :iterator_result => any object: Object {
      object is :made(_, :iterator) and @is_new_in_result(root, object)
    }
    :changed_input(_, _) => false
  }
}

// Whether the step gives other code something new in the expression's result.
pub spec fn Analysis.hands_on_result(self, step: Size, root: Size) -> Bool {
  step < @effects.size and any object in @effects[step].exports { @is_new_in_result(root, object) }
}

// If any step hands on something new in the expression's result, a caution names a step that does.
pub spec fn Analysis.warns_of_sharing(self, root: Size, cautions: [Caution]) -> Bool {
  every step in 0..@effects.size {
    if @hands_on_result(step, root) {
      any caution in cautions { caution is :shared(named) and @hands_on_result(named, root) }
    }
  }
}

// A part of the expression that may read an open file.
spec fn Analysis.is_file_read(self, id: Size, root: Size) -> Bool {
  @is_part(id, root) and @calls.may_read_open_file(id)
}

spec fn Analysis.has_file_read(self, root: Size) -> Bool {
  any id in 0..@script.steps.size { @is_file_read(id, root) }
}

spec fn Analysis.is_first_file_read(self, id: Size, root: Size) -> Bool {
  @is_file_read(id, root) and every other, step in @script.steps {
    if @is_file_read(other, root) { @script.steps[id].span.start <= step.span.start }
  }
}

// If the expression may read an open file, the last caution names the first part that may.
// Otherwise no caution is about a file.
pub spec fn Analysis.warns_of_reading(self, root: Size, cautions: [Caution]) -> Bool {
  if @has_file_read(root) {
    cautions.last() is some(:reads_file(id)) and @is_first_file_read(id, root)
  } else {
    every caution in cautions { caution is not :reads_file(_) }
  }
}
