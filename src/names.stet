// Decides which names are followed. Each read of such a name gets its value from one named step,
// earlier in the same pass, so it can't tell whether that step has moved.
import ./python { NamedStep, Script }

// The named steps whose names are followed, in order.
pub fn followed_steps(script: Script) -> List<NamedStep> {
  unclear = unclear_variables(script)
  script.named_steps.filter(named => {
    script.variables[named.variable].sharing is :local and not unclear.has(named.variable)
  })
}

// The variables that are read outside a named step's reach, or in one that assigns to them again.
fn unclear_variables(script: Script) -> Set<Size> {
  by_bind = Map.of(script.named_steps, named => (named.bind, named))
  var unclear = Set<Size>(), last_assigned = Map<Size, Size>()

  // For each variable, the end of the latest reach in which it has been read.
  var in_use_until = Map<Size, Size>()
  for id, step in script.steps {
    match step.action {
      :read(variable) => {
        if last_assigned.get(variable) is some(bind)
            and by_bind.get(bind) is some(named)
            and named.reach.first <= id < named.reach.end {
          in_use_until[variable] = named.reach.end
        } else {
          unclear.add(variable)
        }
      }
      :bind(variable) | :may_bind(variable) => {
        if in_use_until.get(variable) is some(end) and id < end { unclear.add(variable) }
        last_assigned[variable] = id
      }
      else => {}
    }
  }

  unclear
}
