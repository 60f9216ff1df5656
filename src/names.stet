// Decides which names are followed. Each read of such a name gets its value from one named step,
// earlier in the same pass, so it can't tell whether that step has moved.
import ./python { NamedStep, Script }

// No other function sees the variable, and each read of it gets the value of one named step.
pub spec fn is_followed(script: Script, variable: Size) -> Bool {
  opaque
  script.variables.get(variable)?.sharing == :local and every id, step in script.steps {
    if step.action == :read(variable) {
      any named in script.named_steps { supplies(script, named, variable, id, named.reach.end) }
    }
  }
}

// The named step assigns to the variable and reaches this read, and nothing else assigns to it
// before the step `until`.
spec fn supplies(
  script: Script,
  named: NamedStep,
  variable: Size,
  read_at: Int,
  until: Int,
) -> Bool {
  assigns(script, named.bind, variable)
    and named.bind < read_at
    and named.reach.first <= read_at < named.reach.end
    and every id in named.bind + 1..until { not assigns(script, id, variable) }
}

spec fn assigns(script: Script, id: Int, variable: Size) -> Bool {
  script.steps.get(id)?.action is some(:bind(target) | :may_bind(target)) and target == variable
}

// The named steps whose names are followed, in order.
pub fn followed_steps(script: Script) -> List<NamedStep> {
  claim every named in result { is_followed(script, named.variable) }

  unclear = unclear_variables(script)
  script.named_steps.filter(named => {
    script.variables[named.variable].sharing is :local and not unclear.has(named.variable)
  })
}

// The variables that are read outside a named step's reach, or in one that assigns to them again.
fn unclear_variables(script: Script) -> Set<Size> {
  claim every id, step in script.steps {
    if step.action is :read(variable) and not result.has(variable) {
      any named in script.named_steps { supplies(script, named, variable, id, named.reach.end) }
    }
  }

  by_bind = Map.of(script.named_steps, named => (named.bind, named))
  var unclear = Set<Size>(), last_assigned = Map<Size, Size>()

  // For each variable, the end of the reaches in which it has been read.
  var in_use_until = Map<Size, Size>()
  for id, step in script.steps {
    invariant every variable, bind in last_assigned {
      bind < id
        and assigns(script, bind, variable)
        and every later in bind + 1..id { not assigns(script, later, variable) }
    }

    invariant every done in 0..id {
      if script.steps[done].action is :read(variable) and not unclear.has(variable) {
        any named in script.named_steps {
          supplies(script, named, variable, done, min(named.reach.end, id))
            and in_use_until.get(variable) is some(end)
            and named.reach.end <= end
        }
      }
    }

    match step.action {
      :read(variable) => {
        if last_assigned.get(variable) is some(bind)
            and by_bind.get(bind) is some(named)
            and named.reach.first <= id < named.reach.end {
          in_use_until[variable] = max(in_use_until.get(variable) else 0, named.reach.end)
        } else {
          unclear.add(variable)
        }
      }
      :bind(variable) | :may_bind(variable) => {
        if in_use_until.get(variable) is some(end) and id < end { unclear.add(variable) }
        last_assigned[variable] = id
      }
      else => {}
    }
  }

  unclear
}
