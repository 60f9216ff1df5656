// Gathers what's known about a script's calls. It's found in stages, and each is finished before
// the next one reads it.
import ./callees { Callee }
import ./config { Config }
import ./imports { Imports }
import ./iterators { Iterators }
import ./library { Result }
import ./python { Script }
import ./references { References }
import ./savings { Cost }

pub type Calls {
  references: References,
  imports: Imports,
  by_step: Map<Size, Callee>,
  pub readonly iterators: Iterators,
}

pub fn Calls.new(script: Script, config: Config) -> Calls {
  references = References.new(script)
  imports = Imports.new(script, references)
  by_step = callees.identify_all(script, config, references, imports)
  iterators = Iterators.new(script, references, by_step)
  Calls { references, imports, by_step, iterators }
}

pub fn Calls.callee(self, step: Size) -> read Callee { @by_step[step] }

// The cost that the step's call was declared with.
pub spec fn Calls.declared_cost(self, step: Size) -> Cost? { @by_step.get(step)?.cost }

// What the step's call gives back, or none if it may change something. A declaration can't hide
// that it makes an iterator.
pub fn Calls.result_of(self, step: Size) -> Result? {
  callee = @callee(step)
  if callee.cost is not none and @iterators.is_made_by(step) { return :iterator }
  callee.stated_result
}

// Whether the step is a call that reads a file, which the script doesn't show to be a path.
pub fn Calls.may_read_open_file(self, step: Size) -> Bool {
  @by_step.get(step)?.may_read_open_file == true
}

// Whether the step is an import, a function or a class, or something in one.
pub fn Calls.is_named(self, step: Size) -> Bool { @references.is_named(step) }

// Whether the step names a constant or leads to a function that nothing can alter, as math.pi does.
pub fn Calls.is_unalterable(self, step: Size) -> Bool {
  name = @references.names[step] else return false
  if @imports.has_escaped(name.full.cut('.').0) { return false }
  next = @references.prefixes.get(step) else return library.is_constant(name.full)
  library.is_stateless(if next is some(last) { name.dot(last).full } else { name.full })
}
