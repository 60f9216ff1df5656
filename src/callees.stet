// Says what the settings and `library` state about the function that each call means.
import ./callbacks { Callbacks }
import ./config { Config, Pure }
import ./imports { Imports }
import ./library { Result, Special }
import ./python { Call, Script }
import ./references { Name, References }
import ./savings { Cost }

pub data Callee {
  // The name to declare it by, if it can be declared.
  name: Text? = none,

  // Only a call that's declared pure has a cost.
  cost: Cost? = none,

  // This is none if the call may change something. `Calls.result_of` has the last word, since a
  // declared function may turn out to make an iterator.
  stated_result: Result? = none,
  may_read_open_file: Bool = false,
}

// The callee of each step that's a call.
pub fn identify_all(
  script: Script,
  config: Config,
  references: References,
  imports: Imports,
) -> Map<Size, Callee> {
  found_callbacks = Callbacks.new(script, config, references, imports)
  context = Context { script, config, references, imports, callbacks: found_callbacks }
  var callees = Map<Size, Callee>()
  for id, step in script.steps {
    if step.action is :call(call) { callees[id] = context.identify(id, call) }
  }

  callees
}

type Context {
  script: read Script,
  config: read Config,
  references: read References,
  imports: read Imports,
  callbacks: read Callbacks,
}

// One call of a function that has a name.
type Site {
  call: read Call,
  operands: [Size],
  name: Name,
  possible_functions: List<Text>,
  special: Special?,
}

fn Site.positional_count(self) -> Int { @operands.size - 1 - @call.keywords.size }

fn Site.first_argument(self) -> Size? {
  if @positional_count() > 0 { return @operands[1] }
  label = try @special?.keyword
  @call.keywords.find_where(given => given == label).map(at => @operands[1 + at])
}

fn Context.identify(self, id: Size, call: Call) -> Callee {
  operands = @script.steps[id].operands
  name = @references.function_name(operands[0], call.method) else return Callee {}
  possible_functions = @references.possible_functions(@script, id)
  special = @special(call, operands[0], possible_functions)
  site = Site { call, operands, name, possible_functions, special }
  if not @can_be_declared(site) { return Callee {} }

  pure = @config.declaration(site.name)
  Callee {
    name: site.name.written,
    cost: pure?.cost,
    stated_result: @stated_result(site, pure),
    may_read_open_file: site.may_read_open_file(),
  }
}

// The special function that a call may be of. `step` is the call's function or its receiver.
fn Context.special(self, call: Call, step: Size, possible_functions: [Text]) -> Special? {
  if call.method is some(method) and Special.from_name(method) is some(found) {
    // Once a module is passed around, as in xp = numpy, any object may be that module.
    if @imports.has_escaped(found.module) and not @references.is_named(step) { return found }
  }

  possible_functions.filter_map(name => library.special(name)).first()
}

// Some calls may have side effects whatever the settings say.
fn Context.can_be_declared(self, site: Site) -> Bool {
  not library.is_undeclarable(site.name.full)
    and not site.may_write_to_argument()
    and not @imports.may_be_receiver(site.operands[0])
    and not @is_given_undeclared_function(site)
    and not @runs_doubtful_argument(site)
}

fn Site.may_write_to_argument(self) -> Bool {
  @call.keywords.any(keyword => library.is_unsafe_keyword(keyword))
    or @possible_functions.any(full => library.is_given_output(full, @positional_count()))
}

// A function that's passed as an argument will probably be called, unless it's to len or the like.
fn Context.is_given_undeclared_function(self, site: Site) -> Bool {
  site.operands[1..].any(operand => @callbacks.may_be_own_undeclared(operand))
    and library.result_of(site.name.full) is none
}

fn Context.runs_doubtful_argument(self, site: Site) -> Bool {
  site.special?.first == :function
    and not (site.first_argument() is some(function) and @callbacks.is_declared_function(function))
}

fn Context.stated_result(self, site: Site, pure: Pure?) -> Result? {
  known = library.result_of(site.name.full)
  match (known, pure?.returns) {
    (some(:iterator), _) => known
    (_, some(:number)) | (some(:number), none) => if site.keeps_axes() { :array } else { :number }
    (some(:array), _) | (_, some(:array)) => if @holds_objects(site) { :anything } else { :array }
    (some(_), none) => known
    (none, none) => pure.map(_ => Result.anything)
  }
}

fn Site.keeps_axes(self) -> Bool {
  @possible_functions.any(full => library.keeps_axes(full, @positional_count(), @call.keywords))
}

fn Context.holds_objects(self, site: Site) -> Bool {
  site.operands.any(operand => @is_object_dtype(operand))
}

fn Context.is_object_dtype(self, step: Size) -> Bool {
  if @references.names[step] is some(name) {
    return name.full is "builtins.object" | "numpy.object_"
  }

  @script.steps[step].action is :constant
    and @script.quote(@script.steps[step].span) is "'object'" | `"object"` | "'O'" | `"O"`
}

fn Site.may_read_open_file(self) -> Bool {
  @special?.first == :file and not (@first_argument() is some(file) and @call.strings.has(file))
}
