// A Python script as a flat list of steps, in the order that Python takes them. python.py makes it
// with the ast and symtable modules. It only translates: what a step can change is decided in Stet.
import ./savings { LoopSize }

// Steps, loops and variables are named by their positions in these lists. The module's steps come
// first, and each function's come after those of the code that defines it.
pub data Script {
  text: Text,  // with spaces for its comments, and for the backslashes that join its lines
  kept_lines: Set<Size>,  // each has a `hoist: keep` comment, or is joined to a line that does
  steps: List<Step>,
  loops: List<Loop>,
  variables: List<Variable>,
  has_generators: Bool,
  bodies: List<Body>,
  methods: List<Method>,
  named_steps: List<NamedStep>,  // in the order of their steps
} where are_in_order(steps)

// No expression starts after its own step.
fn are_in_order(steps: [Step]) -> Bool {
  claim result == every id, step in steps { step.first <= id }

  for id, step in steps {
    if step.first > id { return false }
  }

  true
}

// A range of bytes in the script's text, and the line where it starts.
pub data Span { line: Size, start: Size, end: Size }

pub data Step {
  action: Action,

  // The earlier steps whose values it takes. Each value is taken once.
  operands: List<Size>,

  // An expression is made of all the steps from `first` to its own.
  first: Size,
  span: Span,

  // The innermost loop that repeats it.
  repeated_by: Size?,

  // The latest condition, try or with that decides whether it runs, or handles its errors.
  guard: Size?,
}

pub type Action =
  | constant  // a literal, or arithmetic on literals
  | read(Size)  // a variable
  | attribute(Text)  // a.name
  | item  // a[b]
  | arithmetic  // an operator that may make a new list or array
  | scalar  // not, is, in or an f-string, whose result can't be changed
  | choice  // and, or, or a conditional, whose result is one of its operands
  | collection  // a list, tuple, set, dict or slice that holds its operands
  | repetition  // [a] * n
  | comprehension  // its operand is the collection that its steps have filled
  | collected  // the same for a generator expression that's used at once, and can't move alone
  | collect  // adds its other operands to a comprehension's collection
  | generator  // a generator expression that runs later
  | next  // the next item of its operand
  | call(Call)  // its operands are the function or the receiver, and then the arguments
  | foreign  // a value from elsewhere, such as a module, or with an operand a def or a lambda
  | parameter(Text)  // what a caller passes for FUNCTION.PARAMETER
  | unknown  // runs code that could do anything with its operands
  | pause  // the same, and lets the function's caller run, as yield and await do
  | bind(Size)  // assigns to a variable
  | may_bind(Size)  // the same, but it may be skipped, and gives the value back
  | store(Text?)  // a.name = b, or with a third operand a[c] = b
  | update  // a += b, which may change a in place
  | scale  // the same for a *= b, which repeats b if that's a list and a is a number
  | release  // puts its operands where other code can reach them
  | give_back  // returns its operand to the caller
  | test  // takes its operand as a condition
  | discard  // drops its operands
  | enter  // starts the body of a function or a class
  | begin  // opens a block, which may be skipped or left at any step
  | end  // closes a block
  | again  // closes a block that may run again

// `strings` has the steps of the arguments that are written as a string or an f-string.
pub data Call { method: Text?, keywords: List<Text>, strings: List<Size> }

// A loop's steps include all that runs after the place where a moved calculation would go, such as
// the expression that it loops over.
pub data Loop {
  first: Size,
  end: Size,
  parent: Size?,
  keyword: Text,
  header: Span,  // what follows the keyword
  literal_size: LoopSize?,
  names: List<Text>,  // the keys that the settings may give its size by, best first
}

// A statement `name = value` in a loop, annotated or not. It's made of several steps.
pub data NamedStep {
  variable: Size,
  value: Size,
  bind: Size,
  annotation: Size?,  // only if Python evaluates it, which it doesn't in a function
  span: Span,
  reach: Reach,
}

// The steps of the rest of a statement's block, from `first` up to but not including `end`.
pub data Reach { first: Size, end: Size }

// What goes into and comes out of a def, a lambda or a generator expression, as steps.
pub data Body {
  value: Size,  // the function or the generator itself
  // what a call may name it by: its own name, .NAME for a method, or its class's
  names: List<Text>,
  parameters: List<Parameter>,
  returns: List<Size>,  // with what it yields from, whose items are its own
  yields: List<Size>,
  can_pause: Bool,  // it's async, or has a yield at any depth
}

pub data Parameter {
  name: Text,
  value: Size,
  position: Size?,  // among a call's arguments, which don't include a method's self
  default_value: Size?,
  is_variadic: Bool,
}

pub data Variable {
  name: Text,
  origin: Origin,
  imports: VariableImports,
  sharing: Sharing,
  is_attribute: Bool,      // it belongs to a class
  is_set_elsewhere: Bool,  // a function assigns to it as global or nonlocal
  is_misleading: Bool,     // it has the name of a builtin or a standard module, but isn't that
} where origin is not :imported or not imports.full_names.is_empty()

// What the script imports by a variable's name, whatever other values it has.
pub data VariableImports {
  full_names: List<Text>,  // the imports that name it, and then those that a * may give it
  kind: ImportKind,
}

pub type ImportKind =
  | nothing
  | member  // by `from`, which counts a * only if the name has no other value but None
  | module  // by a plain `import`

// Where all of a variable's values come from, leaving aside any import of *.
pub type Origin =
  | assigned
  | builtin
  | unset          // any other global that the script never sets
  | imported       // only ever the first of its imports, or None
  | defined(Text)  // only ever this def, class or lambda, with those around it, as in Camera.gain

// A function in a class, unless it's a property. Any object's attribute of that name may be it.
pub data Method { name: Text, value: Size }

pub type Sharing =
  | local     // only its own function can see it
  | fixed     // other functions see it, but it's assigned just once
  | changing  // other code may assign to it, or see it change

pub data Unreadable { line: Int?, reason: Text }

pub port Python {
  lower(source: [u8]) readonly -> Script fails Unreadable
}

// Whether a comment keeps an expression or a simple statement. Its lines are all joined, so the
// first one decides.
pub fn Script.is_kept(self, span: Span) -> Bool { @kept_lines.has(span.line) }

// A step's or a loop's source, on one line.
pub fn Script.quote(self, span: Span) -> Text {
  @text[span.start..span.end].lines()
    .map(line => line.trim())
    .filter(line => not line.is_empty())
    .join(" ")
}
