// Has Python's ast turn the scripts into a flat list of steps. steps.py answers the port.
//
// A step is one operation, and names the steps that give it its operands. Branches and loops
// only leave a region: a name that may hold several values becomes an `either` of them.
//
// An operation's step is added as soon as its operands have been lowered. Flow.is_assigned_to and
// plan_endings.stet rely on that order.
import ./patch { Span }
import ./slices { Stride }
import ./unpacking { Target }

pub type StepId = Size
pub type ScopeId = Size
pub type RegionId = Size

pub data Script { name: Text, source: List<u8> }

// The first scopes are the scripts themselves, in order.
pub data Program {
  steps: List<Step>,
  scopes: List<Scope>,
  regions: List<Region>,
  unreadable: Map<ScopeId, Unreadable>,
  variables_read: List<Variable>,
  order: Order,
  whole_rows: WholeRows,
}

// What the steps leave out about the order of a list's items.
pub data Order {
  nexts: List<StepId>,               // the items that `next` takes
  starting_elsewhere: List<StepId>,  // lists such as sorted(rows), which don't begin as `rows` does
}

pub data Unreadable { line: Size, reason: Text }

// `scope` is the script or function that runs the step.
pub data Step { op: Op, scope: ScopeId, region: RegionId, span: Span, line: Size }

// A branch, a loop, or the whole of a script or a function, which has no parent.
pub data Region { scope: ScopeId, parent: RegionId?, is_loop: Bool }

pub type ScopeKind = script | function | class

pub data Scope {
  kind: ScopeKind,
  script: Size,
  name: Text,
  is_mentioned: Bool,  // whether any script reads that name. A lambda counts as mentioned.
  parameters: List<Parameter>,
  numbers: List<StepId>,   // the integer literals that are given names in it
  receiver: Receiver?,     // for a method
  defines: List<Text>,     // for a class, the names in its body
  properties: List<Text>,  // those of them that may run a setter
  fields: List<Text>,      // the names that a dataclass or a NamedTuple would take by position
}

// What a method is passed first, and the class that it's written in. A static one is never bound.
pub type Receiver = object(ScopeId) | class(ScopeId) | static

pub data Parameter { name: Text, step: StepId, is_positional: Bool }

// `rest` has what's given with * or **, or at a position that isn't known.
pub data Call { callee: StepId, arguments: List<Argument>, rest: List<StepId> }
pub data Argument { name: Text?, value: StepId }

pub fn Call.has_more(self) -> Bool { not @rest.is_empty() }

pub fn Call.values(self) -> List<StepId> { @arguments.map(argument => argument.value) + @rest }

// Where something that isn't in the scripts may be from. A standard one has its top module's name.
pub type Library = standard(Text) | outside

// A name that another scope can read. It holds every value that it's ever given.
pub data Variable { scope: ScopeId, name: Text }

// `digits` leaves out any minus sign.
pub data Number { value: Int, digits: Span }

pub data Slicing {
  base: StepId,
  start: StepId?,
  stop: StepId?,
  stride: Stride?,  // none unless it's a literal, or left out
  bounds: Span,     // what's between the brackets
  // if each bound is a literal or left out, with only spaces around the colons
  literals: Literals?,
  name: Span?,         // the base, if it's a name and so can be repeated
  stands_alone: Bool,  // whether a sum could replace the slice with no parentheses
}

// Where a slice's bounds are written. The span of one that's left out is empty.
pub data Literals { start: Span, stop: Span }

pub data Pattern {
  source: StepId,
  targets: List<Target>,
  spans: List<Span>,  // one for each target
  is_movable: Bool,   // whether the targets can change places
  has_final_comma: Bool,
  filler: Text,  // a name that the script never reads
}

// `source` is what's unpacked, and `number` is the target's place in the pattern.
pub data Part { source: StepId, unpacking: StepId, number: Size }

pub type CollectionKind = list | tuple | dict
pub type Key = position(Int) | text(Text)
pub data Entry { key: Key?, value: StepId }
pub data Display { kind: CollectionKind, entries: List<Entry>, keys: List<StepId> }

pub type Op =
  | nothing  // None
  | number(Number)
  | text(Text)            // a string literal
  | opaque(List<StepId>)  // uses all of each operand, and gives a value that isn't followed
  | bundle(List<StepId>)  // the same, for a set or a dict that holds them
  | either(List<StepId>)
  | condition(StepId)  // tests whether a value is true
  | load(Variable)
  | store(Variable, StepId)
  | item(StepId)           // what a loop over the value gives
  | index(StepId, StepId)  // a value and a position in it
  | open(StepId, Call?)    // the file at a path, and any call that opens it
  | parse(StepId, Call)    // the row that a line of a table holds, and the reader's call
  | collect(StepId)        // a list or an iterator of the value
  | slice(Slicing)
  | function(ScopeId)
  | parameter(Variable)  // The variable holds its default.
  | extras               // *args or **kwargs
  | call(Call)
  | give(StepId)  // returns a value
  | unpack(Pattern)
  | part(Part)                          // what one of an unpacking's targets is given
  | display(Display)                    // a list, tuple or dict that's written out
  | store_item(StepId, StepId, StepId)  // a value, a position in it, and what's put there
  | method(Text, Call)                  // The callee is the value whose method it is.
  | join(StepId, StepId)                // +
  | grow(StepId, StepId)                // +=
  | reshape(StepId)                     // removes, inserts or reorders items in place
  | duplicate(StepId)
  | dict_value(StepId)   // any of a dict's values
  | cell(StepId)         // like `item`, for a loop that it's harmless to run on new columns
  | map(StepId, StepId)  // a value, and what each of its items becomes
  | length(StepId)
  | as_file(StepId)  // a file that holds the same text as a value
  | as_path(StepId)  // such as Path(name), which isn't followed but names the same file
  | module(ScopeId)  // one of the scripts
  | imported(Text, List<Library>)  // the dotted name of something that isn't in the scripts
  | attribute(StepId, Text)
  | inherited(StepId, StepId, Text)  // super(class, receiver).name
  | manage(StepId)                   // what a `with` statement gives its name
  | set_attribute(StepId, Text, StepId)
  | class(ScopeId, List<StepId>)  // with its bases
  | override(StepId)              // what a field may be given in place of this default
  | declared(Text, StepId)        // a value that's given to a name which the user says holds rows
  | read_table(StepId)            // reads lines as a table, in a way that isn't followed
  | dynamic                       // such as eval, which can reach any variable
  | mark                          // does nothing, and stands for a piece of text that may be edited

// What --whole-rows needs to know. Without that option, it's empty.
pub data WholeRows {
  uses: List<WholeUse>,
  iterators: List<StepId>,  // values such as generators, which may be followed as rows
  numbered: List<StepId>,  // values whose items are numbered, or searched for a position
  comparisons: Map<StepId, List<StepId>>,  // the sides of each ==, < and the like
}

// Code that may do no more than read its operands' cells. `steps` are those that use them whole,
// and it's finished when the code in `during` is, if that's known.
pub data WholeUse { kind: UseKind, steps: List<StepId>, operands: List<Operand>, during: Span? }

pub type UseKind =
  | each_cell   // spreads or counts
  | inspection  // formats or compares
  | call        // which depends on what's called
  | batch       // a call such as writerows, which takes one row after another
  | mapping     // map's call of a function, for each of a list's rows
  | looping
  | conversion(StepId)  // a loop whose results this step makes into a row
  | pairing             // loops over several at once
  | extension(StepId)   // adds the cells to this value
  | membership(StepId)  // looks for the row in this value

// An expression that a use is given, perhaps by way of a copy, a join or a display.
pub data Operand {
  site: StepId,  // its mark
  value: StepId,
  form: Form,
  stands_alone: Bool,  // whether a sum could replace it with no parentheses
  is_copied: Bool,     // whether its cells go straight into a copy or a join
  is_inside: Bool,     // whether it ends up as an item of a list, tuple or dict
}

pub type Form =
  | repeatable  // a name, such as row or self.row
  | primary     // A subscript can follow it.
  | iterable    // It can follow the `in` of a generator, and is only used that way.
  | fixed

pub port Python {
  lower(scripts: [Script], row_names: [Text], whole_rows: Bool) readonly -> Program

  // Says why a script can't be parsed, or returns none if it can.
  check(source: [u8]) readonly -> Unreadable?

  // Gives an expression standard quotes and spacing. Any other code is returned as it is.
  respell(code: Str) readonly -> Text
}
