// Works out whose code is behind a value that isn't followed, by tracing it back to its imports.
import graph
import ./flow { Flow, Node, Shape }
import ./invocations
import ./steps { StepId }

pub type Recipient =
  | standard  // Python's library, where it takes no interest in a file's columns
  | unknown   // such as the argument of a function that nothing calls
  | outside   // other code that may read a file by position
  | program   // another program

fn standard_recipient(module: Str, name: Str) -> Recipient {
  match (module, name) {
    ("subprocess", "run" | "call" | "check_call" | "check_output" | "Popen") => :program
    ("subprocess", "getoutput" | "getstatusoutput") => :program
    ("os", "system" | "popen" | "startfile") | ("pty", "spawn") | ("webbrowser", "open") => :program
    ("os", _) if name.starts_with("exec") or name.contains("spawn") => :program
    ("asyncio", _) if name.contains("subprocess_") => :program
    ("linecache", "getline" | "getlines" | "updatecache") => :outside
    ("importlib", "import_module" | "module_from_spec") | ("builtins", "__import__") => :outside
    ("ctypes" | "runpy", _) => :outside
    else => :standard
  }
}

// What a value may be reached through, such as the module os and the names popen and read.
type Trace {
  flow: read Flow,
  modules: Set<Text> = Set(),
  names: Set<Text> = Set(),
  visited: List<Node> = [],
  is_outside: Bool = false,
  is_unknown: Bool = false,
}

// Whose code runs when these values are called, or are given something to keep.
pub fn of(flow: Flow, values: [Shape]) -> Recipient { traced(flow, values).recipient() }

// A call, and the unknown values that it's made through, as csv.writer(f) is for out.writerow(row).
pub fn made_through(flow: Flow, call: Node) -> List<Node> { traced(flow, [:other(call)]).visited }

fn traced(flow: Flow, values: [Shape]) -> Trace {
  var trace = Trace { flow }

  // The Bool says whether something has been looked up in the value, as opposed to calling it.
  _ = graph.reachable(values.map(shape => (shape, false)), ((shape, is_looked_into)) => {
    sources: List<Shape> = match shape {
      :class(class) | :object(class, _) => flow.bases_of(class)
      :collection(made) => flow.items(made)

      // Calling a cached function runs the scripts' own code, but what it returns may be anyone's.
      :other(made) => trace.visit(made) + if is_looked_into { passed_on(flow, made) } else { [] }
      else => []
    }

    is_lookup = is_looked_into or (shape is :other(made) and looks_into(flow, made))
    sources.map(source => (source, is_lookup))
  })

  trace
}

fn looks_into(flow: Flow, node: Node) -> Bool {
  match flow.step(node.step).op {
    :method(_, call) => not flow.unknowns(node, call.callee).is_empty()
    :call(_) => false
    else => true
  }
}

// What a call's result may hold: a new dict's arguments, or the results of the functions that it's
// given, as for a property.
pub fn passed_on(flow: Flow, node: Node) -> List<Shape> {
  is_collection =
    invocations.called_name(flow, node) is "dict" | "OrderedDict" | "set" | "frozenset"
  if is_collection { flow.given_at(node) } else { flow.results_for(node) }
}

// Notes what a node shows, and returns the values that it comes from.
fn Trace.visit(edit self, made: Node) -> List<Shape> {
  flow = @flow
  @visited.push(made)
  op = flow.step(made.step).op
  given = flow.fields(made).flat_map(field => copy field.given)
  if not given.is_empty() { return given }
  if flow.gaps.has(made) and op is not :inherited(_, _, _) { @is_unknown = true }
  if op is :attribute(_, name) | :method(name, _) { @names.add(name) }
  sources: List<StepId> = match op {
    :imported(name, libraries) => {
      @names.add(invocations.last_part(name))
      for library in libraries {
        if library is :standard(module) { @modules.add(module) } else { @is_outside = true }
      }

      []
    }
    :parameter(_) | :extras | :override(_) | :dynamic => {
      @is_unknown = true
      []
    }
    :call(call) | :method(_, call) => return (flow.callees.get(made)?.keys() else [])
      + invocations.passed_function(flow, made, call)
    :opaque(operands) | :bundle(operands) => operands
    :join(left, right) | :grow(left, right) => [left, right]
    :attribute(source, _) | :inherited(_, source, _) | :index(source, _) => [source]
    :item(source) | :cell(source) | :dict_value(source) | :duplicate(source) => [source]
    :slice(slicing) => [slicing.base]
    :part(part) => [part.source]
    else => []
  }

  sources.flat_map(step => flow.operand(made, step))
}

fn Trace.recipient(self) -> Recipient {
  found = @modules.keys().flat_map(module => @names.map(name => standard_recipient(module, name)))
  if found.has(:program) { return :program }
  if @is_outside or found.has(:outside) { return :outside }
  if @is_unknown { :unknown } else { :standard }
}
