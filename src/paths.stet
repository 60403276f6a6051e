// Works out what the scripts show about a file's path, from the node that makes it.
import graph
import ./flow { Extent, Field, Flow, Node, Shape, unknowns_among }
import ./nesting
import ./search
import ./steps { Call, StepId }

// A literal, one argument or standard input, which is the same file wherever it's written.
pub fn is_fixed(flow: Flow, path: Node) -> Bool {
  if flow.step(path.step).op is :text(_) { return true }
  quote = flow.quote(path.step)
  if quote.strip_prefix("sys.argv[")?.strip_suffix("]") is some(position) {
    return position.to_int() is not none
  }

  quote == "sys.stdin"
}

// The values that name an origin's file, such as `name` for Path(name).open(). A path that's read
// from another file is a line of that one.
pub fn behind(flow: Flow, origin: Node) -> List<Shape> {
  trail(flow, origin).filter(shape => names_inside(flow, shape).is_empty())
}

// The fields that an origin's path is read from, as it is in open(export.path).
pub fn fields(flow: Flow, origin: Node) -> List<Field> {
  trail(flow, origin).flat_map(shape => if shape is :other(made) { flow.fields(made) } else { [] })
}

// Whether these origins all come from fields that are known to have been given the same path.
pub fn are_given_one_path(flow: Flow, origins: [Node]) -> Bool {
  names = origins.flat_map(origin => behind(flow, origin))
  origins
      .map(origin => fields(flow, origin))
      .all(found => not found.is_empty() and found.all(field => not field.unknowns().is_empty()))
    and names.all(name => name == names[0] or are_fixed_alike(flow, name, names[0]))
}

fn are_fixed_alike(flow: Flow, first: Shape, second: Shape) -> Bool {
  (:other(a), :other(b)) = (first, second) else return false
  is_fixed(flow, a) and flow.quote(a.step) == flow.quote(b.step)
}

// The unknown lists, dicts and objects that an origin's path is taken out of, such as sys.argv.
pub fn holders(flow: Flow, origin: Node) -> List<Node> {
  names = unknowns_among(behind(flow, origin))
  graph.reachable(names, made => taken_out_of(flow, made)).keys()[names.size..]
}

fn taken_out_of(flow: Flow, made: Node) -> List<Node> {
  source = match flow.step(made.step).op {
    :index(base, _) | :item(base) | :attribute(base, _) => base
    :method("get" | "pop", call) => call.callee
    :slice(slicing) => slicing.base
    :part(part) => part.source
    else => return []
  }

  // A module holds much else, and its functions are called through it.
  is_attribute = flow.step(made.step).op is :attribute(_, _)
  flow.unknowns(made, source)
    .filter(holder => not (is_attribute and flow.step(holder.step).op is :imported(_, _)))
}

// An origin, and each value on the way to those that are behind it.
fn trail(flow: Flow, origin: Node) -> List<Shape> {
  graph.reachable([Shape.other(origin)], shape => names_inside(flow, shape)).keys()
}

fn names_inside(flow: Flow, shape: Shape) -> List<Shape> {
  :other(made) = shape else return []
  step = wrapped(flow, made) else return given_to(flow, made)

  // After self.path = Path(self.path), the field's first value is only known to its object's maker.
  flow.operand(made, step).filter_map(each => as_name(each)) + given_to(flow, made.beside(step))
}

// A line names the same file however it's been trimmed.
fn as_name(shape: Shape) -> Shape? {
  match shape {
    :other(_) => shape
    :line(origin, extent) => :line(origin, Extent { piece: extent.piece })
    else => none
  }
}

fn given_to(flow: Flow, attribute: Node) -> List<Shape> {
  flow.fields(attribute).flat_map(field => field.unknowns().map(made => Shape.other(made)))
}

// The operand that names the same file as the node does.
fn wrapped(flow: Flow, node: Node) -> StepId? {
  match flow.step(node.step).op {
    :open(path, _) | :as_path(path) => path
    // fileinput takes a name or a list.
    :item(names) if flow.step(names).op is :as_path(_) => names
    :method("read_text" | "read_bytes", call) => call.callee
    :method("open", call) if not names_a_member(flow, node, call) => call.callee
    else => none
  }
}

const mode_letters = ascii_set("rwaxbt+")

pub fn is_mode(text: Str) -> Bool { text.bytes.all(letter => mode_letters.has(letter)) }

// Tells archive.open("acme.csv") from path.open("r").
fn names_a_member(flow: Flow, node: Node, call: Call) -> Bool {
  first = call.arguments.first_where(argument => argument.name is none or argument.name == "name")
    else return call.has_more()
  not flow.operand(node, first.value).all(shape => {
    shape is :other(made) and flow.step(made.step).op is :text(mode) and is_mode(mode)
  })
}

// For each value, the nodes that take it out of a collection.
pub type Picks { by_value: Map<Node, List<Node>> = Map() }

pub fn picks(flow: Flow) -> Picks {
  // These only move items to another list, as sorted does.
  var moves = Set<StepId>(), found = Picks {}
  for step in flow.program.steps {
    if step.op is :collect(item) | :map(_, item) { moves.add(item) }
  }

  for node in flow.nodes {
    step = flow.step(node.step)
    is_pick = step.op is :item(_)
      | :cell(_)
      | :dict_value(_)
      | :index(_, _)
      | :part(_)
      | :method("pop" | "popleft" | "get", _)
    if not is_pick or (moves.has(node.step) and not flow.program.regions[step.region].is_loop) {
      continue
    }

    for shape in flow.operand(node, node.step) {
      if shape is :other(made) { found.by_value.get_or_insert(made, []).push(node) }
    }
  }

  found
}

// Whether an origin may stand for several files, by the time that it reaches a reader.
pub fn varies(flow: Flow, origin: Node, reader: Node, picks: Picks) -> Bool {
  search.finds([origin] + fields(flow, origin).flat_map(field => field.unknowns()), made => {
    if behind(flow, made) is [:other(name)] and is_fixed(flow, name) { return :dead_end }
    if is_any_item(flow, made) and not is_picked_once(flow, made, reader, picks) { return :found }
    if not nesting.is_repeated(flow, made) { return :dead_end }

    // Looking up a setting such as args.export gives the same path each time around a loop.
    source = looked_up(flow, made) else return :found
    [:other(inner)] =
      flow.operand(made, source).filter(shape => shape is not :nothing) else return :found
    :on_to([inner])
  })
}

fn looked_up(flow: Flow, node: Node) -> StepId? {
  match flow.step(node.step).op {
    :attribute(holder, _) => holder
    :index(base, key) if flow.step(key).op is :text(_) => base
    else => wrapped(flow, node)
  }
}

// Whether a node stands for every item of a list that isn't written out, as in sorted(glob(…)).
fn is_any_item(flow: Flow, node: Node) -> Bool {
  flow.step(node.step).op is :item(_) | :cell(_) | :dict_value(_) | :method("extend", _)
    or flow.operand(node, node.step).any(shape => shape is :collection(_))
}

// As in sorted(glob(…))[-1]. A function that's called for each item, as by map, needs no pick.
fn is_picked_once(flow: Flow, item: Node, reader: Node, picks: Picks) -> Bool {
  some([pick]) = picks.by_value.get(item) else return false
  not nesting.is_repeated(flow, pick) and not nesting.is_called_repeatedly(flow, reader)
}
