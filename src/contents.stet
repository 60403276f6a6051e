// Finds the values that are inside others: a list's items, an object's attributes, and whatever is
// put there later. Code that's given the outer value can get at them.
import graph
import ./flow { Flow, Node, Shape }
import ./ingredients
import ./inputs { Inputs }
import ./paths
import ./recipients
import ./steps { Slicing, StepId }

pub type Contents { flow: read Flow, stowed: Map<Shape, List<Shape>>, last_position: Int? }

pub fn Contents.of(flow: Flow, client: Inputs) -> Contents {
  Contents { flow, stowed: stowed(flow), last_position: last_position(flow, client) }
}

// Some shapes, and the values that are inside them, or built into them if they're a command.
pub fn Contents.within(self, shapes: [Shape], is_command: Bool) -> List<Shape> {
  reached = graph.reachable(shapes, shape => {
    held = @directly_in(shape)
    if is_command and shape is :other(made) {
      held + ingredients.of_command(@flow, made)
    } else {
      held
    }
  })

  reached.keys()
}

fn Contents.directly_in(self, shape: Shape) -> List<Shape> {
  flow = @flow
  held: List<Shape> = match shape {
    :collection(made) => flow.items(made) + @made_of(made)
    :other(made) => @made_of(made)
    :object(class, _) => [:class(class)]
    :class(class) => flow.bases_of(class)
    else => []
  }

  held + (@stowed.get(shape) else [])
}

// The values that a node gathers, or whose items it takes.
fn Contents.made_of(self, made: Node) -> List<Shape> {
  flow = @flow
  match flow.step(made.step).op {
    :bundle(operands) => flow.operands(made, operands)
    :display(display) =>
      flow.operands(made, display.entries.map(entry => entry.value) + display.keys)
    :join(left, right) | :grow(left, right) => {
      sides = flow.operands(made, [left, right])
      if sides.any(side => is_text(flow, side)) { [] } else { sides }
    }
    :item(source) | :cell(source) | :duplicate(source) => flow.operand(made, source)
    :slice(slicing) if not @starts_after_path(made, slicing) => flow.operand(made, slicing.base)
    :parameter(_) | :extras => flow.unseen_arguments(made)
    :attribute(_, _) => flow.fields(made).flat_map(field => copy field.given)
    :call(_) | :method(_, _) => recipients.passed_on(flow, made)
    else => []
  }
}

// A literal, an f-string or the like.
fn is_text(flow: Flow, shape: Shape) -> Bool {
  shape is :other(made) and flow.step(made.step).op is :text(_) | :opaque(_)
}

// As sys.argv[2:] does, if the client's path is sys.argv[1].
fn Contents.starts_after_path(self, node: Node, slicing: Slicing) -> Bool {
  (some(last), some(start)) = (@last_position, slicing.start) else return false
  slicing.stride == 1 and literal(@flow, node, start) is some(first) and first > last
}

// The last position that the client's paths are taken from, if each is counted from a list's start.
fn last_position(flow: Flow, client: Inputs) -> Int? {
  var positions = List<Int>()
  for name in client.chosen.keys().flat_map(table => paths.behind(flow, table.origin)) {
    :other(made) = name else return none
    :index(_, position) = flow.step(made.step).op else return none
    positions.push(try literal(flow, made, position))
  }

  if positions.any(position => position < 0) { none } else { positions.max() }
}

fn literal(flow: Flow, node: Node, step: StepId) -> Int? {
  [:number(site)] = flow.operand(node, step) else return none
  if flow.step(site).op is :number(number) { number.value } else { none }
}

// What's put into each value after it's made, and what each object is made from.
pub fn stowed(flow: Flow) -> Map<Shape, List<Shape>> {
  var found = Map<Shape, List<Shape>>()
  for node in flow.nodes {
    (holders, steps): (List<Shape>, List<StepId>) = match flow.step(node.step).op {
      :method("append" | "extend" | "insert" | "add" | "update" | "setdefault", call) =>
        (flow.operand(node, call.callee), call.values())
      :store_item(holder, key, value) => (flow.operand(node, holder), [key, value])
      :grow(holder, value) =>
        (flow.operand(node, holder).filter(shape => shape is :collection(_)), [value])
      :set_attribute(holder, _, value) => (flow.operand(node, holder), [value])
      :store(variable, value) if flow.program.scopes[variable.scope].kind is not :function =>
        ([:class(variable.scope), :module(variable.scope)], [value])
      :call(call) | :method(_, call) => (
        flow.operand(node, node.step)
          .filter(shape => shape is :object(_, some(maker)) and maker == node),
        call.values(),
      )
      else => continue
    }

    for holder in holders.flat_map(shape => sharers(shape)) {
      found.get_or_insert(holder, []).extend(flow.operands(node, steps))
    }
  }

  found
}

// What one object has, any of its class may have. What any may have, they all share.
fn sharers(holder: Shape) -> List<Shape> {
  match holder {
    :object(class, some(_)) => [holder, :object(class, none)]
    :object(class, none) => [:class(class)]
    :nothing => []
    else => [holder]
  }
}
