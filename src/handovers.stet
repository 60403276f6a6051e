// Finds where the client's path is handed to another program, or to code outside the scripts and
// Python's library. That code may read the file by position.
import graph
import ./concern { Concern }
import ./flow { Flow, Node, Shape, unknowns_among }
import ./ingredients
import ./inputs { Inputs, Reading }
import ./paths
import ./raw_text
import ./recipients
import ./steps { Slicing, StepId }

// A node that gives these values to such code.
data Handover { node: Node, given: List<Shape>, is_command: Bool }

pub fn find(flow: Flow, client: Inputs) -> List<(StepId, Concern)> {
  handovers = flow.nodes.filter_map(node => handover_at(flow, node))
  if handovers.is_empty() { return [] }
  tables = tables_by_holder(flow, client)
  search = Search.of(flow, client)
  everything = search.within(handovers.flat_map(each => copy each.given), is_command: true)
  known = raw_text.client_paths(flow, client, tables, unknowns_among(everything))
  handovers
    .filter(each => {
      found = unknowns_among(search.within(each.given, each.is_command))
      found.any(origin => known.has(flow, Reading { reader: each.node, origin }))
    })
    .map(each => (each.node.step, Concern.raw_text))
}

// The tables of each origin, and of each value that the client's path is taken out of.
pub fn tables_by_holder(flow: Flow, client: Inputs) -> Map<Node, List<Reading>> {
  var tables = raw_text.tables_by_origin(flow, client)
  for table in client.chosen {
    for holder in paths.holders(flow, table.origin) { tables.get_or_insert(holder, []).push(table) }
  }

  tables
}

fn handover_at(flow: Flow, node: Node) -> Handover? {
  match flow.step(node.step).op {
    :call(call) | :method(_, call) if flow.callees.has(node) and not call.values().is_empty() => {
      recipient = recipients.of(flow, [:other(node)])
      if recipient is :standard { return none }
      Handover { node, given: flow.given_at(node), is_command: recipient is :program }
    }
    :set_attribute(holder, _, value) | :store_item(holder, _, value)
      if recipients.of(flow, flow.operand(node, holder)) is :outside => Handover {
        node,
        given: flow.operand(node, value),
        is_command: false,
      }
    else => none
  }
}

pub type Search { flow: read Flow, stowed: Map<Shape, List<Shape>>, last_position: Int? }

pub fn Search.of(flow: Flow, client: Inputs) -> Search {
  Search { flow, stowed: stowed(flow), last_position: last_position(flow, client) }
}

// Some shapes, and the values that are inside them, or built into them if they're a command.
pub fn Search.within(self, shapes: [Shape], is_command: Bool) -> List<Shape> {
  reached = graph.reachable(shapes, shape => {
    held = @contents(shape)
    if is_command and shape is :other(made) {
      held + ingredients.of_command(@flow, made)
    } else {
      held
    }
  })

  reached.keys()
}

fn Search.contents(self, shape: Shape) -> List<Shape> {
  flow = @flow
  held: List<Shape> = match shape {
    :collection(made) => flow.items(made) + @made_of(made)
    :other(made) => @made_of(made)
    :object(class, _) => [:class(class)]
    :class(class) => flow.bases_of(class)
    else => []
  }

  held + (@stowed.get(shape) else [])
}

// The values that a node gathers, or whose items it takes.
fn Search.made_of(self, made: Node) -> List<Shape> {
  flow = @flow
  match flow.step(made.step).op {
    :bundle(operands) => flow.operands(made, operands)
    :display(display) =>
      flow.operands(made, display.entries.map(entry => entry.value) + display.keys)
    :join(left, right) | :grow(left, right) => {
      sides = flow.operands(made, [left, right])
      if sides.any(side => is_text(flow, side)) { [] } else { sides }
    }
    :item(source) | :cell(source) | :duplicate(source) => flow.operand(made, source)
    :slice(slicing) if not @starts_after_path(made, slicing) => flow.operand(made, slicing.base)
    :parameter(_) | :extras => flow.unseen_arguments(made)
    :attribute(_, _) => flow.fields(made).flat_map(field => copy field.given)
    :call(_) | :method(_, _) => recipients.passed_on(flow, made)
    else => []
  }
}

// A literal, an f-string or the like.
fn is_text(flow: Flow, shape: Shape) -> Bool {
  shape is :other(made) and flow.step(made.step).op is :text(_) | :opaque(_)
}

// As sys.argv[2:] does, if the client's path is sys.argv[1].
fn Search.starts_after_path(self, node: Node, slicing: Slicing) -> Bool {
  (some(last), some(start)) = (@last_position, slicing.start) else return false
  slicing.stride == 1 and literal(@flow, node, start) is some(first) and first > last
}

// The last position that the client's paths are taken from, if each is counted from a list's start.
fn last_position(flow: Flow, client: Inputs) -> Int? {
  var positions = List<Int>()
  for name in client.chosen.keys().flat_map(table => paths.behind(flow, table.origin)) {
    :other(made) = name else return none
    :index(_, position) = flow.step(made.step).op else return none
    positions.push(try literal(flow, made, position))
  }

  if positions.any(position => position < 0) { none } else { positions.max() }
}

fn literal(flow: Flow, node: Node, step: StepId) -> Int? {
  [:number(site)] = flow.operand(node, step) else return none
  if flow.step(site).op is :number(number) { number.value } else { none }
}

// What's put into each value after it's made, and what each object is made from.
pub fn stowed(flow: Flow) -> Map<Shape, List<Shape>> {
  var found = Map<Shape, List<Shape>>()
  for node in flow.nodes {
    (holders, steps): (List<Shape>, List<StepId>) = match flow.step(node.step).op {
      :method("append" | "extend" | "insert" | "add" | "update" | "setdefault", call) =>
        (flow.operand(node, call.callee), call.values())
      :store_item(holder, key, value) => (flow.operand(node, holder), [key, value])
      :grow(holder, value) =>
        (flow.operand(node, holder).filter(shape => shape is :collection(_)), [value])
      :set_attribute(holder, _, value) => (flow.operand(node, holder), [value])
      :store(variable, value) if flow.program.scopes[variable.scope].kind is not :function =>
        ([:class(variable.scope), :module(variable.scope)], [value])
      :call(call) | :method(_, call) => (
        flow.operand(node, node.step)
          .filter(shape => shape is :object(_, some(maker)) and maker == node),
        call.values(),
      )
      else => continue
    }

    for holder in holders.flat_map(shape => sharers(shape)) {
      found.get_or_insert(holder, []).extend(flow.operands(node, steps))
    }
  }

  found
}

// What one object has, any of its class may have. What any may have, they all share.
fn sharers(holder: Shape) -> List<Shape> {
  match holder {
    :object(class, some(_)) => [holder, :object(class, none)]
    :object(class, none) => [:class(class)]
    :nothing => []
    else => [holder]
  }
}
