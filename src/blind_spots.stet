// Finds the places where a script may use the client's columns in a way that isn't followed.
import graph
import ./concern { Concern }
import ./flow { Flow, Node, Shape }
import ./header { Header }
import ./inputs { Inputs, Reading }
import ./search
import ./steps { Call, StepId }

pub fn find(flow: Flow, before: Header, after: Header, client: Inputs) -> List<(StepId, Concern)> {
  removed = Set.of(before.names).difference(Set.of(after.names))
  declared = Set.of(flow.nodes.flat_map(node => {
    if flow.step(node.step).op is :declared(_, given) { flow.operand(node, given) } else { [] }
  }))

  flow.nodes.filter_map(node => {
    reason: Concern = match flow.step(node.step).op {
      :dynamic => :dynamic
      :text(name) if removed.has(name) and not name.is_empty() => :names_removed
      :read_table(_)
        if inputs.origins(flow, node)
          .any(origin => client.chosen.has(Reading { reader: node, origin })) => :raw_text
      :method("split", call)
        if flow.separator(node) == "{before.separator}"
          and not declared.has(:other(node))
          and may_be_a_line(flow, node, call.callee) => :unknown_text
      :index(base, position) if flow.operand(node, position).any(shape => shape is :number(_)) =>
        try unknown_argument(flow, node, base)
      :slice(slicing) => try unknown_argument(flow, node, slicing.base)
      :unpack(pattern) => try unknown_argument(flow, node, pattern.source)
      else => return none
    }

    (node.step, reason)
  })
}

// Says so if an operand may be an uncalled function's argument, or an item of one.
fn unknown_argument(flow: Flow, node: Node, operand: StepId) -> Concern? {
  values = flow.unknowns(node, operand)
  for made in values + values.flat_map(value => containers(flow, value)) {
    step = flow.step(made.step)
    if step.op is :parameter(_) and flow.uncalled.has(step.scope) {
      return :unknown_argument(flow.program.scopes[step.scope].name)
    }
  }

  none
}

// How an unknown value is taken from another.
type Taking =
  | in_loop
  | picked      // by position
  | by_name     // as in record["date"]
  | same_items  // as by a slice or a copy

// The unknown values that this one is an item of. Loops may nest, but what's picked out of an item
// is taken for a cell, and so is what's looked up by name.
fn containers(flow: Flow, item: Node) -> List<Node> {
  (last, _) = taken_from(flow, item) else return []
  if last is :by_name | :same_items { return [] }
  reached = graph.reachable([item], made => {
    (how, operands) = taken_from(flow, made) else return []
    if last is :picked and made != item and how is :in_loop | :picked { return [] }
    operands.flat_map(step => flow.unknowns(made, step))
  })

  reached.keys()[1..]
}

fn taken_from(flow: Flow, made: Node) -> (Taking, List<StepId>)? {
  match flow.step(made.step).op {
    :item(source) | :cell(source) | :dict_value(source) => (:in_loop, [source])
    :index(base, key) => (picked_by(flow, [key]), [base])
    :method("get" | "pop" | "popleft", call) =>
      (picked_by(flow, call.arguments.map(argument => argument.value)), [call.callee])
    :part(part) => (:picked, [part.source])
    :slice(slicing) => (:same_items, [slicing.base])
    :duplicate(original) | :method("values", Call { callee: original, .. }) =>
      (:same_items, [original])
    :join(left, right) | :grow(left, right) => (:same_items, [left, right])
    else => none
  }
}

fn picked_by(flow: Flow, keys: [StepId]) -> Taking {
  if keys.first() is some(key) and flow.step(key).op is :text(_) { :by_name } else { :picked }
}

// Whether a value may be text from an unknown source, and not just a cell that has been tidied.
fn may_be_a_line(flow: Flow, node: Node, text: StepId) -> Bool {
  search.finds(flow.operand(node, text), shape => {
    :other(made) = shape else return :dead_end
    source = match flow.step(made.step).op {
      :text(_) => return :dead_end
      :method(_, call) => call.callee
      :index(base, _) | :item(base) | :cell(base) | :dict_value(base) => base
      :part(part) => part.source
      else => return :found
    }

    :on_to(flow.operand(made, source))
  })
}

// The scripts to report as having no rows: those that pick things by position, though no table's
// rows were found in them. If there are none and the run `is_silent`, with no table and no other
// report, it's all of them. Nothing was checked then, which mustn't look as if all were well.
pub fn unchecked_scripts(flow: Flow, is_silent: Bool) -> List<Size> {
  claim if is_silent and not flow.scripts.is_empty() { not result.is_empty() }

  var with_positions = Set<Size>(), with_rows = Set<Size>()
  for node in flow.nodes {
    script = flow.script_of(node.step)
    op = flow.step(node.step).op
    if op is :index(_, _) | :slice(_) | :unpack(_) { with_positions.add(script) }
    if op is :read_table(_) or flow.operand(node, node.step).any(shape => shape is :row(_)) {
      with_rows.add(script)
    }
  }

  suspects = with_positions.difference(with_rows).keys()
  if is_silent and suspects.is_empty() {
    List.filled_by(flow.scripts.size, at => Size(at))
  } else {
    suspects
  }
}
