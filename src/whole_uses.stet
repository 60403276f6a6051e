// Decides which uses of a whole row only read its cells, so that slices of the row would do as
// well.
import ./conversions
import ./flow { Flow, Node, Shape, unknowns_among }
import ./inputs { Inputs, Reading }
import ./invocations
import ./numbering
import ./recipients
import ./steps { Operand, StepId, WholeUse }
import ./write_backs

// What a use does with the values that it's given.
pub type Access =
  | cells  // It takes each one's items, and so fails on None.
  | deep   // It formats or compares each one, with any rows inside it.
  | rows   // It takes the rows of a list or an iterator, and reads each one's cells.

// The standard library's functions and methods that are known to do no more than read a row.
table access_by(name: Str) -> Access? {
  "print" or "pprint" or "pp" or "pformat" or "str" or "repr" or "ascii" or "dump" or "dumps" => :deep
  "format" or "format_map" or "substitute" or "safe_substitute" => :deep
  "log" or "debug" or "info" or "warn" or "warning" or "error" or "exception" or "critical" => :deep
  "join" or "writerow" or "writelines" or "execute" => :cells
  "_make" or "tuple" or "namedtuple" or "make_dataclass" or "DictWriter" => :cells
  "any" or "all" or "sum" or "fsum" or "mean" or "set" or "frozenset" or "Counter" => :cells
  else => none
}

pub type Survey {
  flow: read Flow,
  uses: Map<StepId, Size> = Map(),        // the number of the use that each step is part of
  iterators: Set<Node> = Set(),           // the rows that can't be sliced
  stores: Map<Node, List<Node>> = Map(),  // where each row's cells are assigned to
  written_back: Set<Node> = Set(),
  numbered: Set<Node> = Set(),
  pinned: Set<Node> = Set(),
  pub readonly loops: Map<StepId, StepId> = Map(),  // the loop behind each conversion's row
  pub readonly length_uses: Map<Node, List<Node>> = Map(),
}

pub fn Survey.of(flow: Flow, client: Inputs, raw_uses: Set<Reading>) -> Survey {
  found = flow.program.whole_rows
  var survey = Survey { flow }
  if found.uses.is_empty() { return survey }
  for number, use in found.uses {
    for step in use.steps { survey.uses[step] = number }
    if use.kind is :conversion(made) { survey.loops[made] = use.steps[0] }
  }

  survey.written_back = write_backs.find(flow, client, raw_uses)
  survey.numbered = numbering.find(flow)
  survey.pinned = conversions.pinned(flow, Set.of(survey.loops.keys()))
  iterators = Set.of(found.iterators)
  for node in flow.nodes {
    if iterators.has(node.step) { survey.iterators.extend(flow.rows(node, node.step)) }
    for length in lengths_used(flow, node) {
      survey.length_uses.get_or_insert(length, []).push(node)
    }

    if flow.step(node.step).op is :store_item(base, _, _) {
      for row in flow.rows(node, base) { survey.stores.get_or_insert(row, []).push(node) }
    }
  }

  survey
}

// A test of a value's truth and a position in a row are the only uses that aren't leaks.
fn lengths_used(flow: Flow, node: Node) -> List<Node> {
  var used = unknowns_among(flow.leaks.get(node)?.keys() else [])
  if flow.step(node.step).op is :condition(value) | :index(_, value) {
    used += flow.unknowns(node, value)
  }

  used.filter(made => flow.is_length(made))
}

pub fn Survey.use_at(self, step: StepId) -> read WholeUse? {
  @flow.program.whole_rows.uses[try @uses.get(step)]
}

// Returns none if the use has to be left as it is.
pub fn Survey.access(self, node: Node, use: WholeUse) -> Access? {
  flow = @flow
  var nodes = use.steps.map(step => node.beside(step))
  if use.kind is :conversion(made) { nodes.push(node.beside(made)) }
  if nodes.any(each => @written_back.has(each)) { return none }
  is_numbered = nodes.any(each => @numbered.has(each))
  match use.kind {
    :each_cell => :cells
    :inspection => :deep
    :call => access_by(try standard_name(flow, node))
    :batch if standard_name(flow, node) is not none => :rows
    :mapping if access_by(try standard_name(flow, node)) is not none => :rows
    :looping | :pairing if not is_numbered => :cells
    :conversion(made) if not is_numbered and not @pinned.has(node.beside(made)) => :cells
    :extension(target)
      if not is_numbered
        and flow.operand(node, target).all(shape => shape is :nothing | :row(_) | :collection(_)) =>
          :cells

    // A set's items and a dict's keys aren't followed, and may be rows that have the new layout.
    :membership(holder) if flow.operand(node, holder).all(shape => flow.is_list(shape)) => :deep
    else => none
  }
}

// The name of what a node calls, if that can only be in the standard library.
fn standard_name(flow: Flow, node: Node) -> Text? {
  :call(call) | :method(_, call) = flow.step(node.step).op else panic("the use is a call")
  name = invocations.called_name(flow, node)
  unseen = flow.callees.get(node)
  is_unseen = flow.operand(node, call.callee)
    .all(shape => shape is :nothing | :file(_, _) or unseen?.has(shape) == true)

  // A NamedTuple's _make isn't found in its class, so it goes by the class's bases.
  code: List<Shape> = if name == "_make" { makers(flow, node, call.callee) } else { [:other(node)] }
  if is_unseen and recipients.of(flow, code) is :standard { name } else { none }
}

fn makers(flow: Flow, node: Node, callee: StepId) -> List<Shape> {
  flow.operand(node, callee).flat_map(shape => match shape {
    :other(made) if flow.step(made.step).op is :attribute(class, "_make") =>
      flow.operand(made, class)
    else => [shape]
  })
}

// Slices are copies, so they'd miss a cell that's assigned before the use has finished.
pub fn Survey.can_slice(self, row: Node, use: WholeUse, operand: Operand) -> Bool {
  flow = @flow
  if @iterators.has(row) { return false }
  stores = @stores.get(row) else return true
  during = use.during else return false
  not stores.flat_map(store => [store.step] + flow.callers(store)).any(step => {
    span = flow.step(step).span
    flow.script_of(step) == flow.script_of(operand.site)
      and during.covers(span)
      and not flow.step(operand.site).span.covers(span)
  })
}
