// Finds where the client's path is handed to another program, or to code outside the scripts and
// Python's library. That code may read the file by position.
import ./concern { Concern }
import ./contents { Contents }
import ./flow { Flow, Node, Shape, unknowns_among }
import ./inputs { Inputs, Reading }
import ./paths
import ./raw_text
import ./recipients
import ./steps { StepId }

// A node that gives these values to such code.
data Handover { node: Node, given: List<Shape>, is_command: Bool }

pub fn find(flow: Flow, client: Inputs) -> List<(StepId, Concern)> {
  handovers = flow.nodes.filter_map(node => handover_at(flow, node))
  if handovers.is_empty() { return [] }
  tables = tables_by_holder(flow, client)
  contents = Contents.of(flow, client)
  everything = contents.within(handovers.flat_map(each => copy each.given), is_command: true)
  known = raw_text.client_paths(flow, client, tables, unknowns_among(everything))
  handovers
    .filter(each => {
      found = unknowns_among(contents.within(each.given, each.is_command))
      found.any(origin => known.has(flow, Reading { reader: each.node, origin }))
    })
    .map(each => (each.node.step, Concern.raw_text))
}

// The tables of each origin, and of each value that the client's path is taken out of.
pub fn tables_by_holder(flow: Flow, client: Inputs) -> Map<Node, List<Reading>> {
  var tables = raw_text.tables_by_origin(flow, client)
  for table in client.chosen {
    for holder in paths.holders(flow, table.origin) { tables.get_or_insert(holder, []).push(table) }
  }

  tables
}

fn handover_at(flow: Flow, node: Node) -> Handover? {
  match flow.step(node.step).op {
    :call(call) | :method(_, call) if flow.callees.has(node) and not call.values().is_empty() => {
      recipient = recipients.of(flow, [:other(node)])
      if recipient is :standard { return none }
      Handover { node, given: flow.given_at(node), is_command: recipient is :program }
    }
    :set_attribute(holder, _, value) | :store_item(holder, _, value)
      if recipients.of(flow, flow.operand(node, holder)) is :outside => Handover {
        node,
        given: flow.operand(node, value),
        is_command: false,
      }
    else => none
  }
}
