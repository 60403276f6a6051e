// Finds where the client's path is handed to another program, or to code outside the scripts and
// Python's library. That code may read the file by position.
import ./client_paths
import ./concern { Concern }
import ./contents { Contents }
import ./flow { Flow, Node, Shape, unknowns_among }
import ./inputs { Inputs }
import ./recipients
import ./steps { StepId }

// A node that gives these values to such code.
data Handover { node: Node, given: List<Shape>, is_command: Bool }

pub fn find(flow: Flow, client: Inputs) -> List<(StepId, Concern)> {
  handovers = flow.nodes.filter_map(node => handover_at(flow, node))
  if handovers.is_empty() { return [] }
  contents = Contents.of(flow, client)
  everything = contents.within(handovers.flat_map(each => copy each.given), is_command: true)
  known = client_paths.among(flow, client, unknowns_among(everything), :with_holders)
  handovers
    .filter(each => {
      found = unknowns_among(contents.within(each.given, each.is_command))
      known.has_any(flow, each.node, found)
    })
    .map(each => (each.node.step, Concern.handover))
}

fn handover_at(flow: Flow, node: Node) -> Handover? {
  match flow.step(node.step).op {
    :call(call) | :method(_, call) if flow.callees.has(node) and not call.values().is_empty() => {
      recipient = recipients.of(flow, [:other(node)])
      if recipient is :standard { return none }
      Handover { node, given: flow.given_at(node), is_command: recipient is :program }
    }
    :set_attribute(holder, _, value) | :store_item(holder, _, value)
      if recipients.of(flow, flow.operand(node, holder)) is :outside => Handover {
        node,
        given: flow.operand(node, value),
        is_command: false,
      }
    else => none
  }
}
