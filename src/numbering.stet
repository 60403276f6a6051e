// Finds the loops over a row whose order may be turned into positions, which may then be used on
// the real row.
import graph
import ./flow { Flow, Node, Shape, unknowns_among }
import ./ingredients
import ./invocations

// Returns the nodes that make or take the cells that are numbered or searched.
pub fn find(flow: Flow) -> Set<Node> {
  found = flow.program.whole_rows
  numbered = Set.of(found.numbered)
  pairings = Map.of(found.uses.filter(use => use.kind is :pairing), use => (use.steps[0], copy use))
  var cells = List<Shape>()
  for node in flow.nodes {
    if numbered.has(node.step) { cells += cells_of(flow, flow.operand(node, node.step)) }
    use = pairings.get(node.step) else continue
    taken = flow.operands(node, use.steps)
    given = use.operands.flat_map(operand => flow.operand(node, operand.value))
    if unknowns_among(taken + given).any(made => is_counter(flow, made)) {
      cells += taken.filter(shape => shape is :other(_)) + cells_of(flow, given)
    }
  }

  reached = graph.reachable(cells, shape => ordered_by(flow, shape))
  Set.of(reached.filter_map(shape => if shape is :other(made) | :row(made) { made } else { none }))
}

// The values that one takes its order from. What's worked out from a whole row or list, such as a
// total, doesn't keep its order.
fn ordered_by(flow: Flow, shape: Shape) -> List<Shape> {
  :other(made) | :row(made) = shape else return []
  keeps_order = shape is :row(_) or flow.step(made.step).op is :item(_) | :cell(_)
  ingredients.of_value(flow, made).filter(part => {
    if part is :row(_) { keeps_order } else { part is :other(_) and shape is :other(_) }
  })
}

// A row stands for its own cells. Numbering a list of rows doesn't number theirs, and nor does
// searching one cell's text.
fn cells_of(flow: Flow, values: [Shape]) -> List<Shape> {
  values.flat_map(value => match value {
    :collection(made) => flow.items(made)
      .flat_map(item => {
        if item is :collection(pair) and flow.kind_of(pair) is :tuple {
          flow.items(pair)
        } else {
          [item]
        }
      })
      .filter(item => item is :other(_))
    :other(made) if invocations.called_name(flow, made) == "zip_longest" => [value]
    :row(_) => [value]
    else => []
  })
}

// Such as range(4), or one of its items.
fn is_counter(flow: Flow, made: Node) -> Bool {
  sources = if flow.step(made.step).op is :item(source) | :cell(source) {
    flow.unknowns(made, source)
  } else {
    [made]
  }

  sources.any(source => invocations.called_name(flow, source) is "range" | "count")
}
