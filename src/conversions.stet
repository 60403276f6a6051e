// A loop such as [float(c) for c in row] makes a row of its own. If the loop is given the old
// columns, that row has the old layout, which its uses have to be able to take.
import graph
import ./flow { Flow, Node, numbers_among, unknowns_among }
import ./ingredients
import ./steps { StepId }

// Returns the rows that have to keep the new layout, and those that they're made from. Each is read
// at a position that's worked out, or that also serves a row which no such loop has made.
pub fn pinned(flow: Flow, conversions: Set<StepId>) -> Set<Node> {
  if conversions.is_empty() { return Set() }
  converted = flow.with_derived_rows(flow.nodes.filter(node => conversions.has(node.step)))
  var rows_by_site = Map<StepId, Set<Node>>(), found = Set<Node>()
  for node in flow.nodes {
    for (sites, rows) in shared_sites(flow, node) {
      for site in sites { rows_by_site.get_or_insert(site, Set()).extend(rows) }
    }

    (bases, positions) = layout_use(flow.step(node.step).op) else continue
    if flow.operands(node, positions).any(shape => shape is not :number(_) | :nothing) {
      found.extend(bases.flat_map(base => flow.rows(node, base)))
    }
  }

  for _, rows in rows_by_site {
    if not converted.has_all(rows) { found.add_all(rows) }
  }

  graph.reachable(found.intersection(converted).keys(), row => originals(flow, row))
}

// The steps whose text or layout has to suit some rows, with those rows.
fn shared_sites(flow: Flow, node: Node) -> List<(List<StepId>, List<Node>)> {
  if flow.program.whole_rows.comparisons.get(node.step) is some(sides) {
    shapes = flow.operands(node, sides)
    measured = unknowns_among(shapes).flat_map(made => {
      if flow.step(made.step).op is :length(row) { flow.rows(made, row) } else { [] }
    })

    return [([node.step] + numbers_among(shapes), measured)]
  }

  (bases, positions) = layout_use(flow.step(node.step).op) else return []
  numbers = numbers_among(flow.operands(node, positions))
  bases.map(base => ([base] + numbers, flow.rows(node, base)))
}

// The operands whose layout a step depends on, and the positions that it takes from them.
fn layout_use(op: steps.Op) -> (List<StepId>, List<StepId>)? {
  match op {
    :index(base, position) => ([base], [position])
    :slice(slicing) => ([slicing.base], [slicing.start, slicing.stop].filter_map(bound => bound))
    :unpack(pattern) => ([pattern.source], [])
    :join(left, right) => ([left, right], [])
    :duplicate(base) | :map(base, _) | :length(base) => ([base], [])
    else => none
  }
}

fn originals(flow: Flow, row: Node) -> List<Node> {
  ingredients.of_value(flow, row).filter_map(shape => if shape is :row(made) { made } else { none })
}
