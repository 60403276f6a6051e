// Says which of a row's old positions a use picks out, whatever the new layout is.
part of plan

// The old positions that a use takes. A join or a copy takes them all, and one that's worked out
// while the script runs is reported for that.
pub fn picked_positions(flow: Flow, node: Node, size: Size) -> List<Size> {
  all = List.filled_by(size, at => Size(at))
  match flow.step(node.step).op {
    :index(_, position) => flow.operand(node, position).flat_map(shape => {
      :number(site) = shape else return []
      index = literal_at(flow, site).number.value
      all.filter(at => at == index or at - size == index)
    })
    :slice(slicing) => (cut_of(flow, node, slicing) else return []).bounds().positions(size)
    :unpack(pattern) => all.filter(at => unpacking.is_used(pattern.targets, at, size))
    else => all
  }
}

// Whether an index or a slice is worked out while the script runs.
pub fn is_computed(flow: Flow, node: Node) -> Bool {
  match flow.step(node.step).op {
    :index(_, position) =>
      flow.operand(node, position).any(shape => shape is not :number(_) | :nothing)
    :slice(slicing) => cut_of(flow, node, slicing) is none
    else => false
  }
}
