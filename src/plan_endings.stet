// Unless a line is stripped before it's split, its last cell has the line's ending. So when another
// column becomes the last, the text of both changes, and their uses are reported.
part of plan

fn Planner.check_ending(edit self, node: Node) {
  (some(was_last), some(is_last)) = (@before.names.last(), @after.names.last()) else return
  if was_last == is_last or not @takes_ended_row(node) or is_trimmed(@flow, node.step) { return }
  names = @before.names
  if reached(@flow, node, names.size).any(at => names[at] == was_last or names[at] == is_last) {
    @draft.report(node.step, :new_ending(was_last, is_last))
  }
}

// A whole row always holds the old last column.
fn Planner.check_whole_ending(edit self, node: Node, rows: [Shape]) {
  (some(was_last), some(is_last)) = (@before.names.last(), @after.names.last()) else return
  if was_last != is_last and rows.any(row => @is_ended_row(row)) {
    @draft.report(node.step, :new_ending(was_last, is_last))
  }
}

fn Planner.takes_ended_row(self, node: Node) -> Bool {
  operands: List<StepId> = match @flow.step(node.step).op {
    :index(row, _) | :duplicate(row) | :cell(row) => [row]
    :slice(slicing) => [slicing.base]
    :unpack(pattern) => [pattern.source]
    :join(left, right) => [left, right]
    else => []
  }

  operands.flat_map(step => @flow.operand(node, step)).any(shape => @is_ended_row(shape))
}

fn Planner.is_ended_row(self, shape: Shape) -> Bool {
  shape is :row(reader)
    and @flow.step(reader.step).op is :method("split", call)
    and @flow.operand(reader, call.callee).any(text => {
      text is :line(origin, extent)
        and extent.piece is :ended
        and @client.chosen.has(Reading { reader, origin })
    })
}

// The old positions that a use takes. A join or a copy takes them all, and one that's worked out
// while the script runs is reported for that.
pub fn reached(flow: Flow, node: Node, size: Size) -> List<Size> {
  all = List.filled_by(size, at => Size(at))
  match flow.step(node.step).op {
    :index(_, position) => flow.operand(node, position).flat_map(shape => {
      :number(site) = shape else return []
      index = literal_at(flow, site).number.value
      all.filter(at => at == index or at - size == index)
    })
    :slice(slicing) => (cut_of(flow, node, slicing) else return []).bounds().positions(size)
    :unpack(pattern) => all.filter(at => unpacking.is_used(pattern.targets, at, size))
    else => all
  }
}

// Whether an index or a slice is worked out while the script runs.
pub fn is_computed(flow: Flow, node: Node) -> Bool {
  match flow.step(node.step).op {
    :index(_, position) =>
      flow.operand(node, position).any(shape => shape is not :number(_) | :nothing)
    :slice(slicing) => cut_of(flow, node, slicing) is none
    else => false
  }
}

// Whether a cell is stripped or read as a number at once, or by the comprehension that takes it.
fn is_trimmed(flow: Flow, cell: StepId) -> Bool {
  later = flow.program.steps[cell + 1..]
  count = if flow.step(cell).op is :cell(_) {
    later.find_where(step => step.op is :map(_, _)) else panic("a cell is part of a map")
  } else {
    1
  }

  later.first_items(count).any(step => match step.op {
    :method("strip" | "rstrip", call) => call.callee == cell and call.arguments.is_empty()
    :call(call) => call.arguments.any(argument => argument.value == cell)
      and flow.quote(call.callee) is "int" | "float" | "Decimal"
    else => false
  })
}
