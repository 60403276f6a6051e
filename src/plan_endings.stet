// Unless a line is stripped before it's split, its last cell has the line's ending. So when another
// column becomes the last, the text of both changes, and their uses are reported.
part of plan

fn Planner.check_ending(edit self, node: Node) {
  (some(was_last), some(is_last)) = (@before.names.last(), @after.names.last()) else return
  if was_last == is_last or not @takes_ended_row(node) or ignores_ending(@flow, node.step) {
    return
  }

  names = @before.names
  if picked_positions(@flow, node, names.size)
      .any(at => names[at] == was_last or names[at] == is_last) {
    @draft.report(node.step, :new_ending(was_last, is_last))
  }
}

// A whole row always holds the old last column.
fn Planner.check_whole_ending(edit self, node: Node, rows: [Shape]) {
  (some(was_last), some(is_last)) = (@before.names.last(), @after.names.last()) else return
  if was_last != is_last and rows.any(row => @is_ended_row(row)) {
    @draft.report(node.step, :new_ending(was_last, is_last))
  }
}

fn Planner.takes_ended_row(self, node: Node) -> Bool {
  operands: List<StepId> = match @flow.step(node.step).op {
    :index(row, _) | :duplicate(row) | :cell(row) => [row]
    :slice(slicing) => [slicing.base]
    :unpack(pattern) => [pattern.source]
    :join(left, right) => [left, right]
    else => []
  }

  operands.flat_map(step => @flow.operand(node, step)).any(shape => @is_ended_row(shape))
}

fn Planner.is_ended_row(self, shape: Shape) -> Bool {
  shape is :row(reader)
    and @flow.step(reader.step).op is :method("split", call)
    and @flow.operand(reader, call.callee).any(text => {
      text is :line(origin, extent)
        and extent.piece is :ended
        and @client.chosen.has(Reading { reader, origin })
    })
}

// Whether a cell is stripped or read as a number at once, or by the comprehension that takes it.
//
// An operation's step follows its operands', so row[4].strip() and float(row[4]) come straight
// after the cell. A later strip doesn't count, since the cell may be kept and used as it is. A
// comprehension's body has all the steps between its `cell` and its `map`.
fn ignores_ending(flow: Flow, cell: StepId) -> Bool {
  later = flow.program.steps[cell + 1..]
  count = if flow.step(cell).op is :cell(_) {
    later.find_where(step => step.op is :map(_, _)) else panic("a cell is part of a map")
  } else {
    1
  }

  later.first_items(count).any(step => match step.op {
    :method("strip" | "rstrip", call) => call.callee == cell and call.arguments.is_empty()
    :call(call) => call.arguments.any(argument => argument.value == cell)
      and flow.quote(call.callee) is "int" | "float" | "Decimal"
    else => false
  })
}
