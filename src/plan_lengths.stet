// Plans the checks of a whole row's length, such as len(row) != 4.
part of plan

fn Planner.measure(edit self, node: Node, measured: StepId) {
  if @is_only_checked(node) { return }
  for shape in @flow.operand(node, measured) {
    if @moved_layout(node, shape) is some(layout) and layout.before.size != layout.after.size {
      @draft.report(node.step, :new_length(layout.before.size, layout.after.size))
    }
  }
}

fn Planner.is_only_checked(edit self, length: Node) -> Bool {
  survey = @survey
  for use in survey.length_uses.get(length) else return false {
    if @checked_counts(use) is none { return false }
  }

  true
}

// Returns whether the node is a check that now gives a full row the answer that it did before.
fn Planner.check_length(edit self, node: Node) -> Bool {
  counts = @checked_counts(node) else return false
  size = @after.names.size
  @draft.propose(node.step, counts.map(count => recount(count, size)))
}

// Returns a comparison's numbers, if each of its sides is either a whole row's length, or the old
// number of columns and free to change. Then they were all equal, and can be made so again.
fn Planner.checked_counts(edit self, node: Node) -> List<Literal>? {
  flow = @flow
  sides = try flow.program.whole_rows.comparisons.get(node.step)
  var counts = List<Literal>(), has_length = false
  for shape in flow.operands(node, sides) {
    match shape {
      :nothing => {}
      :number(site) => counts.push(literal_at(flow, site))
      :other(made) if flow.step(made.step).op is :length(measured) => {
        if not @is_whole_row(flow.operand(made, measured)) { return none }
        has_length = true
      }
      else => return none
    }
  }

  can_change = counts.all(
    count => count.number.value == @before.names.size and not @draft.held.has(count.site)
  )
  if has_length and can_change { counts } else { none }
}

fn Planner.is_whole_row(edit self, shapes: [Shape]) -> Bool {
  rows = shapes.filter(shape => shape is not :nothing)
  for row in rows {
    if row is not :row(_) or @track(row) != @whole_row { return false }
  }

  not rows.is_empty()
}

// The number is listed alone, wherever it's written.
fn recount(count: Literal, size: Size) -> Wish {
  Wish { ..renumber(count.site, count, size, []), is_length: true }
}
