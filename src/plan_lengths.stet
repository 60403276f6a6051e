// Plans the checks of a whole row's length, such as len(row) != 4.
part of plan

fn Planner.measure(edit self, node: Node, measured: StepId) {
  if @is_only_checked(node) { return }
  for shape in @flow.operand(node, measured) {
    if @moved_layout(node, shape) is some(layout) and layout.before.size != layout.after.size {
      @draft.report(node.step, :new_length(layout.before.size, layout.after.size))
    }
  }
}

fn Planner.is_only_checked(edit self, length: Node) -> Bool {
  survey = @survey
  for use in survey.length_uses.get(length) else return false {
    if @length_wishes(use) is none { return false }
  }

  true
}

// Returns whether the node is a check that now gives a full row the answer that it did before.
fn Planner.check_length(edit self, node: Node) -> Bool {
  @draft.propose(node.step, @length_wishes(node) else return false)
}

// Returns none unless each of a comparison's sides is either a whole row's length, or the old
// number of columns and free to change. Then they were all equal, and can be made so again.
fn Planner.length_wishes(edit self, node: Node) -> List<Wish>? {
  flow = @flow
  sides = try flow.program.whole_rows.comparisons.get(node.step)
  var counts = List<Literal>(), has_length = false
  for shape in flow.operands(node, sides) {
    match shape {
      :nothing => {}
      :number(site) => counts.push(literal_at(flow, site))
      :other(made) if flow.step(made.step).op is :length(measured) => {
        if not @is_whole_row(flow.operand(made, measured)) { return none }
        has_length = true
      }
      else => return none
    }
  }

  if not has_length or counts.any(count => @draft.held.has(count.site)) { return none }
  recounted(counts, @before.names.size, @after.names.size)
}

fn Planner.is_whole_row(edit self, shapes: [Shape]) -> Bool {
  rows = shapes.filter(shape => shape is not :nothing)
  for row in rows {
    if row is not :row(_) or @track(row) != @whole_row { return false }
  }

  not rows.is_empty()
}

fn recounted(counts: [Literal], before: Size, after: Size) -> List<Wish>? {
  claim (result is not none) == every count in counts { count.number.value == before }

  // Each number is as far from the new length as it was from the old, so no comparison can tell.
  claim if result is some(wishes) {
    wishes.size == counts.size and every at, count in counts {
      wishes[at].site == count.site
        and value_after(count, wishes[at].edits) is some(now)
        and now - after == count.number.value - before
    }
  }

  if counts.any(count => count.number.value != before) { return none }

  // The number is listed alone, wherever it's written.
  counts.map(count => Wish { ..renumber(count.site, count, after, []), is_length: true })
}
