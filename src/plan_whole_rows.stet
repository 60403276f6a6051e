// Plans the slices that give a whole row's use its old columns. The row itself isn't changed.
part of plan

// Returns whether the use that a node is part of now sees its rows as it did before.
fn Planner.restore(edit self, node: Node) -> Bool {
  survey = @survey
  use = survey.use_at(node.step) else return false
  first = node.beside(use.steps[0])
  if @restored.get(first) is some(known) { return known }
  @restored[first] = false  // A row may be made from this use, in a loop.

  // If just some of a use's rows were given their old columns, they'd no longer line up.
  wishes = @restoring_wishes(first, use) else {
    for operand in use.operands { @draft.keep(operand.site) }
    return false
  }

  _ = @draft.propose(first.step, wishes)
  for operand in use.operands.filter(operand => not operand.is_copied) {
    rows = @flow.rows_within(@flow.operand(node, operand.value))
    @check_whole_ending(node.beside(operand.site), rows)
  }

  @restored[first] = true
  true
}

fn Planner.restoring_wishes(edit self, node: Node, use: WholeUse) -> List<Wish>? {
  leaked = use.steps.flat_map(step => @flow.leaks.get(node.beside(step))?.keys() else [])
  if not @any_moved(leaked) { return none }
  access = try @survey.access(node, use)
  var wishes = List<Wish>()
  for operand in use.operands {
    if not @any_moved(@flow.rows_within(@flow.operand(node, operand.value))) {
      wishes.push(Wish { site: operand.site, use: operand.site })
    } else if @draft.held.has(operand.site) {
      return none
    } else if access is :rows {
      wishes.push(try @list_wish(node, use, operand))
    } else {
      wishes.push(try @row_wish(node, use, operand, access))
    }
  }

  wishes
}

fn Planner.any_moved(edit self, shapes: [Shape]) -> Bool {
  for shape in shapes {
    if shape is :row(_) and @track(shape) is not :same(_) { return true }
  }

  false
}

fn Planner.row_wish(
  edit self,
  node: Node,
  use: WholeUse,
  operand: Operand,
  access: Access,
) -> Wish? {
  flow = @flow
  if operand.form is :fixed or (operand.is_inside and access is not :deep) { return none }

  // Slicing None fails, which only does no harm where None failed already.
  fails_on_none = access is :cells or operand.is_copied
  rows =
    flow.operand(node, operand.value).filter(shape => not (fails_on_none and shape is :nothing))
  layout = try @shared_layout(rows, use, operand)
  pieces = try slices.whole(layout)
  if pieces.size > 1 and (operand.form is not :repeatable or may_be_array(flow, rows)) {
    return none
  }

  span = flow.step(operand.site).span
  edits = slice_text.sliced(flow.script_source(operand.site), span, pieces, operand.stands_alone)
  Wish { site: operand.site, use: operand.site, edits, columns: layout.before }
}

fn Planner.list_wish(edit self, node: Node, use: WholeUse, operand: Operand) -> Wish? {
  flow = @flow
  lists = flow.operand(node, operand.value).filter(shape => shape is not :nothing)
  if operand.form is not :iterable or not lists.all(shape => flow.is_list(shape)) { return none }
  rows = lists.flat_map(list => flow.inside(list))
  layout = try @shared_layout(rows, use, operand)
  pieces = try slices.whole(layout)
  if pieces.size > 1 and may_be_array(flow, rows) { return none }
  edits = slice_text.each_sliced(flow.step(operand.site).span, pieces)
  Wish { site: operand.site, use: operand.site, edits, columns: layout.before }
}

// Returns none unless each value is a row that can be sliced, and they've all moved alike.
fn Planner.shared_layout(
  edit self,
  values: [Shape],
  use: WholeUse,
  operand: Operand,
) -> Frozen<Layout>? {
  var tracks = List<Track>()
  for value in values {
    :row(made) = value else return none
    if not @survey.can_slice(made, use, operand) { return none }
    tracks.push(@track(value))
  }

  :moved(layout) = try tracks.first() else return none
  if tracks.all(track => track == tracks[0]) { layout } else { none }
}
