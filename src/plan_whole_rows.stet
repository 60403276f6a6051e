// Plans the slices that give a whole row's use its old columns. The row itself isn't changed.
part of plan

// Returns whether the use that a node is part of now sees its rows as it did before.
fn Planner.restore(edit self, node: Node) -> Bool {
  survey = @survey
  use = survey.use_at(node.step) else return false
  first = node.beside(use.steps[0])
  if @restored.get(first) is some(known) { return known }
  @restored[first] = false  // A row may be made from this use, in a loop.

  // If just some of a use's rows were given their old columns, they'd no longer line up.
  wishes = @restoring_wishes(first, use) else {
    for operand in use.operands { @draft.keep(operand.site) }
    return false
  }

  _ = @draft.propose(first.step, wishes)
  for operand in use.operands.filter(operand => not operand.is_copied) {
    rows = @flow.rows_within(@flow.operand(node, operand.value))
    @check_whole_ending(node.beside(operand.site), rows)
  }

  @restored[first] = true
  true
}

fn Planner.restoring_wishes(edit self, node: Node, use: WholeUse) -> List<Wish>? {
  leaked = use.steps.flat_map(step => @flow.leaks.get(node.beside(step))?.keys() else [])
  if not @any_moved(leaked) { return none }
  access = try @survey.access(node, use)
  var wishes = List<Wish>()
  for operand in use.operands {
    if not @any_moved(@flow.rows_within(@flow.operand(node, operand.value))) {
      wishes.push(Wish { site: operand.site, use: operand.site })
    } else if @draft.held.has(operand.site) {
      return none
    } else if access is :rows {
      wishes.push(try @list_wish(node, use, operand))
    } else {
      wishes.push(try @row_wish(node, use, operand, access))
    }
  }

  wishes
}

fn Planner.any_moved(edit self, shapes: [Shape]) -> Bool {
  for shape in shapes {
    if shape is :row(_) and @track(shape) is not :same(_) { return true }
  }

  false
}

fn Planner.row_wish(
  edit self,
  node: Node,
  use: WholeUse,
  operand: Operand,
  access: Access,
) -> Wish? {
  flow = @flow
  if operand.is_inside and access is not :deep { return none }

  // Slicing None fails, which only does no harm where None failed already.
  fails_on_none = access is :cells or operand.is_copied
  rows =
    flow.operand(node, operand.value).filter(shape => not (fails_on_none and shape is :nothing))
  @rows_wish(rows, use, operand)
}

fn Planner.list_wish(edit self, node: Node, use: WholeUse, operand: Operand) -> Wish? {
  flow = @flow
  lists = flow.operand(node, operand.value).filter(shape => shape is not :nothing)
  if not lists.all(shape => flow.is_list(shape)) { return none }
  @rows_wish(lists.flat_map(list => flow.inside(list)), use, operand)
}

// Returns none unless each value is a row that can be sliced, and they've all moved alike.
fn Planner.rows_wish(edit self, values: [Shape], use: WholeUse, operand: Operand) -> Wish? {
  flow = @flow
  var tracks = List<Track>()
  for value in values {
    :row(made) = value else return none
    if not @survey.can_slice(made, use, operand) { return none }
    tracks.push(@track(value))
  }

  :moved(layout) = try tracks.first() else return none
  if tracks.any(track => track != tracks[0]) { return none }
  text = WholeText {
    source: flow.script_source(operand.site),
    span: flow.step(operand.site).span,
    operand,
  }

  edits = try old_columns(text, layout, may_be_array(flow, values))
  Wish { site: operand.site, use: operand.site, edits, columns: layout.before }
}

fn old_columns(text: WholeText, layout: Layout, is_array: Bool) -> List<Edit>? {
  // What's written gives the old columns in their old order, and an array's slices aren't added.
  claim if result is some(edits) {
    slices.whole(layout) is some(pieces)
      and text.becomes(edits, pieces)
      and slices.names_in(layout.after, pieces) == layout.before
      and not (is_array and pieces.size > 1)
  }

  claim if any name in layout.before { not layout.after.has(name) } { result is none }

  pieces = try slices.whole(layout)
  if is_array and pieces.size > 1 { none } else { text.edits(pieces) }
}
