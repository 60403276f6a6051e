// Plans the rewriting of slices. A rewritten slice gives the same columns in the same order, so
// whatever is done with it afterward needs no change.
part of plan

fn Planner.slice(edit self, node: Node, slicing: Slicing) -> Track {
  bounds = some(@bounds(node, slicing)) catch _ { none }  // It's reported where it matters.
  var tracks = List<Track>()
  for shape in @flow.operand(node, slicing.base) {
    if shape is :nothing { continue }
    if @moved_layout(node, shape, reach_of(bounds)) is some(layout) {
      is_moved = @move_slice(node, slicing, layout)
      tracks.push(
        if is_moved { :same(size_of(bounds, layout.before.size)) } else { :lost(node.step) }
      )
    } else {
      @keep_slice(node, slicing)
      tracks.push(
        if @track(shape) is :same(size) { :same(size_of(bounds, size)) } else { :lost(node.step) }
      )
    }
  }

  common_track(node, tracks)
}

fn reach_of(bounds: Bounds?) -> Int? {
  Bounds { start, stop: some(stop), stride: 1 } = try bounds else return none
  if (start else 0) >= 0 and stop >= 0 { stop } else { none }
}

fn size_of(bounds: Bounds?, row_size: Size?) -> Size? { (try bounds).positions(try row_size).size }

fn Planner.bounds(self, node: Node, slicing: Slicing) -> Bounds {
  Bounds {
    start: @bound_literal(node, slicing.start).map(literal => literal.number.value),
    stop: @bound_literal(node, slicing.stop).map(literal => literal.number.value),
    stride: slicing.stride else fail Concern.computed,
  }
}

fn Planner.keep_slice(edit self, node: Node, slicing: Slicing) {
  @draft.keep(node.step)
  for bound in [slicing.start, slicing.stop] {
    step = bound else continue
    for shape in @flow.operand(node, step) {
      if shape is :number(literal) { @draft.keep(literal) }
    }
  }
}

fn Planner.move_slice(edit self, node: Node, slicing: Slicing, layout: Layout) -> Bool {
  wishes = @slice_wishes(node, slicing, layout) catch reason {
    @draft.report(node.step, reason)
    @keep_slice(node, slicing)
    return false
  }

  @draft.propose(node.step, wishes)
}

fn Planner.slice_wishes(self, node: Node, slicing: Slicing, layout: Layout) -> List<Wish> {
  bounds = @bounds(node, slicing)
  pieces = slices.move(layout, bounds) catch obstacle { fail Concern.obstacle(obstacle) }
  columns = slices.names_in(layout.before, [bounds])
  if slicing.literals is some(literals) {
    written = @written(node, slicing, literals, bounds)
    edits = written.edits(pieces) else fail Concern.new_form(columns)
    return [Wish { site: node.step, use: node.step, edits, columns }]
  }

  // A bound is a constant or has more around it, so only the numbers can change, and not the form.
  [moved] = pieces else fail Concern.new_form(columns)
  if moved.stride != bounds.stride { fail Concern.new_form(columns) }
  start = @bound_literal(node, slicing.start)
  stop = @bound_literal(node, slicing.stop)
  var wishes = List<Wish>()
  for pair in [(start, moved.start), (stop, moved.stop)] {
    match pair {
      (none, none) => {}
      (some(literal), some(value)) if (value < 0) == (literal.number.value < 0) =>
        wishes.push(renumber(node.step, literal, value, columns))
      else => fail Concern.new_form(columns)
    }
  }

  wishes
}

// Returns the one literal that a bound can be, or none if the bound is left out.
fn Planner.bound_literal(self, node: Node, bound: StepId?) -> Literal? {
  match @flow.operand(node, try bound) {
    [:number(site)] => @literal(site)
    else => fail Concern.computed
  }
}

fn Planner.written(
  self,
  node: Node,
  slicing: Slicing,
  literals: Literals,
  bounds: Bounds,
) -> Written {
  source = @flow.scripts[@flow.script_of(node.step)].source
  Written { source, span: @flow.step(node.step).span, slicing, literals, bounds }
}
