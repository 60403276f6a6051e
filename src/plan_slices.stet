// Plans the rewriting of slices. A rewritten slice gives the same columns in the same order, so
// whatever is done with it afterward needs no change.
part of plan

fn Planner.slice(edit self, node: Node, slicing: Slicing) -> Track {
  flow = @flow
  cut = cut_of(flow, node, slicing)
  bounds = cut?.bounds()
  var tracks = List<Track>()
  for shape in @flow.operand(node, slicing.base) {
    if shape is :nothing { continue }
    if @moved_layout(node, shape, reach_of(bounds)) is some(layout) {
      if cut is none {
        @draft.report(node.step, :computed)
        @keep_slice(node, slicing)
      }

      is_moved = cut is some(known) and move_slice(edit @draft, known, layout)
      tracks.push(
        if is_moved { :same(size_of(bounds, layout.before.size)) } else { :lost(node.step) }
      )
    } else {
      @keep_slice(node, slicing)
      tracks.push(
        if @track(shape) is :same(size) { :same(size_of(bounds, size)) } else { :lost(node.step) }
      )
    }
  }

  common_track(node, tracks)
}

// An array's + adds up its cells, so its name isn't repeated.
fn as_summable(flow: Flow, node: Node, slicing: Slicing) -> Slicing {
  if may_be_array(flow, flow.operand(node, slicing.base)) {
    Slicing { ..slicing, name: none }
  } else {
    slicing
  }
}

// A row that --row names may be one.
fn may_be_array(flow: Flow, shapes: [Shape]) -> Bool {
  search.finds(shapes, shape => {
    :row(made) = shape else return :dead_end
    match flow.step(made.step).op {
      :declared(_, _) => :found
      :duplicate(original) => :on_to(flow.operand(made, original))
      else => :dead_end
    }
  })
}

fn reach_of(bounds: Bounds?) -> Int? {
  Bounds { start, stop: some(stop), stride: 1 } = try bounds else return none
  if (start else 0) >= 0 and stop >= 0 { stop } else { none }
}

fn size_of(bounds: Bounds?, row_size: Size?) -> Size? { (try bounds).positions(try row_size).size }

// Returns none if a bound or the stride is worked out while the script runs.
fn cut_of(flow: Flow, node: Node, slicing: Slicing) -> Cut? {
  claim if result is some(made) and made.written is some(written) {
    written.bounds == made.bounds()
  }

  var cut = Cut {
    use: node.step,
    start: bound_literal(flow, node, slicing.start) catch _ { return none },
    stop: bound_literal(flow, node, slicing.stop) catch _ { return none },
    stride: try slicing.stride,
    written: none,
  }

  if slicing.literals is some(literals) {
    source = flow.script_source(node.step)
    span = flow.step(node.step).span
    cut.written = Written { source, span, slicing, literals, bounds: cut.bounds() }
  }

  cut
}

fn Planner.keep_slice(edit self, node: Node, slicing: Slicing) {
  @draft.keep(node.step)
  for bound in [slicing.start, slicing.stop] {
    step = bound else continue
    for shape in @flow.operand(node, step) {
      if shape is :number(literal) { @draft.keep(literal) }
    }
  }
}

// Returns the one literal that a bound can be, or none if the bound is left out.
fn bound_literal(flow: Flow, node: Node, bound: StepId?) -> Literal? {
  match flow.operand(node, try bound) {
    [:number(site)] => literal_at(flow, site)
    else => fail Concern.computed
  }
}

// A slice whose bounds are known. Unless it's `written` with bare literals, only its numbers can
// change, and not its form.
data Cut { use: StepId, start: Literal?, stop: Literal?, stride: Stride, written: Written? }

fn Cut.bounds(self) -> Bounds {
  Bounds { start: @start?.number.value, stop: @stop?.number.value, stride: @stride }
}

spec fn Cut.is_kept(self, draft: Draft) -> Bool {
  draft.keeps(@use)
    and (if @start is some(literal) { draft.keeps(literal.site) })
    and (if @stop is some(literal) { draft.keeps(literal.site) })
}

// Whether these wishes turn the slice into the sum of these pieces.
spec fn Cut.becomes(self, wishes: [Wish], pieces: [Bounds]) -> Bool {
  if @written is some(written) {
    return any wish in wishes { wish.site == @use and written.becomes(wish.edits, pieces) }
  }

  pieces.size == 1
    and pieces[0].stride == @stride
    and bound_becomes(@start, wishes, pieces[0].start)
    and bound_becomes(@stop, wishes, pieces[0].stop)
}

spec fn bound_becomes(bound: Literal?, wishes: [Wish], value: Int?) -> Bool {
  literal = bound else return value is none
  value is not none and any wish in wishes {
    wish.site == literal.site and value_after(literal, wish.edits) == value
  }
}

fn move_slice(edit draft: Draft, cut: Cut, layout: Layout) -> Bool {
  proved require if cut.written is some(written) { written.bounds == cut.bounds() }

  // What's asked for gives the same columns, or else the slice stays and is reported.
  claim if result {
    slices.move(layout, cut.bounds()) returns pieces
      and cut.becomes(draft.asked[(old draft.asked).size..], pieces)
      and slices.names_in(layout.after, pieces) == slices.names_in(layout.before, [cut.bounds()])
  } else {
    draft.reports(cut.use) and cut.is_kept(draft)
  }

  claim if any at in cut.bounds().positions(layout.before.size) {
    not layout.after.has(layout.before[at])
  } {
    not result
  }

  wishes = slice_wishes(cut, layout) catch reason {
    draft.report(cut.use, reason)
    keep_cut(edit draft, cut)
    return false
  }

  if draft.propose(cut.use, wishes) { return true }
  keep_cut(edit draft, cut)
  false
}

fn keep_cut(edit draft: Draft, cut: Cut) {
  claim cut.is_kept(draft) and draft.concerns == old draft.concerns

  draft.keep(cut.use)
  if cut.start is some(literal) { draft.keep(literal.site) }
  if cut.stop is some(literal) { draft.keep(literal.site) }
}

fn slice_wishes(cut: Cut, layout: Layout) -> List<Wish> {
  claim if succeeds {
    slices.move(layout, cut.bounds()) returns pieces and cut.becomes(result, pieces)
  }

  pieces = slices.move(layout, cut.bounds()) catch obstacle { fail Concern.obstacle(obstacle) }
  columns = slices.names_in(layout.before, [cut.bounds()])
  if cut.written is some(written) {
    edits = written.edits(pieces) else fail Concern.new_form(columns)
    return [Wish { site: cut.use, use: cut.use, edits, columns }]
  }

  [moved] = pieces else fail Concern.new_form(columns)
  if moved.stride != cut.stride { fail Concern.new_form(columns) }
  bound_wishes(cut.use, cut.start, moved.start, columns)
    + bound_wishes(cut.use, cut.stop, moved.stop, columns)
}

fn bound_wishes(use: StepId, bound: Literal?, moved: Int?, columns: [Text]) -> List<Wish> {
  claim if succeeds { bound_becomes(bound, result, moved) }

  match (bound, moved) {
    (none, none) => []
    (some(literal), some(value)) if (value < 0) == (literal.number.value < 0) => [
      renumber(use, literal, value, columns),
    ]
    else => fail Concern.new_form(columns)
  }
}
