// Remembers which column sits where in each row that the scripts make.
part of plan

type Track =
  // It holds what it always did, or isn't from the client's file. Its size may be known.
  | same(Size?)
  | moved(Frozen<Layout>)
  | extended(Frozen<Layout>, StepId)  // This step adds an unknown number of items to its end.
  | lost(StepId)                      // Its columns aren't known after this step.

fn track_of(take layout: Layout) -> Track {
  if layout.is_unchanged() { :same(layout.before.size) } else { :moved(Frozen.of(layout)) }
}

// A change in place may come before or after any use, so it applies to all of them.
fn Planner.track(edit self, shape: Shape) -> Track {
  if shape is :collection(made) { return :same(@flow.fixed_size(made)) }
  :row(made) = shape else return :same(none)
  @visit(made)

  // A row that's made from itself, in a loop, is still being visited.
  track = @tracks.get(made) else return :lost(made.step)
  match (track, @flow.alterations.get(made) else return track) {
    (:same(_), _) => :same(none)
    (:moved(layout), :extended(step)) => :extended(layout, step)
    (:extended(_, _), :extended(_)) | (:lost(_), _) => track
    (_, :reshaped(step)) => :lost(step)
  }
}

// Returns a value's layout if it has changed, and reports the use if that isn't known. A use that
// counts from the start says how many items it can `reach`.
fn Planner.moved_layout(
  edit self,
  node: Node,
  shape: Shape,
  reach: Int? = none,
) -> Frozen<Layout>? {
  match @track(shape) {
    :same(_) => none
    :moved(layout) => layout

    // The filler stands for what was added, so that a moved slice stops short of it.
    :extended(layout, _) if reach is some(count) and count <= layout.before.size =>
      Frozen.of(layout.joined(Layout.filler(1)))
    :extended(_, step) | :lost(step) => {
      place = @flow.place(step)
      is_explained = @draft.has_reported(step) and place == @flow.place(node.step)
      if not is_explained { @draft.report(node.step, :lost_at(place)) }
      none
    }
  }
}

fn Planner.parsed(edit self, node: Node) -> Track {
  // A reader's rows only get the new layout if it reads a chosen table, and none that's left out.
  claim if result is not :same(_) | :lost(_) {
    inputs.origins(@flow, node).any(origin => @client.chosen.has(Reading { reader: node, origin }))
      and not inputs.origins(@flow, node)
        .any(origin => @client.left_out.has(Reading { reader: node, origin }))
  }

  readings = inputs.origins(@flow, node).map(origin => Reading { reader: node, origin })
  if readings.any(reading => @raw_uses.has(reading)) { return :lost(node.step) }
  if not readings.any(reading => @client.chosen.has(reading)) { return :same(none) }
  if @before.separator != @after.separator and @after.names.size > 1 {
    @draft.report(node.step, :new_separator(@before.separator, @after.separator))
  }

  if @misreadings.get(node) is some(concern) {
    @draft.report(node.step, concern)
    return :lost(node.step)
  }

  if readings.any(reading => @client.left_out.has(reading)) { :lost(node.step) } else { @whole_row }
}

fn Planner.copied(edit self, node: Node, original: StepId) -> Track {
  rows = @flow.operand(node, original).filter(shape => shape is :row(_))
  common_track(node, rows.map(row => @track(row)))
}

// If a loop is given a row's old columns, so are its results.
fn Planner.mapped(edit self, node: Node, original: StepId) -> Track {
  track = @copied(node, original)
  loop_step = @survey.loops.get(node.step) else return track
  if not @restore(node.beside(loop_step)) { return track }
  :same(if track is :moved(layout) { layout.before.size } else { none })
}

fn Planner.joined(edit self, node: Node, left: StepId, right: StepId) -> Track {
  rights = @flow.operand(node, right).filter(shape => shape is not :nothing)
  var tracks = List<Track>()
  for first in @flow.operand(node, left).filter(shape => shape is not :nothing) {
    for second in rights.filter(second => first is :row(_) or second is :row(_)) {
      tracks.push(joined_track(node.step, @track(first), @track(second)))
    }
  }

  common_track(node, tracks)
}

fn joined_track(step: StepId, first: Track, second: Track) -> Track {
  match (first, second) {
    (:lost(earlier), _) | (_, :lost(earlier)) => :lost(earlier)
    (:same(some(a)), :same(some(b))) => :same(Size.of(a + b))
    (:same(_), :same(_)) => :same(none)
    (:same(some(size)), _) => joined_track(step, :moved(Frozen.of(Layout.filler(size))), second)
    (:moved(a), :same(some(size))) => :moved(Frozen.of(a.joined(Layout.filler(size))))
    (:moved(a), :same(none)) => :extended(a, step)
    (:moved(a), :moved(b)) => :moved(Frozen.of(a.joined(b)))
    (:moved(a), :extended(b, since)) => :extended(Frozen.of(a.joined(b)), since)
    (:extended(_, _), :same(_)) => first
    (:same(none) | :extended(_, _), _) => :lost(step)
  }
}

// A step that may be given several rows makes a known one only if they agree.
fn common_track(node: Node, tracks: [Track]) -> Track {
  if tracks.first() is some(first) and tracks.all(track => track == first) { return first }
  if tracks.all(track => track is :same(_)) { :same(none) } else { :lost(node.step) }
}
