// Remembers which column sits where in each row that the scripts make.
part of plan

type Track =
  | same  // It holds what it always did, or isn't from the client's file.
  | moved(Frozen<Layout>)
  | lost(StepId)  // Its columns aren't known after this step.

fn track_of(take layout: Layout) -> Track {
  if layout.is_unchanged() { :same } else { :moved(Frozen.of(layout)) }
}

fn Planner.track(edit self, shape: Shape) -> Track {
  :row(made) = shape else return :same
  @visit(made)

  // A row that's made from itself, in a loop, is still being visited.
  @tracks.get(made) else :lost(made.step)
}

// Returns a value's layout if it has changed, and reports the use if that isn't known.
fn Planner.moved_layout(edit self, node: Node, shape: Shape) -> Frozen<Layout>? {
  match @track(shape) {
    :same => none
    :moved(layout) => layout
    :lost(step) => {
      @report(node, :lost_at(@flow.place(step)))
      none
    }
  }
}

fn Planner.parsed(self, node: Node) -> Track {
  origins = inputs.origins(@flow, node)
  from_client = origins.count(origin => @client_files.has(origin))
  if from_client == 0 { return :same }
  if from_client < origins.size { return :lost(node.step) }
  :moved(@whole_row)
}

// A step that may be given several rows makes a known one only if they agree.
fn common_track(node: Node, tracks: [Track]) -> Track {
  first = tracks.first() else return :same
  if tracks.all(track => track == first) { first } else { :lost(node.step) }
}
