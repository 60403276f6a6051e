// Plans the rewriting of an unpacking's targets.
part of plan

// Returns the track of what the starred target is given, if there is one.
fn Planner.unpack(edit self, node: Node, pattern: Pattern) -> Track {
  var tracks = List<Track>()
  for shape in @flow.operand(node, pattern.source) {
    if shape is :nothing { continue }
    if @moved_layout(node, shape) is some(layout) {
      tracks.push(@rearrange(node, pattern, layout))
    } else {
      @draft.keep(node.step)
      tracks.push(if @track(shape) is :same(_) { :same(none) } else { :lost(node.step) })
    }
  }

  common_track(node, tracks)
}

fn Planner.rearrange(edit self, node: Node, pattern: Pattern, layout: Layout) -> Track {
  arrangement = unpacking.arrange(layout, pattern.targets) catch e {
    return @leave_unpacking(node, match e {
      Obstacle(obstacle) => :obstacle(obstacle)
      unpacking.Tangled(_) => :new_form(layout.before)
    })
  }

  is_unchanged = arrangement.order == List.filled_by(pattern.targets.size, at => some(Size(at)))
  if not (is_unchanged or pattern.is_movable) {
    return @leave_unpacking(node, :new_form(layout.before))
  }

  edits: List<Edit> = if is_unchanged {
    []
  } else {
    [@targets_edit(node, pattern, arrangement.order)]
  }

  if not @draft.propose(node.step, [
    Wish { site: node.step, use: node.step, edits, columns: layout.before },
  ]) {
    return :lost(node.step)
  }

  track_of(arrangement.rest else return :same(none))
}

fn Planner.leave_unpacking(edit self, node: Node, take concern: Concern) -> Track {
  @draft.report(node.step, concern)
  @draft.keep(node.step)
  :lost(node.step)
}

// The commas stay as they were, so a pattern that has several lines keeps them.
fn Planner.targets_edit(self, node: Node, pattern: Pattern, order: [Size?]) -> Edit {
  spans = pattern.spans
  var text = List<u8>()
  for at, place in order {
    if at >= spans.size {
      text.extend(", ")
    } else if at > 0 {
      text.extend(@flow.source(node.step, Span { start: spans[at - 1].end, end: spans[at].start }))
    }

    text.extend(
      if place is some(number) {
        @flow.source(node.step, spans[number])
      } else {
        pattern.filler.bytes
      }
    )
  }

  if order.size == 1 and not pattern.has_final_comma { text.push(',') }
  Edit { span: Span { start: spans[0].start, end: spans[spans.size - 1].end }, text }
}
