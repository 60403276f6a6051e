// Plans the rewriting of an unpacking's targets.
part of plan

// Returns the track of what the starred target is given, if there is one.
fn Planner.unpack(edit self, node: Node, pattern: Pattern) -> Track {
  flow = @flow
  var tracks = List<Track>()
  for shape in @flow.operand(node, pattern.source) {
    if shape is :nothing { continue }
    if @moved_layout(node, shape) is some(layout) {
      tracks.push(rearrange(edit @draft, node.step, flow.script_source(node.step), pattern, layout))
    } else {
      @draft.keep(node.step)
      tracks.push(if @track(shape) is :same(_) { :same(none) } else { :lost(node.step) })
    }
  }

  common_track(node, tracks)
}

spec fn is_left(draft: Draft, use: StepId, rest: Track) -> Bool {
  draft.reports(use) and draft.keeps(use) and rest is :lost(_)
}

fn rearrange(
  edit draft: Draft,
  use: StepId,
  source: [u8],
  pattern: Pattern,
  layout: Layout,
) -> Track {
  // What's asked for gives each target its column, or else the targets stay and are reported.
  claim is_left(draft, use, result)
    or (unpacking.arrange(layout, pattern.targets) returns arranged
      and unpacking.serves_plain_targets(layout, pattern.targets, arranged.order)
      and draft.asked.last() is some(wish)
      and wish.site == use
      and puts_in_order(source, pattern, wish.edits, arranged.order))

  claim if unpacking.needs_removed(layout, pattern.targets) { is_left(draft, use, result) }

  arrangement = unpacking.arrange(layout, pattern.targets) catch e {
    return leave_unpacking(edit draft, use, match e {
      Obstacle(obstacle) => :obstacle(obstacle)
      unpacking.Tangled(_) => :new_form(layout.before)
    })
  }

  is_unchanged = arrangement.order == List.filled_by(pattern.targets.size, at => some(Size(at)))
  if not (is_unchanged or pattern.is_movable) {
    return leave_unpacking(edit draft, use, :new_form(layout.before))
  }

  edits: List<Edit> = if is_unchanged {
    []
  } else {
    [targets_edit(source, pattern, arrangement.order)]
  }

  if not draft.propose(use, [Wish { site: use, use, edits, columns: layout.before }]) {
    return :lost(use)
  }

  track_of(arrangement.rest else return :same(none))
}

fn leave_unpacking(edit draft: Draft, use: StepId, take concern: Concern) -> Track {
  draft.report(use, concern)
  draft.keep(use)
  :lost(use)
}

// Whether these edits leave the targets in this order.
spec fn puts_in_order(source: [u8], pattern: Pattern, edits: [Edit], order: [Size?]) -> Bool {
  if edits.is_empty() {
    return order.size == pattern.targets.size and every at, place in order { place == at }
  }

  edits.size == 1
    and pattern.is_movable
    and edits[0].span.start == pattern.spans.first()?.start
    and edits[0].span.end == pattern.spans.last()?.end
    and edits[0].text
      == targets_text(source, pattern, order)
        + if order.size == 1 and not pattern.has_final_comma { ",".bytes } else { [] }
}

spec fn targets_text(source: [u8], pattern: Pattern, order: [Size?]) -> [u8] {
  place = order.last() else return []
  at = order.size - 1
  comma = if at >= pattern.spans.size {
    ", ".bytes
  } else if at > 0 {
    source.slice(pattern.spans[at - 1].end, pattern.spans[at].start) else []
  } else {
    []
  }

  target = if place is some(number) and pattern.spans.get(number) is some(span) {
    source.slice(span.start, span.end) else []
  } else {
    pattern.filler.bytes
  }

  targets_text(source, pattern, order[..at]) + comma + target
}

// The commas stay as they were, so a pattern that has several lines keeps them.
fn targets_edit(source: [u8], pattern: Pattern, order: [Size?]) -> Edit {
  claim if pattern.is_movable { puts_in_order(source, pattern, [result], order) }

  spans = pattern.spans
  var text = List<u8>()
  for at, place in order {
    if at >= spans.size {
      text.extend(", ")
    } else if at > 0 {
      text.extend(source[spans[at - 1].end..spans[at].start])
    }

    text.extend(
      if place is some(number) {
        source[spans[number].start..spans[number].end]
      } else {
        pattern.filler.bytes
      }
    )
  }

  if order.size == 1 and not pattern.has_final_comma { text.push(',') }
  Edit { span: Span { start: spans[0].start, end: spans[spans.size - 1].end }, text }
}
