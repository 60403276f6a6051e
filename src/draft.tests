import ./patch { Span }

fn change(site: StepId, use: StepId, text: Str) -> Wish {
  edits = [Edit { span: Span { start: 0, end: 1 }, text: text.bytes }]
  Wish { site, use, edits, columns: ["net"] }
}

test "uses that agree share one change" {
  var draft = Draft.new(Set())
  expect draft.propose(7, [change(1, 7, "4")]) and draft.propose(8, [change(1, 8, "4")])
  draft.keep(2)
  expect draft.plan()?.changes == [change(1, 7, "4")]
}

test "a site that one use changes and another keeps is disputed, in either order" {
  var draft = Draft.new(Set())
  is_kept_first = each(true, false)
  if is_kept_first { draft.keep(1) }
  expect draft.propose(7, [change(1, 7, "4")])
  if not is_kept_first { draft.keep(1) }
  expect draft.plan() is none and draft.disputed.keys() == [1]
}

test "a use that needs a held site is reported, and its other sites stay too" {
  var draft = Draft.new(Set.of([StepId(2)]))
  expect not draft.propose(7, [change(1, 7, "4"), change(2, 7, "5")])
  expect draft.plan()?.changes == []
  expect draft.concerns == [(7, :shared_text(["net"]))]
}
