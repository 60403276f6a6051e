// Words the lines that list the edits and the concerns. report.stet lays them out.
import ./concern { Concern }
import ./draft { Wish }
import ./flow { Flow, one_line }
import ./patch { Edit, Span }
import ./steps { StepId, Unreadable }

// Remarks sort in the order of the scripts' text.
pub data Remark { script: Size, line: Size, offset: Size, text: Text }
Remark is Ordered

// Remarks that only differ in where they are on a line read the same.
pub spec fn lists(remarks: [Remark], wanted: Remark) -> Bool {
  any each in remarks {
    each.script == wanted.script and each.line == wanted.line and each.text == wanted.text
  }
}

pub fn without_repeats(take remarks: List<Remark>) -> List<Remark> {
  claim every each in old remarks { lists(result, each) }

  remarks.dedup_by(each => (each.script, each.line, copy each.text))
  remarks
}

pub fn of_concern(flow: Flow, step: StepId, reason: Concern) -> Remark {
  claim result.script == flow.script_of(step) and result.line == flow.step(step).line
  claim result.text.ends_with(reason.message())

  remark(flow, step, "{flow.quote(step)}: {reason.message()}")
}

pub fn of_unreadable(script: Size, problem: Unreadable) -> Remark {
  text = "Python can't read this script, so none of it was checked: {problem.reason}"
  Remark { script, line: problem.line, offset: 0, text }
}

pub fn of_no_rows(script: Size) -> Remark {
  text = "no rows were found in this script. If a variable holds them, name it with --row"
  Remark { script, line: 1, offset: 0, text }
}

fn remark(flow: Flow, id: StepId, take text: Text) -> Remark {
  step = flow.step(id)
  Remark { script: flow.script_of(id), line: step.line, offset: step.span.start, text }
}

// Lists each piece of code once, with all of the edits that are inside it.
pub fn of_changes(flow: Flow, changes: [Wish]) -> List<Remark> {
  var listed = List<Remark>()
  for _, in_script in changes.group_by(change => flow.script_of(change.site)) {
    placed = in_script
      .flat_map(change => change.edits.map(each => (flow.step(change.site).span, each)))
      .sorted_by(((_, each)) => each.span.start)

    for span, alike in in_script.group_by(change => flow.step(shown_step(flow, change)).span) {
      shown = shown_step(flow, alike[0])
      now = one_line(patch.apply(flow.source(shown, span), edits_within(span, placed)))
      listed.push(remark(flow, shown, "{flow.quote(shown)} -> {now} ({purpose(alike)})"))
    }
  }

  listed.sorted()
}

// Shows the whole use if the edit is inside it, and otherwise just the constant that's edited.
fn shown_step(flow: Flow, change: Wish) -> StepId {
  is_inside = flow.script_of(change.use) == flow.script_of(change.site)
    and flow.step(change.use).span.covers(flow.step(change.site).span)

  if is_inside { change.use } else { change.site }
}

// Takes a script's edits in order, each with its site's span. Returns those of the sites inside
// `span`, counted from its start.
fn edits_within(span: Span, placed: [(Span, Edit)]) -> List<Edit> {
  first = placed.partition_point(((_, each)) => each.span.start < span.start)
  end = placed.partition_point(((_, each)) => each.span.start <= span.end)
  placed[first..end].filter(((site, _)) => span.covers(site)).map(((_, each)) => Edit {
    span: Span { start: each.span.start - span.start, end: each.span.end - span.start },
    text: each.text,
  })
}

// A slice's two bounds are one use, and itemgetter's positions are one each.
fn purpose(changes: [Wish]) -> Text {
  if changes[0].is_length { return "the row's length" }
  by_use = changes.group_by(change => change.use).values()
  concern.listed(by_use.flat_map(wishes => copy wishes[0].columns))
}
