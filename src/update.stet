// The whole job: takes scripts and two headers, and returns the edited scripts and what to tell
// the user.
import ./blind_spots
import ./concern
import ./draft { Wish }
import ./flow { Flow, one_line }
import ./header { Header }
import ./inputs
import ./patch
import ./plan
import ./steps { Python, Script, StepId }

// What the user says about where the client's rows come from.
pub data Hints { inputs: List<Text> = [], row_names: List<Text> = [] }

// Remarks sort in the order of the scripts' text.
pub data Remark { script: Size, line: Size, offset: Size, text: Text }
Remark is Ordered

pub data Outcome {
  scripts: List<Script>,
  client_files: List<Text> = [],
  changes: List<Remark> = [],
  concerns: List<Remark> = [],
}

pub fn run(scripts: [Script], before: Header, after: Header, hints: Hints) -> Outcome {
  // Identical headers leave the scripts unchanged, byte for byte.
  claim if before == after { succeeds and result.scripts == scripts }

  if before == after { return Outcome { scripts } }
  rewrite(scripts, before, after, hints)
}

fn rewrite(scripts: [Script], before: Header, after: Header, hints: Hints) -> Outcome {
  flow = Flow.of(scripts, hints.row_names)
  client = inputs.choose(flow, before.separator, hints.inputs)
  planned = plan.make(flow, before, after, client)
  unseen = blind_spots.find(flow, before, after, client)
  var concerns = (planned.concerns + unseen).map(((step, reason)) => {
    remark(flow, step, "{flow.quote(step)}: {reason.message()}")
  })

  for script, problem in flow.program.unreadable {
    text = "Python can't read this script, so none of it was checked: {problem.reason}"
    concerns.push(Remark { script, line: problem.line, offset: 0, text })
  }

  for script in blind_spots.scripts_without_rows(flow) {
    text = "no rows were found in this script. If a variable holds them, name it with --row"
    concerns.push(Remark { script, line: 1, offset: 0, text })
  }

  concerns.sort()
  concerns.dedup_by(each => (each.script, each.line, copy each.text))
  Outcome {
    scripts: List.filled_by(scripts.size, number => edited(flow, number, planned.changes)),
    client_files: client.descriptions,
    changes: planned.changes.map(change => describe(flow, change)).sorted(),
    concerns,
  }
}

fn edited(flow: Flow, number: Size, changes: [Wish]) -> Script {
  script = flow.scripts[number]
  edits = changes
    .filter(change => flow.script_of(change.site) == number)
    .flat_map(change => change.edits)
    .sorted_by(each => each.span.start)

  source = patch.apply(script.source, edits)
  if not edits.is_empty() and Python.check(source) is not none {
    panic("an edit leaves a script as valid Python")
  }

  Script { name: script.name, source }
}

fn remark(flow: Flow, id: StepId, take text: Text) -> Remark {
  step = flow.step(id)
  Remark { script: flow.script_of(id), line: step.line, offset: step.span.start, text }
}

// Shows the whole use if the edit is inside it, and otherwise just the constant that's edited.
fn describe(flow: Flow, change: Wish) -> Remark {
  is_inside = flow.script_of(change.use) == flow.script_of(change.site)
    and flow.step(change.use).span.covers(flow.step(change.site).span)

  shown = if is_inside { change.use } else { change.site }
  span = flow.step(shown).span
  edits = change.edits.map(each => patch.Edit {
    span: patch.Span { start: each.span.start - span.start, end: each.span.end - span.start },
    text: each.text,
  })

  now = one_line(patch.apply(flow.source(shown, span), edits))
  remark(flow, shown, "{flow.quote(shown)} -> {now} ({concern.listed(change.columns)})")
}
