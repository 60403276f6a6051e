// The whole job: takes scripts and two headers, and returns the edited scripts and what to tell
// the user.
import ./blind_spots
import ./concern { Concern }
import ./draft { Plan, Wish }
import ./flow { Flow, one_line }
import ./handovers
import ./header { Header }
import ./header_names
import ./header_uses
import ./inputs
import ./overwrites
import ./patch { Edit, Span }
import ./plan
import ./renames { Rename }
import ./steps { Python, Script, StepId }
import ./trimmed_lines
import ./unused_positions

// What the user says about where the client's rows come from, whether to rewrite whole ones, and
// which columns have been renamed.
pub data Hints {
  inputs: List<Text> = [],
  row_names: List<Text> = [],
  whole_rows: Bool = false,
  renames: List<Rename> = [],
}

// Remarks sort in the order of the scripts' text.
pub data Remark { script: Size, line: Size, offset: Size, text: Text }
Remark is Ordered

pub data Outcome {
  scripts: List<Script>,
  client_files: List<Text> = [],
  changes: List<Remark> = [],
  concerns: List<Remark> = [],
}

pub fn run(scripts: [Script], before: Header, after: Header, hints: Hints) -> Outcome {
  // Identical headers leave the scripts unchanged, byte for byte.
  claim if before == after { succeeds and result.scripts == scripts }
  claim if before != after and succeeds { last rewrite returned outcome and result == outcome }

  // If nothing is reported of a change, a table was taken as the client's.
  claim if before != after and succeeds and not scripts.is_empty() {
    is_checked_or_reported(result)
  }

  if before == after { return Outcome { scripts } }
  rewrite(scripts, before, after, hints)
}

spec fn is_checked_or_reported(outcome: Outcome) -> Bool {
  not outcome.client_files.is_empty() or not outcome.concerns.is_empty()
}

fn rewrite(scripts: [Script], before: Header, after: Header, hints: Hints) -> Outcome {
  // What's returned is the plan for these headers, carried out on these scripts.
  claim if succeeds {
    last plan.make(_, from, to, _) returned planned
      and from == before
      and to == renames.with_old_names(after, hints.renames)
      and last carry_out(followed, given, _, _) returned outcome
      and followed.scripts == scripts
      and identical(given, planned)
      and result == outcome
  }

  claim if succeeds and not scripts.is_empty() { is_checked_or_reported(result) }
  claim if succeeds {
    last inputs.choose returned client
      and result.client_files.is_empty() == client.chosen.is_empty()
  }

  flow = Flow.of(scripts, hints.row_names, hints.whole_rows)
  client = inputs.choose(flow, before.separator, hints.inputs)

  // A position follows a renamed column, but a script that looks for its old name won't find it.
  relabeled = renames.with_old_names(after, hints.renames)
  planned = plan.make(flow, before, relabeled, client)
  unseen = blind_spots.find(flow, before, after, client)
    + header_names.find(flow, before, after, hints.renames, client)
    + handovers.find(flow, client)
    + overwrites.find(flow, before.separator, client)
    + trimmed_lines.find(flow, before, relabeled, client)
    + unused_positions.find(flow, before, relabeled, client)
  of_header = header_uses.find(flow, before, hints.renames, client, planned.concerns + unseen)
  carry_out(flow, planned, unseen + of_header, client.descriptions)
}

fn carry_out(
  flow: Flow,
  planned: Plan,
  unseen: [(StepId, Concern)],
  take client_files: List<Text>,
) -> Outcome {
  // Each script is its original, with the plan's edits and no others.
  claim result.scripts.size == flow.scripts.size
  claim every number, script in result.scripts {
    script.name == flow.scripts[number].name
      and script.source
        == patch.patched(flow.scripts[number].source, edits_in(flow, number, planned))
  }

  // Every concern is listed at its own line.
  claim every (step, reason) in planned.concerns + unseen {
    lists(result.concerns, concern_remark(flow, step, reason))
  }

  claim result.client_files == old client_files
  claim if not flow.scripts.is_empty() { is_checked_or_reported(result) }

  var concerns =
    (planned.concerns + unseen).map(((step, reason)) => concern_remark(flow, step, reason))
  for script, problem in flow.program.unreadable {
    text = "Python can't read this script, so none of it was checked: {problem.reason}"
    concerns.push(Remark { script, line: problem.line, offset: 0, text })
  }

  concerns += blind_spots.scripts_without_rows(flow).map(script => no_rows_remark(script))

  // With no table, nothing was checked, which mustn't look as if all were well.
  if client_files.is_empty() and concerns.is_empty() {
    concerns = List.filled_by(flow.scripts.size, script => no_rows_remark(script))
  }

  Outcome {
    scripts: edited_scripts(flow, planned),
    client_files,
    changes: change_remarks(flow, planned.changes),
    concerns: without_repeats(concerns.sorted()),
  }
}

fn edited_scripts(flow: Flow, planned: Plan) -> List<Script> {
  var scripts = List<Script>()
  for number, script in flow.scripts {
    scripts.push(edited(script, edits_in(flow, number, planned)))
  }

  scripts
}

fn edits_in(flow: Flow, script: Size, planned: Plan) -> List<Edit> {
  // Each edit that a use asked for is made in its own script.
  claim every wish in planned.asked {
    if flow.script_of(wish.site) == script {
      every each in wish.edits { result.has(each) }
    }
  }

  // Each edit is for a site whose uses all asked for it.
  claim every each in result {
    any wish in planned.asked {
      flow.script_of(wish.site) == script
        and wish.edits.has(each)
        and every other in planned.asked { other.site != wish.site or other.edits == wish.edits }
    }
  }

  var edits = List<Edit>()
  for at, change in planned.changes {
    invariant every done in planned.changes[..at] {
      if flow.script_of(done.site) == script {
        every each in done.edits { edits.has(each) }
      }
    }

    invariant every each in edits {
      any done in planned.changes { flow.script_of(done.site) == script and done.edits.has(each) }
    }

    if flow.script_of(change.site) == script { edits.extend(change.edits) }
  }

  edits.sorted_by(each => each.span.start)
}

fn edited(script: Script, edits: [Edit]) -> Script {
  claim result.name == script.name and result.source == patch.patched(script.source, edits)

  source = patch.apply(script.source, edits)
  if not edits.is_empty() and Python.check(source) is not none {
    panic("an edit leaves a script as valid Python")
  }

  Script { name: script.name, source }
}

// Remarks that only differ in where they are on a line read the same.
spec fn lists(remarks: [Remark], wanted: Remark) -> Bool {
  any each in remarks {
    each.script == wanted.script and each.line == wanted.line and each.text == wanted.text
  }
}

fn without_repeats(take remarks: List<Remark>) -> List<Remark> {
  claim every each in old remarks { lists(result, each) }

  remarks.dedup_by(each => (each.script, each.line, copy each.text))
  remarks
}

fn concern_remark(flow: Flow, step: StepId, reason: Concern) -> Remark {
  claim result.script == flow.script_of(step) and result.line == flow.step(step).line
  claim result.text.ends_with(reason.message())

  remark(flow, step, "{flow.quote(step)}: {reason.message()}")
}

fn no_rows_remark(script: Size) -> Remark {
  text = "no rows were found in this script. If a variable holds them, name it with --row"
  Remark { script, line: 1, offset: 0, text }
}

fn remark(flow: Flow, id: StepId, take text: Text) -> Remark {
  step = flow.step(id)
  Remark { script: flow.script_of(id), line: step.line, offset: step.span.start, text }
}

// Lists each piece of code once, with all of the edits that are inside it.
fn change_remarks(flow: Flow, changes: [Wish]) -> List<Remark> {
  var remarks = List<Remark>()
  for _, in_script in changes.group_by(change => flow.script_of(change.site)) {
    placed = in_script
      .flat_map(change => change.edits.map(each => (flow.step(change.site).span, each)))
      .sorted_by(((_, each)) => each.span.start)

    for span, alike in in_script.group_by(change => flow.step(shown_step(flow, change)).span) {
      shown = shown_step(flow, alike[0])
      now = one_line(patch.apply(flow.source(shown, span), edits_within(span, placed)))
      remarks.push(remark(flow, shown, "{flow.quote(shown)} -> {now} ({purpose(alike)})"))
    }
  }

  remarks.sorted()
}

// Shows the whole use if the edit is inside it, and otherwise just the constant that's edited.
fn shown_step(flow: Flow, change: Wish) -> StepId {
  is_inside = flow.script_of(change.use) == flow.script_of(change.site)
    and flow.step(change.use).span.covers(flow.step(change.site).span)

  if is_inside { change.use } else { change.site }
}

// Takes a script's edits in order, each with its site's span. Returns those of the sites inside
// `span`, counted from its start.
fn edits_within(span: Span, placed: [(Span, Edit)]) -> List<Edit> {
  first = placed.partition_point(((_, each)) => each.span.start < span.start)
  end = placed.partition_point(((_, each)) => each.span.start <= span.end)
  placed[first..end].filter(((site, _)) => span.covers(site)).map(((_, each)) => Edit {
    span: Span { start: each.span.start - span.start, end: each.span.end - span.start },
    text: each.text,
  })
}

// A slice's two bounds are one use, and itemgetter's positions are one each.
fn purpose(changes: [Wish]) -> Text {
  if changes[0].is_length { return "the row's length" }
  by_use = changes.group_by(change => change.use).values()
  concern.listed(by_use.flat_map(wishes => copy wishes[0].columns))
}
