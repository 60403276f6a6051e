// The whole job: takes scripts and two headers, and returns the edited scripts and what to tell
// the user.
import ./blind_spots
import ./concern { Concern }
import ./draft { Plan }
import ./editing
import ./flow { Flow }
import ./handovers
import ./header { Header }
import ./header_names
import ./header_uses
import ./inputs
import ./overwrites
import ./patch
import ./plan
import ./remarks { Remark }
import ./renames { Rename }
import ./steps { Script, StepId }
import ./trimmed_lines
import ./unused_positions

// What the user says about where the client's rows come from, whether to rewrite whole ones, and
// which columns have been renamed.
pub data Hints {
  inputs: List<Text> = [],
  row_names: List<Text> = [],
  whole_rows: Bool = false,
  renames: List<Rename> = [],
}

pub data Outcome {
  scripts: List<Script>,
  client_files: List<Text> = [],
  changes: List<Remark> = [],
  concerns: List<Remark> = [],
}

pub fn run(scripts: [Script], before: Header, after: Header, hints: Hints) -> Outcome {
  // Identical headers leave the scripts unchanged, byte for byte.
  claim if before == after { succeeds and result.scripts == scripts }
  claim if before != after and succeeds { last rewrite returned outcome and result == outcome }

  // If nothing is reported of a change, a table was taken as the client's.
  claim if before != after and succeeds and not scripts.is_empty() {
    is_checked_or_reported(result)
  }

  if before == after { return Outcome { scripts } }
  rewrite(scripts, before, after, hints)
}

spec fn is_checked_or_reported(outcome: Outcome) -> Bool {
  not outcome.client_files.is_empty() or not outcome.concerns.is_empty()
}

fn rewrite(scripts: [Script], before: Header, after: Header, hints: Hints) -> Outcome {
  // What's returned is the plan for these headers, carried out on these scripts.
  claim if succeeds {
    last plan.make(_, from, to, _) returned planned
      and from == before
      and to == renames.with_old_names(after, hints.renames)
      and last carry_out(followed, given, _, _) returned outcome
      and followed.scripts == scripts
      and identical(given, planned)
      and result == outcome
  }

  claim if succeeds and not scripts.is_empty() { is_checked_or_reported(result) }
  claim if succeeds {
    last inputs.choose returned client
      and result.client_files.is_empty() == client.chosen.is_empty()
  }

  flow = Flow.of(scripts, hints.row_names, hints.whole_rows)
  client = inputs.choose(flow, before.separator, hints.inputs)

  // A position follows a renamed column, but a script that looks for its old name won't find it.
  relabeled = renames.with_old_names(after, hints.renames)
  planned = plan.make(flow, before, relabeled, client)
  unseen = blind_spots.find(flow, before, after, client)
    + header_names.find(flow, before, after, hints.renames, client)
    + handovers.find(flow, client)
    + overwrites.find(flow, before.separator, client)
    + trimmed_lines.find(flow, before, relabeled, client)
    + unused_positions.find(flow, before, relabeled, client)
  of_header = header_uses.find(flow, before, hints.renames, client, planned.concerns + unseen)
  carry_out(flow, planned, unseen + of_header, client.descriptions)
}

fn carry_out(
  flow: Flow,
  planned: Plan,
  unseen: [(StepId, Concern)],
  take client_files: List<Text>,
) -> Outcome {
  // Each script is its original, with the plan's edits and no others.
  claim result.scripts.size == flow.scripts.size
  claim every number, script in result.scripts {
    script.name == flow.scripts[number].name
      and script.source
        == patch.patched(flow.scripts[number].source, editing.edits_in(flow, number, planned))
  }

  // Every concern is listed at its own line.
  claim every (step, reason) in planned.concerns + unseen {
    remarks.lists(result.concerns, remarks.of_concern(flow, step, reason))
  }

  claim result.client_files == old client_files
  claim if not flow.scripts.is_empty() { is_checked_or_reported(result) }

  var concerns =
    (planned.concerns + unseen).map(((step, reason)) => remarks.of_concern(flow, step, reason))
  for script, problem in flow.program.unreadable {
    concerns.push(remarks.of_unreadable(script, problem))
  }

  is_silent = client_files.is_empty() and concerns.is_empty()
  concerns += blind_spots.unchecked_scripts(flow, is_silent)
    .map(script => remarks.of_no_rows(script))
  Outcome {
    scripts: editing.edited_scripts(flow, planned),
    client_files,
    changes: remarks.of_changes(flow, planned.changes),
    concerns: remarks.without_repeats(concerns.sorted()),
  }
}
