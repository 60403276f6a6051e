// Finds the calls that write over the client's file by its path. What they put there may be rows
// that were rewritten to have just the old columns.
import ./client_paths
import ./concern { Concern }
import ./contents { Contents }
import ./file_writes { Overwrite }
import ./flow { Flow, Node, Shape }
import ./inputs { Inputs, Reading }
import ./paths
import ./raw_text
import ./steps { StepId }

pub fn find(flow: Flow, separator: Char, client: Inputs) -> List<(StepId, Concern)> {
  found = flow.nodes.flat_map(node => file_writes.overwrites_at(flow, node))
  if found.is_empty() { return [] }
  contents = Contents.of(flow, client)
  targets = found.map(each => {
    targets_of(flow, client, contents, each)
      .flat_map(path => client_paths.origins_named_by(flow, client, path))
  })

  origins = Set.of(targets.flatten()).keys()
  known = client_paths.among(flow, client, origins, :with_loader_arguments)
  used = files_among(flow, raw_text.all_uses(flow, separator))
  reported = files_among(flow, raw_text.find(flow, separator, client).keys())
  var concerns = List<(StepId, Concern)>()
  for at, each in found {
    is_clients = known.has_any(flow, each.node, targets[at])
    if is_clients and not is_accounted_for(flow, each, used, reported) {
      concerns.push((each.node.step, :overwrite))
    }
  }

  concerns
}

fn targets_of(flow: Flow, client: Inputs, contents: Contents, overwrite: Overwrite) -> List<Shape> {
  given = overwrite.path
  unplaced = if given.is_empty() { overwrite.rest } else { [] }
  if overwrite.kind is not :in_place {
    lists = given.filter(shape => shape is :collection(_))
    return given + contents.within(lists + unplaced, is_command: false)
  }

  implied = if given.is_empty() { script_arguments(flow, client) } else { [] }
  opened = flow.operand(overwrite.node, overwrite.node.step)
  contents.within(given + unplaced + opened, is_command: false) + implied
}

// sys.argv, if the client's path is taken from it. fileinput opens those if it's given no paths.
fn script_arguments(flow: Flow, client: Inputs) -> List<Shape> {
  client.chosen.keys()
    .flat_map(table => paths.holders(flow, table.origin))
    .filter(holder => flow.quote(holder.step) is "sys.argv" | "argv")
    .map(holder => Shape.other(holder))
}

// The origins of the open files that the scripts use in a way that isn't followed.
fn files_among(flow: Flow, uses: [Reading]) -> Set<Node> {
  Set.of(uses.filter(use => raw_text.takes_file(flow, use)).map(use => use.origin))
}

// What goes through an open file is reported where it's written, so its opening needs no report of
// its own. Nor does a file that could be updated, but is only read as a table.
fn is_accounted_for(
  flow: Flow,
  overwrite: Overwrite,
  used: Set<Node>,
  reported: Set<Node>,
) -> Bool {
  flow.operand(overwrite.node, overwrite.node.step).any(shape => {
    :file(origin, _) = shape else return false
    match overwrite.kind {
      :replacing | :in_place => false
      :emptying => reported.has(origin)
      :updating => reported.has(origin) or not used.has(origin)
    }
  })
}
