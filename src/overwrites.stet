// Finds the calls that write over the client's file by its path. What they put there may be rows
// that were rewritten to have just the old columns.
import ./client_paths
import ./concern { Concern }
import ./contents { Contents }
import ./flow { Flow, Node, Shape, unknowns_among }
import ./inputs { Inputs, Reading }
import ./invocations { Invocation }
import ./paths
import ./raw_text
import ./recipients
import ./steps { StepId }

type Kind =
  | replacing
  | in_place  // It may be given a list of paths.
  | emptying  // It opens the file, to write it anew.
  | updating  // It opens the file, to read or write it.

// `position` is that of the path, among the call's arguments.
data Overwrite { node: Node, kind: Kind, call: Invocation, position: Size }

const path_names: List<Text> = ["dst", "new", "target", "file", "files", "filename", "path"]

pub fn find(flow: Flow, separator: Char, client: Inputs) -> List<(StepId, Concern)> {
  found = flow.nodes.flat_map(node => invocations.at(flow, node).filter_map(call => {
    (kind, position) = try (kind_of(flow, call) else outside_save(flow, node, call))
    Overwrite { node, kind, call, position }
  }))

  if found.is_empty() { return [] }
  contents = Contents.of(flow, client)
  targets = found.map(each => {
    targets_of(flow, client, contents, each)
      .flat_map(path => client_paths.origins_named_by(flow, client, path))
  })

  origins = Set.of(targets.flatten()).keys()
  known = client_paths.among(flow, client, origins, :with_loader_arguments)
  used = files_among(flow, raw_text.all_uses(flow, separator))
  reported = files_among(flow, raw_text.find(flow, separator, client).keys())
  var concerns = List<(StepId, Concern)>()
  for at, each in found {
    is_clients = known.has_any(flow, each.node, targets[at])
    if is_clients and not is_accounted_for(flow, each, used, reported) {
      concerns.push((each.node.step, :overwrite))
    }
  }

  concerns
}

fn kind_of(flow: Flow, call: Invocation) -> (Kind, Size)? {
  match call.name {
    // A string's replace has a third, as do the methods of a server's connection.
    "replace" | "rename" | "copy" if call.positional.size <= 2 => (:replacing, 1)
    "renames" | "move" | "copy2" | "copyfile" | "link" | "symlink" | "urlretrieve" =>
      (:replacing, 1)
    "write_text" | "write_bytes" | "symlink_to" | "hardlink_to" | "truncate" => (:replacing, 0)
    "input" | "FileInput" if call.argument(1, ["inplace"]).any(flag => may_be_true(flow, flag)) =>
      (:in_place, 0)
    "open" | "FileIO" | "GzipFile" | "BZ2File" | "LZMAFile" => {
      kinds =
        unknowns_among(call.argument(1, ["mode", "flags"])).filter_map(mode => opening(flow, mode))
      (if kinds.has(:emptying) { Kind.emptying } else { try kinds.first() }, 0)
    }
    else => none
  }
}

// As in workbook.save(path). Other outside calls are left to handovers.stet, which doesn't know the
// path of rows that outside code loads.
fn outside_save(flow: Flow, node: Node, call: Invocation) -> (Kind, Size)? {
  if not ["save", "write", "to_"].any(verb => call.name.starts_with(verb))
      or recipients.of(flow, [:other(node)]) is not :outside {
    return none
  }

  (:replacing, if flow.step(node.step).op is :method(_, _) { 1 } else { 0 })
}

fn may_be_true(flow: Flow, flag: Shape) -> Bool {
  match flag {
    :nothing => false
    :number(step) | :other(Node { step, .. }) => flow.quote(step) is not "0" | "False"
    else => true
  }
}

// What a mode or os.open's flags let a script do to the text that's in a file.
fn opening(flow: Flow, mode: Node) -> Kind? {
  :text(letters) = flow.step(mode.step).op else {
    flags = flow.quote(mode.step)
    return if flags.contains("O_WRONLY") or flags.contains("O_RDWR") { :emptying } else { none }
  }

  if not paths.is_mode(letters) { return none }
  if letters.has('w') { :emptying } else if letters.has('+') { :updating } else { none }
}

fn targets_of(flow: Flow, client: Inputs, contents: Contents, overwrite: Overwrite) -> List<Shape> {
  given = overwrite.call.argument(overwrite.position, path_names)
  unplaced = if given.is_empty() { overwrite.call.rest } else { [] }
  if overwrite.kind is not :in_place {
    lists = given.filter(shape => shape is :collection(_))
    return given + contents.within(lists + unplaced, is_command: false)
  }

  implied = if given.is_empty() { script_arguments(flow, client) } else { [] }
  opened = flow.operand(overwrite.node, overwrite.node.step)
  contents.within(given + unplaced + opened, is_command: false) + implied
}

// sys.argv, if the client's path is taken from it. fileinput opens those if it's given no paths.
fn script_arguments(flow: Flow, client: Inputs) -> List<Shape> {
  client.chosen.keys()
    .flat_map(table => paths.holders(flow, table.origin))
    .filter(holder => flow.quote(holder.step) is "sys.argv" | "argv")
    .map(holder => Shape.other(holder))
}

// The origins of the open files that the scripts use in a way that isn't followed.
fn files_among(flow: Flow, uses: [Reading]) -> Set<Node> {
  Set.of(uses.filter(use => raw_text.takes_file(flow, use)).map(use => use.origin))
}

// What goes through an open file is reported where it's written, so its opening needs no report of
// its own. Nor does a file that could be updated, but is only read as a table.
fn is_accounted_for(
  flow: Flow,
  overwrite: Overwrite,
  used: Set<Node>,
  reported: Set<Node>,
) -> Bool {
  flow.operand(overwrite.node, overwrite.node.step).any(shape => {
    :file(origin, _) = shape else return false
    match overwrite.kind {
      :replacing | :in_place => false
      :emptying => reported.has(origin)
      :updating => reported.has(origin) or not used.has(origin)
    }
  })
}
