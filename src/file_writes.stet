// Recognizes the calls that write to a file by its path. Two jobs ask, and their answers differ.
//
// An `Overwrite` of the client's file is reported, so it takes in every way that's known. A
// `WriteBack` stops --whole-rows from rewriting the rows that may be written, and takes in fewer.
// So after os.link("tmp", path), the rows that went to tmp get the old layout, and the call is
// reported. Making the two agree would change which rows are rewritten. They differ in these ways:
//
// - Only a move, a copy or a write of the whole text is a write-back. What goes through an open
//   file is traced from that file, by write_backs.stet.
// - A write-back is a plain call. An overwrite may go through `partial` or `pool.submit`.
// - A move's path is the second argument of an overwrite, and the last of a write-back.
// - An overwrite goes by the value of `inplace`, and a write-back by that word in the code.
import ./flow { Flow, Node, Shape, unknowns_among }
import ./invocations { Invocation }
import ./paths
import ./recipients
import ./steps { StepId }

type Action =
  | moves  // puts another file at the path
  | writes_text
  | supplies     // makes a link or a download at the path
  | resets       // makes the path that it's called on a link, or cuts its file short
  | reads_lines  // as fileinput does, which may edit them in place
  | opens

table action_of(name: Str) -> Action? {
  "replace" or "rename" or "renames" or "move" or "copy" or "copy2" or "copyfile" => :moves
  "write_text" or "write_bytes"               => :writes_text
  "link" or "symlink" or "urlretrieve"        => :supplies
  "symlink_to" or "hardlink_to" or "truncate" => :resets
  "input" or "FileInput"                      => :reads_lines
  "open" or "FileIO" or "GzipFile" or "BZ2File" or "LZMAFile" => :opens
  else                                        => none
}

// Each case has the operand that's the path.
pub type WriteBack = text(StepId) | other_file(StepId)

pub fn write_back_at(flow: Flow, node: Node) -> WriteBack? {
  :call(call) | :method(_, call) = flow.step(node.step).op else return none
  match try action_of(invocations.called_name(flow, node)) {
    :moves => {
      path = try call.arguments.last_where(each => each.name is none | some("dst" | "target"))
      :other_file(path.value)
    }
    :writes_text => :text(call.callee)
    :supplies | :resets | :reads_lines | :opens => none
  }
}

// Whether an opening may write back all that's printed, as fileinput's does. This counts any file,
// and even inplace=False, but not a flag that's given by position.
pub fn mentions_inplace(flow: Flow, opener: Node) -> Bool {
  flow.quote(opener.step).contains("inplace")
}

pub type Kind =
  | replacing
  | in_place  // It may be given a list of paths.
  | emptying  // It opens the file, to write it anew.
  | updating  // It opens the file, to read or write it.

// If `path` is empty, it may be among the `rest`, which are given by * or **.
pub data Overwrite { node: Node, kind: Kind, path: List<Shape>, rest: List<Shape> }

const path_names: List<Text> = ["dst", "new", "target", "file", "files", "filename", "path"]

pub fn overwrites_at(flow: Flow, node: Node) -> List<Overwrite> {
  invocations.at(flow, node).filter_map(call => {
    (kind, position) = try (standard_write(flow, call) else outside_save(flow, node, call))
    Overwrite { node, kind, path: call.argument(position, path_names), rest: call.rest }
  })
}

// What a call does, and the position of the path among its arguments.
fn standard_write(flow: Flow, call: Invocation) -> (Kind, Size)? {
  match try action_of(call.name) {
    // A string's replace has a third, as do the methods of a server's connection.
    :moves if call.name is "replace" | "rename" | "copy" and call.positional.size > 2 => none
    :moves | :supplies => (:replacing, 1)
    :writes_text | :resets => (:replacing, 0)
    :reads_lines if call.argument(1, ["inplace"]).any(flag => may_be_true(flow, flag)) =>
      (:in_place, 0)
    :reads_lines => none
    :opens => {
      kinds =
        unknowns_among(call.argument(1, ["mode", "flags"])).filter_map(mode => opening(flow, mode))
      (if kinds.has(:emptying) { Kind.emptying } else { try kinds.first() }, 0)
    }
  }
}

// As in workbook.save(path). Other outside calls are left to handovers.stet, which doesn't know the
// path of rows that outside code loads.
fn outside_save(flow: Flow, node: Node, call: Invocation) -> (Kind, Size)? {
  if not ["save", "write", "to_"].any(verb => call.name.starts_with(verb))
      or recipients.of(flow, [:other(node)]) is not :outside {
    return none
  }

  (:replacing, if flow.step(node.step).op is :method(_, _) { 1 } else { 0 })
}

fn may_be_true(flow: Flow, flag: Shape) -> Bool {
  match flag {
    :nothing => false
    :number(step) | :other(Node { step, .. }) => flow.quote(step) is not "0" | "False"
    else => true
  }
}

// What a mode or os.open's flags let a script do to the text that's in a file.
fn opening(flow: Flow, mode: Node) -> Kind? {
  :text(letters) = flow.step(mode.step).op else {
    flags = flow.quote(mode.step)
    return if flags.contains("O_WRONLY") or flags.contains("O_RDWR") { :emptying } else { none }
  }

  if not paths.is_mode(letters) { return none }
  if letters.has('w') { :emptying } else if letters.has('+') { :updating } else { none }
}
