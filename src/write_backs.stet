// Finds what the scripts write back to the client's file. It's read again with the new layout, so
// it has to keep that.
import graph
import ./client_paths
import ./contents
import ./file_writes
import ./flow { Flow, Node, Shape }
import ./ingredients
import ./inputs { Inputs, Reading }
import ./invocations
import ./raw_text
import ./recipients
import ./steps { StepId }

// Returns the nodes that write there, and those whose values go into what's written.
pub fn find(flow: Flow, client: Inputs, raw_uses: Set<Reading>) -> Set<Node> {
  outlets = Set.of(raw_uses.filter_map(use => if raw_text.takes_file(flow, use) {
    use.reader
  } else {
    none
  }))

  writes = flow.nodes.filter(node => is_write(invocations.called_name(flow, node)))
  (by_path, replacements) = path_writes(flow, client)
  direct = writes.filter(node => recipients.made_through(flow, node).any(made => outlets.has(made)))
  written = gone_into(flow, outlets.keys() + direct + by_path)

  // What the file gets by way of another file, a buffer or standard output isn't traced, so then it
  // may get anything that's written.
  is_roundabout = not replacements.is_empty()
    or flow.nodes.any(node => redirects_output(flow, node, outlets))
    or written.any(shape => is_read_back(flow, shape, client, raw_uses))

  reached = if is_roundabout { written + gone_into(flow, writes) } else { written }
  Set.of(reached.filter_map(shape => if shape is :other(made) | :row(made) { made } else { none }))
}

fn is_write(name: Str) -> Bool {
  name.starts_with("write") or name is "print" | "pprint" | "pp" | "dump" | "DictWriter"
}

// The calls that write text to the client's path, and those that move or copy a file onto it.
fn path_writes(flow: Flow, client: Inputs) -> (List<Node>, List<Node>) {
  var texts = List<Reading>(), moves = List<Reading>()
  for reader in flow.nodes {
    match file_writes.write_back_at(flow, reader) else continue {
      :text(path) => texts += readings(flow, reader, path)
      :other_file(path) => moves += readings(flow, reader, path)
    }
  }

  origins = (texts + moves).map(use => use.origin)
  known = client_paths.among(flow, client, origins, :as_opened)
  (
    texts.filter(use => known.has(flow, use)).map(use => use.reader),
    moves.filter(use => known.has(flow, use)).map(use => use.reader),
  )
}

fn readings(flow: Flow, reader: Node, path: StepId) -> List<Reading> {
  flow.unknowns(reader, path).map(origin => Reading { reader, origin })
}

fn redirects_output(flow: Flow, node: Node, outlets: Set<Node>) -> Bool {
  match flow.step(node.step).op {
    :open(_, _) => file_writes.mentions_inplace(flow, node)
    :set_attribute(_, "stdout", _) => outlets.has(node)
    else => outlets.has(node) and invocations.called_name(flow, node) == "redirect_stdout"
  }
}

// Whether it's the text of a buffer, or of a file that isn't the client's.
fn is_read_back(flow: Flow, shape: Shape, client: Inputs, raw_uses: Set<Reading>) -> Bool {
  match shape {
    :other(made) =>
      invocations.called_name(flow, made) is "StringIO" | "TemporaryFile" | "NamedTemporaryFile"
    :file(origin, _) | :line(origin, _) => not raw_uses.any(use => use.origin == origin)
      and not client.chosen.any(use => use.origin == origin)
    else => false
  }
}

// These nodes' values, and all that they're made from, as far back as the rows that were read.
fn gone_into(flow: Flow, nodes: [Node]) -> List<Shape> {
  if nodes.is_empty() { return [] }
  stowed = contents.stowed(flow)
  reached = graph.reachable(nodes.map(node => Shape.other(node)), shape => {
    held = flow.inside(shape) + (stowed.get(shape) else [])
    :other(made) | :row(made) = shape else return held
    is_read = shape is :row(_) and not inputs.origins(flow, made).is_empty()
    if is_read { held } else { held + ingredients.of_value(flow, made) }
  })

  reached.keys()
}
