// Finds the uses of the header row that read a renamed column's cell, which now has the new name.
import ./concern { Concern }
import ./first_rows
import ./flow { Flow, Node, Shape }
import ./header { Header }
import ./inputs { Inputs }
import ./patch { Span }
import ./plan
import ./renames { Rename }
import ./steps { StepId }

// The old names of a row's columns. Others may follow them if it's open, so with no names that
// stands for a row that isn't known.
data Cells { names: List<Text> = [], is_open: Bool = true }

type Tracker {
  flow: read Flow,
  before: read Header,
  readers: Set<Node>,
  known: Map<Node, Cells> = Map(),
}

// Leaves out the uses that are already `reported`.
pub fn find(
  flow: Flow,
  before: Header,
  renamed: [Rename],
  client: Inputs,
  reported: [(StepId, Concern)],
) -> List<(StepId, Concern)> {
  if renamed.is_empty() { return [] }
  first_rows.Headers { marked, rows } = first_rows.find(flow, client) else return []
  headers = marked.with_copied_rows(rows)
  old_names = renames.old_names(before, renamed)
  var tracker = Tracker { flow: marked, before, readers: Set.of(client.readers()) }
  var names_read = Map<StepId, Set<Text>>()
  for node in marked.nodes {
    for row in marked.leaks.get(node)?.keys() else [] {
      if row is not :row(made) or not headers.has(made) { continue }
      cells = tracker.cells(row)
      names_read.get_or_insert(node.step, Set())
        .extend(if cells.is_open { old_names } else { cells.names })
    }

    base = picked_from(marked, node) else continue
    for made in marked.rows(node, base).filter(made => headers.has(made)) {
      names = picked(marked, node, tracker.cells(:row(made))) else copy old_names
      names_read.get_or_insert(node.step, Set()).extend(names)
    }
  }

  places = Set.of(reported.map(((step, _)) => place_of(flow, step)))
  records = reported
    .filter(((_, reason)) => reason is :renamed_fields(_))
    .map(((step, _)) => place_of(flow, step))
  names_read.filter_map((step, names) => {
    (script, span) = place_of(flow, step)
    is_reported = places.has((script, span))
      or records.any(((other, call)) => other == script and call.covers(span))
    columns = old_names.filter(name => names.has(name))
    if is_reported or columns.is_empty() { none } else { (step, Concern.renamed_cells(columns)) }
  })
}

// Several steps may stand for one piece of code.
fn place_of(flow: Flow, step: StepId) -> (Size, Span) {
  (flow.script_of(step), flow.step(step).span)
}

// The operand that a node reads some of the items of.
fn picked_from(flow: Flow, node: Node) -> StepId? {
  match flow.step(node.step).op {
    :index(base, _) if not flow.is_assigned_to(node.step) => base
    :slice(slicing) => slicing.base
    :unpack(pattern) => pattern.source
    else => none
  }
}

// The columns that an index, a slice or an unpacking reads, if that's known.
fn picked(flow: Flow, node: Node, cells: Cells) -> List<Text>? {
  if plan.is_computed(flow, node) { return none }

  // In an open row, the positions are only known if one more cell wouldn't change them.
  positions = plan.picked_positions(flow, node, cells.names.size)
  if cells.is_open
      and (positions.is_empty()
        or positions != plan.picked_positions(flow, node, cells.names.size + 1)) {
    return none
  }

  positions.map(at => cells.names[at])
}

fn Tracker.cells(edit self, shape: Shape) -> Cells {
  flow = @flow
  if shape is :collection(made) and flow.fixed_size(made) is some(size) {
    return Cells { names: List.filled(size, Text("")), is_open: false }
  }

  :row(made) = shape else return Cells {}
  if @known.get(made) is some(cells) { return cells }
  @known[made] = Cells {}  // A row may be made from itself, in a loop.
  cells = match flow.alterations.get(made) {
    none => @as_made(made)
    some(:extended(_)) => Cells { names: @as_made(made).names }
    some(:reshaped(_)) => Cells {}
  }

  @known[made] = cells
  cells
}

fn Tracker.as_made(edit self, made: Node) -> Cells {
  flow = @flow
  if @readers.has(made) { return Cells { names: @before.names, is_open: false } }
  match flow.step(made.step).op {
    :duplicate(original) | :map(original, _) => @common(made, original)
    :join(left, right) => {
      (first, second) = (@common(made, left), @common(made, right))
      if first.is_open {
        first
      } else {
        Cells { names: first.names + second.names, is_open: second.is_open }
      }
    }
    :slice(slicing) => {
      Cells {
        names: picked(flow, made, @common(made, slicing.base)) else return Cells {},
        is_open: false,
      }
    }

    // It's taken from a list of rows.
    else => @common(made, made.step)
  }
}

// What an operand holds, if all of its values agree.
fn Tracker.common(edit self, node: Node, operand: StepId) -> Cells {
  flow = @flow
  all = flow.operand(node, operand)
    .filter(shape => shape is not :nothing and shape != :row(node))
    .map(shape => @cells(shape))
  if all.first() is some(first) and all.all(cells => cells == first) { first } else { Cells {} }
}
