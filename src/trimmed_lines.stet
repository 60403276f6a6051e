// A line whose first or last cell is empty loses that cell if its separator is trimmed off, and the
// others shift. This finds where that's a new risk, since another column is now at that end.
import graph
import ./concern { Concern }
import ./flow { Ends, Flow, Node }
import ./header { Header }
import ./inputs { Inputs, Reading }
import ./steps { Call, StepId }

pub fn find(flow: Flow, before: Header, after: Header, client: Inputs) -> List<(StepId, Concern)> {
  var concerns = List<(StepId, Concern)>()
  (first, last) = (newcomer(before, after, 0), newcomer(before, after, -1))
  for table in client.chosen {
    for (split, ends) in trimmed_splits(flow, table, after.separator) {
      if ends.first and first is some(name) { concerns.push((split, :trimmed_away(name))) }
      if ends.last and last is some(name) { concerns.push((split, :trimmed_away(name))) }
    }
  }

  concerns
}

// The column that's now at an end, unless it's the one that was there or the line has no separator.
fn newcomer(before: Header, after: Header, end: Int) -> Text? {
  name = try after.column(end)
  is_same = before.column(end) == name
    and before.names.count(each => each == name) == after.names.count(each => each == name)
  if is_same or after.names.size == 1 { none } else { name }
}

// Where a table's lines are split, and the ends that may have lost a separator by then.
fn trimmed_splits(flow: Flow, table: Reading, separator: Char) -> List<(StepId, Ends)> {
  reader = table.reader
  match flow.step(reader.step).op {
    :parse(lines, _) | :method("split", Call { callee: lines, .. }) => flow.operand(reader, lines)
      .filter_map(shape => {
        :line(origin, extent) = shape else return none
        if origin == table.origin and separator == '\t' {
          (reader.step, extent.stripped)
        } else {
          none
        }
      })
    :declared(_, given) => flow.unknowns(reader, given).filter_map(split => {
      :method("split" | "rsplit", call) = flow.step(split.step).op else return none
      (split.step, trimmed_unseen(flow, split, call.callee, separator))
    })
    else => []
  }
}

// Goes back through the methods that gave some text, where that text isn't followed.
fn trimmed_unseen(flow: Flow, node: Node, text: StepId, separator: Char) -> Ends {
  texts = graph.reachable(flow.operand(node, text), shape => match shape {
    :other(made) if flow.step(made.step).op is :method(_, call) => flow.operand(made, call.callee)
    else => []
  })

  var ends = Ends {}
  for shape in texts {
    match shape {
      :line(_, extent) if separator == '\t' => ends = ends.with_those_of(extent.stripped)
      :other(made) => ends = ends.with_those_of(flow.ends_losing(made, separator))
      else => {}
    }
  }

  ends
}
