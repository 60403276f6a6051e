// Decides, for each use of a row, how to rewrite it or why a person has to look.
//
// Where the uses of one piece of text disagree, it's held as it is, and the plan is made again,
// with each use that needed a change reported.
part plan_tracks
part plan_positions
part plan_slices
part plan_unpacking
part plan_picks
part plan_endings
part plan_whole_rows
part plan_lengths

import ./concern { Concern }
import ./draft { Draft, Plan, Wish }
import ./flow { Flow, Node, Shape }
import ./header { Header }
import ./inputs { Inputs, Reading }
import ./layout { Layout, Obstacle, name_at }
import ./patch { Edit, Span }
import ./raw_text
import ./search
import ./separators
import ./slice_text { WholeText, Written }
import ./slices { Bounds, Stride }
import ./steps { Literals, Operand, Pattern, Slicing, StepId, WholeUse }
import ./unpacking
import ./whole_uses { Access, Survey }

type Planner {
  flow: read Flow,
  before: read Header,
  after: read Header,
  whole_row: Track,
  client: read Inputs,
  raw_uses: read Set<Reading>,
  misreadings: read Map<Node, Concern>,
  survey: read Survey,
  draft: Draft,
  visited: Set<Node> = Set(),
  tracks: Map<Node, Track> = Map(),
  restored: Map<Node, Bool> = Map(),  // for the first step of each whole use
}
  // Whatever one use has asked for or reported is still there after the others.
  claim every method {
    (old @draft.asked).is_prefix_of(@draft.asked)
      and (old @draft.concerns).is_prefix_of(@draft.concerns)
  }

pub fn make(flow: Flow, before: Header, after: Header, client: Inputs) -> Plan {
  whole_row = track_of(Layout.between(before.names, after.names))
  raw_uses = raw_text.find(flow, before.separator, client)
  misreadings = separators.misreadings(flow, before, after, client)
  survey = Survey.of(flow, client, raw_uses)
  var held = Set<StepId>()
  loop {
    var planner = Planner {
      flow,
      before,
      after,
      whole_row,
      client,
      raw_uses,
      misreadings,
      survey,
      draft: Draft.new(held),
    }

    for node in flow.nodes { planner.visit(node) }
    if planner.draft.plan() is some(plan) { return plan }

    // No use wishes to change what's held, so each round holds more.
    held.add_all(planner.draft.disputed)
  }
}

fn Planner.visit(edit self, node: Node) {
  if not @visited.add(node) { return }
  flow = @flow
  is_restored = @restore(node)
  is_checked = @check_length(node)
  if flow.leaks.get(node) is some(leaked) {
    for shape in leaked {
      is_mended = (is_restored and shape is :row(_)) or (is_checked and shape is :number(_))
      if not is_mended { @use_whole(node, shape) }
    }
  }

  @check_ending(node)
  match flow.step(node.step).op {
    :parse(_, _) | :method("split", _) | :declared(_, _) => @tracks[node] = @parsed(node)
    :index(base, position) => @index(node, base, position)
    :slice(slicing) => @tracks[node] = @slice(node, as_summable(flow, node, slicing))
    :unpack(pattern) => @tracks[node] = @unpack(node, pattern)
    :join(left, right) => @tracks[node] = @joined(node, left, right)
    :duplicate(original) => @tracks[node] = @copied(node, original)
    :map(original, _) => @tracks[node] = @mapped(node, original)
    :length(measured) => @measure(node, measured)
    else => {}
  }
}

fn Planner.use_whole(edit self, node: Node, shape: Shape) {
  match shape {
    :number(literal) => @draft.keep(literal)
    :file(origin, _) | :line(origin, _) => if @raw_uses.has(Reading { reader: node, origin }) {
      @draft.report(node.step, :raw_text)
    }
    else => if @moved_layout(node, shape, reach: 0) is some(layout) {
      @draft.report(node.step, :whole_row(layout.difference()))
    }
  }
}
