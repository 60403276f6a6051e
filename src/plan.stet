// Decides, for each use of a row, how to rewrite it or why a person has to look.
//
// One piece of text can serve several uses, as a constant or a helper's subscript does. So each use
// makes a wish for it, if only that it stays as it is. Where wishes disagree, the text is held as
// it is, and the plan is made again, with each use that needed a change reported.
part plan_tracks, plan_positions, plan_slices, plan_unpacking

import ./concern { Concern }
import ./flow { Flow, Node, Shape }
import ./header { Header }
import ./inputs { Inputs, Reading }
import ./layout { Layout, Obstacle }
import ./patch { Edit, Span }
import ./raw_text
import ./slices { Bounds, bound_text }
import ./steps { Literals, Pattern, Slicing, StepId }
import ./unpacking

// `site` is the step whose text is edited, and `use` is the one that needs it.
pub data Wish { site: StepId, use: StepId, edits: List<Edit> = [], columns: List<Text> = [] }

pub data Plan { changes: List<Wish>, concerns: List<(StepId, Concern)> }

type Planner {
  flow: read Flow,
  before: read Header,
  after: read Header,
  whole_row: Track,
  client: read Inputs,
  raw_uses: read Set<Reading>,
  held: Set<StepId>,
  visited: Set<Node> = Set(),
  tracks: Map<Node, Track> = Map(),
  wishes: Map<StepId, Wish> = Map(),
  disputed: Set<StepId> = Set(),
  concerns: List<(StepId, Concern)> = [],
  reported: Set<StepId> = Set(),
}

pub fn make(flow: Flow, before: Header, after: Header, client: Inputs) -> Plan {
  whole_row = track_of(Layout.between(before.names, after.names))
  raw_uses = raw_text.find(flow, before.separator, client)
  var held = Set<StepId>()
  loop {
    var planner = Planner { flow, before, after, whole_row, client, raw_uses, held }
    for node in flow.nodes { planner.visit(node) }
    if planner.disputed.is_empty() {
      changes = planner.wishes.values().filter(wish => not wish.edits.is_empty())
      return Plan { changes, concerns: planner.concerns }
    }

    // No use wishes to change what's held, so each round holds more.
    held.add_all(planner.disputed)
  }
}

fn Planner.visit(edit self, node: Node) {
  if not @visited.add(node) { return }
  flow = @flow
  if flow.leaks.get(node) is some(leaked) {
    for shape in leaked { @use_whole(node, shape) }
  }

  match flow.step(node.step).op {
    :parse(_) | :method("split", _) | :declared(_, _) => @tracks[node] = @parsed(node)
    :index(base, position) => @index(node, base, position)
    :slice(slicing) => @tracks[node] = @slice(node, slicing)
    :unpack(pattern) => @tracks[node] = @unpack(node, pattern)
    :join(left, right) => @tracks[node] = @joined(node, left, right)
    :duplicate(original) | :map(original, _) => @tracks[node] = @copied(node, original)
    :length(measured) => @measure(node, measured)
    else => {}
  }
}

fn Planner.use_whole(edit self, node: Node, shape: Shape) {
  match shape {
    :number(literal) => @keep(literal)
    :file(origin) | :line(origin) => if @raw_uses.has(Reading { reader: node, origin }) {
      @report(node, :raw_text)
    }
    else => if @moved_layout(node, shape, reach: 0) is some(layout) {
      @report(node, :whole_row(layout.difference()))
    }
  }
}

fn Planner.report(edit self, node: Node, take concern: Concern) {
  @concerns.push((node.step, concern))
  @reported.add(node.step)
}

fn Planner.keep(edit self, site: StepId) { @record(Wish { site, use: site }) }

fn Planner.record(edit self, take wish: Wish) {
  if @wishes.get(wish.site) is some(earlier) {
    if earlier.edits != wish.edits { @disputed.add(wish.site) }
  } else {
    @wishes[wish.site] = wish
  }
}

// Makes all of a use's wishes, or else reports it and makes none.
fn Planner.propose(edit self, node: Node, wishes: [Wish]) -> Bool {
  if wishes.first_where(wish => not wish.edits.is_empty() and @held.has(wish.site))
      is some(refused) {
    @report(node, :shared_text(refused.columns))
    for wish in wishes { @keep(wish.site) }
    return false
  }

  for wish in wishes { @record(wish) }
  true
}
