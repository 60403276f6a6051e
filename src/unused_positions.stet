// Finds the unused numbers that stand beside the client's positions, and that no longer reach the
// same column. They may not be positions at all, so they're only reported.
import ./concern { Concern }
import ./flow { Flow, Node, numbers_among }
import ./header { Header }
import ./inputs { Inputs }
import ./steps { StepId }

pub fn find(flow: Flow, before: Header, after: Header, client: Inputs) -> List<(StepId, Concern)> {
  clients_rows = client.rows(flow)
  var used = read_by_name(flow).union(read_by_key(flow)), clients_positions = Set<StepId>()
  for node in flow.nodes {
    (base, positions) = positions_at(flow, node) else continue
    for shape in flow.operand(node, base) {
      :row(made) = shape else continue
      used.extend(positions)
      if clients_rows.has(made) { clients_positions.extend(positions) }
    }
  }

  neighbors =
    neighborhoods(flow).filter(group => group.any(site => clients_positions.has(site))).flatten()
  Set.of(neighbors).difference(used).filter_map(site => {
    :number(number) = flow.step(site).op else panic("a group holds literals")
    name = try before.column(number.value)
    if after.column(number.value) == name { none } else { (site, Concern.unused_position(name)) }
  })
}

// The numbers that each script, class or function gives names to, and those in each dict.
fn neighborhoods(flow: Flow) -> List<List<StepId>> {
  flow.program.scopes.map(scope => copy scope.numbers)
    + flow.nodes
      .filter(node => flow.kind_of(node) is :dict)
      .map(dict => numbers_among(flow.items(dict)))
}

// The base of an index or a slice, and the literals that may be its position or its bounds.
fn positions_at(flow: Flow, node: Node) -> (StepId, List<StepId>)? {
  (base, operands): (StepId, List<StepId>) = match flow.step(node.step).op {
    :index(base, position) => (base, [position])
    :slice(slicing) => (slicing.base, [slicing.start, slicing.stop].filter_map(bound => bound))
    else => return none
  }

  literals = operands.flat_map(step => {
    // An enum's Col.NET.value isn't rewritten, but it's a position all the same.
    numbers_among(
      flow.operand(
        node,
        if flow.step(step).op is :attribute(member, "value") { member } else { step },
      )
    )
  })

  (base, literals)
}

fn read_by_name(flow: Flow) -> Set<StepId> {
  var found =
    Set.of(flow.program.variables_read.flat_map(each => numbers_among(flow.variable(each))))
  for node in flow.nodes {
    step = flow.step(node.step)
    :attribute(holder, _) | :inherited(_, holder, _) = step.op else continue

    // An import reads nothing yet. Its module and its name both have the whole statement's span.
    if flow.step(holder).span != step.span {
      found.extend(numbers_among(flow.operand(node, node.step)))
    }
  }

  // A loop over a dict puts its values in a variable, but they have no names.
  found.intersection(Set.of(flow.program.scopes.flat_map(scope => copy scope.numbers)))
}

fn read_by_key(flow: Flow) -> Set<StepId> {
  var found = Set<StepId>()
  for node in flow.nodes {
    (dict, key) = match flow.step(node.step).op {
      :index(base, key) if not flow.is_assigned_to(node.step) => (base, key)
      :method("get" | "pop" | "setdefault", call) =>
        (call.callee, (call.arguments.first() else continue).value)
      else => continue
    }

    for shape in flow.operand(node, dict) {
      :collection(made) = shape else continue
      for literal in flow.unknowns(node, key) {
        :text(name) = flow.step(literal.step).op else continue
        found.extend(numbers_among(flow.entry(made, :text(name))))
      }
    }
  }

  found
}
