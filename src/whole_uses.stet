// Decides which uses of a whole row only read its cells, so that slices of the row would do as
// well.
import ./flow { Flow, Node }
import ./steps { Operand, StepId, WholeUse }

// What a use does with the values that it's given.
pub type Access =
  | cells  // It takes each one's items, and so fails on None.
  | deep   // It formats or compares each one, with any rows inside it.

pub type Survey {
  flow: read Flow,
  uses: Map<StepId, Size> = Map(),        // the number of the use that each step is part of
  iterators: Set<Node> = Set(),           // the rows that can't be sliced
  stores: Map<Node, List<Node>> = Map(),  // where each row's cells are assigned to
}

pub fn Survey.of(flow: Flow) -> Survey {
  found = flow.program.whole_rows
  var survey = Survey { flow }
  if found.uses.is_empty() { return survey }
  for number, use in found.uses {
    for step in use.steps { survey.uses[step] = number }
  }

  iterators = Set.of(found.iterators)
  for node in flow.nodes {
    if iterators.has(node.step) { survey.iterators.extend(flow.rows(node, node.step)) }
    if flow.step(node.step).op is :store_item(base, _, _) {
      for row in flow.rows(node, base) { survey.stores.get_or_insert(row, []).push(node) }
    }
  }

  survey
}

pub fn Survey.use_at(self, step: StepId) -> read WholeUse? {
  @flow.program.whole_rows.uses[try @uses.get(step)]
}

// Returns none if the use has to be left as it is.
pub fn Survey.access(self, use: WholeUse) -> Access? {
  match use.kind {
    :spread => :cells
    :inspection => :deep
  }
}

// Slices are copies, so they'd miss a cell that's assigned before the use has finished.
pub fn Survey.can_slice(self, row: Node, use: WholeUse, operand: Operand) -> Bool {
  flow = @flow
  start = flow.step(operand.site).span.end
  not @iterators.has(row) and not (@stores.get(row) else []).any(store => {
    ([store.step] + flow.callers(store)).any(step => {
      flow.script_of(step) == flow.script_of(operand.site)
        and start <= flow.step(step).span.start < use.until
    })
  })
}
