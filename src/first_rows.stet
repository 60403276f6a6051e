// Finds the rows that are plainly the client's header, since they're taken alone from the start of
// its rows or lines.
import ./flow { Flow, Node, Shape }
import ./inputs { Inputs }
import ./search
import ./steps { Slicing, StepId }

// In `marked`, these rows are told apart from the rest of their table's.
pub data Headers { marked: Flow, rows: List<Node> }

type Picker { flow: read Flow, nexts: Set<StepId>, starting_elsewhere: Set<StepId> }

// Returns none if no script takes such a row.
pub fn find(flow: Flow, client: Inputs) -> Headers? {
  order = flow.program.order
  picker = Picker {
    flow,
    nexts: Set.of(order.nexts),
    starting_elsewhere: Set.of(order.starting_elsewhere),
  }

  readers = client.readers()
  clients_rows = client.rows(flow)
  takers = flow.nodes.filter(node => {
    source = picker.source_of_first(node) else return false
    flow.operand(node, node.step).any(shape => shape is :row(_) | :line(_, _))
      and picker.may_start_at_top(node, source)
  })

  declared = readers.filter(reader => picker.is_declared_first(reader))
  if takers.is_empty() and declared.is_empty() { return none }
  marked = flow.with_marks_at(takers)
  marks = Set.of(takers)
  taken = takers.filter(node => flow.rows(node, node.step).any(row => clients_rows.has(row)))
  split = readers.filter(reader => {
    reads_lone_lines(flow, reader)
      and inputs.origins(marked, reader).any(origin => marks.has(origin))
  })

  Headers { marked, rows: taken + split + declared }
}

// The operand whose first item a node takes, if that's what it does.
fn Picker.source_of_first(self, node: Node) -> StepId? {
  flow = @flow
  match flow.step(node.step).op {
    :item(source) if @nexts.has(node.step) => source
    :index(base, position) if is_zero(flow, node, position) => base
    :method("readline" | "popleft", call) => call.callee
    :method("pop", call) if call.arguments is [position] and is_zero(flow, node, position.value) =>
      call.callee
    :part(part) if part.number == 0 => part.source
    else => none
  }
}

fn is_zero(flow: Flow, node: Node, position: StepId) -> Bool {
  flow.operand(node, position).all(shape => {
    shape is :nothing
      or (shape is :number(site) and flow.step(site).op is :number(number) and number.value == 0)
  })
}

fn Picker.is_declared_first(self, reader: Node) -> Bool {
  :declared(_, given) = @flow.step(reader.step).op else return false
  @flow.unknowns(reader, given)
    .any(taker => @source_of_first(taker) is some(source) and @may_start_at_top(taker, source))
}

// As line.split(",") and csv.reader([line]) do.
fn reads_lone_lines(flow: Flow, reader: Node) -> Bool {
  :parse(line, _) = flow.step(reader.step).op else return true
  flow.step(line).op is :item(lines) and flow.step(lines).op is :display(_)
}

// Whether an operand may begin where its file does. One that's been filtered still may.
fn Picker.may_start_at_top(self, node: Node, source: StepId) -> Bool {
  search.finds(@unless_cut(node, source), shape => match shape {
    :file(_, _) => :found
    :other(made) if @flow.step(made.step).op is not :item(_) => :found
    :collection(made) => :on_to(@beginnings(made) else return :found)
    else => :dead_end
  })
}

// The values that a collection begins as. Returns none if that isn't known, as for one that's
// filled by `append`.
fn Picker.beginnings(self, made: Node) -> List<Shape>? {
  flow = @flow
  if @starting_elsewhere.has(made.step) or flow.kind_of(made) is not :list { return [] }
  match flow.step(made.step).op {
    :display(display) => if display.entries.is_empty() { none } else { [] }
    :map(source, _) | :join(source, _) => @unless_cut(made, source)
    :slice(slicing) => if is_cut(flow, made, slicing) {
      []
    } else {
      @unless_cut(made, slicing.base)
    }
    :part(_) => @unless_cut(made, @source_of_first(made) else return [])
    :collect(item) => {
      taken = if flow.step(item).op is :parse(line, _) { line } else { item }
      if flow.step(taken).op is :item(source) { @unless_cut(made, source) } else { none }
    }
    else => []
  }
}

// A slice of a file's lines is followed as that file, so it's only told by how it's written.
fn Picker.unless_cut(self, node: Node, source: StepId) -> List<Shape> {
  if @flow.step(source).op is :slice(slicing) and is_cut(@flow, node, slicing) { return [] }
  @flow.operand(node, source)
}

// Whether a slice starts anywhere but at the first item.
fn is_cut(flow: Flow, node: Node, slicing: Slicing) -> Bool {
  start = slicing.start else return slicing.stride is some(stride) and stride < 0
  not is_zero(flow, node, start)
}
