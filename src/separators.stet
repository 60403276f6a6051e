// Finds the readers of the client's file that split at neither header's separator. Their rows don't
// have the header's columns.
import graph
import ./concern { Concern }
import ./flow { Flow, Node, Shape }
import ./header { Header }
import ./inputs { Inputs }
import ./invocations
import ./steps { Call, StepId, Variable }

// A call of csv.reader or csv.register_dialect. Each takes a dialect second, and a delimiter by
// name.
data Format { node: Node, call: Call }

type Dialects {
  flow: read Flow,
  registered: List<Format> = [],
  replaceable: Set<Shape> = Set(),  // what's looked up in something that unseen code may change
  are_altered: Bool = false,        // whether any delimiter is assigned after its dialect is made
}

pub fn misreadings(
  flow: Flow,
  before: Header,
  after: Header,
  client: Inputs,
) -> Map<Node, Concern> {
  // A header of one column has no separator.
  latest = if after.names.size > 1 { after } else { before }
  if latest.names.size == 1 { return Map() }
  dialects = Dialects.of(flow)
  Map.of_pairs(client.chosen.filter_map(table => {
    :parse(_, call) = flow.step(table.reader.step).op else return none
    given = try dialects.separator(Format { node: table.reader, call }, dialects.registered)
    if given == before.separator or given == latest.separator { return none }
    (table.reader, Concern.wrong_separator(given, latest.separator))
  }))
}

fn Dialects.of(flow: Flow) -> Dialects {
  var found = Dialects { flow }
  for node in flow.nodes {
    match flow.step(node.step).op {
      :call(call) | :method(_, call) if invocations.called_name(flow, node) == "register_dialect" =>
        found.registered.push(Format { node, call })
      :index(holder, _) | :attribute(holder, _) | :method("get", Call { callee: holder, .. })
        if flow.operand(node, holder).any(shape => flow.is_exposed(shape)) =>
          found.replaceable.extend(flow.operand(node, node.step))
      :set_attribute(_, "delimiter", _) => found.are_altered = true
      else => {}
    }
  }

  found
}

// Returns none if it's worked out while the script runs.
fn Dialects.separator(self, format: Format, registered: [Format]) -> Char? {
  Format { node, call } = format
  if call.arguments.first_where(each => each.name == "delimiter") is some(delimiter) {
    return @character(@flow.operand(node, delimiter.value))
  }

  if call.has_more() { return none }
  dialect = call.arguments.first_where(each => each.name == "dialect")
    else call.arguments.filter(each => each.name is none).get(1)
    else return ','
  shapes = @flow.operand(node, dialect.value)
  name = @literal(shapes) else return the_one(shapes.map(shape => @of_class(shape)))
  own = registered.filter(each => @name_of(each) is none or @name_of(each) == name)
  if own.is_empty() { return standard_separator(name) }

  // A dialect may be based on one that it replaces.
  others = registered.filter(each => not own.has(each))
  the_one(own.map(each => @separator(each, others)))
}

table standard_separator(dialect: Str) -> Char? {
  "excel" or "unix" or "unix_dialect" => ','
  "excel-tab" or "excel_tab"          => '\t'
  else                                => none
}

fn Dialects.name_of(self, registration: Format) -> Text? {
  @literal(@flow.operand(registration.node, (try registration.call.arguments.first()).value))
}

// The delimiter of a dialect's class or object, or of the first class that it inherits one from.
fn Dialects.of_class(self, dialect: Shape) -> Char? {
  if @are_altered { return none }
  lineage = graph.reachable([dialect], shape => {
    if shape is :class(scope) | :object(scope, _) { @flow.bases_of(scope) } else { [] }
  })

  for shape in lineage {
    match shape {
      :class(scope) | :object(scope, _) => {
        own = @flow.variable(Variable { scope, name: "delimiter" })
        if not own.is_empty() { return @character(own) }
      }
      :other(made) if @flow.step(made.step).op is :imported(name, _) | :attribute(_, name) =>
        return standard_separator(invocations.last_part(name))
      else => return none
    }
  }

  none
}

fn Dialects.character(self, shapes: [Shape]) -> Char? {
  [only] = (try @literal(shapes)).char_list() else return none
  only
}

// The string that a value is, if it can only be that one.
fn Dialects.literal(self, shapes: [Shape]) -> Text? {
  the_one(shapes.filter(shape => shape is not :nothing).map(shape => {
    :other(made) = shape else return none
    :text(text) = @flow.step(made.step).op else return none
    if @replaceable.has(shape) { none } else { text }
  }))
}

fn the_one<T: Equal + Copy>(choices: [T?]) -> T? {
  first = try choices.first()
  if choices.all(choice => choice == first) { first } else { none }
}
