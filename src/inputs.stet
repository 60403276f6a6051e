// Finds the files that the scripts read as tables, and decides which are the client's. The rows
// of any other file, such as a table of rates, have to be left alone.
import ./flow { Flow, Node }
import ./steps { StepId }

// `origins` are the places that make the paths of the client's files.
pub data Inputs { origins: Set<Node>, descriptions: List<Text> }

// Each case has the descriptions of all the files that were found.
pub type Problem = several(List<Text>) | no_match(Text, List<Text>)

// Where the lines that a node parses may come from.
pub fn origins(flow: Flow, node: Node) -> List<Node> {
  match flow.step(node.step).op {
    :parse(lines) | :read_table(lines) => flow.operand(node, lines)
      .filter_map(shape => match shape {
        :nothing => none
        :line(origin) | :other(origin) => origin
        else => node
      })
    :method("split", call) if flow.operand(node, node.step).has(:row(node)) => flow.operand(
      node, call.callee,
    )
      .filter_map(shape => {
        if shape is :line(origin) { origin } else { none }
      })
    :declared(_, _) if flow.operand(node, node.step).has(:row(node)) => [node]
    else => []
  }
}

// csv.reader is trusted to be told the file's separator.
pub fn splits_at(flow: Flow, node: Node, separator: Char) -> Bool {
  flow.step(node.step).op is not :method(_, _) or flow.separator(node) == "{separator}"
}

// Selects the files whose descriptions contain any of `wanted`, or else the only one that there is.
// The rows that the user has declared by name are always selected.
pub fn choose(flow: Flow, separator: Char, wanted: [Text]) -> Inputs {
  parsers = flow.nodes.filter(node => splits_at(flow, node, separator))
  found = Set.of(parsers.flat_map(node => origins(flow, node))).keys()
  described = found.map(origin => (origin, describe(flow, origin, is_repeated(origin, found))))
  all = Set.of(described.map(((_, description)) => description)).keys()
  if wanted.is_empty() and all.size > 1 { fail Problem.several(all) }
  for text in wanted {
    if not all.any(description => description.contains(text)) { fail Problem.no_match(text, all) }
  }

  chosen = described.filter(((origin, description)) => {
    is_declared = flow.step(origin.step).op is :declared(_, _)
    is_declared or wanted.is_empty() or wanted.any(text => description.contains(text))
  })

  Inputs {
    origins: Set.of(chosen.map(((origin, _)) => origin)),
    descriptions: Set.of(chosen.map(((_, description)) => description)).keys(),
  }
}

// Two origins are taken for one file if they have the same description. So a literal path or an
// argument is described by its text alone, and anything else by its place too, and by its callers
// if it has several.
fn describe(flow: Flow, origin: Node, with_callers: Bool) -> Text {
  if flow.step(origin.step).op is :declared(name, _) { return "the name {name}" }
  quote = flow.quote(origin.step)
  if flow.step(origin.step).op is :text(_) or is_from_command_line(quote) { return quote }
  callers: [StepId] = if with_callers { flow.callers(origin) } else { [] }
  ([origin.step] + callers).map(step => "{flow.quote(step)} at {flow.place(step)}").join(", from ")
}

fn is_repeated(origin: Node, all: [Node]) -> Bool {
  all.count(each => each.step == origin.step) > 1
}

fn is_from_command_line(quote: Str) -> Bool {
  if quote.strip_prefix("sys.argv[")?.strip_suffix("]") is some(position) {
    return position.to_int() is not none
  }

  quote == "sys.stdin"
}
