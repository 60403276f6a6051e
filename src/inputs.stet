// Finds the files that the scripts read as tables, and decides which are the client's. The rows
// of any other file, such as a table of rates, have to be left alone.
import ./flow { Flow, Node }
import ./nesting
import ./paths
import ./steps { StepId }

// A node that reads a file, and the one that makes the file's path.
pub data Reading { reader: Node, origin: Node }

// A reading in a helper may stand for several tables, and so be both chosen and left out.
pub data Inputs {
  chosen: Set<Reading> = Set(),
  left_out: Set<Reading> = Set(),
  descriptions: List<Text> = [],
}

// The nodes that read the client's tables.
pub fn Inputs.readers(self) -> List<Node> { @chosen.map(table => table.reader) }

// The client's rows, and all that are made out of them.
pub fn Inputs.rows(self, flow: Flow) -> Set<Node> { flow.with_derived_rows(@readers()) }

data Table { reading: Reading, description: Text }

// A step that reads a table, and the calls that lead to it.
data Place { step: StepId, calls: List<StepId> }
Place is Ordered

// Each case has the descriptions of all the files that were found.
pub type Problem = several(List<Text>) | no_match(Text, List<Text>)

// Where the lines that a node parses may come from.
pub fn origins(flow: Flow, node: Node) -> List<Node> {
  match flow.step(node.step).op {
    :parse(lines, _) | :read_table(lines) => flow.operand(node, lines)
      .filter_map(shape => match shape {
        :nothing => none
        :line(origin, _) | :other(origin) => origin
        else => node
      })
    :method("split", call) if flow.operand(node, node.step).has(:row(node)) => flow.operand(
      node, call.callee,
    )
      .filter_map(shape => {
        if shape is :line(origin, _) { origin } else { none }
      })
    :declared(_, _) if flow.operand(node, node.step).has(:row(node)) => [node]
    else => []
  }
}

// csv.reader reads a table whatever its separator, and separators.stet checks that.
pub fn splits_at(flow: Flow, node: Node, separator: Char) -> Bool {
  flow.step(node.step).op is not :method(_, _) or flow.separator(node) == "{separator}"
}

// Selects the tables whose descriptions contain any of `wanted`, or else the only one that there
// is. The rows that the user has declared by name are always selected.
pub fn choose(flow: Flow, separator: Char, wanted: [Text]) -> Inputs {
  claim if succeeds { result.descriptions.is_empty() == result.chosen.is_empty() }

  found = find_tables(flow, separator)
  declared =
    Set.of(found.map(table => table.reading.origin).filter(origin => is_declared(flow, origin)))
  select(found, declared, wanted)
}

fn select(found: [Table], declared: Set<Node>, wanted: [Text]) -> Inputs {
  // Nothing is guessed: with no word from the user, all of the tables have to be listed alike.
  claim if wanted.is_empty() {
    succeeds == every a in found {
      every b in found { a.description == b.description }
    }
  }

  // A table that the user didn't name is left out, and is only chosen if it shares its reader.
  claim if succeeds {
    every table in found {
      if is_wanted(table, declared, wanted) {
        result.chosen.has(table.reading)
      } else {
        result.left_out.has(table.reading)
      }
    }
  }

  claim if succeeds {
    every reading in result.chosen {
      any table in found {
        table.reading == reading and is_wanted(table, declared, wanted)
      }
    }
  }

  claim if succeeds { result.descriptions.is_empty() == result.chosen.is_empty() }

  all = Set.of(found.map(table => table.description)).keys()
  if wanted.is_empty() and all.size > 1 { fail Problem.several(all) }
  for text in wanted {
    if not all.any(description => description.contains(text)) { fail Problem.no_match(text, all) }
  }

  var inputs = Inputs {}
  for table in found {
    if declared.has(table.reading.origin)
        or wanted.is_empty()
        or wanted.any(text => table.description.contains(text)) {
      inputs.chosen.add(table.reading)
      inputs.descriptions.push_unique(table.description)
    } else {
      inputs.left_out.add(table.reading)
    }
  }

  inputs
}

spec fn is_wanted(table: Table, declared: Set<Node>, wanted: [Text]) -> Bool {
  wanted.is_empty()
    or declared.has(table.reading.origin)
    or any text in wanted { table.description.contains(text) }
}

fn find_tables(flow: Flow, separator: Char) -> List<Table> {
  readings = flow.nodes
    .filter(reader => splits_at(flow, reader, separator))
    .flat_map(reader => origins(flow, reader).map(origin => Reading { reader, origin }))

  by_step = Set.of(readings.map(reading => reading.origin)).keys().group_by(origin => origin.step)
  var described = Map<Node, Text>(), objects = Map<Node, List<Text>>(), one_file = Set<Node>()
  for _, found in by_step {
    is_one_file = paths.are_given_one_path(flow, found)
    with_callers = found.size > 1 and not is_one_file
    for origin in found { described[origin] = describe(flow, origin, with_callers) }
    if is_one_file {
      one_file.extend(found)
    } else if found is [origin] {
      objects[origin] = name_objects(flow, origin)
    }
  }

  uncertain = readings.filter(reading => not one_file.has(reading.origin))
  labels = place_labels(flow, from_loops(flow, readings) + look_alikes(flow, uncertain, described))
  readings.flat_map(reading => {
    path = described[reading.origin]
    names = labels.get(reading) else objects.get(reading.origin) else []
    if names.is_empty() { return [Table { reading, description: path }] }
    names.map(name => Table { reading, description: "{path} ({name})" })
  })
}

// Where one opening serves several objects, each is a table of its own. Returns no names otherwise.
fn name_objects(flow: Flow, origin: Node) -> List<Text> {
  names = paths.fields(flow, origin).flat_map(field => {
    maker = describe(flow, field.maker, true)
    if field.unknowns().is_empty() { return ["made by {maker}"] }
    field.unknowns().map(path => "given {describe(flow, path, true)} by {maker}")
  })

  if names.size > 1 { names } else { [] }
}

// A script can't say which of a loop's files is whose. Returns the readings of each such path.
fn from_loops(flow: Flow, readings: [Reading]) -> List<List<Reading>> {
  picks = paths.picks(flow)
  readings
    .group_by(reading => paths.behind(flow, reading.origin))
    .values()
    .filter(group => group.any(reading => may_be_several(flow, reading, picks)))
}

// Returns the readings of paths that only look alike, as two that one line imports do.
fn look_alikes(flow: Flow, readings: [Reading], described: Map<Node, Text>) -> List<List<Reading>> {
  readings
    .filter(
      reading => not is_declared(flow, reading.origin) and not paths.is_fixed(flow, reading.origin)
    )
    .group_by(reading => described[reading.origin])
    .values()
    .filter(
      group => group.any(
        reading => paths.behind(flow, reading.origin) != paths.behind(flow, group[0].origin)
      )
    )
}

// Each place in a group is a table of its own. This names them, wherever there's more than one.
fn place_labels(flow: Flow, groups: [List<Reading>]) -> Map<Reading, List<Text>> {
  var labels = Map<Reading, List<Text>>()
  for group in groups {
    places = Set.of(group.flat_map(reading => places_of(flow, reading))).keys()
    if places.size == 1 { continue }
    names = name_places(flow, places)
    for reading in group {
      labels[reading] = places_of(flow, reading).map(place => names[place])
    }
  }

  labels
}

fn is_declared(flow: Flow, origin: Node) -> Bool { flow.step(origin.step).op is :declared(_, _) }

fn may_be_several(flow: Flow, reading: Reading, picks: paths.Picks) -> Bool {
  match flow.step(reading.reader.step).op {
    :declared(_, _) => false

    // The origin makes lines and not a path, so its own loop gives just one table.
    :parse(lines, _) | :read_table(lines)
      if makes_lines(flow, reading, lines) and not nesting.is_repeated(flow, reading.reader) =>
        false
    else => paths.varies(flow, reading.origin, reading.reader, picks)
  }
}

fn makes_lines(flow: Flow, reading: Reading, lines: StepId) -> Bool {
  flow.sources.get(reading.origin.step) is some(:line)
    or not flow.operand(reading.reader, lines)
      .any(shape => shape is :line(origin, _) and origin == reading.origin)
}

fn places_of(flow: Flow, reading: Reading) -> List<Place> {
  nesting.routes(flow, reading.reader).map(calls => Place { step: reading.reader.step, calls })
}

// A helper's callers are only named if it's shared, and places that still look alike are numbered.
fn name_places(flow: Flow, places: [Place]) -> Map<Place, Text> {
  var uses = Map<StepId, Int>(), alike = Map<Text, List<Place>>(), names = Map<Place, Text>()
  for place in places { uses.increment(place.step) }
  for place in places.sorted() {
    callers = if uses.get(place.step) == 1 {
      []
    } else {
      place.calls.map(call => located(flow, call))
    }

    name = (["read at {flow.place(place.step)}"] + callers).join(", from ")
    alike.get_or_insert(name, []).push(place)
  }

  for name, group in alike {
    for at, place in group {
      names[place] = if group.size == 1 { name } else { "{name}, {at + 1} of {group.size}" }
    }
  }

  names
}

// Two tables are taken for one file if they have the same description. So a literal path or an
// argument is described by its text alone, and anything else by its place too, and by its callers
// if it has several.
fn describe(flow: Flow, origin: Node, with_callers: Bool) -> Text {
  if flow.step(origin.step).op is :declared(name, _) { return "the name {name}" }
  if paths.is_fixed(flow, origin) { return flow.quote(origin.step) }
  callers: [StepId] = if with_callers { flow.callers(origin) } else { [] }
  ([origin.step] + callers).map(step => located(flow, step)).join(", from ")
}

fn located(flow: Flow, step: StepId) -> Text { "{flow.quote(step)} at {flow.place(step)}" }
