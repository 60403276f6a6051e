// Answers whether a path is the client's, going by the tables that are read from it.
import ./altered_lines
import ./flow { Flow, Node, Shape, unknowns_among }
import ./ingredients
import ./inputs { Inputs, Reading }
import ./nesting { Site }
import ./paths
import ./recipients
import ./spelling

// What counts as a table's path. Each case takes in those above it, and in each the path may be
// written out again in the same words.
pub type Breadth =
  // The path that the table is read from.
  | as_opened
  // What that path is taken out of, such as sys.argv. Code that's given it can find the path.
  | with_holders
  // Whatever is given to unseen code that loads the table. Any of it may be the path, which is
  // enough to suspect a write. Handovers leave it out, or the loading call would be one itself.
  | with_loader_arguments

// The origins that the client owns, each with the sites where it stands for another's file.
pub type ClientPaths { exceptions: Map<Node, Set<Site>> }

// Finds which of some origins have the client's path.
pub fn among(flow: Flow, client: Inputs, origins: [Node], breadth: Breadth) -> ClientPaths {
  tables = tables_by_path(flow, client, breadth)

  // A path that no table is read from may be a table's path that's written out again.
  repeats = spelling.matches(flow, origins.filter(origin => not tables.has(origin)), tables.keys())
  var exceptions = Map<Node, Set<Site>>()
  for origin in origins {
    same_paths: List<Node> = if tables.has(origin) {
      [origin]
    } else {
      repeats.get(origin) else continue
    }

    :client(sites) = owner(flow, client, same_paths.flat_map(path => tables[path])) else continue
    exceptions[origin] = sites
  }

  ClientPaths { exceptions }
}

// Whether the origin has the client's path, at the node that uses it.
pub fn ClientPaths.has(self, flow: Flow, use: Reading) -> Bool {
  @exceptions.get(use.origin) is some(sites) and not nesting.is_confined_to(flow, use.reader, sites)
}

pub fn ClientPaths.has_any(self, flow: Flow, user: Node, origins: [Node]) -> Bool {
  origins.any(origin => @has(flow, Reading { reader: user, origin }))
}

// The origins whose file a value may name.
pub fn origins_named_by(flow: Flow, client: Inputs, path: Shape) -> List<Node> {
  match path {
    :file(origin, _) => [origin]

    // A path that's read from another file has no origin until it's opened.
    :line(list, _) => client.chosen.map(table => table.origin).filter(origin => {
      paths.behind(flow, origin).any(name => name is :line(other, _) and other == list)
    })
    :other(made) if flow.step(made.step).op is :attribute(file, "name") => [made]
      + flow.operand(made, file)
        .filter_map(shape => if shape is :file(origin, _) { origin } else { none })
    :other(made) => [made]
    else => []
  }
}

// The tables that may be read from each path.
fn tables_by_path(flow: Flow, client: Inputs, breadth: Breadth) -> Map<Node, List<Reading>> {
  var tables = Map<Node, List<Reading>>()
  for table in client.chosen.union(client.left_out) {
    // A table of altered lines isn't followed, but it does say whose files they came from.
    files = altered_lines.made_from(flow, table.origin) else []
    for path in [table.origin] + files { tables.get_or_insert(path, []).push(table) }
  }

  for table in client.chosen {
    further: List<Node> = match breadth {
      :as_opened => []
      :with_holders => paths.holders(flow, table.origin)
      :with_loader_arguments =>
        paths.holders(flow, table.origin) + loader_arguments(flow, table.origin)
    }

    for path in further { tables.get_or_insert(path, []).push(table) }
  }

  tables
}

// What unseen code is given, if it's what loads an origin's rows or lines.
fn loader_arguments(flow: Flow, origin: Node) -> List<Node> {
  loaded: List<Node> = match flow.step(origin.step).op {
    :declared(_, given) => flow.unknowns(origin, given)
    else => if flow.sources.has(origin.step) { [origin] } else { [] }
  }

  loaded.flat_map(value => recipients.made_through(flow, value)).flat_map(made => {
    files = ingredients.of_value(flow, made)
      .filter_map(part => if part is :file(path, _) | :line(path, _) { path } else { none })
    unknowns_among(flow.given_at(made)) + files
  })
}

// Whose file a path names.
type Owner =
  | other
  | client(Set<Site>)  // except in these sites, where only tables that were left out are read

fn owner(flow: Flow, client: Inputs, tables: [Reading]) -> Owner {
  chosen = tables.filter(table => client.chosen.has(table))
  if chosen.is_empty() { return :other }
  if chosen.size == tables.size { return :client(Set()) }
  :client(sites_around(flow, tables).difference(sites_around(flow, chosen)))
}

fn sites_around(flow: Flow, tables: [Reading]) -> Set<Site> {
  Set.of(tables.flat_map(table => nesting.surroundings(flow, table.reader).keys()))
}
