// Finds the uses of the client's file or lines that don't read them as its table.
import ./altered_lines
import ./flow { Flow, Node }
import ./inputs { Inputs, Reading }
import ./nesting { Site }
import ./spelling

// Whose file a path names, going by the tables that are read from it.
type Owner =
  | other
  | client(Set<Site>)  // except in these sites, where only tables that were left out are read

// The origins that the client owns.
pub type ClientPaths { exceptions: Map<Node, Set<Site>> }

pub fn ClientPaths.has(self, flow: Flow, use: Reading) -> Bool {
  @exceptions.get(use.origin) is some(sites) and not nesting.is_confined_to(flow, use.reader, sites)
}

pub fn find(flow: Flow, separator: Char, client: Inputs) -> Set<Reading> {
  altered = client.chosen.filter(table => altered_lines.made_from(flow, table.origin) is not none)
  uses = all_uses(flow, separator)
  origins = Set.of(uses.map(use => use.origin)).keys()
  known = client_paths(flow, client, tables_by_origin(flow, client), origins)
  altered.union(Set.of(uses.filter(use => known.has(flow, use))))
}

pub fn tables_by_origin(flow: Flow, client: Inputs) -> Map<Node, List<Reading>> {
  var tables = Map<Node, List<Reading>>()
  for table in client.chosen.union(client.left_out) {
    tables.get_or_insert(table.origin, []).push(table)

    // A table of altered lines isn't followed, but it does say whose files they came from.
    files = altered_lines.made_from(flow, table.origin) else continue
    for origin in files { tables.get_or_insert(origin, []).push(table) }
  }

  tables
}

// Finds which of some origins have the client's path.
pub fn client_paths(
  flow: Flow,
  client: Inputs,
  tables: Map<Node, List<Reading>>,
  origins: [Node],
) -> ClientPaths {
  // A path that no table is read from may be a table's path that's written out again.
  repeats = spelling.matches(flow, origins.filter(origin => not tables.has(origin)), tables.keys())
  var exceptions = Map<Node, Set<Site>>()
  for origin in origins {
    same_paths: List<Node> = if tables.has(origin) {
      [origin]
    } else {
      repeats.get(origin) else continue
    }

    :client(sites) = owner(flow, client, same_paths.flat_map(path => tables[path])) else continue
    exceptions[origin] = sites
  }

  ClientPaths { exceptions }
}

// Such uses of any file. They aren't followed, or else they split at the wrong separator.
pub fn all_uses(flow: Flow, separator: Char) -> List<Reading> {
  var uses = List<Reading>()
  for reader, shapes in flow.leaks {
    for shape in shapes {
      if shape is :file(origin, _) | :line(origin, _) { uses.push(Reading { reader, origin }) }
    }
  }

  for reader in flow.nodes.filter(node => not inputs.splits_at(flow, node, separator)) {
    uses += inputs.origins(flow, reader).map(origin => Reading { reader, origin })
  }

  uses
}

// As f.write(text), print(file=f) and csv.writer(f) do.
pub fn takes_file(flow: Flow, use: Reading) -> Bool {
  (flow.leaks.get(use.reader) else return false).any(
    shape => shape is :file(origin, _) and origin == use.origin
  )
}

fn owner(flow: Flow, client: Inputs, tables: [Reading]) -> Owner {
  chosen = tables.filter(table => client.chosen.has(table))
  if chosen.is_empty() { return :other }
  if chosen.size == tables.size { return :client(Set()) }
  :client(sites_around(flow, tables).difference(sites_around(flow, chosen)))
}

fn sites_around(flow: Flow, tables: [Reading]) -> Set<Site> {
  Set.of(tables.flat_map(table => nesting.surroundings(flow, table.reader).keys()))
}
