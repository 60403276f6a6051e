// Finds the uses of the client's file or lines that don't read them as its table.
import ./altered_lines
import ./flow { Flow, Node }
import ./inputs { Inputs, Reading }
import ./nesting { Site }
import ./spelling

// Whose file a path names, going by the tables that are read from it.
type Owner =
  | other
  | client(Set<Site>)  // except in these sites, where only tables that were left out are read

pub fn find(flow: Flow, separator: Char, client: Inputs) -> Set<Reading> {
  var tables = Map<Node, List<Reading>>(), found = Set<Reading>()
  for table in client.chosen.union(client.left_out) {
    tables.get_or_insert(table.origin, []).push(table)

    // A table of altered lines isn't followed, but it does say whose files they came from.
    files = altered_lines.made_from(flow, table.origin) else continue
    for origin in files { tables.get_or_insert(origin, []).push(table) }
    if client.chosen.has(table) { found.add(table) }
  }

  found.union(of_client(flow, client, tables, all_uses(flow, separator)))
}

// Keeps the uses whose origins have the client's path. `tables` has those read from each path.
pub fn of_client(
  flow: Flow,
  client: Inputs,
  tables: Map<Node, List<Reading>>,
  all: [Reading],
) -> Set<Reading> {
  uses = all.group_by(use => use.origin)
  var found = Set<Reading>()

  // A path that no table is read from may be a table's path that's written out again.
  repeats =
    spelling.matches(flow, uses.keys().filter(origin => not tables.has(origin)), tables.keys())
  for origin, group in uses {
    same_paths: List<Node> = if tables.has(origin) {
      [origin]
    } else {
      repeats.get(origin) else continue
    }

    :client(exceptions) =
      owner(flow, client, same_paths.flat_map(path => tables[path])) else continue
    found.extend(group.filter(use => not nesting.is_confined_to(flow, use.reader, exceptions)))
  }

  found
}

// Such uses of any file. They aren't followed, or else they split at the wrong separator.
fn all_uses(flow: Flow, separator: Char) -> List<Reading> {
  var uses = List<Reading>()
  for reader, shapes in flow.leaks {
    for shape in shapes {
      if shape is :file(origin, _) | :line(origin, _) { uses.push(Reading { reader, origin }) }
    }
  }

  for reader in flow.nodes.filter(node => not inputs.splits_at(flow, node, separator)) {
    uses += inputs.origins(flow, reader).map(origin => Reading { reader, origin })
  }

  uses
}

fn owner(flow: Flow, client: Inputs, tables: [Reading]) -> Owner {
  chosen = tables.filter(table => client.chosen.has(table))
  if chosen.is_empty() { return :other }
  if chosen.size == tables.size { return :client(Set()) }
  :client(sites_around(flow, tables).difference(sites_around(flow, chosen)))
}

fn sites_around(flow: Flow, tables: [Reading]) -> Set<Site> {
  Set.of(tables.flat_map(table => nesting.surroundings(flow, table.reader).keys()))
}
