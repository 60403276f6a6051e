// Finds the uses of the client's file or lines that don't read them as its table.
import ./altered_lines
import ./client_paths
import ./flow { Flow }
import ./inputs { Inputs, Reading }

pub fn find(flow: Flow, separator: Char, client: Inputs) -> Set<Reading> {
  altered = client.chosen.filter(table => altered_lines.made_from(flow, table.origin) is not none)
  uses = all_uses(flow, separator)
  origins = Set.of(uses.map(use => use.origin)).keys()
  known = client_paths.among(flow, client, origins, :as_opened)
  altered.union(Set.of(uses.filter(use => known.has(flow, use))))
}

// Such uses of any file. They aren't followed, or else they split at the wrong separator.
pub fn all_uses(flow: Flow, separator: Char) -> List<Reading> {
  var uses = List<Reading>()
  for reader, shapes in flow.leaks {
    for shape in shapes {
      if shape is :file(origin, _) | :line(origin, _) { uses.push(Reading { reader, origin }) }
    }
  }

  for reader in flow.nodes.filter(node => not inputs.splits_at(flow, node, separator)) {
    uses += inputs.origins(flow, reader).map(origin => Reading { reader, origin })
  }

  uses
}

// As f.write(text), print(file=f) and csv.writer(f) do.
pub fn takes_file(flow: Flow, use: Reading) -> Bool {
  (flow.leaks.get(use.reader) else return false).any(
    shape => shape is :file(origin, _) and origin == use.origin
  )
}
