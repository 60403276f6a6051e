// A renamed column's cells are the same, except for the one in the header row. This finds the
// strings and records that depend on its old name, and header_uses.stet the uses of that row.
import unicode
import ./concern { Concern }
import ./flow { Flow }
import ./header { Header }
import ./inputs { Inputs }
import ./invocations
import ./renames { Rename }
import ./steps { StepId }

pub fn find(
  flow: Flow,
  before: Header,
  after: Header,
  renamed: [Rename],
  client: Inputs,
) -> List<(StepId, Concern)> {
  if renamed.is_empty() { return [] }
  old_names = renames.old_names(before, renamed)
  folded_names = Set.of(old_names.map(name => unicode.fold_full(name)))
  clients_rows = client.rows(flow)
  flow.nodes.filter_map(node => {
    reason: Concern = match flow.step(node.step).op {
      :text(name) if folded_names.has(unicode.fold_full(name)) and not after.names.has(name) =>
        :names_removed
      :text(line) if spells(line, before) => :names_removed
      :call(call) | :method(_, call)
        if invocations.called_name(flow, node) is "namedtuple" | "make_dataclass"
          and call.values()
            .flat_map(step => flow.rows(node, step))
            .any(row => clients_rows.has(row)) => :renamed_fields(old_names)
      else => return none
    }

    (node.step, reason)
  })
}

fn spells(line: Str, wanted: Header) -> Bool {
  wanted == (header.parse(line) catch _ { return false })
}
