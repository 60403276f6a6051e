// A renamed column's cells are the same, except for the one in the header row. This finds where a
// script plainly depends on that cell. A string that's just the old name is found by blind_spots.
import ./concern { Concern }
import ./flow { Flow }
import ./header { Header }
import ./inputs { Inputs }
import ./recipients
import ./renames { Rename }
import ./steps { StepId }

pub fn find(
  flow: Flow,
  before: Header,
  renamed: [Rename],
  client: Inputs,
) -> List<(StepId, Concern)> {
  if renamed.is_empty() { return [] }
  old_names = before.names.filter(name => renamed.any(rename => rename.from == name))
  clients_rows = flow.with_derived_rows(client.chosen.map(reading => reading.reader))
  flow.nodes.filter_map(node => {
    reason: Concern = match flow.step(node.step).op {
      :text(line) if spells(line, before) => :names_removed
      :call(call) | :method(_, call)
        if recipients.called_name(flow, node) is "namedtuple" | "make_dataclass"
          and call.values()
            .flat_map(step => flow.rows(node, step))
            .any(row => clients_rows.has(row)) => :renamed_fields(old_names)
      else => return none
    }

    (node.step, reason)
  })
}

fn spells(line: Str, wanted: Header) -> Bool {
  wanted == (header.parse(line) catch _ { return false })
}
