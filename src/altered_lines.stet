// Finds the tables whose lines the scripts have put together, or passed through code that isn't
// followed. Their columns may not be the header's.
import graph
import ./flow { Flow, Node, Shape }
import ./ingredients

// Returns none if an origin's text is as it came. Otherwise returns the origins of any known files
// that went into it.
pub fn made_from(flow: Flow, origin: Node) -> List<Node>? {
  source = try flow.sources.get(origin.step)
  parts = gone_into(flow, origin)
  files = parts.filter_map(part => match part {
    :file(file, _) | :line(file, _) if file != origin => file
    else => none
  })

  is_made_in_loop =
    parts.any(part => part is :other(made) and flow.step(made.step).op is :item(_) | :cell(_))
  is_put_together =
    (source is :line and is_made_in_loop) or flow.step(origin.step).op is :method("join", _)
  if files.is_empty() and not is_put_together { none } else { files }
}

// All that went into an origin's text, however many steps back.
fn gone_into(flow: Flow, origin: Node) -> List<Shape> {
  reached = graph.reachable([Shape.other(origin)], shape => match shape {
    :other(made) => ingredients.of_lines(flow, made)
    :collection(made) => flow.items(made)
    else => []
  })

  reached.keys()[1..]
}
