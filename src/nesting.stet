// Finds the branches, loops and calls that a node is inside.
import graph
import ./flow { Flow, Node }
import ./steps { RegionId, StepId }

// A region as it's run for one chain of calls.
pub data Site { region: RegionId, context: Size }

fn site_of(flow: Flow, node: Node) -> Site {
  Site { region: flow.step(node.step).region, context: node.context }
}

fn entrances(flow: Flow, site: Site) -> List<Node> {
  flow.entrances_to(flow.program.regions[site.region].scope, site.context)
}

// The next site out, or for a function's body, the sites of its calls.
fn outside(flow: Flow, site: Site) -> List<Site> {
  if flow.program.regions[site.region].parent is some(region) {
    return [Site { region, context: site.context }]
  }

  entrances(flow, site).map(caller => site_of(flow, caller))
}

// The sites around a node, in its own function and in those that call it. It goes no further out
// than any of `limits`.
pub fn surroundings(flow: Flow, node: Node, limits: Set<Site> = Set()) -> Set<Site> {
  graph.reachable([site_of(flow, node)], site => {
    if limits.has(site) { [] } else { outside(flow, site) }
  })
}

// Whether every way to a node leads through one of these sites.
pub fn is_confined_to(flow: Flow, node: Node, sites: Set<Site>) -> Bool {
  surroundings(flow, node, sites).all(site => sites.has(site) or not outside(flow, site).is_empty())
}

// Whether a node may be run more than once.
pub fn is_repeated(flow: Flow, node: Node) -> Bool {
  surroundings(flow, node).any(site => {
    callers = entrances(flow, site)
    flow.program.regions[site.region].is_loop
      or callers.size > 1
      or callers.any(caller => is_pool_map(flow, caller))
  })
}

// Whether the function that a node is in may be called more than once.
pub fn is_called_repeatedly(flow: Flow, node: Node) -> Bool {
  entrances(flow, site_of(flow, node)).any(caller => is_repeated(flow, caller))
}

// Such as pool.map and pool.imap_unordered, whose loops are in code that isn't followed.
fn is_pool_map(flow: Flow, node: Node) -> Bool {
  flow.step(node.step).op is :method(name, _) and name.contains("map")
}

// The chains of calls that lead to a node, each with the latest call first. A context only holds
// the last few, so chains that share one are traced back to the nearest call where they differ.
pub fn routes(flow: Flow, node: Node) -> List<List<StepId>> {
  var shared = Set<Node>(), inner = node
  loop {
    callers =
      entrances(flow, site_of(flow, inner)).filter(caller => not is_recursive(flow, caller, inner))
    if callers.size > 1 {
      latest = shared.map(call => call.step)
      return callers.map(caller => latest + [caller.step] + flow.callers(caller))
    }

    inner = callers.first() else break
    if not shared.add(inner) { break }
  }

  [copy flow.callers(node)]
}

// A recursive call keeps its context. So does a call through unknown code, whose context is 0.
fn is_recursive(flow: Flow, caller: Node, inner: Node) -> Bool {
  caller.context == inner.context
    and (inner.context != 0 or flow.step(caller.step).scope == flow.step(inner.step).scope)
}
