import ./steps { Script }

fn flow_of(code: Str) -> Flow { Flow.of([Script { name: "a.py", source: code.bytes }]) }

fn probes(flow: Flow) -> List<Node> {
  flow.nodes.filter(
    node => flow.step(node.step).op is :call(_) and flow.quote(node.step) == "probe()"
  )
}

fn repeats(code: Str) -> Bool {
  flow = flow_of(code)
  probes(flow).any(node => is_repeated(flow, node))
}

test repeats {
  "for x in y:\n  if x: probe()"        => true
  "for x in probe(): pass"              => false
  "for x in y: pass\nelse: probe()"     => false
  "while probe(): pass"                 => true
  "[probe() for x in y]"                => true
  "[x for x in probe()]"                => false
  "def f(): probe()\nf(); f()"          => false
  "def f(): probe()\nfor x in y: f()"   => true
  "def f(): probe(); f()\nf()"          => true
  "def f(x): probe()\nsorted(y, key=f)" => true
  "def f(x): probe()\npool.imap(f, y)"  => true
  "@command\ndef f(x): probe()"         => false
}

// The lines of the calls in each route.
fn route_lines(code: Str) -> List<List<Int>> {
  flow = flow_of(code)
  found = probes(flow).flat_map(node => routes(flow, node))
  found.map(route => route.map(call => Int(flow.step(call).line)))
}

test route_lines {
  "probe()"                    => [[]]
  "def f(): probe()\nf()\nf()" => [[2], [3]]
  "def f(): probe(); f()\nf()" => [[2]]
}

test "routes that differ further out than a context remembers are told apart" {
  helpers = "def a(): probe()\ndef b(): a()\ndef c(): b()\ndef d(): c()\ndef e(): d()\n"
  expect route_lines("{helpers}e()") == [[2, 3, 4, 5]]
  expect route_lines("{helpers}e()\ne()") == [[2, 3, 4, 5, 6], [2, 3, 4, 5, 7]]
}
