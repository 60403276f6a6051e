// The subscripts that may be given a row, and the expressions that use all of one.
fn uses_of_rows(body: Str) -> List<Text> {
  source = "import csv\nfrom csv import reader as parse\n{body}"
  flow = Flow.of([Script { name: "a.py", source: source.bytes }])
  flow.nodes.filter_map(node => {
    step = flow.step(node.step)
    shapes = if step.op is :index(base, _) {
      flow.operand(node, base)
    } else {
      (try flow.leaks.get(node)).keys()
    }

    if shapes.any(shape => shape is :row(_)) {
      source.slice(step.span.start, step.span.end)
    } else {
      none
    }
  })
}

test uses_of_rows {
  "for r in csv.reader(f): r[1]; f[2]"          => ["r[1]"]
  "rows = parse(f, **options)\nh = next(rows, None)\nh[0][1]" => ["h[0]"]
  "for r in parse(f):\n  last[1]\n  last = r"   => ["last[1]"]
  "for r in parse(f):\n  r = 'text'\n  r[1]"    => []
  "for r in parse(f):\n  if r: send(r)"         => ["send(r)"]
  "send(parse(f))"                              => ["send(parse(f))"]
  "def g(csv):\n  for r in csv.reader(f): r[1]" => []
}
