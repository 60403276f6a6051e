// Finds the unknown values whose text ends up in csv.reader, such as args.file or a download. The
// scripts are then followed again, with each of those as a file or its text.
part of flow

pub type Source = file | line | text

fn Source.shape(self, made: Node) -> Shape {
  match self {
    :file => :file(made, Extent {})
    :line => :line(made, Extent {})
    :text => :line(made, Extent { piece: :whole_file })
  }
}

fn Flow.find_sources(self) -> Map<StepId, Source> {
  var found = Map<StepId, Source>()
  _ = graph.reachable(@parsed_unknowns(), ((made, source)) => {
    if @taken_from(made, source) is some((operand, outer)) {
      return @unknowns(made, operand).map(each => (each, outer))
    }

    if @step(made.step).op is not :text(_) { found[made.step] = source }
    []
  })

  if found.is_empty() { found } else { @with_repeats(found) }
}

// The unknown values that are parsed as lines, or that are made into a file whose lines are.
fn Flow.parsed_unknowns(self) -> List<(Node, Source)> {
  var lines = List<Node>(), files = List<Node>(), parsed = Set<Node>()
  for node in @nodes {
    op = @step(node.step).op
    if op is :as_file(text) { files += @unknowns(node, text) }
    if op is :parse(text, _) { lines += @unknowns(node, text) }
    if op is :parse(text, _) | :method("split", Call { callee: text, .. }) {
      for shape in @operand(node, text) {
        if shape is :line(origin, _) { parsed.add(origin) }
      }
    }
  }

  lines.map(made => (made, Source.line))
    + files.filter(made => parsed.has(made)).map(made => (made, Source.file))
}

// The operand that a node only takes lines or text out of, and what that would have to be.
fn Flow.taken_from(self, node: Node, source: Source) -> (StepId, Source)? {
  match (@step(node.step).op, source) {
    (:item(file) | :cell(file), :line) | (:duplicate(file), :file) => (file, :file)
    (:slice(slicing), :file) => (slicing.base, :file)
    (:method("read" | "readline" | "readlines", call), _) => (call.callee, :file)
    (:method(name, call), _) if @splits_lines(node, name, call) => (call.callee, :text)
    (:method(name, call), _) if @only_tidies(node, name, call) =>
      (call.callee, if source is :line { :line } else { :text })
    else => none
  }
}

// A source such as args.file may be written out again.
fn Flow.with_repeats(self, take found: Map<StepId, Source>) -> Map<StepId, Source> {
  by_words = Map.of_pairs(found.map((step, source) => (@quote(step), source)))
  for id, step in @program.steps {
    if step.op is :attribute(_, _) | :index(_, _) | :call(_) | :method(_, _)
        and by_words.get(@quote(id)) is some(source)
        and not found.has(id) {
      found[id] = source
    }
  }

  found
}
