// Follows rows as they're joined, copied and changed in place.
part of flow

// How a row or a list is changed in place, and by which step.
pub type Alteration = extended(StepId) | reshaped(StepId)

fn Flow.alter(edit self, made: Node, alteration: Alteration) {
  if @alterations.get(made) is not some(:reshaped(_)) { @alterations[made] = alteration }
}

// Where the rows of an operand were made.
pub fn Flow.rows(self, node: Node, step: StepId) -> List<Node> {
  @operand(node, step).filter_map(shape => if shape is :row(made) { made } else { none })
}

// These rows, and all that are made out of them.
pub fn Flow.with_derived_rows(self, originals: [Node]) -> Set<Node> {
  @with_rows_made_from(originals, with_parts: true)
}

// These rows, and their copies and joins.
pub fn Flow.with_copied_rows(self, originals: [Node]) -> Set<Node> {
  @with_rows_made_from(originals, with_parts: false)
}

fn Flow.with_rows_made_from(self, originals: [Node], with_parts: Bool) -> Set<Node> {
  var derived = Map<Node, List<Node>>()
  for node in @nodes {
    operands: List<StepId> = match @step(node.step).op {
      :slice(slicing) if with_parts => [slicing.base]
      :unpack(pattern) if with_parts => [pattern.source]
      :join(left, right) => [left, right]
      :duplicate(original) | :map(original, _) => [original]
      else => continue
    }

    for shape in operands.flat_map(step => @operand(node, step)) {
      if shape is :row(made) { derived.get_or_insert(made, []).push(node) }
    }
  }

  graph.reachable(originals, row => derived.get(row) else [])
}

// A copy in which each of these nodes also gives a row or a line of its own, as if it had made the
// one that it takes. That shows where just those go.
pub fn Flow.with_marks_at(self, takers: [Node]) -> Flow {
  var marked = copy self
  for node in takers {
    marked.add(
      :value(node),
      @operand(node, node.step).filter_map(shape => match shape {
        :row(_) => Shape.row(node)
        :line(_, extent) => Shape.line(node, extent)
        else => none
      }),
    )
  }

  marked.settle()
  marked
}

// The size of a list or a tuple that's written out and never changed.
pub fn Flow.fixed_size(self, made: Node) -> Size? {
  :display(display) = @step(made.step).op else return none
  if @alterations.has(made) { none } else { display.entries.size }
}

fn Flow.join(edit self, node: Node, left: StepId, right: StepId) -> List<Shape> {
  sides = [left, right].map(step => @value(node, step).filter(shape => shape is not :nothing))
  parts = sides.flatten()
  var joined = List<Shape>()
  if parts.any(shape => shape is :row(_)) {
    joined.push(:row(node))
    for part in parts {
      if part is not :row(_) { _ = @use_whole(node, @item(node, part)) }
    }
  }

  if sides.all(side => side.any(shape => shape is not :row(_))) {
    others = parts.filter(shape => shape is not :row(_))
    joined += if others.any(shape => shape is :collection(_)) {
      @collect(node, others.flat_map(shape => @item(node, shape)))
    } else {
      @use_whole(node, others)
    }
  }

  joined
}

// Follows `target += added`.
fn Flow.grow(edit self, node: Node, target: Shape, added: StepId) -> List<Shape> {
  match target {
    :nothing => return []
    :row(made) => {
      @alter(made, :extended(node.step))
      _ = @use_whole(node, @value(node, added))
    }
    :collection(made) => {
      @alter(made, :extended(node.step))
      @put(made, none, @items_of(node, added))
    }
    else => return @use_whole(node, [target] + @value(node, added))
  }

  [target]
}

fn Flow.reshape(edit self, node: Node, target: Shape) -> List<Shape> {
  if target is :row(made) | :collection(made) { @alter(made, :reshaped(node.step)) }
  if target is :collection(_) { [] } else { @use_whole(node, [target]) }
}

fn Flow.row_method(edit self, node: Node, made: Node, name: Str, call: Call) -> List<Shape> {
  unknown = @use_whole(node, @arguments(node, call))
  match name {
    "append" | "extend" => @alter(made, :extended(node.step))
    "index" | "count" => _ = @use_whole(node, [:row(made)])
    else => _ = @reshape(node, :row(made))
  }

  unknown
}

// A copy of a collection is followed as if it were the original, which holds no less.
fn Flow.duplicate(edit self, node: Node, original: Shape) -> List<Shape> {
  match original {
    :row(_) => [:row(node)]
    :nothing | :collection(_) | :file(_, _) => [original]
    else => @use_whole(node, [original])
  }
}

fn Flow.map(edit self, node: Node, source: Shape, element: StepId) -> List<Shape> {
  if source is :nothing { return [] }
  if source is not :row(_) { return @collect(node, @value(node, element)) }
  _ = @use_whole(node, @value(node, element))
  [:row(node)]
}
