// Follows values through the attributes of modules.
part of flow

fn Flow.set_variable(edit self, variable: Variable, shapes: [Shape]) {
  @add(:variable(variable), shapes)
  if @program.scopes[variable.scope].kind is not :function {
    @add(:members(variable.scope), shapes)
  }
}

fn Flow.attribute(edit self, node: Node, holder: Shape, name: Str) -> List<Shape> {
  match holder {
    :nothing => []
    :module(scope) => @watch(node, :variable(Variable { scope, name }))
    :collection(_) | :file(_) if name is "line_num" | "name" | "closed" => [:other(node)]
    else => @use_whole(node, [holder])
  }
}

fn Flow.set_attribute(edit self, node: Node, holder: Shape, name: Str, shapes: [Shape]) {
  match holder {
    :nothing => {}
    :module(scope) => @set_variable(Variable { scope, name }, shapes)
    else => _ = @use_whole(node, shapes)
  }
}

fn Flow.call_attribute(edit self, node: Node, holder: Shape, name: Str, call: Call) -> List<Shape> {
  callees = @attribute(node, holder, name)
  if callees.is_empty() and @gaps.has(node) { return @use_whole(node, @arguments(node, call)) }
  callees.flat_map(callee => @call(node, callee, call))
}
