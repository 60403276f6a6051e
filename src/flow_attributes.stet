// Follows values through the attributes of modules, classes and objects. A class and all of its
// objects share one set of attributes.
part of flow

fn Flow.set_variable(edit self, variable: Variable, shapes: [Shape]) {
  @add(:variable(variable), shapes)
  if @program.scopes[variable.scope].kind is not :function {
    @add(:members(variable.scope), shapes)
  }
}

fn Flow.attribute(edit self, node: Node, holder: Shape, name: Str) -> List<Shape> {
  match holder {
    :nothing => []
    :module(scope) => @watch(node, :variable(Variable { scope, name }))
    :class(class) | :object(class) => @class_attribute(node, class, name).map(shape => {
      :function(scope) = shape else return shape
      receiver = @program.scopes[scope].receiver
      is_bound = receiver is some(:class(_)) or (receiver is not none and holder is :object(_))
      if is_bound { :method(scope, class) } else { shape }
    })
    :collection(_) | :file(_) if name is "line_num" | "name" | "closed" => [:other(node)]
    else => @use_whole(node, [holder])
  }
}

fn Flow.set_attribute(edit self, node: Node, holder: Shape, name: Str, shapes: [Shape]) {
  match holder {
    :nothing => {}
    :module(scope) | :class(scope) | :object(scope) =>
      @set_variable(Variable { scope, name }, shapes)
    else => _ = @use_whole(node, shapes)
  }
}

fn Flow.call_attribute(edit self, node: Node, holder: Shape, name: Str, call: Call) -> List<Shape> {
  callees = @attribute(node, holder, name)
  if callees.is_empty() and @gaps.has(node) { return @use_whole(node, @arguments(node, call)) }
  callees.flat_map(callee => @call(node, callee, call))
}

// Looks in a class, and then in its bases unless it defines the name itself.
fn Flow.class_attribute(edit self, node: Node, class: ScopeId, name: Str) -> List<Shape> {
  var classes = Set.of([class]), found = List<Shape>(), at = 0
  while at < classes.size {
    scope = classes.key_at(at)
    at += 1
    found += @watch(node, :variable(Variable { scope, name }))
    if not @program.scopes[scope].defines.any(defined => defined == name) {
      classes.extend(classes_among(@watch(node, :bases(scope))))
    }
  }

  found
}

fn classes_among(shapes: [Shape]) -> List<ScopeId> {
  shapes.filter_map(shape => if shape is :class(scope) { scope } else { none })
}

fn Flow.define_class(edit self, node: Node, class: ScopeId, bases: [StepId]) -> List<Shape> {
  shapes = bases.flat_map(base => @value(node, base))
  @add(:bases(class), shapes)
  @add(:heirs(class), [:class(class)])
  for base in classes_among(shapes) { @add(:heirs(base), @watch(node, :heirs(class))) }
  [:class(class)]
}

fn Flow.construct(edit self, node: Node, class: ScopeId, call: Call) -> List<Shape> {
  initializers = @attribute(node, :object(class), "__init__")
  if initializers.is_empty() { _ = @use_whole(node, @arguments(node, call)) }
  for initializer in initializers { _ = @call(node, initializer, call) }
  [:object(class)]
}

// What a method's first parameter gets, when it's called through this class.
fn Flow.receiver(self, method: ScopeId, class: ScopeId) -> Shape {
  if @program.scopes[method].receiver is some(:class(_)) { :class(class) } else { :object(class) }
}
