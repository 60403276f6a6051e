// Follows values through the attributes of modules, classes and objects. A class and all of its
// objects share one set of attributes.
part of flow

fn Flow.set_variable(edit self, variable: Variable, shapes: [Shape]) {
  @add(:variable(variable), shapes)
  if @program.scopes[variable.scope].kind is not :function {
    @add(:members(variable.scope), shapes)
  }
}

// A function becomes a method by being put in a class, and not by being put in one of its objects.
fn Flow.define_variable(edit self, variable: Variable, shapes: [Shape]) {
  if @program.scopes[variable.scope].kind is :class {
    for shape in shapes {
      if shape is :function(scope) { @methods.add((scope, variable.name)) }
    }
  }

  @set_variable(variable, shapes)
}

fn Flow.attribute(edit self, node: Node, holder: Shape, name: Str) -> List<Shape> {
  // These reach every other attribute.
  if name is "__dict__" | "__getattribute__" | "__getstate__" | "__bases__" | "__mro__" {
    return @use_whole(node, [holder])
  }

  match holder {
    :nothing => []
    :module(scope) => @watch(node, :variable(Variable { scope, name }))
    :object(class, _) if name == "__class__" => [:class(class)]
    :class(class) | :object(class, _) => {
      found = @class_attribute(node, [class], name)
      @as_field(node, holder, name, found).map(shape => @bound(shape, holder, name))
    }
    :collection(_) | :file(_, _) if name is "line_num" | "name" | "closed" => [:other(node)]
    else => @use_whole(node, [holder])
  }
}

fn Flow.bound(self, found: Shape, holder: Shape, name: Str) -> Shape {
  :function(scope) = found else return found
  match (holder, @program.scopes[scope].receiver) {
    (_, some(:static)) => found
    (:class(class), some(:class(_))) => :method(scope, class, none)
    (:object(class, maker), _) if @methods.has((scope, name)) => :method(scope, class, maker)
    else => found
  }
}

// super() goes on to the bases of the class that it skips, or to one that the receiver lists after
// it.
fn Flow.inherited(
  edit self,
  node: Node,
  skipped: ScopeId,
  receiver: Shape,
  name: Str,
) -> List<Shape> {
  :class(class) | :object(class, _) = receiver else return @use_whole(node, [receiver])
  var next = @bases(node, skipped)
  for ancestor in @ancestors(node, class) {
    bases = @bases(node, ancestor)
    at = bases.find_where(base => @ancestors(node, base).has(skipped)) else continue
    next.extend(bases[at + 1..].filter(base => base != skipped))
  }

  @class_attribute(node, next, name).map(shape => @bound(shape, receiver, name))
}

fn Flow.set_attribute(edit self, node: Node, holder: Shape, name: Str, shapes: [Shape]) {
  match holder {
    :nothing => {}
    :module(scope) | :class(scope) => @define_variable(Variable { scope, name }, shapes)
    :object(scope, _) => {
      @set_variable(Variable { scope, name }, shapes)
      if @has_setter(node, scope, name) or @has_unseen_base(node, scope) {
        _ = @use_whole(node, shapes)
      }
    }
    else => _ = @use_whole(node, shapes)
  }
}

fn Flow.has_setter(edit self, node: Node, class: ScopeId, name: Str) -> Bool {
  @ancestors(node, class).any(ancestor => {
    scope = @program.scopes[ancestor]
    scope.properties.any(each => each == name) or scope.defines.any(each => each == "__setattr__")
  })
}

fn Flow.has_unseen_base(edit self, node: Node, class: ScopeId) -> Bool {
  @ancestors(node, class).any(scope => @watch(node, :bases(scope)).any(base => base is :other(_)))
}

fn Flow.call_attribute(edit self, node: Node, holder: Shape, name: Str, call: Call) -> List<Shape> {
  callees = @attribute(node, holder, name)
  if callees.is_empty() and name == "_replace" and holder is :object(class, _) {
    return @construct(node, class, call)
  }

  may_be_inherited = holder is :object(class, _)
    and @has_unseen_base(node, class)
    and @find_field_names(node, class)?.has(name) != true
  if callees.is_empty() and (may_be_inherited or @gaps.has(node)) {
    return @hand_over(node, holder, call)
  }

  callees.flat_map(callee => @call(node, callee, call))
}

// Looks in each class, and then in its bases unless it defines the name itself.
fn Flow.class_attribute(edit self, node: Node, first: [ScopeId], name: Str) -> List<Shape> {
  var found = List<Shape>()
  _ = graph.reachable(first, scope => {
    found += @watch(node, :variable(Variable { scope, name }))
    is_defined = @program.scopes[scope].defines.any(defined => defined == name)
    if is_defined { [] } else { @bases(node, scope) }
  })

  for shape in found { @relay(node, shape) }  // Reading a property runs it.
  found
}

fn Flow.bases(edit self, node: Node, class: ScopeId) -> List<ScopeId> {
  classes_among(@watch(node, :bases(class)))
}

pub fn Flow.bases_of(self, class: ScopeId) -> List<Shape> { @held_in(:bases(class)) }

// A class, and all of the scripts' classes that it inherits from.
fn Flow.ancestors(edit self, node: Node, class: ScopeId) -> Set<ScopeId> {
  graph.reachable([class], scope => @bases(node, scope))
}

fn classes_among(shapes: [Shape]) -> List<ScopeId> {
  shapes.filter_map(shape => if shape is :class(scope) { scope } else { none })
}

fn Flow.define_class(edit self, node: Node, class: ScopeId, bases: [StepId]) -> List<Shape> {
  shapes = bases.flat_map(base => @value(node, base))
  @add(:bases(class), shapes)
  @add(:heirs(class), [:class(class)])
  for base in classes_among(shapes) { @add(:heirs(base), @watch(node, :heirs(class))) }
  [:class(class)]
}

fn Flow.construct(edit self, node: Node, class: ScopeId, call: Call) -> List<Shape> {
  object = Shape.object(class, node)
  @add(:objects(class), [object])
  initializers = @attribute(node, object, "__init__")
  if initializers.is_empty() { _ = @hand_over(node, :class(class), call) }
  for initializer in initializers { _ = @call(node, initializer, call) }
  _ = @call_without_arguments(node, @attribute(node, object, "__post_init__"))
  [object]
}

// A manager that isn't the scripts' own is taken to give itself, as a file does.
fn Flow.manage(edit self, node: Node, manager: Shape) -> List<Shape> {
  if manager is not :object(_, _) { return [manager] }
  entries = @attribute(node, manager, "__enter__") + @attribute(node, manager, "__aenter__")
  if entries.is_empty() { [manager] } else { @call_without_arguments(node, entries) }
}

fn Flow.call_without_arguments(edit self, node: Node, callees: [Shape]) -> List<Shape> {
  call = Call { callee: node.step, arguments: [], rest: [] }
  callees.flat_map(callee => @call(node, callee, call))
}

// What a method's first parameter gets, when it's called through this class or object.
fn Flow.receiver(self, method: ScopeId, class: ScopeId, maker: Node? = none) -> Shape {
  if @program.scopes[method].receiver is some(:class(_)) {
    :class(class)
  } else {
    :object(class, maker)
  }
}
