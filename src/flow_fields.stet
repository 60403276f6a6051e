// Remembers what a dataclass or a NamedTuple was given for each field. A field's value isn't
// followed, but if it's a path, that says which file it names.
part of flow

// The call that made an object, and what it's known to have given to one field.
pub data Field { maker: Node, given: List<Shape> }

pub fn Field.unknowns(self) -> List<Node> { unknowns_among(@given) }

type Given =
  | argument(StepId)
  | default
  | perhaps      // It may be among the * or ** arguments, or kept by _replace.
  | initialized  // The class has an __init__ of its own.

// For a node that reads an attribute, the field of each object that it may be read from.
pub fn Flow.fields(self, attribute: Node) -> List<Field> {
  :attribute(holder, name) = @step(attribute.step).op else return []
  @operand(attribute, holder)
    .flat_map(shape => @givens(shape, name))
    .map(((maker, given)) => Field {
      maker,
      given: if given is :argument(step) { @operand(maker, step) } else { [] },
    })
}

// Takes what's `found` in a class. Where that's an unknown default and its override, this keeps the
// one that applies, so that one path isn't taken for two.
fn Flow.as_field(
  edit self,
  node: Node,
  holder: Shape,
  name: Str,
  take found: List<Shape>,
) -> List<Shape> {
  if @step(node.step).op is not :attribute(_, _)
      or found.any(shape => shape is not :other(_) | :nothing) {
    return found
  }

  if holder is :object(class, _) { @field_names[class] = @find_field_names(node, class) }
  for shape in copy found {
    :other(made) = shape else continue
    :override(step) = @step(made.step).op else continue
    if holder is :object(class, none) { _ = @watch(node, :objects(class)) }
    givens: List<Given> = if holder is :class(_) {
      [:default]
    } else {
      @givens(holder, name).map(each => each.1)
    }

    if givens.is_empty() or givens.has(:initialized) { continue }
    unused = [shape] + if givens.has(:default) { [] } else { @operand(made, step) }
    found.retain(each => not unused.has(each))
    if givens.any(given => given is not :default) { found.push(:other(node)) }
  }

  found
}

fn Flow.find_field_names(edit self, node: Node, class: ScopeId) -> Set<Text>? {
  if not @class_attribute(node, [class], "__init__").is_empty() { return none }
  bases_first = @ancestors(node, class).keys().reversed()
  Set.of(bases_first.flat_map(scope => copy @program.scopes[scope].fields))
}

// The maker of each object that a shape stands for, and what it gave to a field.
fn Flow.givens(self, holder: Shape, name: Str) -> List<(Node, Given)> {
  objects = if holder is :object(class, none) { @held_in(:objects(class)) } else { [holder] }
  objects.filter_map(object => {
    :object(class, some(maker)) = object else return none
    names = try @field_names.get(class) else return (maker, Given.initialized)
    (maker, @given(maker, name, names.position(name)))
  })
}

fn Flow.given(self, maker: Node, name: Str, position: Size?) -> Given {
  :call(call) | :method(_, call) = @step(maker.step).op else return :perhaps
  for at, argument in call.arguments {
    if argument.name == name or (argument.name is none and position == at) {
      return :argument(argument.value)
    }
  }

  if call.has_more() or @step(maker.step).op is :method("_replace", _) {
    :perhaps
  } else {
    :default
  }
}
