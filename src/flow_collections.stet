// Follows values through lists, tuples and dicts.
part of flow

fn Flow.collect(edit self, node: Node, items: [Shape]) -> List<Shape> {
  @put(node, none, items)
  [:collection(node)]
}

fn Flow.display(edit self, node: Node, display: Display) -> List<Shape> {
  for entry in display.entries { @put(node, entry.key, @value(node, entry.value)) }
  [:collection(node)]
}

// All that a collection may hold.
pub fn Flow.items(self, made: Node) -> List<Shape> { @held_in(:items(made)) }

// What's put in a collection under one key.
pub fn Flow.entry(self, made: Node, key: Key) -> List<Shape> { @held_in(:entry(made, key)) }

pub fn Flow.kind_of(self, made: Node) -> CollectionKind {
  if @step(made.step).op is :display(display) { display.kind } else { :list }
}

// A tuple and an iterator count too.
pub fn Flow.is_list(self, shape: Shape) -> Bool {
  shape is :collection(made) and @kind_of(made) is not :dict
}

// The key that a step stands for, if it's a literal.
fn Flow.key(self, step: StepId) -> Key? {
  match @step(step).op {
    :text(name) => :text(name)
    :number(number) if number.value >= 0 => :position(number.value)
    else => none
  }
}

fn Flow.put(edit self, made: Node, key: Key?, shapes: [Shape]) {
  @add(:items(made), shapes)
  @add(:entry(made, key), shapes)
}

// A list's items can shift, so any of them may be at any position.
fn Flow.look_up(edit self, node: Node, made: Node, key: Key?) -> List<Shape> {
  found = if key is none or @kind_of(made) is :list {
    @watch(node, :items(made))
  } else {
    @watch(node, :entry(made, key)) + @watch(node, :entry(made, none))
  }

  @or_replaced(node, :collection(made), found)
}

fn Flow.store_item(edit self, node: Node, base: StepId, position: StepId, value: StepId) {
  shapes = @value(node, value)
  for shape in @value(node, base) {
    match shape {
      :nothing => {}
      :collection(made) => @put(made, @key(position), shapes)
      else => _ = @use_whole(node, shapes)
    }
  }
}

fn Flow.collection_method(edit self, node: Node, made: Node, name: Str, call: Call) -> List<Shape> {
  arguments = call.arguments.map(argument => argument.value)
  if call.has_more() {
    return @use_whole(node, [:collection(made)] + @arguments(node, call))
  }

  if name is not "get" | "values" | "keys" { @alter(made, :reshaped(node.step)) }
  match (name, arguments[..]) {
    ("append" | "appendleft", [value]) => @put(made, none, @value(node, value))
    ("insert", [position, value]) => {
      _ = @use_whole(node, @value(node, position))
      @put(made, none, @value(node, value))
    }
    ("extend", [values]) => @put(made, none, @items_of(node, values))
    ("pop" | "popleft", []) => return @look_up(node, made, none)
    ("get" | "pop" | "setdefault", [key, ..]) => {
      _ = @use_whole(node, @value(node, key))
      default = arguments[1..].flat_map(step => @value(node, step))
      if name == "setdefault" { @put(made, @key(key), default) }
      return @look_up(node, made, @key(key))
        + @or_replaced(node, :collection(made), default)
        + [:nothing]
    }
    ("values", []) => return @collect(node, @look_up(node, made, none))
    ("keys" | "clear" | "reverse" | "sort", []) => {}
    else => return @use_whole(node, [:collection(made)] + @arguments(node, call))
  }

  [:other(node)]
}
