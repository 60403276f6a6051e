// Follows values into the scripts' own functions and back out.
part of flow

// A function is run separately for each chain of this many calls. A longer chain shares its run
// with others, which may turn a rewrite into a report.
const calls_remembered = 4

// Chains multiply in a tangled script. After this many runs of a function, only the last call
// counts.
const runs_with_long_chains = 24

fn Flow.call(edit self, node: Node, callee: Shape, call: Call) -> List<Shape> {
  match callee {
    :nothing => []
    :function(scope) => @enter(node, scope, call, none)
    :method(scope, class, maker) => @enter(node, scope, call, @receiver(scope, class, maker))
    :class(class) => @construct(node, class, call)
    else => {
      @relay(node, callee)
      @call_unknown(node, callee, call)
    }
  }
}

fn Flow.method(edit self, node: Node, receiver: Shape, name: Str, call: Call) -> List<Shape> {
  match receiver {
    :nothing => []
    :collection(made) => @collection_method(node, made, name, call)
    :row(made) => @row_method(node, made, name, call)
    :module(_) | :class(_) | :object(_, _) => @call_attribute(node, receiver, name, call)
    :file(origin, extent) => @file_method(node, origin, extent, name, call)
    :line(origin, extent) => @line_method(node, origin, extent, name, call)

    // These are pathlib's.
    :other(_) if name is "open" | "read_text" | "read_bytes" => {
      _ = @hand_over(node, receiver, call)
      [
        if name == "open" {
          :file(node, Extent {})
        } else {
          :line(node, Extent { piece: :whole_file })
        },
      ]
    }
    else => @call_unknown(node, receiver, call)
  }
}

// Unknown code that's handed a function may return a wrapper for it, as a decorator does.
fn Flow.call_unknown(edit self, node: Node, callee: Shape, call: Call) -> List<Shape> {
  arguments = @arguments(node, call)
  for argument in arguments {
    match argument {
      :function(_) | :method(_, _, _) => @add(:wrapped(node), [:other(node)])
      :other(made) => @add(:wrapped(node), @watch(node, :wrapped(made)))
      else => {}
    }
  }

  @callees.get_or_insert(node, Set()).add(callee)
  @use_whole(node, [callee] + arguments)
}

// Gives a call's arguments to the unseen code that's found through a value.
fn Flow.hand_over(edit self, node: Node, callee: Shape, call: Call) -> List<Shape> {
  @callees.get_or_insert(node, Set()).add(callee)
  @use_whole(node, @arguments(node, call))
}

// Records that a node may run the functions that a value wraps.
fn Flow.relay(edit self, node: Node, wrapper: Shape) {
  :other(made) = wrapper else return
  for shape in @watch(node, :wrapped(made)) {
    if shape is :other(handover) { @relays.get_or_insert(handover, Set()).add(node) }
  }
}

fn Flow.arguments(edit self, node: Node, call: Call) -> List<Shape> {
  call.arguments.flat_map(argument => @value(node, argument.value))
}

fn Flow.enter(edit self, node: Node, scope: ScopeId, call: Call, receiver: Shape?) -> List<Shape> {
  context = @context_of_call(node, scope)
  @start_from(node, scope, context)
  var unfilled = copy @program.scopes[scope].parameters
  if receiver is some(shape) and unfilled.first() is some(first) and first.is_positional {
    @add(:value(Node { step: unfilled.remove(0).step, context }), [shape])
  }

  for argument in call.arguments {
    shapes = @value(node, argument.value)
    found = unfilled.find_where(parameter => {
      if argument.name is some(name) { parameter.name == name } else { parameter.is_positional }
    })

    if found is some(at) {
      @add(:value(Node { step: unfilled.remove(at).step, context }), shapes)
    } else {
      _ = @use_whole(node, shapes)  // It goes to *args or **kwargs.
      @extras.get_or_insert((scope, context), Set()).add(node.beside(argument.value))
    }
  }

  for step in call.rest {
    @extras.get_or_insert((scope, context), Set()).add(node.beside(step))
  }

  for parameter in unfilled {
    @fill(node, Node { step: parameter.step, context }, call.has_more())
  }

  @watch(node, :result(scope, context))
}

// Gives a parameter its default, and perhaps an argument that can't be seen.
fn Flow.fill(edit self, caller: Node, parameter: Node, may_be_unknown: Bool) {
  program = copy @program
  :parameter(default) = program.steps[parameter.step].op else panic("a parameter names its step")
  @add(:value(parameter), @watch(caller, :variable(default)))
  if may_be_unknown { @add(:value(parameter), [:other(parameter)]) }
}

// Runs a function as unknown code might, and returns what that code would get.
fn Flow.enter_from_outside(edit self, node: Node, scope: ScopeId) -> List<Shape> {
  @start_from(node, scope, 0)
  function = copy @program.scopes[scope]
  for at, parameter in function.parameters {
    target = Node { step: parameter.step, context: 0 }
    if at == 0 and function.receiver is some(:object(owner) | :class(owner)) {
      heirs = classes_among(@watch(node, :heirs(owner)))
      @add(:value(target), heirs.map(class => @receiver(scope, class)))
    } else {
      @fill(node, target, true)
    }
  }

  @watch(node, :result(scope, 0))
}

fn Flow.start_from(edit self, node: Node, scope: ScopeId, context: Size) {
  @entrances.get_or_insert((scope, context), Set()).add(node)
  @start(scope, context)
}

// The nodes that call a function in this context, or hand it to code that isn't followed. If that
// code returns a wrapper, the calls of the wrapper count instead.
pub fn Flow.entrances_to(self, scope: ScopeId, context: Size) -> List<Node> {
  entrances = (@entrances.get((scope, context)) else return []).keys()
  entrances.flat_map(entrance => @relays.get(entrance)?.keys() else [entrance])
}

// What may reach a parameter unseen: the arguments that fit no other, and those given to unseen
// code along with its function.
pub fn Flow.unseen_arguments(self, parameter: Node) -> List<Shape> {
  run = (@step(parameter.step).scope, parameter.context)
  var found = (@extras.get(run)?.keys() else []).flat_map(each => @operand(each, each.step))
  for entrance in @entrances.get(run)?.keys() else [] {
    is_handed = @given_at(entrance)
      .any(shape => shape is :function(each) | :method(each, _, _) and each == run.0)
    if @callees.has(entrance) and (is_handed or @program.scopes[run.0].name == "__call__") {
      callers = [entrance] + (@relays.get(entrance)?.keys() else [])
      found += callers.flat_map(caller => @given_at(caller))
    }
  }

  found
}

// All that a node may be given as arguments, if it's a call.
pub fn Flow.given_at(self, node: Node) -> List<Shape> {
  :call(call) | :method(_, call) = @step(node.step).op else return []
  call.values().flat_map(step => @operand(node, step))
}

// What unseen code gets from the scripts' functions that a call hands to it.
pub fn Flow.results_for(self, node: Node) -> List<Shape> {
  @given_at(node).flat_map(shape => {
    if shape is :function(scope) | :method(scope, _, _) { @held_in(:result(scope, 0)) } else { [] }
  })
}

fn Flow.context_of_call(edit self, node: Node, callee: ScopeId) -> Size {
  if @entered.get((node, callee)) is some(context) { return context }
  chain = [node.step] + @contexts.key_at(node.context)
  is_recursive = chain.any(step => @step(step).scope == callee)
  if is_recursive { return node.context }
  is_crowded = @run_counts.get(callee) is some(runs) and runs >= runs_with_long_chains
  recent = chain.first_items(if is_crowded { 1 } else { calls_remembered })
  @contexts.add(recent)
  context = @contexts.position(recent) else panic("it was just added")
  @entered[(node, callee)] = context
  context
}

// The calls that led to a node, with the latest first.
pub fn Flow.callers(self, node: Node) -> [StepId] { @contexts.key_at(node.context) }

// A function that the scripts never call may still open the client's file. Those whose names
// aren't mentioned go first, since they may call the others.
fn Flow.run_uncalled(edit self) {
  for is_first_round in [true, false] {
    var at = 0
    while at < @nodes.size {
      node = @nodes[at]
      at += 1
      :function(scope) = @step(node.step).op else continue
      if @run_counts.has(scope) or (is_first_round and @program.scopes[scope].is_mentioned) {
        continue
      }

      @uncalled.add(scope)
      @schedule(node)
      @settle()
    }
  }
}

fn Flow.define(edit self, node: Node, scope: ScopeId) -> List<Shape> {
  if @uncalled.has(scope) {
    // An __enter__ that returns its own object gives its caller nothing new.
    is_entry = @program.scopes[scope].name == "__enter__"
    results =
      @enter_from_outside(node, scope).filter(shape => not (is_entry and shape is :object(_, _)))
    _ = @use_whole(node, results)
  }

  [:function(scope)]
}
