// Works out which unseen functions a call runs, and with what, however they're reached.
import ./flow { Flow, Node, Shape }
import ./recipients
import ./steps { Call }

// A method's receiver is its first argument. `rest` has those whose positions aren't known.
pub data Invocation {
  name: Text = "",
  positional: List<List<Shape>> = [],
  named: List<(Text, List<Shape>)> = [],
  rest: List<Shape> = [],
}

// The argument at a position, or else under any of these names.
pub fn Invocation.argument(self, position: Size, names: [Text]) -> List<Shape> {
  @positional.get(position) else @under(names)
}

fn Invocation.under(self, names: [Text]) -> List<Shape> {
  @named.filter(((name, _)) => names.has(name)).flat_map(((_, shapes)) => copy shapes)
}

pub fn at(flow: Flow, node: Node) -> List<Invocation> {
  match flow.step(node.step).op {
    :open(_, some(call)) => calling(flow, flow.operand(node, call.callee), given(flow, node, call))
    :call(call) => calling(flow, unseen_callees(flow, node), given(flow, node, call))
    :method(name, call) =>
      unseen_callees(flow, node).flat_map(holder => of(flow, holder, name, given(flow, node, call)))
    else => []
  }
}

fn unseen_callees(flow: Flow, node: Node) -> List<Shape> { flow.callees.get(node)?.keys() else [] }

fn given(flow: Flow, node: Node, call: Call) -> Invocation {
  var found = Invocation { rest: flow.operands(node, call.rest) }
  for argument in call.arguments {
    shapes = flow.operand(node, argument.value)
    if argument.name is some(name) {
      found.named.push((name, shapes))
    } else {
      found.positional.push(shapes)
    }
  }

  found
}

// `partials` are those that have been looked into, since a loop may make one out of itself.
fn calling(
  flow: Flow,
  callees: [Shape],
  arguments: Invocation,
  partials: [Node] = [],
) -> List<Invocation> {
  callees.flat_map(callee => {
    :other(made) = callee else return []
    match flow.step(made.step).op {
      :imported(name, _) => named(flow, recipients.last_part(name), arguments, partials)
      :attribute(holder, name) =>
        flow.operand(made, holder).flat_map(shape => of(flow, shape, name, arguments, partials))
      :call(call) | :method(_, call)
        if recipients.called_name(flow, made) == "partial" and not partials.has(made) =>
          named(flow, "partial", given(flow, made, call).then(arguments), partials + [made])
      else => []
    }
  })
}

fn Invocation.then(self, later: Invocation) -> Invocation {
  Invocation {
    positional: @positional + later.positional,
    named: @named + later.named,
    rest: @rest + later.rest,
  }
}

// Calls what's found in a value.
fn of(
  flow: Flow,
  holder: Shape,
  name: Str,
  arguments: Invocation,
  partials: [Node] = [],
) -> List<Invocation> {
  if is_in_library(flow, holder) or recipients.function_position(name) is not none {
    return named(flow, name, arguments, partials)
  }

  named(flow, name, Invocation { positional: [[holder]] }.then(arguments), partials)
}

// Whether it's something such as shutil, urllib.request or pathlib.Path.
fn is_in_library(flow: Flow, holder: Shape) -> Bool {
  :other(made) = holder else return false
  modules = if flow.step(made.step).op is :attribute(module, _) {
    flow.unknowns(made, module)
  } else {
    [made]
  }

  modules.any(module => {
    flow.step(module.step).op is :imported(_, libraries)
      and libraries.any(library => library is :standard(_))
  })
}

const function_names: List<Text> = ["target", "function", "func"]

// One such as pool.submit goes on to call a function with the arguments that follow it.
fn named(flow: Flow, name: Str, arguments: Invocation, partials: [Node]) -> List<Invocation> {
  position = recipients.function_position(name) else return [Invocation { ..arguments, name }]
  var passed_on = Invocation {
    positional: arguments.positional.slice(position + 1, arguments.positional.size) else [],
    named: arguments.named.filter(((key, _)) => not function_names.has(key)),
    rest: arguments.rest,
  }

  packed = arguments.under(["args", "kwargs"])
  if packed is [:collection(made)]
      and flow.step(made.step).op is :display(display)
      and display.kind is :tuple {
    passed_on.positional += display.entries.map(entry => flow.operand(made, entry.value))
  } else {
    passed_on.rest += packed
  }

  calling(flow, arguments.argument(position, function_names), passed_on, partials)
}
