// Works out which unseen functions a call runs, and with what, however they're reached.
import ./flow { Flow, Node, Shape }
import ./steps { Call }

// A method's receiver is its first argument. `rest` has those whose positions aren't known.
pub data Invocation {
  name: Text = "",
  positional: List<List<Shape>> = [],
  named: List<(Text, List<Shape>)> = [],
  rest: List<Shape> = [],
}

// The argument at a position, or else under any of these names.
pub fn Invocation.argument(self, position: Size, names: [Text]) -> List<Shape> {
  @positional.get(position) else @under(names)
}

fn Invocation.under(self, names: [Text]) -> List<Shape> {
  @named.filter(((name, _)) => names.has(name)).flat_map(((_, shapes)) => copy shapes)
}

pub fn at(flow: Flow, node: Node) -> List<Invocation> {
  match flow.step(node.step).op {
    :open(_, some(call)) => calling(flow, flow.operand(node, call.callee), given(flow, node, call))
    :call(call) => calling(flow, unseen_callees(flow, node), given(flow, node, call))
    :method(name, call) =>
      unseen_callees(flow, node).flat_map(holder => of(flow, holder, name, given(flow, node, call)))
    else => []
  }
}

fn unseen_callees(flow: Flow, node: Node) -> List<Shape> { flow.callees.get(node)?.keys() else [] }

fn given(flow: Flow, node: Node, call: Call) -> Invocation {
  var found = Invocation { rest: flow.operands(node, call.rest) }
  for argument in call.arguments {
    shapes = flow.operand(node, argument.value)
    if argument.name is some(name) {
      found.named.push((name, shapes))
    } else {
      found.positional.push(shapes)
    }
  }

  found
}

// `partials` are those that have been looked into, since a loop may make one out of itself.
fn calling(
  flow: Flow,
  callees: [Shape],
  arguments: Invocation,
  partials: [Node] = [],
) -> List<Invocation> {
  callees.flat_map(callee => {
    :other(made) = callee else return []
    match flow.step(made.step).op {
      :imported(name, _) => running(flow, last_part(name), arguments, partials)
      :attribute(holder, name) =>
        flow.operand(made, holder).flat_map(shape => of(flow, shape, name, arguments, partials))
      :call(call) | :method(_, call)
        if called_name(flow, made) == "partial" and not partials.has(made) =>
          running(flow, "partial", given(flow, made, call).then(arguments), partials + [made])
      else => []
    }
  })
}

fn Invocation.then(self, later: Invocation) -> Invocation {
  Invocation {
    positional: @positional + later.positional,
    named: @named + later.named,
    rest: @rest + later.rest,
  }
}

// Calls what's found in a value.
fn of(
  flow: Flow,
  holder: Shape,
  name: Str,
  arguments: Invocation,
  partials: [Node] = [],
) -> List<Invocation> {
  if is_in_library(flow, holder) or function_position(name) is not none {
    return running(flow, name, arguments, partials)
  }

  running(flow, name, Invocation { positional: [[holder]] }.then(arguments), partials)
}

// Whether it's something such as shutil, urllib.request or pathlib.Path.
fn is_in_library(flow: Flow, holder: Shape) -> Bool {
  :other(made) = holder else return false
  modules = if flow.step(made.step).op is :attribute(module, _) {
    flow.unknowns(made, module)
  } else {
    [made]
  }

  modules.any(module => {
    flow.step(module.step).op is :imported(_, libraries)
      and libraries.any(library => library is :standard(_))
  })
}

// These call the function that they're given at this position, or pass on a part of it.
table function_position(name: Str) -> Size? {
  "partial" or "cache" or "getattr" or "register" or "callback" or "to_thread" => 0
  "submit" or "apply" or "apply_async" or "Thread" or "Process" => 0
  "map" or "map_async" or "imap" or "imap_unordered" or "starmap" or "starmap_async" => 0
  "Timer" or "run_in_executor" or "cast" => 1
  else                                   => none
}

// They may be given it under one of these names instead.
const function_names: List<Text> = ["target", "function", "func"]

// One such as pool.submit goes on to call a function with the arguments that follow it.
fn running(flow: Flow, name: Str, arguments: Invocation, partials: [Node]) -> List<Invocation> {
  position = function_position(name) else return [Invocation { ..arguments, name }]
  var passed_on = Invocation {
    positional: arguments.positional.slice(position + 1, arguments.positional.size) else [],
    named: arguments.named.filter(((key, _)) => not function_names.has(key)),
    rest: arguments.rest,
  }

  packed = arguments.under(["args", "kwargs"])
  if packed is [:collection(made)]
      and flow.step(made.step).op is :display(display)
      and display.kind is :tuple {
    passed_on.positional += display.entries.map(entry => flow.operand(made, entry.value))
  } else {
    passed_on.rest += packed
  }

  calling(flow, arguments.argument(position, function_names), passed_on, partials)
}

// What a call such as pool.submit(post, path) may go on to run. `running` has to know where each
// argument lands, so it takes the positional argument before a named one. This only has to find
// whose code it is, so it takes a named one first, as in Thread(None, target=post), and otherwise
// whatever is written at that position, as in submit(fn=post).
pub fn passed_function(flow: Flow, node: Node, call: Call) -> List<Shape> {
  position = function_position(called_name(flow, node)) else return []
  argument = call.arguments.first_where(
    each => each.name is some(name) and function_names.has(name)
  )
    else call.arguments.get(position)
    else return []
  flow.operand(node, argument.value)
}

// The name of the method or the imported function that a node calls, or else an empty text.
pub fn called_name(flow: Flow, node: Node) -> Text {
  match flow.step(node.step).op {
    :method(name, _) => name
    :call(call)
      if flow.unknowns(node, call.callee) is [callee]
        and flow.step(callee.step).op is :imported(name, _) | :attribute(_, name) => last_part(name)
    else => ""
  }
}

pub fn last_part(dotted_name: Str) -> Text {
  dotted_name.split('.').last() else panic("a split has at least one part")
}
