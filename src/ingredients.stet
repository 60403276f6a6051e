// Says which operands a value is made from. That depends on what's being traced, so there are four
// answers. They all count what's `combined`, and differ in lookups and calls.
import ./flow { Flow, Node, Shape }
import ./invocations
import ./recipients
import ./steps { Call, Op, StepId }

// The operands that go into a value whole, as in f"{a}", {a, b}, a + b and a += b.
fn combined(op: Op) -> List<StepId> {
  match op {
    :opaque(operands) | :bundle(operands) => operands
    :join(left, right) | :grow(left, right) => [left, right]
    else => []
  }
}

// All that a value's contents may come from. This is the widest answer, since it's used to trace
// where a row's cells go, and a route that's missed would let a row be rewritten by mistake.
pub fn of_value(flow: Flow, made: Node) -> List<Shape> {
  op = flow.step(made.step).op
  operands: List<StepId> = match op {
    :parameter(_) | :extras => return flow.unseen_arguments(made)
    :call(call) | :method(_, call) => [call.callee] + call.values()
    :map(source, element) => [source, element]
    :item(source) | :cell(source) | :dict_value(source) | :index(source, _) => [source]
    :attribute(source, _) | :duplicate(source) | :as_path(source) => [source]
    :slice(slicing) => [slicing.base]
    :unpack(pattern) => [pattern.source]
    :part(part) => [part.source]
    else => combined(op)
  }

  flow.operands(made, operands)
}

// What may have gone into the text of a table's lines. An attribute or a lookup by name counts for
// nothing, since a setting such as config["url"] isn't its file's text.
pub fn of_lines(flow: Flow, made: Node) -> List<Shape> {
  op = flow.step(made.step).op
  operands: List<StepId> = match op {
    :index(_, key) if flow.step(key).op is :text(_) => []
    :method("get", _) => []
    :call(call) | :method(_, call) => callee_and_arguments(call)
    :index(base, _) | :item(base) | :cell(base) | :as_path(base) => [base]
    :slice(slicing) => [slicing.base]
    :part(part) => [part.source]
    else => combined(op)
  }

  flow.operands(made, operands)
}

// What tells apart the paths that one step builds. For a lookup that's its key, since files["acme"]
// and files["birch"] share the rest. These are steps, so that two runs can be compared one by one.
pub fn of_path(flow: Flow, id: StepId) -> List<StepId> {
  op = flow.step(id).op
  match op {
    :index(_, key) => [key]
    :call(call) | :method(_, call) => callee_and_arguments(call)
    else => combined(op)
  }
}

// What's built into a command's text. A lookup counts for nothing, since the text only gets one of
// the things that were there.
pub fn of_command(flow: Flow, made: Node) -> List<Shape> {
  op = flow.step(made.step).op
  operands: List<StepId> = match op {
    :as_path(name) => [name]
    :call(call) | :method(_, call) if keeps_its_text(flow, made) => [call.callee] + call.values()
    else => combined(op)
  }

  flow.operands(made, operands)
}

// This leaves out what's given by * or **.
fn callee_and_arguments(call: Call) -> List<StepId> {
  [call.callee] + call.arguments.map(argument => argument.value)
}

// get and pop are lookups, and the other names give other files' paths. A program's output isn't
// its command.
fn keeps_its_text(flow: Flow, call: Node) -> Bool {
  name = invocations.called_name(flow, call)
  not name.starts_with("get")
    and name is not "pop" | "dirname" | "with_name" | "with_suffix"
    and recipients.of(flow, [:other(call)]) is not :program
}
