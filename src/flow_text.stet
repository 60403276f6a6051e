// Follows a file's text until it's split into rows.
part of flow

const separators = ascii_set(",;\t|")

fn Flow.open(edit self, node: Node, path: Shape) -> Shape? {
  match path {
    :nothing => none
    :other(made) => :file(made, :ended)
    else => {
      _ = @use_whole(node, [path])
      :file(node, :ended)
    }
  }
}

fn Flow.file_method(
  edit self,
  node: Node,
  origin: Node,
  extent: Extent,
  name: Str,
  call: Call,
) -> List<Shape> {
  _ = @use_whole(node, @arguments(node, call))
  match name {
    "read" => [:line(origin, :whole_file)]
    "readline" | "pop" => [:line(origin, extent)]
    "readlines" => [:file(origin, extent)]
    "close" | "seek" | "tell" => [:other(node)]
    else => @use_whole(node, [:file(origin, extent)])
  }
}

fn Flow.line_method(
  edit self,
  node: Node,
  origin: Node,
  extent: Extent,
  name: Str,
  call: Call,
) -> List<Shape> {
  _ = @use_whole(node, @arguments(node, call))

  // What the call does depends on its arguments, so it waits for them.
  if call.arguments.any(argument => @operand(node, argument.value).is_empty()) { return [] }
  texts = @texts(node, call)
  spares_columns = texts is some(all) and all.all(text => text.find_in(separators) is none)
  names_ending = texts is some(all) and (all.is_empty() or all[0].contains("\n"))
  match name {
    "strip" | "rstrip" | "replace" | "removesuffix"
      if spares_columns and extent is :ended and names_ending => [:line(origin, :bare)]
    "strip" | "lstrip" | "rstrip" | "replace" | "removeprefix" | "removesuffix" | "lower" | "upper"
        | "decode" if spares_columns => [:line(origin, extent)]
    "splitlines" => [:file(origin, if call.arguments.is_empty() { :bare } else { :ended })]
    "split" if texts == ["\n"] or texts == ["\r\n"] => [:file(origin, :bare)]
    "split" if extent is not :whole_file and @separator(node) is not none => [:row(node)]
    "isspace" => [:other(node)]
    else => @use_whole(node, [:line(origin, extent)])
  }
}

// A call's arguments, if each can only be one string literal.
fn Flow.texts(self, node: Node, call: Call) -> List<Text>? {
  if call.has_more { return none }
  var texts = List<Text>()
  for argument in call.arguments {
    [:other(made)] = @operand(node, argument.value) else return none
    :text(text) = @step(made.step).op else return none
    texts.push(text)
  }

  texts
}

// What a node splits at, if it's a call such as line.split(",").
pub fn Flow.separator(self, node: Node) -> Text? {
  :method("split", call) = @step(node.step).op else return none
  [text] = try @texts(node, call) else return none
  if text.size == 1 and separators.has(text[0]) { text } else { none }
}
