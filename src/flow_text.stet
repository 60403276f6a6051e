// Follows a file's text until it's split into rows.
part of flow

const separators = ascii_set(",;\t|")

fn Flow.open(edit self, node: Node, path: Shape) -> Shape? {
  match path {
    :nothing => none
    :other(made) => :file(made, Extent {})
    else => {
      _ = @use_whole(node, [path])
      :file(node, Extent {})
    }
  }
}

fn Flow.file_method(
  edit self,
  node: Node,
  origin: Node,
  extent: Extent,
  name: Str,
  call: Call,
) -> List<Shape> {
  _ = @use_whole(node, @arguments(node, call))
  match name {
    "read" => [:line(origin, Extent { ..extent, piece: :whole_file })]
    "readline" | "pop" => [:line(origin, extent)]
    "readlines" => [:file(origin, extent)]
    "close" | "seek" | "tell" => [:other(node)]
    else => @use_whole(node, [:file(origin, extent)])
  }
}

fn Flow.line_method(
  edit self,
  node: Node,
  origin: Node,
  extent: Extent,
  name: Str,
  call: Call,
) -> List<Shape> {
  _ = @use_whole(node, @arguments(node, call))

  // What the call does depends on its arguments, so it waits for them.
  if call.arguments.any(argument => @operand(node, argument.value).is_empty()) { return [] }
  if @only_tidies(node, name, call) {
    is_bared = extent.piece is :ended and @strips_ending(node, name, call)
    stripped = extent.stripped.with_those_of(@ends_losing(node, '\t'))
    return [:line(origin, Extent { piece: if is_bared { :bare } else { extent.piece }, stripped })]
  }

  if @splits_lines(node, name, call) {
    keeps_endings = name == "splitlines" and not call.arguments.is_empty()
    return [:file(origin, Extent { ..extent, piece: if keeps_endings { :ended } else { :bare } })]
  }

  match name {
    "split" if extent.piece is not :whole_file and @separator(node) is not none => [:row(node)]
    "isspace" => [:other(node)]
    else => @use_whole(node, [:line(origin, extent)])
  }
}

fn Flow.only_tidies(self, node: Node, name: Str, call: Call) -> Bool {
  name is "strip" | "lstrip" | "rstrip" | "replace" | "removeprefix" | "removesuffix" | "lower"
      | "upper" | "decode"
    and @texts(node, call) is some(texts)
    and texts.all(text => text.find_in(separators) is none)
}

fn Flow.strips_ending(self, node: Node, name: Str, call: Call) -> Bool {
  name is "strip" | "rstrip" | "replace" | "removesuffix"
    and @texts(node, call) is some(texts)
    and (texts.is_empty() or texts[0].contains("\n"))
}

// The ends of a text that a node may take this separator off, if it's a call such as line.strip().
pub fn Flow.ends_losing(self, node: Node, separator: Char) -> Ends {
  :method(name, call) = @step(node.step).op else return Ends {}
  texts = @texts(node, call) else return Ends {}
  is_taken = if texts.first() is some(text) {
    text.contains("{separator}")
  } else {
    separator == '\t'
  }

  Ends {
    first: is_taken and name is "strip" | "lstrip" | "removeprefix",
    last: is_taken and name is "strip" | "rstrip" | "removesuffix",
  }
}

fn Flow.splits_lines(self, node: Node, name: Str, call: Call) -> Bool {
  texts = @texts(node, call)
  name == "splitlines" or (name == "split" and (texts == ["\n"] or texts == ["\r\n"]))
}

// A call's arguments, if each can only be one string literal.
fn Flow.texts(self, node: Node, call: Call) -> List<Text>? {
  if call.has_more() { return none }
  var texts = List<Text>()
  for argument in call.arguments {
    [:other(made)] = @operand(node, argument.value) else return none
    :text(text) = @step(made.step).op else return none
    texts.push(text)
  }

  texts
}

// What a node splits at, if it's a call such as line.split(",").
pub fn Flow.separator(self, node: Node) -> Text? {
  :method("split", call) = @step(node.step).op else return none
  [text] = try @texts(node, call) else return none
  if text.size == 1 and separators.has(text[0]) { text } else { none }
}
