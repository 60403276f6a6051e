// Replaces parts of a script. It works on bytes, so a script keeps its encoding and line endings.

pub data Span { start: Size, end: Size } where start <= end
pub data Edit { span: Span, text: List<u8> }

pub fn Span.covers(self, inner: Span) -> Bool { @start <= inner.start and inner.end <= @end }

// Where the last of the edits ends.
spec fn reach(edits: [Edit]) -> Int { edits.last()?.span.end else 0 }

// The edited text, as far as the end of the last edit.
spec fn edited(source: [u8], edits: [Edit]) -> [u8] {
  last = edits.last() else return []
  earlier = edits[..edits.size - 1]
  edited(source, earlier) + (source.slice(reach(earlier), last.span.start) else []) + last.text
}

// The source with each edit's text in place of its span.
pub spec fn patched(source: [u8], edits: [Edit]) -> [u8] {
  edited(source, edits) + (source.slice(reach(edits), source.size) else [])
}

pub fn apply(source: [u8], edits: [Edit]) -> List<u8> {
  require edits.all(change => change.span.end <= source.size)
  require every i in 1..edits.size { edits[i - 1].span.end <= edits[i].span.start }

  // Every byte outside the edits is kept, in order.
  claim result == patched(source, edits)
  claim if edits.is_empty() { result == source }

  var out = List<u8>(), copied = 0
  for at, change in edits {
    invariant copied == reach(edits[..at]) and out == edited(source, edits[..at])

    out.extend(source[copied..change.span.start])
    out.extend(change.text)
    copied = change.span.end
  }

  out.extend(source[copied..])
  out
}

test "edits may grow, shrink and touch, and the bytes around them needn't be UTF-8" {
  edits = [
    Edit { span: Span { start: 0, end: 1 }, text: "10".bytes },
    Edit { span: Span { start: 3, end: 5 }, text: "7".bytes },
    Edit { span: Span { start: 5, end: 5 }, text: "!".bytes },
  ]

  expect apply(concat(["9", [0xa3], " 12\r\n"]), edits) == concat(["10", [0xa3], " 7!\r\n"])
}
