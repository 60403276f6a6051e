// Writes a moved slice, or the slices of a whole row, and keeps as much of the old text as it can.
import ./patch { Edit, Span }
import ./slices { Bounds }
import ./steps { Literals, Operand, Slicing }

// A slice whose bounds are literals or left out. `span` is all of it, in the script `source`.
pub data Written {
  source: [u8],
  span: Span,
  slicing: read Slicing,
  literals: Literals,
  bounds: Bounds,
}

spec fn Written.between(self, start: Int, end: Int) -> [u8] { @source.slice(start, end) else [] }

spec fn spelled(bound: Int?) -> [u8] {
  if bound is some(at) { signed_decimal(at) } else { [] }
}

// What's between the brackets once it has these bounds. A stride either stays or becomes 1.
spec fn Written.respelled(self, now: Bounds) -> [u8] {
  Literals { start, stop } = @literals
  (if now.start == @bounds.start { @between(start.start, start.end) } else { spelled(now.start) })
    + @between(start.end, stop.start)
    + (if now.stop == @bounds.stop { @between(stop.start, stop.end) } else { spelled(now.stop) })
    + (if now.stride == @bounds.stride { @between(stop.end, @slicing.bounds.end) } else { [] })
}

spec fn addition(row: [u8], piece: Bounds) -> [u8] {
  " + ".bytes + row + "[".bytes + spelled(piece.start) + ":".bytes + spelled(piece.stop) + "]".bytes
}

// Whether these edits turn the slice into the sum of these pieces.
pub spec fn Written.becomes(self, edits: [Edit], pieces: [Bounds]) -> Bool {
  if edits.is_empty() { return pieces == [@bounds] }
  first = pieces.first() else return false
  if edits.size > 1 or (first.stride != @bounds.stride and first.stride != 1) { return false }
  Edit { span, text } = edits[0]
  if pieces.size == 1 { return span == @slicing.bounds and text == @respelled(first) }
  name = @slicing.name else return false
  sum = @between(@span.start, @slicing.bounds.start)
    + @respelled(first)
    + @between(@slicing.bounds.end, @span.end)
    + pieces[1..].flat_map(piece => addition(@between(name.start, name.end), piece))

  span == @span
    and pieces[1..].all(piece => piece.stride == 1)
    and text == if @slicing.stands_alone { sum } else { "(".bytes + sum + ")".bytes }
}

// The first piece is written in place, and any others are added after it. That takes a row whose
// name can be repeated.
pub fn Written.edits(self, pieces: [Bounds]) -> List<Edit>? {
  require pieces.size > 0
  require pieces[0].stride == @bounds.stride or pieces[0].stride == 1
  require pieces[1..].all(piece => piece.stride == 1)
  claim (result is none) == (pieces.size > 1 and @slicing.name is none)
  claim if result is some(edits) { @becomes(edits, pieces) }

  if pieces == [@bounds] { return [] }
  first = @inside(pieces[0])
  if pieces.size == 1 { return [Edit { span: @slicing.bounds, text: first }] }
  name = try @slicing.name
  sum = @source[@span.start..@slicing.bounds.start]
    + first
    + @source[@slicing.bounds.end..@span.end]
    + pieces[1..].flat_map(piece => added(@source[name.start..name.end], piece))

  [Edit { span: @span, text: if @slicing.stands_alone { sum } else { concat(["(", sum, ")"]) } }]
}

fn Written.inside(self, now: Bounds) -> List<u8> {
  claim result == @respelled(now)

  Literals { start, stop } = @literals
  var text = List<u8>()
  text.extend(
    if now.start == @bounds.start { @source[start.start..start.end] } else { digits(now.start) }
  )
  text.extend(@source[start.end..stop.start])
  text.extend(
    if now.stop == @bounds.stop { @source[stop.start..stop.end] } else { digits(now.stop) }
  )
  if now.stride == @bounds.stride { text.extend(@source[stop.end..@slicing.bounds.end]) }
  text
}

fn added(row: [u8], piece: Bounds) -> List<u8> {
  claim result == addition(row, piece)

  concat([" + ", row, "[", digits(piece.start), ":", digits(piece.stop), "]"])
}

fn digits(bound: Int?) -> List<u8> {
  claim result == spelled(bound)

  if bound is some(at) { "{at}".into_bytes() } else { [] }
}

// A whole row or a list of them, which is at `span` in the script `source`. Its text is only added
// to, since other edits may be inside it.
pub data WholeText { source: [u8], span: Span, operand: read Operand }

// Whether these edits turn the row into the sum of these pieces, or the list into a generator of
// such sums.
pub spec fn WholeText.becomes(self, edits: [Edit], pieces: [Bounds]) -> Bool {
  row = @source.slice(@span.start, @span.end) else []
  match @operand.form {
    :fixed => false
    :iterable =>
      @is_between(edits, "(r".bytes + summed("r".bytes, pieces) + " for r in ".bytes, ")".bytes)
    :primary => pieces.size == 1 and @is_followed_by(edits, summed(row, pieces))
    :repeatable => if pieces.size == 1 or @operand.stands_alone {
      @is_followed_by(edits, summed(row, pieces))
    } else {
      @is_between(edits, "(".bytes, summed(row, pieces) + ")".bytes)
    }
  }
}

spec fn inserts(change: Edit, at: Int, text: [u8]) -> Bool {
  change.span.start == at and change.span.end == at and change.text == text
}

spec fn WholeText.is_followed_by(self, edits: [Edit], text: [u8]) -> Bool {
  edits.size == 1 and inserts(edits[0], @span.end, text)
}

spec fn WholeText.is_between(self, edits: [Edit], before: [u8], after: [u8]) -> Bool {
  edits.size == 2 and inserts(edits[0], @span.start, before) and inserts(edits[1], @span.end, after)
}

spec fn summed(row: [u8], pieces: [Bounds]) -> [u8] {
  first = pieces.first() else return []
  "[".bytes
    + spelled(first.start)
    + ":".bytes
    + spelled(first.stop)
    + "]".bytes
    + pieces[1..].flat_map(piece => addition(row, piece))
}

// Returns none if the text can't take that form.
pub fn WholeText.edits(self, pieces: [Bounds]) -> List<Edit>? {
  require pieces.size > 0
  require pieces.all(piece => piece.stride == 1)
  claim (result is none)
    == (@operand.form is :fixed or (@operand.form is :primary and pieces.size > 1))
  claim if result is some(edits) { @becomes(edits, pieces) }

  Span { start, end } = @span
  match @operand.form {
    :fixed => none
    :primary if pieces.size > 1 => none

    // What follows the `in` is worked out outside the generator, so it may have an `r` of its own.
    :iterable => [
      insertion(start, concat(["(r", subscripts("r", pieces), " for r in "])),
      insertion(end, ")"),
    ]
    :primary | :repeatable => {
      rest = subscripts(@source[start..end], pieces)
      if pieces.size == 1 or @operand.stands_alone { return [insertion(end, rest)] }
      [insertion(start, "("), insertion(end, concat([rest, ")"]))]
    }
  }
}

// What follows a row's name to make it the sum of these pieces.
fn subscripts(row: [u8], pieces: [Bounds]) -> List<u8> {
  require pieces.size > 0
  claim result == summed(row, pieces)

  concat(["[", digits(pieces[0].start), ":", digits(pieces[0].stop), "]"])
    + pieces[1..].flat_map(piece => added(row, piece))
}

fn insertion(at: Size, text: [u8]) -> Edit { Edit { span: Span { start: at, end: at }, text } }
