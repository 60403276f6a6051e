// Which column sits where in a row, under the old header and under the new one.

pub type Layout {
  pub readonly before: List<Text>,
  pub readonly after: List<Text>,
  moves: List<Size?>,  // where each old position went, if that's known
}
  claim @moves.size == @before.size
  // A position only ever moves to a column of the same name.
  claim every from in 0..@moves.size {
    if @moves[from] is some(to) { to < @after.size and @after[to] == @before[from] }
  }

// Why a position has no counterpart in the new layout.
pub type Obstacle =
  | removed(Text)
  | repeated(Text)  // Several columns share this name, so nothing says which went where.
  | outside         // The use doesn't fit the old layout.

fn only_position(names: [Text], name: Str) -> Size? {
  claim if result is some(at) { at < names.size and names[at] == name }
  claim (result is not none) == (names.count(each => each == name) == 1)

  if names.count(each => each == name) != 1 { return none }
  try names.find_where(each => each == name)
}

// Whether it's known where an old position went.
pub spec fn Layout.follows(self, from: Int) -> Bool { @moves.get(from) is some(some(_)) }

// The layout of a whole row.
pub fn Layout.between(before: [Text], after: [Text]) -> Layout {
  claim result.before == before and result.after == after

  // A name that each header has once is always followed, and no other is.
  claim every from, name in before {
    (result.moves[from] is not none)
      == (before.count(each => each == name) == 1 and after.count(each => each == name) == 1)
  }

  moves = before.map(name => {
    _ = try only_position(before, name)
    only_position(after, name)
  })

  Layout { before, after, moves }
}

// What Python's `names[index]` gives, or none where it raises IndexError.
pub spec fn name_at(names: [Text], index: Int) -> Text? {
  if index < 0 { names.get(names.size + index) } else { names.get(index) }
}

// Returns the index that now reaches what `index` did, counted from the same end.
pub fn Layout.new_index(self, index: Int) -> Int {
  claim if succeeds {
    name_at(@before, index) is some(name) and name_at(@after, result) == name
  }

  claim if succeeds { (result < 0) == (index < 0) }
  claim if name_at(@before, index) is some(name) and not @after.has(name) {
    fails :removed(missing) and missing == name
  }

  claim succeeds
    == (-@before.size <= index < @before.size
      and @moves[if index < 0 { @before.size + index } else { index }] is not none)

  from = if index < 0 { @before.size + index } else { index }
  if not (0 <= from < @before.size) { fail Obstacle.outside }
  to = @new_position(from)
  if index < 0 { to - @after.size } else { to }
}

pub fn Layout.new_positions(self, positions: [Size]) -> List<Size> {
  require positions.all(from => from < @before.size)
  claim succeeds == every from in positions { @follows(from) }
  claim if succeeds {
    every from in positions { @after.has(@before[from]) }
  }

  claim if succeeds {
    result.size == positions.size and every at, to in result { @moves[positions[at]] == to }
  }

  positions.map(from => @new_position(from))
}

fn Layout.new_position(self, from: Size) -> Size {
  require from < @before.size

  if @moves[from] is some(to) { return to }
  name = @before[from]
  fail if @after.has(name) { Obstacle.repeated(name) } else { Obstacle.removed(name) }
}

pub data Difference { added: List<Text>, removed: List<Text> }

pub fn Layout.difference(self) -> Difference {
  before = Set.of(@before)
  after = Set.of(@after)
  Difference { added: after.difference(before).keys(), removed: before.difference(after).keys() }
}

// Returns the layout of the shortest stretch of the new row that has all of the old columns in
// `start..stop`, and where it begins.
pub fn Layout.part(self, start: Size, stop: Size) -> (Layout, Size) {
  require start <= stop <= @before.size
  claim if succeeds {
    result.0.before == @before[start..stop]
      and @after.slice(result.1, result.1 + result.0.after.size) == result.0.after[..]
  }

  positions = @new_positions(List.filled_by(stop - start, offset => Size(start + offset)))
  (some(first), some(last)) = (positions.min(), positions.max())
    else return (Layout { before: [], after: [], moves: [] }, @after.size)

  moves = positions.map(to => some(Size(to - first)))
  (Layout { before: @before[start..stop], after: @after[first..=last], moves }, first)
}

pub fn Layout.is_unchanged(self) -> Bool {
  claim if result { @before == @after }

  @after.size == @before.size and every from in 0..@moves.size { @moves[from] == from }
}

// The layout of items that don't come from the client's file, and so have no names.
pub fn Layout.filler(size: Size) -> Layout {
  names = List.filled(size, Text(""))
  Layout { before: names, after: names, moves: List.filled_by(size, at => some(Size(at))) }
}

pub fn Layout.joined(self, next: Layout) -> Layout {
  claim result.before == @before + next.before and result.after == @after + next.after

  shifted = next.moves.map(move => move.map(to => Size(to + @after.size)))
  Layout { before: @before + next.before, after: @after + next.after, moves: @moves + shifted }
}
