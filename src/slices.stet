// Moves a slice to the new layout, so that it gives exactly the columns that it gave before.
import ./layout { Layout }

pub type Stride = Int where it != 0
pub data Bounds { start: Int? = none, stop: Int? = none, stride: Stride = 1 }

// The positions that Python's slice takes from a list of this size.
pub fn Bounds.positions(self, size: Size) -> List<Size> {
  claim every at in result { at < size }

  (low, high) = if @stride > 0 { (0, Int(size)) } else { (-1, size - 1) }
  start = resolve(@start, size, low, high) else if @stride > 0 { low } else { high }
  stop = resolve(@stop, size, low, high) else if @stride > 0 { high } else { low }
  var positions = List<Size>()
  for at in 0..size {
    is_inside = if @stride > 0 { start <= at < stop } else { stop < at <= start }
    if is_inside and (at - start) % @stride == 0 { positions.push(at) }
  }

  if @stride < 0 { positions.reverse() }
  positions
}

fn resolve(bound: Int?, size: Size, low: Int, high: Int) -> Int? {
  at = try bound
  (if at < 0 { at + size } else { at }).clamp(low, high)
}

// The names that these slices give when they're joined.
pub fn names_in(names: [Text], pieces: [Bounds]) -> List<Text> {
  pieces.flat_map(piece => piece.positions(names.size)).map(at => names[at])
}

// Returns one slice if that will do, and otherwise several to be joined.
pub fn move(layout: Layout, bounds: Bounds) -> List<Bounds> {
  claim if succeeds {
    names_in(layout.after, result) == names_in(layout.before, [bounds])
  }

  claim if any at in bounds.positions(layout.before.size) {
    not layout.after.has(layout.before[at])
  } {
    fails
  }

  // Otherwise it's only refused for a name that's repeated.
  claim succeeds == every at in bounds.positions(layout.before.size) { layout.follows(at) }

  wanted = layout.new_positions(bounds.positions(layout.before.size))
  pieces = if one_slice(bounds, wanted, layout.after.size) is some(one) {
    [one]
  } else {
    runs(wanted)
  }

  if names_in(layout.after, pieces) != names_in(layout.before, [bounds]) {
    panic("a moved slice gives the same columns")
  }

  pieces
}

// Returns a slice for each run of neighbors among a row's old columns, or none if one isn't
// followed.
pub fn whole(layout: Layout) -> List<Bounds>? {
  claim if result is some(pieces) { names_in(layout.after, pieces) == layout.before }
  claim if any name in layout.before { not layout.after.has(name) } { result is none }
  claim (result is not none) == every at in 0..layout.before.size { layout.follows(at) }

  all = List.filled_by(layout.before.size, at => Size(at))
  pieces = runs(layout.new_positions(all) catch _ { return none })
  if names_in(layout.after, pieces) != layout.before {
    panic("a whole row's slices give its old columns")
  }

  pieces
}

// Keeps each bound that still works, and counts a changed one from the same end as before.
fn one_slice(bounds: Bounds, wanted: [Size], size: Size) -> Bounds? {
  if bounds.positions(size) == wanted { return bounds }
  (some(first), some(last)) = (wanted.first(), wanted.last())
    else return Bounds { start: 0, stop: 0 }

  for start in [bounds.start, restated(bounds.start, first, size)] {
    for stop in [bounds.stop, restated(bounds.stop, last + bounds.stride.sign(), size)] {
      candidate = Bounds { start, stop, stride: bounds.stride }
      if candidate.positions(size) == wanted { return candidate }
    }
  }

  none
}

// The place before the first column has no number, and nor has the end, counted from the end.
fn restated(bound: Int?, position: Int, size: Size) -> Int? {
  if position < 0 { return none }
  if not (bound is some(at) and at < 0) { return position }
  if position == size { none } else { position - size }
}

fn runs(positions: [Size]) -> List<Bounds> {
  var pieces = List<Bounds>()
  for at in positions {
    if edit pieces.last() is some(last) and last.stop == at {
      last.stop = at + 1
    } else {
      pieces.push(Bounds { start: at, stop: at + 1 })
    }
  }

  pieces
}
