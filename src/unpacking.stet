// Rearranges the targets of an unpacking, such as `date, name, *rest = row`, for the new layout.
import ./layout { Layout, Obstacle }

// A target that's ignored only fills a place, as _ does.
pub data Target { is_starred: Bool = false, is_ignored: Bool = false }

// `order` has a target's number for each place, or none for a new filler.
// `rest` is the layout of what a starred target that isn't ignored is given.
pub data Arrangement { order: List<Size?>, rest: Layout? = none }

// Another target's column has moved in among those of the starred one.
pub data Tangled {}

// The index that Python gives the place `at`, if the place `star` is starred.
fn index_of(at: Int, star: Int?, places: Int) -> Int {
  if star is some(starred) and at > starred { at - places } else { at }
}

// Whether a position in a row of this size goes to a target that isn't ignored.
pub fn is_used(targets: [Target], position: Size, size: Size) -> Bool {
  number = if targets.find_where(target => target.is_starred) is some(star) and position > star {
    max(star, position - size + targets.size)
  } else {
    position
  }

  targets.get(number) is some(target) and not target.is_ignored
}

fn fits(places: Int, star: Int?, size: Int) -> Bool {
  if star is none { places == size } else { places - 1 <= size }
}

pub spec fn star_of(targets: [Target]) -> Int? { targets.find_where(target => target.is_starred) }

// Where a target is in the new order.
spec fn place_of(order: [Size?], number: Int?) -> Int? {
  order.find_where(place => place is some(each) and each == number)
}

// The columns that Python gives to the place `at`, or none if the row doesn't fit.
pub spec fn given(names: [Text], places: Int, star: Int?, at: Int) -> [Text]? {
  starred = star else return if places == names.size { names.slice(at, at + 1) } else { none }
  extra = names.size - places
  if extra < -1 { return none }
  names.slice(
    if at > starred { at + extra } else { at },
    at + 1 + if at >= starred { extra } else { 0 },
  )
}

pub spec fn given_before(layout: Layout, targets: [Target], number: Int) -> [Text]? {
  given(layout.before, targets.size, star_of(targets), number)
}

pub spec fn given_after(layout: Layout, targets: [Target], order: [Size?], number: Int) -> [Text]? {
  given(layout.after, order.size, place_of(order, star_of(targets)), try place_of(order, number))
}

// Each plain target that's used gets the column that it had.
pub spec fn serves_plain_targets(layout: Layout, targets: [Target], order: [Size?]) -> Bool {
  every number, target in targets {
    target.is_ignored
      or target.is_starred
      or (given_before(layout, targets, number) is some(columns)
        and given_after(layout, targets, order, number) == columns)
  }
}

// Whether a target that's used was given a column that the new layout lacks.
pub spec fn needs_removed(layout: Layout, targets: [Target]) -> Bool {
  any number, target in targets {
    not target.is_ignored
      and given_before(layout, targets, number) is some(columns)
      and any name in columns { not layout.after.has(name) }
  }
}

// Whether Python accepts the new order, and gives each plain target the column that it had.
pub fn keeps_columns(layout: Layout, targets: [Target], order: [Size?]) -> Bool {
  claim if result and given_before(layout, targets, 0) is not none {
    serves_plain_targets(layout, targets, order)
  }

  old_star = targets.find_where(target => target.is_starred)
  new_star = order.find_where(place => place is some(number) and number == old_star)
  if not fits(order.size, new_star, layout.after.size) { return false }
  for number, target in targets {
    if target.is_ignored { continue }
    at = order.find_where(place => place == number) else return false
    if target.is_starred { continue }
    moved = layout.new_index(index_of(number, old_star, targets.size)) catch _ { return false }
    given = index_of(at, new_star, order.size)
    if moved.floor_mod(layout.after.size) != given.floor_mod(layout.after.size) { return false }
  }

  true
}

pub fn arrange(layout: Layout, targets: [Target]) -> Arrangement {
  require targets.count(target => target.is_starred) <= 1
  claim if succeeds { keeps_columns(layout, targets, result.order) }
  claim if succeeds { serves_plain_targets(layout, targets, result.order) }

  // A starred target that's used is followed, with the columns that it had and now has.
  claim if succeeds and star_of(targets) is some(star) and not targets[star].is_ignored {
    result.rest is some(rest)
      and given_before(layout, targets, star) == rest.before[..]
      and given_after(layout, targets, result.order, star) == rest.after[..]
  }

  claim if needs_removed(layout, targets) { fails }

  arrangement = propose(layout, targets)
  if not keeps_columns(layout, targets, arrangement.order) {
    panic("each target is given the column that it had")
  }

  arrangement
}

fn propose(layout: Layout, targets: [Target]) -> Arrangement {
  star = targets.find_where(target => target.is_starred)
  if not fits(targets.size, star, layout.before.size) { fail Obstacle.outside }
  unchanged = List.filled_by(targets.size, number => some(Size(number)))
  is_rest_used = targets.any(target => target.is_starred and not target.is_ignored)
  if not is_rest_used and keeps_columns(layout, targets, unchanged) {
    return Arrangement { order: unchanged }
  }

  order = place_plain_targets(layout, targets, star)
  starred = star else return Arrangement { order }
  if not is_rest_used {
    return Arrangement { order: with_star(order, starred, longest_gap(order)) }
  }

  taken = (Size(starred), Size(layout.before.size - (targets.size - 1 - starred)))
  (rest, at) = layout.part(taken.0, taken.1)
  gap = (at, at + rest.after.size)
  if order[gap.0..gap.1].any(place => place is some(number) and not targets[number].is_ignored) {
    fail Tangled {}
  }

  Arrangement { order: with_star(order, starred, gap), rest }
}

// Returns a place for each new column.
fn place_plain_targets(layout: Layout, targets: [Target], star: Int?) -> List<Size?> {
  claim if succeeds {
    result.size == layout.after.size and every place in result {
      if place is some(number) { number < targets.size and not targets[number].is_starred }
    }
  }

  var order: List<Size?> = List.filled(layout.after.size, none)
  for number, target in targets {
    if target.is_starred { continue }
    index = layout.new_index(index_of(number, star, targets.size)) catch obstacle {
      if target.is_ignored { continue }
      fail obstacle
    }

    order[index.floor_mod(order.size)] = number
  }

  order
}

// Of several, it returns the last.
fn longest_gap(order: [Size?]) -> (Int, Int) {
  var longest = (order.size, order.size), start = 0
  for at, place in order {
    if place is not none {
      start = at + 1
    } else if at + 1 - start >= longest.1 - longest.0 {
      longest = (start, at + 1)
    }
  }

  longest
}

fn with_star(order: [Size?], star: Int, gap: (Int, Int)) -> List<Size?> {
  claim result.size == order.size - (gap.1 - gap.0) + 1
  claim if not order.has(Size(star)) { place_of(result, star) == gap.0 }

  order[..gap.0] + [some(Size(star))] + order[gap.1..]
}
