// Rearranges the targets of an unpacking, such as `date, name, *rest = row`, for the new layout.
import ./layout { Layout, Obstacle }

// A target that's ignored only fills a place, as _ does.
pub data Target { is_starred: Bool = false, is_ignored: Bool = false }

// `order` has a target's number for each place, or none for a new filler.
// `rest` is the layout of what a starred target that isn't ignored is given.
pub data Arrangement { order: List<Size?>, rest: Layout? = none }

// Another target's column has moved in among those of the starred one.
pub data Tangled {}

// The index that Python gives the place `at`, if the place `star` is starred.
fn index_of(at: Int, star: Int?, places: Int) -> Int {
  if star is some(starred) and at > starred { at - places } else { at }
}

fn fits(places: Int, star: Int?, size: Int) -> Bool {
  if star is none { places == size } else { places - 1 <= size }
}

// Whether Python accepts the new order, and gives each plain target the column that it had.
pub fn keeps_columns(layout: Layout, targets: [Target], order: [Size?]) -> Bool {
  old_star = targets.find_where(target => target.is_starred)
  new_star = order.find_where(place => place is some(number) and number == old_star)
  if not fits(order.size, new_star, layout.after.size) { return false }
  for number, target in targets {
    if target.is_ignored { continue }
    at = order.find_where(place => place == number) else return false
    if target.is_starred { continue }
    moved = layout.new_index(index_of(number, old_star, targets.size)) catch _ { return false }
    given = index_of(at, new_star, order.size)
    if moved.floor_mod(layout.after.size) != given.floor_mod(layout.after.size) { return false }
  }

  true
}

pub fn arrange(layout: Layout, targets: [Target]) -> Arrangement {
  require targets.count(target => target.is_starred) <= 1
  claim if succeeds { keeps_columns(layout, targets, result.order) }

  arrangement = propose(layout, targets)
  if not keeps_columns(layout, targets, arrangement.order) {
    panic("each target is given the column that it had")
  }

  arrangement
}

fn propose(layout: Layout, targets: [Target]) -> Arrangement {
  star = targets.find_where(target => target.is_starred)
  if not fits(targets.size, star, layout.before.size) { fail Obstacle.outside }
  unchanged = List.filled_by(targets.size, number => some(Size(number)))
  is_rest_used = targets.any(target => target.is_starred and not target.is_ignored)
  if not is_rest_used and keeps_columns(layout, targets, unchanged) {
    return Arrangement { order: unchanged }
  }

  order = place_plain_targets(layout, targets, star)
  starred = star else return Arrangement { order }
  if not is_rest_used {
    return Arrangement { order: with_star(order, starred, longest_gap(order)) }
  }

  taken = (Size(starred), Size(layout.before.size - (targets.size - 1 - starred)))
  (rest, at) = layout.part(taken.0, taken.1)
  gap = (at, at + rest.after.size)
  if order[gap.0..gap.1].any(place => place is some(number) and not targets[number].is_ignored) {
    fail Tangled {}
  }

  Arrangement { order: with_star(order, starred, gap), rest }
}

// Returns a place for each new column.
fn place_plain_targets(layout: Layout, targets: [Target], star: Int?) -> List<Size?> {
  var order: List<Size?> = List.filled(layout.after.size, none)
  for number, target in targets {
    if target.is_starred { continue }
    index = layout.new_index(index_of(number, star, targets.size)) catch obstacle {
      if target.is_ignored { continue }
      fail obstacle
    }

    order[index.floor_mod(order.size)] = number
  }

  order
}

// Of several, it returns the last.
fn longest_gap(order: [Size?]) -> (Int, Int) {
  var longest = (order.size, order.size), start = 0
  for at, place in order {
    if place is not none {
      start = at + 1
    } else if at + 1 - start >= longest.1 - longest.0 {
      longest = (start, at + 1)
    }
  }

  longest
}

fn with_star(order: [Size?], star: Int, gap: (Int, Int)) -> List<Size?> {
  order[..gap.0] + [some(Size(star))] + order[gap.1..]
}
