// Searches from one value to the next, as graph.reachable does, but stops as soon as it succeeds.

// What a look at one value shows.
pub type Lead<T> =
  | found
  | on_to(List<T>)  // These are to be looked at too.
  | dead_end

// Whether any value that `starts` lead to is the one that's wanted. Each is looked at just once,
// nearest first.
pub fn finds<T: Key + Copy + Owned>(starts: [T], look: fn(T) -> Lead<T>) -> Bool {
  var reached = Set.of(starts), at = 0
  while at < reached.size {
    match look(reached.key_at(at)) {
      :found => return true
      :on_to(more) => reached.extend(more)
      :dead_end => {}
    }

    at += 1
  }

  false
}

test "a search goes around a cycle once, and no further than what it finds" {
  (wanted, expected): (Int, List<Int>) = each((2, [0, 1, 2]), (9, [0, 1, 2, 3, 4]))
  var seen = List<Int>()
  is_found = finds([0], number => {
    seen.push(number)
    if number == wanted {
      :found
    } else if number == 4 {
      :dead_end
    } else {
      :on_to([0, number + 1])
    }
  })

  expect is_found == (wanted == 2) and seen == expected
}
