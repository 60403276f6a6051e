import ./letters { layout }

// A word that starts with * is starred, and one that ends with _ is ignored.
fn arranged(before: Str, after: Str, pattern: Str) -> Text {
  words = pattern.words().list()
  targets = words.map(word => Target { is_starred: word.has('*'), is_ignored: word.has('_') })
  result = arrange(layout(before, after), targets)
  places = result.order.map(place => Text(if place is some(number) { words[number] } else { "_" }))
  places.join(" ") + if result.rest is some(rest) { " ({rest.after.join("")})" } else { "" }
}

test arranged {
  "abc", "axbcy", "a b c"  => "a _ b c _"
  "abc", "cab", "a b c"    => "c a b"
  "abc", "ac", "a b_ c"    => "a c"
  "abc", "abcxy", "a *_"   => "a *_"
  "abc", "xabc", "a *_"    => "_ a *_"
  "abc", "cba", "a *_ c"   => "c *_ a"
  "abc", "ba", "a b *_"    => "b a *_"
  "abc", "abcx", "a *rest" => "a *rest _ (bc)"
  "abc", "bxca", "a *rest" => "*rest a (bxc)"
  "ab", "xba", "a *rest b" => "_ b a *rest ()"
}

test "an unpacking that can't be rearranged says why" {
  expect arranged("abc", "ac", each("a b c", "a *rest")) fails Obstacle.removed("b")
  expect arranged("abc", "abcx", each("a b", "a b c d *_")) fails Obstacle.outside
  expect arranged("abc", "bac", "a *rest") fails Tangled {}
}

test "the check refuses a wrong order, a wrong count and a missing target" {
  targets = [Target {}, Target {}]
  grown = layout("ab", "axb")
  expect keeps_columns(grown, targets, [0, none, 1])
  expect not keeps_columns(grown, targets, [0, 1, none])
  expect not keeps_columns(grown, targets, [0, none, 1, none])
  expect not keeps_columns(grown, targets, [0, none, none])
}
