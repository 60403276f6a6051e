import ./letters { layout }

// What goes between the brackets.
fn Bounds.text(self) -> Text {
  stride = if @stride == 1 { "" } else { ":{@stride}" }
  "{bound_text(@start)}:{bound_text(@stop)}{stride}"
}

fn bound_text(bound: Int?) -> Text {
  if bound is some(at) { "{at}" } else { "" }
}

fn moved(before: Str, after: Str, start: Int?, stop: Int?, stride: Stride = 1) -> Text {
  move(layout(before, after), Bounds { start, stop, stride }).map(piece => piece.text()).join(" + ")
}

test moved {
  "abcd", "xabcd", 1, 3            => "2:4"
  "abcd", "abcdx", 1, 3            => "1:3"
  "abcd", "abcdx", 2, none         => "2:4"
  "abcd", "xabcd", none, 2         => "1:3"
  "abcd", "abcdx", -2, none        => "-3:4"
  "abcd", "abcdx", 1, -1           => "1:-2"
  "abcd", "dabc", 1, -1            => "2:"
  "abcd", "abxcd", 1, none         => "1:2 + 3:5"
  "abcd", "acbd", 1, 3             => "2:3 + 1:2"
  "abcd", "abcdx", 4, none         => "0:0"
  "abcd", "xabcd", 0, none, 2      => "1::2"
  "abcd", "xabcdy", none, none, -1 => "4:0:-1"
}

test "a slice that holds a removed column isn't moved" {
  expect moved("abcd", "acd", 0, 3) fails :removed("b")
  expect moved("abcd", "acd", 2, none) == "1:"
}

// Python 3.11 gave these.
test "positions are Python's" {
  expect Bounds { start: -9, stop: 9, stride: 3 }.positions(5) == [0, 3]
  expect Bounds { start: 9, stop: -9, stride: -2 }.positions(5) == [4, 2, 0]
  expect Bounds { start: -2, stop: 0, stride: -1 }.positions(5) == [3, 2, 1]
  expect Bounds { start: 3, stop: 2 }.positions(5) == []
  expect Bounds { start: Int.min_value(), stride: Int.max_value() }.positions(5) == [0]
}

test "every small slice can be moved when no column is removed" {
  bounds: List<Int?> = [none, -6, -4, -3, -2, -1, 0, 1, 2, 3, 4, 6]
  shuffled = layout("abcd", each("xabcd", "abxcdy", "dcba", "bdxac"))
  for start in bounds {
    for stop in bounds {
      for stride in [1, 2, -1, -3] {
        expect move(shuffled, Bounds { start, stop, stride }).size > 0
      }
    }
  }
}
