import ./letters { layout }

test "an index follows its column, from the same end" {
  grown = layout("abc", "axbcy")
  expect [0, 1, 2].map(index => grown.new_index(index)) == [0, 2, 3]
  expect [-1, -2, -3].map(index => grown.new_index(index)) == [-2, -3, -5]
  expect layout("abc", "cba").new_index(-1) == -3
}

test "an index with no counterpart says why" {
  expect layout("abc", "axc").new_index(each(1, -2)) fails :removed("b")
  expect layout("aba", "ab").new_index(0) fails :repeated("a")
  expect layout("ab", "aba").new_index(0) fails :repeated("a")
}

test "an index beyond the old row isn't moved" {
  index = each(3, -4, Int.min_value(), Int.max_value())
  expect layout("abc", "abcxy").new_index(index) fails :outside
}
