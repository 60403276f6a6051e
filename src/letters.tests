import ./layout { Layout }

// Makes a layout for a test, in which each letter is a column.
pub fn layout(before: Str, after: Str) -> Layout {
  Layout.between(before.char_list().map(c => "{c}"), after.char_list().map(c => "{c}"))
}
