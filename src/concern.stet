// The reasons that a use may need a person's attention, and how each is worded.
import ./layout { Difference, Obstacle }

pub type Concern =
  | obstacle(Obstacle)
  | computed
  | shared_text(List<Text>)  // The columns that this use has to reach.
  | new_form(List<Text>)
  | whole_row(Difference)
  | new_length(Size, Size)
  | new_separator(Char, Char)
  | wrong_separator(Char, Char)  // The reader's, and the file's.
  | new_ending(Text, Text)  // The old last column, and the new one.
  | trimmed_away(Text)  // The column that's now at that end of the line.
  | raw_text  // The client's file or lines are used as something other than its table.
  | handover  // Its path goes to outside code, or to another program.
  | overwrite  // A call replaces it.
  | lost_at(Text)
  | names_removed
  | renamed_fields(List<Text>)  // The old names of the renamed columns.
  | renamed_cells(List<Text>)   // The old names of those that a use of the header reads.
  | dynamic
  | unknown_text
  | unknown_argument(Text)  // The function's name.
  | unused_position(Text)   // The column that it used to reach.

pub fn Concern.message(self) -> Text {
  match self {
    :obstacle(:removed(name)) => "uses \"{name}\", which the new file doesn't have"
    :obstacle(:repeated(name)) => "uses \"{name}\", and several columns have that name"
    :obstacle(:outside) => "doesn't fit the columns of the old header"
    :computed => "the position is worked out while the script runs"
    :shared_text(columns) =>
      "has to change to reach {listed(columns)}, but is shared with a use that needs something else"
    :new_form(columns) => "has to be written another way to reach {listed(columns)}"
    :whole_row(difference) => "uses the whole row, which {described(difference)}"
    :new_length(before, after) => "was {before}, and is now {after}"
    :new_separator(before, after) =>
      "the file's separator was {named(before)}, and is now {named(after)}"
    :wrong_separator(given, actual) =>
      "splits at {named(given)}, but the file's separator is {named(actual)}"
    :new_ending(before, after) =>
      "the line's ending was on \"{before}\", and is now on \"{after}\". Strip it before the split"
    :trimmed_away(name) => "trimming the line loses \"{name}\" when it's empty"
    :names_removed => "names a column that the new file doesn't have"
    :renamed_fields(columns) =>
      "takes its fields' names from the header, which no longer has {listed(columns)}"
    :renamed_cells(columns) => "uses the header, which renames {listed(columns)}"
    :dynamic => "can reach any variable, which isn't followed"
    :unknown_text =>
      "this may be a row, but the text's source isn't known. If so, name it with --row"
    :unknown_argument(function) =>
      "this may be a row, but nothing in these scripts calls {function}. If so, name it with --row"
    :unused_position(name) => "isn't used, but may be the position of \"{name}\""
    :raw_text | :handover | :overwrite =>
      "uses the client's file or lines in a way that isn't followed"
    :lost_at(place) => "it isn't known which column is where in this row, after {place}"
  }
}

pub fn listed(columns: [Text]) -> Text { columns.map(name => "\"{name}\"").join(", ") }

fn described(difference: Difference) -> Text {
  var parts = List<Text>()
  if not difference.added.is_empty() { parts.push("gains {listed(difference.added)}") }
  if not difference.removed.is_empty() { parts.push("loses {listed(difference.removed)}") }
  if parts.is_empty() { "is laid out differently" } else { parts.join(" and ") }
}

fn named(separator: Char) -> Text {
  if separator == '\t' { "a tab" } else { "\"{separator}\"" }
}
