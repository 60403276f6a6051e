// The columns that the user says have been renamed. No other column is taken as renamed.
import ./header { Header }

pub data Rename { from: Text, to: Text }

// The text of an option that's refused, and why.
pub data Refusal { text: Text, problem: Problem }

pub type Problem =
  | no_equals_sign
  | empty_name
  | not_once_in_old(Text)
  | still_in_new(Text)
  | not_once_in_new(Text)
  | already_in_old(Text)
  | same_from(Text)
  | same_to(Text)

pub fn Refusal.message(self) -> Text {
  reason: Text = match @problem {
    :no_equals_sign => "it has no =. Write it as OLD=NEW"
    :empty_name => "a name is empty"
    :not_once_in_old(name) => "\"{name}\" isn't in the old header exactly once"
    :still_in_new(name) => "\"{name}\" is still in the new header"
    :not_once_in_new(name) => "\"{name}\" isn't in the new header exactly once"
    :already_in_old(name) => "\"{name}\" was already in the old header"
    :same_from(name) => "\"{name}\" is renamed twice"
    :same_to(name) => "two columns are renamed to \"{name}\""
  }

  "\"{@text}\": {reason}"
}

// Reads options of the form OLD=NEW, and checks them against the headers and each other.
pub fn parse(texts: [Text], before: Header, after: Header) -> List<Rename> {
  var renames = List<Rename>()
  for text in texts {
    rename = split(text) else fail Refusal { text, problem: :no_equals_sign }
    if problem_with(rename, renames, before, after) is some(problem) {
      fail Refusal { text, problem }
    }

    renames.push(rename)
  }

  renames
}

fn split(text: Str) -> Rename? {
  (from, to) = text.cut('=')
  Rename { from: from.trim(), to: (try to).trim() }
}

fn problem_with(rename: Rename, earlier: [Rename], before: Header, after: Header) -> Problem? {
  Rename { from, to } = rename
  if from.is_empty() or to.is_empty() { return :empty_name }
  if before.names.count(name => name == from) != 1 { return :not_once_in_old(from) }
  if after.names.has(from) { return :still_in_new(from) }
  if after.names.count(name => name == to) != 1 { return :not_once_in_new(to) }
  if before.names.has(to) { return :already_in_old(to) }
  if earlier.any(other => other.from == from) { return :same_from(from) }
  if earlier.any(other => other.to == to) { return :same_to(to) }
  none
}

// The new header, with each renamed column under its old name, so that it's followed like any
// other.
pub fn with_old_names(after: Header, renames: [Rename]) -> Header {
  Header { ..after, names: after.names.map(name => old_name(renames, name)) }
}

fn old_name(renames: [Rename], name: Str) -> Text {
  if renames.first_where(rename => rename.to == name) is some(rename) { rename.from } else { name }
}
