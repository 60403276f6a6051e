// The columns that the user says have been renamed. No other column is taken as renamed.
import ./header { Header }
import ./layout { Layout, name_at }

pub data Rename { from: Text, to: Text }

// The text of an option that's refused, and why.
pub data Refusal { text: Text, problem: Problem }

pub type Problem =
  | no_equals_sign
  | empty_name
  | not_once_in_old(Text)
  | still_in_new(Text)
  | not_once_in_new(Text)
  | already_in_old(Text)
  | same_from(Text)
  | same_to(Text)

pub fn Refusal.message(self) -> Text {
  reason: Text = match @problem {
    :no_equals_sign => "it has no =. Write it as OLD=NEW"
    :empty_name => "a name is empty"
    :not_once_in_old(name) => "\"{name}\" isn't in the old header exactly once"
    :still_in_new(name) => "\"{name}\" is still in the new header"
    :not_once_in_new(name) => "\"{name}\" isn't in the new header exactly once"
    :already_in_old(name) => "\"{name}\" was already in the old header"
    :same_from(name) => "\"{name}\" is renamed twice"
    :same_to(name) => "two columns are renamed to \"{name}\""
  }

  "\"{@text}\": {reason}"
}

// Whether a rename is from a name that only the old header has, to one that only the new one has.
spec fn fits(rename: Rename, before: Header, after: Header) -> Bool {
  rename.from != ""
    and rename.to != ""
    and before.names.count(name => name == rename.from) == 1
    and not after.names.has(rename.from)
    and after.names.count(name => name == rename.to) == 1
    and not before.names.has(rename.to)
}

pub spec fn are_valid(renames: [Rename], before: Header, after: Header) -> Bool {
  every at, rename in renames {
    fits(rename, before, after) and every earlier in 0..at {
      renames[earlier].from != rename.from and renames[earlier].to != rename.to
    }
  }
}

// Reads options of the form OLD=NEW, and checks them against the headers and each other.
pub fn parse(texts: [Text], before: Header, after: Header) -> List<Rename> {
  // There's a rename for each option, and no other.
  claim if succeeds {
    result.size == texts.size and every at, text in texts { split(text) == result[at] }
  }

  claim if succeeds { are_valid(result, before, after) }

  // Options are only refused if one of them is bad.
  claim if every at, text in texts {
    split(text) is some(rename) and fits(rename, before, after) and every earlier in 0..at {
      split(texts[earlier]) is some(other) and other.from != rename.from and other.to != rename.to
    }
  } {
    succeeds
  }

  var renames = List<Rename>()
  for text in texts {
    rename = split(text) else fail Refusal { text, problem: :no_equals_sign }
    if problem_with(rename, renames, before, after) is some(problem) {
      fail Refusal { text, problem }
    }

    renames.push(rename)
  }

  renames
}

fn split(text: Str) -> Rename? {
  (from, to) = text.cut('=')
  Rename { from: from.trim(), to: (try to).trim() }
}

fn problem_with(rename: Rename, earlier: [Rename], before: Header, after: Header) -> Problem? {
  Rename { from, to } = rename
  if from.is_empty() or to.is_empty() { return :empty_name }
  if before.names.count(name => name == from) != 1 { return :not_once_in_old(from) }
  if after.names.has(from) { return :still_in_new(from) }
  if after.names.count(name => name == to) != 1 { return :not_once_in_new(to) }
  if before.names.has(to) { return :already_in_old(to) }
  if earlier.any(other => other.from == from) { return :same_from(from) }
  if earlier.any(other => other.to == to) { return :same_to(to) }
  none
}

// The names that the renamed columns had, in the old header's order.
pub fn old_names(before: Header, renames: [Rename]) -> List<Text> {
  before.names.filter(name => renames.any(rename => rename.from == name))
}

// The new header, with each renamed column under its old name, so that it's followed like any
// other.
pub fn with_old_names(after: Header, renames: [Rename]) -> Header {
  claim if renames.is_empty() { result == after }

  Header { ..after, names: after.names.map(name => old_name(renames, name)) }
}

fn old_name(renames: [Rename], name: Str) -> Text {
  if renames.first_where(rename => rename.to == name) is some(rename) { rename.from } else { name }
}

// Whether the user has said that these are the old and the new name of one column.
spec fn is_same_column(renames: [Rename], old_name: Text, new_name: Text) -> Bool {
  if any rename in renames { rename.from == old_name } {
    any rename in renames { rename.from == old_name and rename.to == new_name }
  } else {
    new_name == old_name
  }
}

// Every edit is proved to keep a column's name in the relabeled header. In the real one, that's the
// column that the user named for it, or else the one with its own name.
pub proof fn reaches_the_named_column(
  before: Header,
  after: Header,
  renames: [Rename],
  name: Text,
  index: Int,
) {
  require are_valid(renames, before, after), before.names.has(name)

  claim if name_at(with_old_names(after, renames).names, index) == name {
    name_at(after.names, index) is some(now) and is_same_column(renames, name, now)
  }
}

// A removed column stays removed, unless a rename names it.
pub proof fn nothing_else_is_renamed(after: Header, renames: [Rename], name: Text) {
  require not after.names.has(name), every rename in renames { rename.from != name }

  claim not with_old_names(after, renames).names.has(name)
}

// An index of a renamed column always has a new value, which reaches its new name.
pub proof fn is_always_followed(
  before: Header,
  after: Header,
  renames: [Rename],
  rename: Rename,
  index: Int,
) {
  require are_valid(renames, before, after), renames.has(rename)
  require name_at(before.names, index) == rename.from

  claim Layout.between(before.names, with_old_names(after, renames).names)
      .new_index(index) returns moved
    and name_at(after.names, moved) == rename.to
    and (moved < 0) == (index < 0)

  // The relabeled header has the old name just where the real one has the new, and so has it once.
  spec relabeled = with_old_names(after, renames).names
  prove relabeled.size == after.names.size
  prove every at, name in after.names { (relabeled[at] == rename.from) == (name == rename.to) }
  prove relabeled.count(name => name == rename.from) == after.names.count(name => name == rename.to)
}
