// Helpers for tests that run a short script through the whole job.
import ./header
import ./steps { Script }
import ./update { Hints, Outcome }

pub const old_header = "date,name,memo,net,vat"

// The new headers that tests choose from.
pub const grown = "date,branch,name,memo,net,vat,currency"
pub const reordered = "date,vat,memo,name,net"
pub const shrunk = "date,name,net,vat"
pub const longer = "date,name,memo,net,vat,currency"

// These two lines leave a row in `row`, and the others in `rows`.
const opening = "import csv, sys\nrows = csv.reader(sys.stdin); row = next(rows)\n"

pub const unfollowed = "uses the client's file or lines in a way that isn't followed"

pub fn outcome(
  new_header: Str,
  sources: [(Str, [u8])],
  hints: Hints = Hints {},
  before: Str = old_header,
) -> Outcome {
  scripts = sources.map(((name, source)) => Script { name, source })
  update.run(scripts, header.parse(before), header.parse(new_header), hints)
}

// Returns the edited script, followed by a line that starts with ! for each concern.
pub fn updated_script(new_header: Str, source: Str, hints: Hints = Hints {}) -> Text {
  shown(outcome(new_header, [("a.py", source.bytes)], hints))
}

// The same, for code that comes after the opening.
pub fn updated(new_header: Str, code: Str, hints: Hints = Hints {}) -> Text {
  updated_script(new_header, "{opening}{code}", hints).trim_prefix(opening)
}

// The same, with --whole-rows.
pub fn restored(new_header: Str, code: Str) -> Text {
  updated(new_header, code, Hints { whole_rows: true })
}

// Whether --whole-rows gives each row its old columns, and reports nothing. In the code, § is a row
// that becomes a bare sum, and $ is one that needs parentheses.
pub fn is_restored(code: Str) -> Bool {
  sum = "row[0:1] + row[2:6]"
  restored(grown, code.replace("§", "row").replace("$", "row"))
    == code.replace("§", sum).replace("$", "({sum})")
}

// Whether something is reported, and --whole-rows changes neither that nor the edits.
pub fn is_only_reported(new_header: Str, code: Str, hints: Hints = Hints {}) -> Bool {
  plain = updated(new_header, code, hints)
  plain.contains("\n! ") and updated(new_header, code, Hints { ..hints, whole_rows: true }) == plain
}

pub fn shown(outcome: Outcome) -> Text {
  sources = outcome.scripts.map(script => script.source.utf8_lossy())
  (sources + outcome.concerns.map(remark => "! {remark.text}")).join("\n")
}

pub fn concern_texts(outcome: Outcome) -> List<Text> {
  outcome.concerns.map(remark => copy remark.text)
}

// The code that's reported as not followed, and any other concern in full. The scripts have to have
// had one edit, which shows that the client's rows were found.
pub fn unfollowed_code(outcome: Outcome) -> List<Text> {
  expect outcome.changes.size == 1
  outcome.concerns.map(remark => Text(remark.text.trim_suffix(": {unfollowed}")))
}

// The tables that the user is asked to choose from, if any.
pub fn choices(source: Str) -> List<Text> {
  _ = outcome(grown, [("a.py", source.bytes)]) catch problem {
    return if problem is :several(lines) { lines } else { [] }
  }

  []
}
