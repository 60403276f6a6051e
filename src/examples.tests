// Helpers for tests that run a short script through the whole job.
import ./header
import ./steps { Script }
import ./update { Hints, Outcome }

pub const old_header = "date,name,memo,net,vat"

// The new headers that tests choose from.
pub const grown = "date,branch,name,memo,net,vat,currency"
pub const reordered = "date,vat,memo,name,net"
pub const shrunk = "date,name,net,vat"
pub const longer = "date,name,memo,net,vat,currency"

// Two lines that come before each example. They leave a row in `row`, and the others in `rows`.
const opening = "import csv, sys\nrows = csv.reader(sys.stdin); row = next(rows)\n"

pub fn outcome(new_header: Str, sources: [(Str, [u8])], hints: Hints = Hints {}) -> Outcome {
  scripts = sources.map(((name, source)) => Script { name, source })
  update.run(scripts, header.parse(old_header), header.parse(new_header), hints)
}

// Returns the edited code, followed by a line that starts with ! for each concern.
pub fn updated(new_header: Str, code: Str, hints: Hints = Hints {}) -> Text {
  shown(outcome(new_header, [("a.py", "{opening}{code}".bytes)], hints)).trim_prefix(opening)
}

// The same, with --whole-rows.
pub fn restored(new_header: Str, code: Str) -> Text {
  updated(new_header, code, Hints { whole_rows: true })
}

// Whether --whole-rows gives each row its old columns, and reports nothing. In the code, § is a row
// that becomes a bare sum, and $ is one that needs parentheses.
pub fn is_restored(code: Str) -> Bool {
  sum = "row[0:1] + row[2:6]"
  restored(grown, code.replace("§", "row").replace("$", "row"))
    == code.replace("§", sum).replace("$", "({sum})")
}

// Whether something is reported, and --whole-rows changes neither that nor the edits.
pub fn is_only_reported(new_header: Str, code: Str, hints: Hints = Hints {}) -> Bool {
  plain = updated(new_header, code, hints)
  plain.contains("\n! ") and updated(new_header, code, Hints { ..hints, whole_rows: true }) == plain
}

pub fn shown(outcome: Outcome) -> Text {
  sources = outcome.scripts.map(script => script.source.utf8_lossy())
  (sources + outcome.concerns.map(remark => "! {remark.text}")).join("\n")
}
