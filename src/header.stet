// Reads a header line into the names of its columns.
import csv

pub data Header { names: List<Text>, separator: Char }

// The name that Python's index reaches, if any.
pub fn Header.column(self, index: Int) -> Text? {
  @names.get(if index < 0 { @names.size + index } else { index })
}

pub type Problem = empty | several_lines | several_separators | malformed(csv.ErrorKind)

pub fn Problem.message(self) -> Text {
  match self {
    :empty => "it names no column"
    :several_lines => "it has more than one line"
    :several_separators =>
      "it has more than one kind of separator. Put quotes around the names that hold one"
    :malformed(kind) => "{kind.message()}"
  }
}

// The separator may be a comma, a semicolon, a tab or a bar. Spaces around a name don't count.
pub fn parse(line: Str) -> Header {
  // No separator outside quotes is passed over in favor of another.
  claim if succeeds {
    every at in 0..line.size {
      if separates(line, at) { Char(line[at]) == result.separator }
    }
  }

  separator = separator_of(line)
  rows = csv.rows(line.trim_chars(line_ends), separator) catch e { fail Problem.malformed(e.kind) }
  if rows.size > 1 { fail Problem.several_lines }
  cells = rows.first() else fail Problem.empty
  Header { names: cells.map(cell => Text(cell.trim())), separator: Char(separator) }
}

// A line of one column has none, and counts as having commas.
fn separator_of(line: Str) -> csv.Separator {
  claim if succeeds {
    every at in 0..line.size {
      if separates(line, at) { line[at] == result }
    }
  }

  var found: csv.Separator? = none
  var is_quoted = false
  for at, byte in line.bytes {
    invariant is_quoted == (line.bytes[..at].count(each => each == '"') % 2 == 1)
    invariant every done in 0..at {
      if separates(line, done) { found == line[done] }
    }

    if byte == '"' { is_quoted = not is_quoted }
    if is_quoted or byte is not ',' | ';' | '\t' | '|' { continue }
    if found is some(earlier) and earlier != byte { fail Problem.several_separators }
    found = byte
  }

  found else ','
}

// Whether a byte is a separator that's outside quotes.
spec fn separates(line: Str, at: Int) -> Bool {
  line.get(at) is some(',' | ';' | '\t' | '|')
    and line.bytes[..at].count(byte => byte == '"') % 2 == 0
}

const line_ends = ascii_set("\r\n")
