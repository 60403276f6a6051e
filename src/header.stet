// Reads a header line into the names of its columns.
import csv

pub data Header { names: List<Text>, separator: Char }

pub type Problem = empty | several_lines | malformed(csv.ErrorKind)

pub fn Problem.message(self) -> Text {
  match self {
    :empty => "it names no column"
    :several_lines => "it has more than one line"
    :malformed(kind) => "{kind.message()}"
  }
}

// The separator may be a comma, a semicolon, a tab or a bar. Spaces around a name don't count.
pub fn parse(line: Str) -> Header {
  // No separator outside quotes is passed over in favor of another.
  claim if succeeds {
    every at in 0..line.size {
      if separates(line, at) { Char(line[at]) == result.separator }
    }
  }

  separator = csv.guess_separator(line)
  rows = csv.rows(line.trim_chars(line_ends), separator) catch e { fail Problem.malformed(e.kind) }
  if rows.size > 1 { fail Problem.several_lines }
  cells = rows.first() else fail Problem.empty
  Header { names: cells.map(cell => Text(cell.trim())), separator: Char(separator) }
}

// Whether a byte is a separator that's outside quotes.
spec fn separates(line: Str, at: Int) -> Bool {
  line.get(at) is some(',' | ';' | '\t' | '|')
    and line.bytes[..at].count(byte => byte == '"') % 2 == 0
}

const line_ends = ascii_set("\r\n")
