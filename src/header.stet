// Reads a header line into the names of its columns.
import csv

pub data Header { names: List<Text>, separator: Char }

pub type Problem = empty | several_lines | malformed(csv.ErrorKind)

pub fn Problem.message(self) -> Text {
  match self {
    :empty => "it names no column"
    :several_lines => "it has more than one line"
    :malformed(kind) => "{kind.message()}"
  }
}

// The separator may be a comma, a semicolon, a tab or a bar. Spaces around a name don't count.
pub fn parse(line: Str) -> Header {
  separator = csv.guess_separator(line)
  rows = csv.rows(line.trim_chars(line_ends), separator) catch e { fail Problem.malformed(e.kind) }
  if rows.size > 1 { fail Problem.several_lines }
  cells = rows.first() else fail Problem.empty
  Header { names: cells.map(cell => Text(cell.trim())), separator: Char(separator) }
}

const line_ends = ascii_set("\r\n")
