test "names are split at the line's own separator" {
  separator = each(",", ";", "\t", "|")
  header = parse("date{separator}net amount{separator}vat")
  expect header.names == ["date", "net amount", "vat"]
  expect "{header.separator}" == separator
}

test "quotes, padding, a byte-order mark and a line ending aren't part of a name" {
  expect parse("\u{feff}id,\"name, full\", vat \r").names == ["id", "name, full", "vat"]
  expect parse("\"id\";\"a,b\"\r\n").names == ["id", "a,b"]
}

test "blank names, repeated names and years keep their places" {
  expect parse("a,,a,").names == ["a", "", "a", ""]
  expect parse("2025,2026,2027").names == ["2025", "2026", "2027"]
}

test "what isn't one header line is refused" {
  expect parse("") fails :empty
  expect parse("a,b\n1,2") fails :several_lines
  expect parse("a,\"b") fails :malformed(:unclosed_quote)
}

test "a header gives the names that were written, or is refused if one needed quotes" {
  (separator, inner) = (each(",", ";", "\t", "|"), each(",", ";", "\t", "|"))
  special = each("net{inner} EUR", "1{inner}5", "a{inner}b{inner}c{inner}d")
  names = each([special, "vat", "tip"], ["date", "vat", special], [special, special, special])
  in_quotes = names.map(name => if name == special { "\"{name}\"" } else { name })
  expect parse(in_quotes.join(separator)).names == names
  if inner != separator {
    expect parse(names.join(separator)) fails :several_separators
  }
}
