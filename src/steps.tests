test "scripts are read in their own encoding, with any line endings" {
  expect Python.check("") is none
  expect Python.check("\u{feff}x = '£'\r\nif x:\r  pass") is none
  expect Python.check(concat(["# coding: latin-1\nx = '", [0xa3], "'\n"])) is none
}

test "a script that Python can't read is refused, with its line" {
  expect Python.check("x = 1\nprint 'old'\n")?.line == 2
  expect Python.check(concat(["x = 1\n\ny = '", [0xa3], "'\n"]))
    == Unreadable { line: 3, reason: "the line isn't plain utf-8" }
  expect Python.check("# coding: nonsense\n") is not none
  expect Python.check("x = \u{0}") is not none
  expect Python.check("x = {"-".repeat(100_000)}1") is not none
}
