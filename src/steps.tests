import graph

test "scripts are read in their own encoding, with any line endings" {
  expect Python.check("") is none
  expect Python.check("\u{feff}x = '£'\r\nif x:\r  pass") is none
  expect Python.check(concat(["# coding: latin-1\nx = '", [0xa3], "'\n"])) is none
}

test "a script that Python can't read is refused, with its line" {
  expect Python.check("x = 1\nprint 'old'\n")?.line == 2
  expect Python.check(concat(["x = 1\n\ny = '", [0xa3], "'\n"]))
    == Unreadable { line: 3, reason: "the line isn't plain utf-8" }
  expect Python.check("# coding: nonsense\n") is not none
  expect Python.check("x = \u{0}") is not none
  expect Python.check("*a, *b = row") is not none
  expect Python.check("x = {"-".repeat(100_000)}1") is not none
}

// The numbers that may be the position in the script's last subscript.
fn positions(source: Str) -> List<Int> {
  steps = Python.lower([Script { name: "a.py", source: source.bytes }], [], false).steps
  last = steps.last_where(step => step.op is :index(_, _)) else panic("there's a subscript")
  :index(_, position) = last.op else panic("it's a subscript")
  sources = graph.reachable([position], id => match steps[id].op {
    :either(choices) => choices
    :load(variable) => steps.filter_map(step => {
      if step.op is :store(stored, value) and stored == variable { value } else { none }
    })
    else => []
  })

  sources
    .filter_map(id => if steps[id].op is :number(number) { number.value } else { none })
    .sorted()
}

test positions {
  "i = 1\ni = -2\nr[i]"                                     => [-2]
  "i = 1\nif c: i = 2\nr[i]"                                => [1, 2]
  "i = 1\nif c:\n  i = 2\n  raise E\nr[i]"                  => [1]
  "i = 1\nwhile c:\n  r[i]\n  i = 2"                        => [1, 2]
  "for x in y:\n  i = 1\n  if c: break\n  i = 2\nelse:\n  i = 3\nr[i]" => [1, 2, 3]
  "i = 1\ntry:\n  i = 2\n  f()\n  i = 3\nexcept E:\n  r[i]" => [1, 2, 3]
  "i = 1\ntry:\n  i = 2\nexcept E:\n  raise\nr[i]"          => [2]
  "i = 1\nwith suppress(E):\n  i = 2\nr[i]"                 => [1, 2]
  "i = 1\nmatch c:\n  case 0: i = 2\nr[i]"                  => [1, 2]
  "i = 1\nc and (i := 2)\nr[i]"                             => [1, 2]
  "i = 1\n[0 for i in y]\nr[i]"                             => [1]
  "i = 1\ndef f(i): r[i]"                                   => []
  "i = 1\ndef f(): r[i]\ni = 2"                             => [1, 2]
  "i = 1\ndef f():\n  global i\n  i = 2\nr[i]"              => [1, 2]
  "def f():\n  i = 1\n  def g():\n    nonlocal i\n    i = 2\n  r[i]" => [1, 2]
  "i = 1\nclass C:\n  i = 2\n  def f(self): r[i]"           => [1]
}

test "a long chain of operators doesn't exhaust Python's stack" {
  expect positions("r[1]{" + x".repeat(2500)}") == [1]
}
