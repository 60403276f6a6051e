import ./test_helpers { concern_texts, outcome }
import ./renames { Rename }
import ./update { Hints }

// The reports for a script whose old header was "a b c". The headers have spaces for their tabs.
fn reports(new_header: Str, code: Str, hints: Hints = Hints {}) -> List<Text> {
  sources = [("a.py", "import csv\n{code}".bytes)]
  concern_texts(outcome(new_header.replace(" ", "\t"), sources, hints, before: "a\tb\tc"))
}

const loses = ": trimming the line loses \""

// The columns that the split is reported to lose.
fn lost(new_header: Str, trim: Str) -> Text {
  split = "line.{trim}.split('\\t')"
  reports(new_header, "for line in open(p): {split}")
    .map(text => Text(text.trim_prefix("{split}{loses}").trim_suffix("\" when it's empty")))
    .join(" ")
}

test lost {
  "x a b c y", "strip()"       => "x y"
  "x a b c y", "lstrip()"      => "x"
  "x a b c y", "rstrip()"      => "y"
  "x a b c y", "strip(' \\n')" => ""
  "a x b c", "strip()"         => ""
  "c b a", "strip()"           => "a c"
  "a b", "strip()"             => "b"
  "a b c c", "strip()"         => "c"
  "b", "strip()"               => ""
}

test "csv.reader is the place where its trimmed lines are split" {
  call = "csv.reader((line.rstrip() for line in open(p)), delimiter='\\t')"
  expect reports("a b c x", call) == ["{call}{loses}x\" when it's empty"]
}

test "a renamed column that stays at its end isn't another one" {
  hints = Hints { renames: [Rename { from: "c", to: "z" }] }
  expect reports("a x b z", "for line in open(p): line.strip().split('\\t')", hints) == []
}

test "another table's lines may be trimmed" {
  code = "csv.reader(open('acme'), delimiter='\\t')\nfor l in open('rates'): l.strip().split('\\t')"
  expect reports("x a b c y", code, Hints { inputs: ["acme"] }) == []
}
