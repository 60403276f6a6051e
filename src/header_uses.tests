import ./test_helpers { grown, old_header, updated }
import ./renames { Rename }
import ./update { Hints }

const both = [Rename { from: "name", to: "customer" }, Rename { from: "vat", to: "tax" }]

// The reports where two columns are renamed. The header starts in `row`.
fn reports(code: Str, new_header: Str = old_header, hints: Hints = Hints {}) -> Text {
  renamed = new_header.replace("name", "customer").replace("vat", "tax")
  updated(renamed, code, Hints { ..hints, renames: both })
    .lines()
    .filter_map(line => line.strip_prefix("! "))
    .join("; ")
    .replace(": uses the header, which renames", "")
    .replace("\"", "")
}

test reports {
  "row[1], row[-1], row[0], row[2:4]"              => "row[1] name; row[-1] vat"
  "tail = row[3:]; print(tail, tail[1])"           => "row[3:] vat"
  "_, a, *_ = row; b, _, c, *_ = row"              => "_, a, *_ name"
  "_, _, *rest = row; print(rest)"                 => "_, _, *rest vat"
  "row[n]; row[:n]"                                => "row[n] name, vat; row[:n] name, vat"
  "out.writerow(row + ['fee'])"                    => "out.writerow(row + ['fee']) name, vat"
  "for cell in row: pass"                          => "row name, vat"
  "len(row), bool(row); next(rows); row[1] = 'a'"  => ""
  "row[1] += 'a'"                                  => "row[1] name"
  "row.append('fee'); row[0], row[1], row[-3]"     => "row[1] name; row[-3] name, vat"
  "def f(r): r[1]\nf(row)\nfor r in rows: f(r)"    => "r[1] name"
  "for r in rows: print(r, r[1])"                  => ""
  "top = [r[1:] for r in rows][0]; top[0], top[1]" => "top[0] name"
  "sorted(rows, key=len)[0][1]"                    => ""
  "for l in sys.stdin: next(csv.reader([l]))[1]"   => ""
  "next(csv.reader([next(sys.stdin)]))[1]"         => "next(csv.reader([next(sys.stdin)]))[1] name"
  "sys.stdin.readlines()[1:][0].split(',')[1]"     => ""
}

test "a use that's already reported isn't reported again, though another inside it is" {
  expect reports("print(row, row[1])", grown)
    == "print(row, row[1]): uses the whole row, which gains branch, currency; row[1] name"
}

test "another table's header isn't reported" {
  code = "print(next(csv.reader(open('rates'))), open('rates').readline().split(','))"
  expect reports(code, old_header, Hints { inputs: ["stdin"] }) == ""
}

test "a row that --row names may be the header" {
  hints = Hints { row_names: ["top", "r"], inputs: ["the name"] }
  code = "top, *rest = load(); top[1]\nfor r, n in pairs(): r[1]"
  expect reports(code, old_header, hints) == "top[1] name"
}
