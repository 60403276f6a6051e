// Runs scripts through the whole job, where the client now calls "name" "customer".
import ./test_helpers { grown, longer, old_header, reordered, shrunk, updated }
import ./renames { Rename }
import ./update { Hints }

// The header is given with the column's old name.
fn renamed(new_header: Str, code: Str, whole_rows: Bool = false) -> Text {
  hints = Hints { whole_rows, renames: [Rename { from: "name", to: "customer" }] }
  updated(new_header.replace("name", "customer"), code, hints)
}

// The examples start with the header in `row`. This puts another row there.
const later_row = "row = list(rows)[1]\n"

test "a renamed column is edited and reported just as one that has only moved" {
  new_header = each(grown, reordered, shrunk, longer, "date,memo,net,vat,name", "name;date;net")
  code = later_row + each(
    "row[1], row[-4], row[1:], row[-4:-2], row[::-1], row[n]",
    "a, b, c, d, e = row; _, *rest = row; rest[0]",
    "f(*row); print(row + [fee]); out.writerows(rows); len(row) == 5",
    "DATE = 0; NAME = 1; LAST = -4; row[DATE]",
    "for line in sys.stdin: r = line.split(','); r[1], r[4]",
  )

  whole_rows = each(false, true)
  expect renamed(new_header, code, whole_rows) == updated(new_header, code, Hints { whole_rows })
}

test "a column that's renamed where it stands needs no edit" {
  code =
    later_row + "row[1], row[-4], row[1:], row[n]; a, b, *c = row; print(row); A = 0; B = 1; row[A]"
  expect renamed(old_header, code, each(false, true)) == code
}

test "a renamed last column keeps the line's ending" {
  code = "for line in sys.stdin: line.split(',')[4]"
  hints = Hints { renames: [Rename { from: "vat", to: "tax" }] }
  expect updated("x,date,name,memo,net,tax", code, hints) == code.replace("4", "5")
}

test "a use by the old name is reported, even if no column has moved" {
  code = each("record['name']", "row.index('name')", "row[0:2] == ['date', 'name']")
  expect renamed(each(old_header, grown), code, each(false, true))
    .contains("\n! 'name': names a column that the new file doesn't have")
}

test "so is the old name in another case, unless the new header has that" {
  word = each("'NAME'", "'Name'")
  expect renamed(old_header, word)
    == "{word}\n! {word}: names a column that the new file doesn't have"
  hints = Hints { renames: [Rename { from: "name", to: "Name" }] }
  expect updated(old_header.replace("name", "Name"), "'Name'", hints) == "'Name'"
  expect renamed(shrunk, "'MEMO'") == "'MEMO'"
}

test "a string that spells the old header is reported" {
  line = each("'date,name,memo,net,vat'", `'"date", name,memo,net,vat\n'`)
  code = "{later_row}','.join(row) == {line}"
  expect renamed(old_header, code)
    == "{code}\n! {line}: names a column that the new file doesn't have"
  expect not updated(grown, line).contains("!")
}

const renamed_field = `takes its fields' names from the header, which no longer has "name"`

test "a record that takes its fields' names from the header is reported" {
  start = "import collections; from dataclasses import make_dataclass as make\n"
  call = each(
    "collections.namedtuple('R', row)",
    "collections.namedtuple('R', field_names=row[:2])",
    "make('R', [(c.lower(), str) for c in row])",
  )

  expect renamed(old_header, start + call, each(false, true))
    == "{start}{call}\n! {call}: {renamed_field}"
}

test "that record's header is still given its old columns, to match its rows" {
  code = "import collections; R = collections.namedtuple('R', §)\n{later_row}R._make(§)"
  expect renamed(longer, code.replace("§", "row"), whole_rows: true)
    == code.replace("§", "row[0:5]") + "\n! collections.namedtuple('R', row): {renamed_field}"
}

test "a record with names of its own, or another table's, isn't reported" {
  fields = each("'date name memo net vat'", "next(csv.reader(open('rates.csv')))")
  code = "{later_row}import collections; collections.namedtuple('R', {fields})(*row).name"
  hints = Hints { inputs: ["stdin"], renames: [Rename { from: "name", to: "customer" }] }
  expect updated(old_header.replace("name", "customer"), code, hints) == code
}
