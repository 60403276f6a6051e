import ./test_helpers { grown, updated_script }
import ./update { Hints }

const start = """
  import contextlib, csv, dataclasses, fileinput, io, json, os, shutil, sys
  from pathlib import Path
  PATH = 'acme.csv'
  row = next(csv.reader(open(PATH)))

  """

// Whether the row's use is rewritten. If it isn't, it has to be reported.
fn is_rewritten(code: Str) -> Bool {
  result = updated_script(grown, "{start}{code}", Hints { whole_rows: true })
  is_edited = result.contains("row[0:1] + row[2:6]")
  expect is_edited != result.contains("uses the whole row")
  is_edited
}

// Ways to write a row to the open file f.
const ways: List<Text> = [
  "csv.writer(f).writerow(row)",
  "def save(out, row): out.writerow(row)\nsave(csv.writer(f), row)",
  "write = csv.writer(f).writerow; write(row + [fee])",
  "@dataclasses.dataclass\nclass Job: out: object\nJob(csv.writer(f)).out.writerow(row)",
  "csv.DictWriter(f, row).writeheader()",
  "print(*row, sep=',', file=f)",
  "json.dump(row, f)",
  "for cell in row: f.write(cell)",
  "csv.writer(f).writerow([cell[:9] for cell in row])",
  "csv.DictWriter(f, names).writerow(dict(zip(names, row)))",
  "f.write(','.join(row) + '\\n')",
  "line = ','.join(row); f.write(f'\{line.upper()}\\n')",
  "lines = []; lines.append('%s,%s' % tuple(row)); f.writelines(lines)",
  "lines = set(); lines.add(','.join(row)); f.write('\\n'.join(sorted(lines)))",
  "def save(*cells): f.write(','.join(cells))\nsave(*row)",
  "def save(a, b, c, d, e): print(a, e, file=f)\nsave(*row)",
  "@dataclasses.dataclass\nclass E: a: str\ncsv.writer(f).writerow(dataclasses.astuple(E(*row)))",
  "text = io.StringIO(); csv.writer(text).writerow(row); f.write(text.getvalue())",
  "print(*row, file=open('tmp', 'w')); shutil.copyfileobj(open('tmp'), f)",
  "with contextlib.redirect_stdout(f): print(*row)",
  "sys.stdout = f; print(*row)",
]

test "a row that's written back to the client's file is left" {
  file = each("open(PATH, 'w')", `open("acme.csv", 'a')`, "Path(PATH).open('w')")
  expect not is_rewritten("f = {file}\n{each(ways)}")
}

test "one that's written to another file is rewritten" {
  expect is_rewritten("f = open('ledger.csv', 'w')\n{each(ways)}")
}

test "a row is left if it reaches the client's file by that file's path" {
  way = each(
    "Path(X).write_text(','.join(row))",
    "csv.writer(open('tmp', 'w')).writerow(row); os.replace('tmp', X)",
    "csv.writer(open('tmp', 'w')).writerow(row); shutil.move(dst=X, src='tmp')",
    "tmp = Path('tmp'); tmp.write_text(','.join(row)); tmp.rename(X)",
  )

  expect not is_rewritten(way.replace("X", "PATH"))
  expect is_rewritten(way.replace("X", "'ledger.csv'"))
}

test "a row that's printed while a file is edited in place is left" {
  expect not is_rewritten("for line in fileinput.input(PATH, inplace=True): print(*row)")
}

test "a row's other uses are rewritten, beside a write to the client's file or a move of it" {
  beside = each("open(PATH, 'a').write('done')", "shutil.move(PATH, 'done')")
  expect is_rewritten("{beside}; print(PATH, *row, file=open('ledger.csv', 'w'))")
}
