import ./test_helpers { grown, outcome, unfollowed_code }
import ./update { Hints }

const head = """
  import csv, fileinput, ftplib, io, os, shutil, sys, threading, urllib.request, settings, sheets
  from pathlib import Path
  """

// What's reported in a script that reads the client's rows, and then runs `code`.
fn reported(rows: Str, code: Str, hints: Hints = Hints {}) -> List<Text> {
  source = "{head}\nfor row in {rows}: row[1]\n{code}"
  unfollowed_code(outcome(grown, [("a.py", source.bytes)], hints))
}

const calls: List<Text> = [
  "os.replace('tmp', X)",
  "Path('tmp').rename(X)",
  "Path(X).write_text(text)",
  "urllib.request.urlretrieve(url, X)",
  "fileinput.input(X, inplace=flag)",
  "threading.Thread(target=shutil.move, args=('tmp', X))",
  "Path(X).open('w')",
  "open(X, mode='wb')",
]

test "a call that writes over the client's file is reported once, however its path is written" {
  (path, again, another) = each(
    ("'acme.csv'", `"acme.csv"`, "'./acme.csv'"),
    ("sys.argv[1]", "sys.argv[ 1 ]", "sys.argv[2]"),
    ("args.export", "args.export", "args.done"),
    ("settings.EXPORT", "settings.EXPORT", "settings.DONE"),
  )

  (rows, call) = ("csv.reader(open({path}))", each(calls))
  hints = Hints { whole_rows: each(false, true) }
  expect reported(rows, call.replace("X", again), hints) == [call.replace("X", again)]
  expect reported(rows, call.replace("X", another), hints) == []
}

test "so is one that writes over the path that unseen code loads the rows from" {
  rows = each("sheets.load('acme').active.rows", "csv.reader(io.TextIOWrapper(io.FileIO('acme')))")
  saves: List<Text> = [
    "sheets.load(X).save(X)",
    "frame.to_csv(X, index=False)",
    "Path(X).write_bytes(data)",
  ]
  (call, hints) = (each(calls + saves), Hints { row_names: ["row"] })
  expect reported(rows, call.replace("X", "'acme'"), hints) == [call.replace("X", "'acme'")]
  expect reported(rows, call.replace("X", "'done'"), hints) == []
}

fn reported_for_argument(code: Str) -> Text {
  reported("csv.reader(open(sys.argv[1]))", code.replace("X", "sys.argv[1]"))
    .join("; ")
    .replace("sys.argv[1]", "X")
}

test reported_for_argument {
  "open(X, 'w').write(text)"                               => "open(X, 'w').write(text)"
  "f = open(X, 'r+'); f.write(text)"                       => "f.write(text)"
  "csv.reader(open(X, 'r+'))"                              => ""
  "f = open(X); os.replace('tmp', f.name)"                 => "os.replace('tmp', f.name)"
  "fileinput.input(sys.argv[1:], inplace=True)"            => "fileinput.input(sys.argv[1:], inplace=True)"
  "fileinput.input(sys.argv[2:], inplace=True)"            => ""
  "fileinput.input(inplace=True)"                          => "fileinput.input(inplace=True)"
  "shutil.copy(X, X + args.suffix)"                        => ""
  "Path(X).replace('done'); os.rename(X, 'done')"          => ""
  "threading.Thread(target=shutil.move, args=(X, 'done'))" => ""
  "ftplib.FTP().rename(X, 'done'); 'a b'.replace('b', X)"  => ""
}

test "a table that's left out may be written over" {
  code = "csv.reader(open('rates'))\nos.replace('a', 'rates'); os.replace('b', 'acme')"
  expect reported("csv.reader(open('acme'))", code, Hints { inputs: ["acme"] })
    == ["os.replace('b', 'acme')"]
}
