import ./test_helpers { grown, updated_script }

test "rows are found wherever a file's lines are split" {
  code = each(
    "with open(p) as f:\n  next(f)\n  for line in f: line.rstrip('\\n').split(',')[3]",
    "SEP = ','\nfor line in open(p).readlines()[1:]: line.split(SEP)[3]",
    "for line in open(p).read().strip().split('\\n'):\n  if line.strip(): line.split(',')[3]",
    "for line in path.read_text().splitlines(): line.split(',')[3]",
    "with path.open() as f: f.readline().split(',')[3]; f.close()",
    "import csv, contextlib\nwith contextlib.closing(open(p)) as f: next(csv.reader(f))[3]",
    "import csv, contextlib\nwith contextlib.nullcontext(open(p)) as f: next(csv.reader(f))[3]",
    "import csv, tqdm\nfor r in csv.reader(tqdm.tqdm(open(p), unit='line')): r[3]",
    "import fileinput\nfor line in fileinput.input(): line.split(',')[3]",
    "import csv, io\nfor r in csv.reader(io.StringIO(open(p).read())): r[3]",
    "import csv\nfor r in csv.reader(l.replace('\\0', '') for l in open(p) if l): r[3]",
  )

  expect updated_script(grown, code) == code.replace("[3]", "[4]")
}

test "a cell that's split isn't a row" {
  code = "for line in open(p): line.split(',')[3].split(',')[1]"
  expect updated_script(grown, code) == code.replace("[3]", "[4]")
}

test "other uses of the client's lines are reported" {
  use = each("line[11:20]", "line.split(',', 2)", "line.partition(',')", "out.write(line)")
  expect updated_script(grown, "for line in open(p): line.split(','); {use}")
    .ends_with("! {use}: uses the client's file or lines in a way that isn't followed")
}

test "a file that's split at something else isn't taken for the client's" {
  code = "for line in open(q): line.split(';')[1], line.split('=')[1]\nfor line in open(p): line.split(',')[3]"
  expect updated_script(grown, code) == code.replace("[3]", "[4]")
}

test "the client's lines aren't rewritten where they're split at something else" {
  expect updated_script(grown, "for line in open(p): line.split(','), line.split(';')[1]")
    .contains("line.split(';')[1]\n! line.split(';')[1]: it isn't known")
}

test "a new separator is reported where the lines are split" {
  expect updated_script("date;name;memo;net;vat", "for line in open(p): f(line.split(','))") == """
    for line in open(p): f(line.split(','))
    ! line.split(','): the file's separator was ",", and is now ";"
    """
}

test "a tab is named in words" {
  expect updated_script("date\tname", "for line in open(p): line.split(',')")
    .ends_with("is now a tab")
}

test "a separator that varies isn't trusted" {
  code = "for line in open(p):\n  line.split(',')\n  line.split(s)[1]\n  s = ',' if a else ';'"
  expect updated_script(grown, code).starts_with("{code}\n!")
}

test "a column that gains or loses the line's ending is reported" {
  (new_header, use) = each(("date,memo,net,vat,name", "r[1] == 'Ann'"), (grown, "float(r[4][:-1])"))
  expect updated_script(new_header, "for line in open(p): r = line.split(','); {use}")
    .contains("the line's ending")
}

test "a whole file that's split at commas isn't one row" {
  code = "open(p).read().split(',')[3:]"
  expect updated_script(grown, code).starts_with("{code}\n!")
}

test "the line's ending doesn't matter to a number, or to a target that's ignored" {
  use = each("float(r[4])", "_, name, *_ = r", "*start, _ = r", "list(map(str.strip, r))[4]")
  expect not updated_script(grown, "for line in open(p): r = line.split(','); {use}").contains("!")
}

test "rows aren't rewritten if their lines were altered on the way to the reader" {
  code = "import csv\nfor r in csv.reader('acme,' + line for line in open(p)): r[1]"
  expect updated_script(grown, code).starts_with("{code}\n! 'acme,' + line: uses the client's file")
}

test "raw uses are reported even if the file didn't come from open()" {
  code = each(
    "header = args.file.readline()\nfor r in csv.reader(args.file): header == 'a,b'",
    "header = p.read_bytes().splitlines()[0]\nfor r in csv.reader(p.open()): header == 'a,b'",
  )

  expect updated_script(grown, "import csv\n{code}")
    .contains("! header == 'a,b': uses the client's file")
}

test "a download isn't taken for altered lines because its address came from a file" {
  lines = each("fetch(config['url'])", "http.get(config.url).text.splitlines()", "job.file")
  code = "import csv\nclass Job: pass\njob = Job(f); config = load(open('c'))\nfor r in csv.reader({lines}): r[3]"
  expect updated_script(grown, code) == code.replace("3", "4")
}
