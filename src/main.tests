// These tests run the real main on a simulated machine.
import server/scenarios { CommandResult, read_file, run_command, write_file }

const intake = "import csv, sys\nfor row in csv.reader(sys.stdin):\n    print(row[1], row[-1])\n"

fn with_tool(scene: fn()) {
  scenarios.run(main, autostart: false, files: [("jobs/intake.py", intake)], scene)
}

fn refusal(message: Str) -> CommandResult {
  CommandResult { exit_code: 2, stderr: "renumber: {message}\n" }
}

test "the edited script is saved, and the original is kept" with scenarios {
  with_tool(() => {
    result = run_command("--old a,b,c --new a,x,b,c,y --out new jobs/intake.py")
    expect result.exit_code == 0 and result.stderr == ""
    expect result.stdout == """
      Taken as the client's file:
        sys.stdin

      Rewritten:
        intake.py:3: row[1] -> row[2] ("b")
        intake.py:3: row[-1] -> row[-2] ("c")

      2 rewritten, 0 to look at

      """

    expect read_file("new/intake.py") == intake.replace("row[1], row[-1]", "row[2], row[-2]")
    expect read_file("jobs/intake.py") == intake
  })
}

test "a use that needs attention gives exit code 1" with scenarios {
  with_tool(() => {
    result = run_command("--old a,b,c --new a,c jobs/intake.py")
    expect result.exit_code == 1
    expect result.stdout.contains("Needs attention:\n  intake.py:3: row[1]: uses \"b\"")
  })
}

test "identical headers give a copy" with scenarios {
  with_tool(() => {
    expect run_command("--old a,a --new a,a -o new jobs/intake.py")
      == CommandResult { stdout: "0 rewritten, 0 to look at\n" }
    expect read_file("new/intake.py") == intake
  })
}

test "an original is never overwritten" with scenarios {
  with_tool(() => {
    expect run_command("--old a,b --new b,a -o {each("jobs", "./jobs/")} jobs/intake.py")
      == refusal("--out would overwrite jobs/intake.py")
    expect read_file("jobs/intake.py") == intake
  })
}

test "bad input is refused before anything is written" with scenarios {
  with_tool(() => {
    write_file("intake.py", "")
    write_file("rates.py", "import csv\ncsv.reader(open('rates.csv'))")
    start = "-o new jobs/intake.py --old a,b"
    expect run_command("{start} --new ''") == refusal("--new: it names no column")
    expect run_command("{start} --new b,a x.py") == refusal("\"x.py\": no such file or folder")
    expect run_command("{start} --new b,a intake.py")
      == refusal("two scripts are named intake.py, so give them in separate runs")
    expect run_command("{start} --new b,a rates.py").stderr
      .ends_with("below\n  sys.stdin\n  'rates.csv'\n")
    expect run_command("{start} --new b,a --input acme")
      == refusal("--input acme matches no table that the scripts read\n  sys.stdin")
    expect read_file("new/intake.py") is none
  })
}

test "a folder that can't be written gives exit code 3" with scenarios {
  with_tool(() => {
    write_file("new", "a file")
    expect run_command("--old a,b --new b,a -o new jobs/intake.py").exit_code == 3
  })
}

test "--row names a variable that holds rows" with scenarios {
  with_tool(() => {
    write_file("hook.py", "def on_row(cells): return cells[0]")
    expect run_command("--old a,b --new b,a --row cells -o new hook.py").exit_code == 0
    expect read_file("new/hook.py") == "def on_row(cells): return cells[1]"
  })
}

const headers = "--old date,name,net --new date,branch,name,net,currency"

const inbox = """
  import csv, glob
  def import_acme(path):
      for row in csv.reader(open(path)):
          print(row[1])
  def import_birch(path):
      for row in csv.reader(open(path)):
          print(row[2])
  for path in glob.glob("inbox/*.csv"):
      if "acme" in path:
          import_acme(path)
      else:
          import_birch(path)

  """

const several = "the scripts read several tables. Give --input part of the client's line below"

test "two importers that are handed a folder's entries are two tables" with scenarios {
  with_tool(() => {
    write_file("inbox.py", inbox)
    expect run_command("{headers} -o new inbox.py") == refusal("""
      {several}
        glob.glob("inbox/*.csv") at inbox.py:8 (read at inbox.py:3)
        glob.glob("inbox/*.csv") at inbox.py:8 (read at inbox.py:6)
      """)
    expect read_file("new/inbox.py") is none
  })
}

test "--input chooses one importer, and the other is left alone" with scenarios {
  with_tool(() => {
    write_file("inbox.py", inbox)
    stdout = """
      Taken as the client's file:
        glob.glob("inbox/*.csv") at inbox.py:8 (read at inbox.py:3)

      Rewritten:
        inbox.py:4: row[1] -> row[2] ("name")

      1 rewritten, 0 to look at

      """

    expect run_command("{headers} --input 'read at inbox.py:3' -o new inbox.py")
      == CommandResult { stdout }
    expect read_file("new/inbox.py") == inbox.replace("row[1]", "row[2]")
  })
}

test "a shared reading helper is a table for each place that calls it" with scenarios {
  with_tool(() => {
    write_file(
      "inbox.py",
      """
        import csv, sys
        def load(path):
            return list(csv.reader(open(path)))
        for path in sys.argv[1:]:
            if "acme" in path:
                print([row[1] for row in load(path)])
            else:
                print([row[2] for row in load(path)])

        """,
    )

    expect run_command("{headers} inbox.py") == refusal("""
      {several}
        sys.argv[1:] at inbox.py:4 (read at inbox.py:3, from load(path) at inbox.py:6)
        sys.argv[1:] at inbox.py:4 (read at inbox.py:3, from load(path) at inbox.py:8)
      """)
  })
}

test "a folder's entries that are read in one place are one table" with scenarios {
  with_tool(() => {
    write_file(
      "months.py",
      """
        import csv, glob
        for path in glob.glob("acme/*.csv"):
            for row in csv.reader(open(path)):
                print(row[1], row[-1])

        """,
    )

    stdout = """
      Taken as the client's file:
        glob.glob("acme/*.csv") at months.py:2

      Rewritten:
        months.py:4: row[1] -> row[2] ("name")
        months.py:4: row[-1] -> row[-2] ("net")

      2 rewritten, 0 to look at

      """

    expect run_command("{headers} months.py") == CommandResult { stdout }
  })
}

const unfollowed = "uses the client's file or lines in a way that isn't followed"

test "a control total from a second opening of the same argument is reported" with scenarios {
  with_tool(() => {
    write_file(
      "total.py",
      """
        import csv, sys
        lines = open(sys.argv[1]).readlines()[1:]
        print(sum(float(line.rsplit(",", 1)[1]) for line in lines))
        for row in csv.reader(open(sys.argv[1])):
            print(row[1])

        """,
    )

    stdout = """
      Taken as the client's file:
        sys.argv[1]

      Rewritten:
        total.py:5: row[1] -> row[2] ("name")

      Needs attention:
        total.py:3: line.rsplit(",", 1): {unfollowed}

      1 rewritten, 1 to look at

      """

    expect run_command("{headers} total.py") == CommandResult { exit_code: 1, stdout }
  })
}

test "a check of the header is reported, whichever quotes its path has" with scenarios {
  with_tool(() => {
    write_file(
      "check.py",
      """
        import csv, sys
        print(open("banner.txt").readline())
        if open('acme.csv').readline().strip() != "date,name,net":
            sys.exit("unexpected header")
        for row in csv.reader(open("acme.csv")):
            print(row[2])

        """,
    )

    stdout = """
      Taken as the client's file:
        "acme.csv"

      Rewritten:
        check.py:6: row[2] -> row[3] ("net")

      Needs attention:
        check.py:3: open('acme.csv').readline().strip() != "date,name,net": {unfollowed}

      1 rewritten, 1 to look at

      """

    expect run_command("{headers} check.py") == CommandResult { exit_code: 1, stdout }
  })
}

test "a split with a limit is reported, where the path is in the same words" with scenarios {
  with_tool(() => {
    write_file(
      "names.py",
      """
        import argparse, csv
        parser = argparse.ArgumentParser()
        parser.add_argument("export")
        args = parser.parse_args()
        for line in open(args.export):
            date, name, rest = line.split(",", 2)
            print(name)
        for row in csv.reader(open(args.export)):
            print(row[2])

        """,
    )

    stdout = """
      Taken as the client's file:
        args.export at names.py:8

      Rewritten:
        names.py:9: row[2] -> row[3] ("net")

      Needs attention:
        names.py:6: line.split(",", 2): {unfollowed}

      1 rewritten, 1 to look at

      """

    expect run_command("{headers} names.py") == CommandResult { exit_code: 1, stdout }
  })
}

const tax = """
  import sys
  for line in open(sys.argv[1]):
      row = line.strip().split(";")
      print(row[1])

  """

test "a header with two kinds of separator is refused, and nothing is saved" with scenarios {
  with_tool(() => {
    write_file("tax.py", tax)
    (option, before) = each(("--old", "Net, EUR;Tax, EUR"), ("--new", "Net;Tax"))
    expect run_command("--old '{before}' --new 'Net, EUR;Fee, EUR;Tax, EUR' -o new tax.py")
      == refusal(
        "{option}: it has more than one kind of separator. Put quotes around the names that hold one"
      )
    expect read_file("new/tax.py") is none
  })
}

test "a name in quotes may hold another separator" with scenarios {
  with_tool(() => {
    write_file("tax.py", tax)
    stdout = """
      Taken as the client's file:
        sys.argv[1]

      Rewritten:
        tax.py:4: row[1] -> row[2] ("Tax, EUR")

      1 rewritten, 0 to look at

      """

    quoted = `--old '"Net, EUR";"Tax, EUR"' --new '"Net, EUR";"Fee, EUR";"Tax, EUR"'`
    expect run_command("{quoted} tax.py") == CommandResult { stdout }
  })
}

const wider = "--old date,name,net,vat --new date,branch,name,net,vat,currency"

test "an uncalled helper that loops over its argument is reported" with scenarios {
  with_tool(() => {
    write_file(
      "helpers.py",
      """
        import csv
        def total(rows):
            return sum(float(row[2]) for row in rows)
        def names(rows):
            for row in rows:
                date, name, net, vat = row
                yield name
        for row in csv.reader(open("acme.csv")):
            print(row[1])

        """,
    )

    stdout = """
      Taken as the client's file:
        "acme.csv"

      Rewritten:
        helpers.py:9: row[1] -> row[2] ("name")

      Needs attention:
        helpers.py:3: row[2]: this may be a row, but nothing in these scripts calls total. If so, name it with --row
        helpers.py:6: date, name, net, vat: this may be a row, but nothing in these scripts calls names. If so, name it with --row

      1 rewritten, 2 to look at

      """

    expect run_command("{wider} helpers.py") == CommandResult { exit_code: 1, stdout }
  })
}

test "an enum's unused positions are reported where they go stale" with scenarios {
  with_tool(() => {
    cols = """
      from enum import IntEnum
      class Col(IntEnum):
          DATE = 0
          NAME = 1
          NET = 2
          VAT = 3

      """

    write_file("cols.py", cols)
    write_file(
      "intake.py",
      """
        import csv
        from cols import Col
        for row in csv.reader(open("acme.csv")):
            print(row[Col.NET])

        """,
    )

    stdout = """
      Taken as the client's file:
        "acme.csv"

      Rewritten:
        cols.py:5: 2 -> 3 ("net")

      Needs attention:
        cols.py:4: 1: isn't used, but may be the position of "name"
        cols.py:6: 3: isn't used, but may be the position of "vat"

      1 rewritten, 2 to look at

      """

    expect run_command("{wider} -o new cols.py intake.py") == CommandResult { exit_code: 1, stdout }
    expect read_file("new/cols.py") == cols.replace("NET = 2", "NET = 3")
  })
}

test "unused constants and a dict's unused values are reported, and other numbers aren't"
    with scenarios {
  with_tool(() => {
    write_file(
      "named.py",
      """
        import csv
        NAME = 1
        VAT = 3
        PLACES = 2
        YEAR = 2027
        COL = \{"date": 0, "net": 2, "vat": -1}
        for row in csv.reader(open("acme.csv")):
            print(row[NAME], round(float(row[COL["net"]]), PLACES))

        """,
    )

    stdout = """
      Taken as the client's file:
        "acme.csv"

      Rewritten:
        named.py:2: 1 -> 2 ("name")
        named.py:6: 2 -> 3 ("net")

      Needs attention:
        named.py:3: 3: isn't used, but may be the position of "vat"
        named.py:6: -1: isn't used, but may be the position of "vat"

      2 rewritten, 2 to look at

      """

    expect run_command("{wider} named.py") == CommandResult { exit_code: 1, stdout }
  })
}

test "a dataclass that opens its path is one table" with scenarios {
  with_tool(() => {
    write_file(
      "export.py",
      """
        import csv, sys
        from dataclasses import dataclass
        @dataclass
        class Export:
            path: str
            def rows(self):
                with open(self.path) as f:
                    yield from csv.reader(f)
        for row in Export(sys.argv[1]).rows():
            print(row[2])

        """,
    )

    stdout = """
      Taken as the client's file:
        self.path at export.py:7

      Rewritten:
        export.py:10: row[2] -> row[3] ("net")

      1 rewritten, 0 to look at

      """

    expect run_command("{wider} export.py") == CommandResult { stdout }
  })
}

test "a call that gives the client's path to a library or a program is reported" with scenarios {
  with_tool(() => {
    write_file(
      "post.py",
      """
        import csv, shutil, subprocess, sys
        import legacy
        print("reading", sys.argv[1])
        for row in csv.reader(open(sys.argv[1])):
            print(row[1])
        legacy.post_totals(sys.argv[1], amount_column=2)
        legacy.load_rates("rates.csv")
        subprocess.run(["cut", "-d,", "-f3", sys.argv[1]])
        shutil.move(sys.argv[1], "done")

        """,
    )

    stdout = """
      Taken as the client's file:
        sys.argv[1]

      Rewritten:
        post.py:5: row[1] -> row[2] ("name")

      Needs attention:
        post.py:6: legacy.post_totals(sys.argv[1], amount_column=2): {unfollowed}
        post.py:8: subprocess.run(["cut", "-d,", "-f3", sys.argv[1]]): {unfollowed}

      1 rewritten, 2 to look at

      """

    expect run_command("{wider} post.py") == CommandResult { exit_code: 1, stdout }
  })
}

test "a command that's built from the client's path is reported, and logging isn't" with scenarios {
  with_tool(() => {
    write_file(
      "shell.py",
      """
        import csv, logging, os, subprocess
        path = "acme.csv"
        rates = \{r[0]: r[1] for r in csv.reader(open("rates.csv"))}
        for row in csv.reader(open(path)):
            print(row[2])
        logging.getLogger("intake").info("read %s", path)
        os.system(f"cut -d, -f3 \{path}")
        subprocess.run(["sort", "rates.csv"])

        """,
    )

    stdout = """
      Taken as the client's file:
        "acme.csv"

      Rewritten:
        shell.py:5: row[2] -> row[3] ("net")

      Needs attention:
        shell.py:7: os.system(f"cut -d, -f3 \{path}"): {unfollowed}

      1 rewritten, 1 to look at

      """

    expect run_command("{wider} --input acme.csv shell.py")
      == CommandResult { exit_code: 1, stdout }
  })
}

const post = """
  import collections, csv, sys
  Entry = collections.namedtuple("Entry", "date name net vat")
  out = csv.writer(sys.stdout)
  for row in csv.reader(open("acme.csv")):
      if len(row) != 4:
          continue
      entry = Entry(*row)
      out.writerow(row)
      print(entry.name, row[2])

  """

test "--whole-rows mends a record, a ledger's row and a length check" with scenarios {
  with_tool(() => {
    write_file("post.py", post)

    stdout = """
      Taken as the client's file:
        "acme.csv"

      Rewritten:
        post.py:5: 4 -> 6 (the row's length)
        post.py:7: row -> (row[0:1] + row[2:5]) ("date", "name", "net", "vat")
        post.py:8: row -> row[0:1] + row[2:5] ("date", "name", "net", "vat")
        post.py:9: row[2] -> row[3] ("net")

      4 rewritten, 0 to look at

      """

    expect run_command("{wider} --whole-rows post.py") == CommandResult { stdout }
  })
}

test "without --whole-rows, those are only reported" with scenarios {
  with_tool(() => {
    write_file("post.py", post)

    stdout = """
      Taken as the client's file:
        "acme.csv"

      Rewritten:
        post.py:9: row[2] -> row[3] ("net")

      Needs attention:
        post.py:5: len(row): was 4, and is now 6
        post.py:7: *row: uses the whole row, which gains "branch", "currency"
        post.py:8: out.writerow(row): uses the whole row, which gains "branch", "currency"

      1 rewritten, 3 to look at

      """

    expect run_command("{wider} post.py") == CommandResult { exit_code: 1, stdout }
  })
}

test "--whole-rows mends rows that are inserted or mapped, but not sorted" with scenarios {
  with_tool(() => {
    write_file(
      "load.py",
      """
        import collections, csv, sqlite3, sys
        Entry = collections.namedtuple("Entry", "date name net vat")
        db = sqlite3.connect("ledger.db")
        rows = list(csv.reader(sys.stdin))
        db.executemany("insert into entries values (?, ?, ?, ?)", rows)
        for entry in map(Entry._make, rows):
            print(entry.net)
        for row in sorted(rows):
            print(row[1])

        """,
    )

    stdout = """
      Taken as the client's file:
        sys.stdin

      Rewritten:
        load.py:5: rows -> (r[1:2] + r[0:1] + r[2:4] for r in rows) ("date", "name", "net", "vat")
        load.py:6: rows -> (r[1:2] + r[0:1] + r[2:4] for r in rows) ("date", "name", "net", "vat")
        load.py:9: row[1] -> row[0] ("name")

      Needs attention:
        load.py:8: sorted(rows): uses the whole row, which is laid out differently

      3 rewritten, 1 to look at

      """

    expect run_command("--old date,name,net,vat --new name,date,net,vat --whole-rows load.py")
      == CommandResult { exit_code: 1, stdout }
  })
}

test "--whole-rows mends the header, and a named length" with scenarios {
  with_tool(() => {
    write_file(
      "check.py",
      """
        import csv, sys
        FIELDS = ["date", "name", "net", "vat"]
        WIDTH = 4
        reader = csv.reader(sys.stdin)
        header = next(reader)
        assert header == FIELDS
        for row in reader:
            assert len(row) >= WIDTH
            assert len(row) == len(header)
            entry = dict(zip(FIELDS, row))
            print(entry["net"])

        """,
    )

    stdout = """
      Taken as the client's file:
        sys.stdin

      Rewritten:
        check.py:3: 4 -> 5 (the row's length)
        check.py:6: header -> header[0:4] ("date", "name", "net", "vat")
        check.py:10: row -> row[0:4] ("date", "name", "net", "vat")

      3 rewritten, 0 to look at

      """

    expect run_command(
      "--old date,name,net,vat --new date,name,net,vat,currency --whole-rows check.py"
    ) == CommandResult { stdout }
  })
}

test "--whole-rows mends a length check though a column is removed" with scenarios {
  with_tool(() => {
    write_file(
      "copy_out.py",
      """
        import csv, sys
        out = csv.writer(sys.stdout)
        for row in csv.reader(sys.stdin):
            if len(row) < 2:
                continue
            assert len(row) == 4
            out.writerow(row)

        """,
    )

    stdout = """
      Taken as the client's file:
        sys.stdin

      Rewritten:
        copy_out.py:6: 4 -> 3 (the row's length)

      Needs attention:
        copy_out.py:4: len(row): was 4, and is now 3
        copy_out.py:7: out.writerow(row): uses the whole row, which loses "name"

      1 rewritten, 2 to look at

      """

    expect run_command("--old date,name,net,vat --new date,net,vat --whole-rows copy_out.py")
      == CommandResult { exit_code: 1, stdout }
  })
}

test "--whole-rows leaves searches, numbering and outside code" with scenarios {
  with_tool(() => {
    write_file(
      "send.py",
      """
        import csv, sys
        import legacy
        reader = csv.reader(sys.stdin)
        header = next(reader)
        at = header.index("net")
        for row in reader:
            legacy.check(row)
            legacy.post(*row)
            print(row[at])
            for number, cell in enumerate(row):
                print(number, cell)

        """,
    )

    stdout = """
      Taken as the client's file:
        sys.stdin

      Rewritten:
        send.py:8: row -> (row[0:1] + row[2:5]) ("date", "name", "net", "vat")

      Needs attention:
        send.py:5: header.index("net"): uses the whole row, which gains "branch", "currency"
        send.py:7: legacy.check(row): uses the whole row, which gains "branch", "currency"
        send.py:9: row[at]: the position is worked out while the script runs
        send.py:10: row: uses the whole row, which gains "branch", "currency"

      1 rewritten, 4 to look at

      """

    expect run_command("{wider} --whole-rows send.py") == CommandResult { exit_code: 1, stdout }
  })
}

test "--whole-rows mends copies and joins, and leaves another table's helper" with scenarios {
  with_tool(() => {
    write_file(
      "fees.py",
      """
        import csv, sys
        out = csv.writer(sys.stdout)
        def show(cells):
            print(*cells)
        for rate in csv.reader(open("rates.csv")):
            show(rate)
            out.writerow(rate)
        for row in csv.reader(open("acme.csv")):
            show(row)
            out.writerow(row + ["2.50"])
            print("%s %s %s %s" % tuple(row))

        """,
    )

    stdout = """
      Taken as the client's file:
        "acme.csv"

      Rewritten:
        fees.py:10: row -> (row[0:1] + row[2:5]) ("date", "name", "net", "vat")
        fees.py:11: row -> row[0:1] + row[2:5] ("date", "name", "net", "vat")

      Needs attention:
        fees.py:4: *cells: uses the whole row, which gains "branch", "currency"

      2 rewritten, 1 to look at

      """

    expect run_command("{wider} --whole-rows --input acme fees.py")
      == CommandResult { exit_code: 1, stdout }
  })
}

test "--whole-rows leaves rows that are written back to the client's file" with scenarios {
  with_tool(() => {
    write_file(
      "clean.py",
      """
        import csv
        PATH = "acme.csv"
        with open(PATH) as f:
            rows = [row for row in csv.reader(f) if row[2]]
        with open(PATH, "w") as f:
            csv.writer(f).writerows(rows)
        with open("backup.csv", "w") as f:
            for row in rows:
                csv.writer(f).writerow(row)

        """,
    )

    stdout = """
      Taken as the client's file:
        "acme.csv"

      Rewritten:
        clean.py:4: row[2] -> row[3] ("net")
        clean.py:9: row -> row[0:1] + row[2:5] ("date", "name", "net", "vat")

      Needs attention:
        clean.py:6: csv.writer(f).writerows(rows): uses the whole row, which gains "branch", "currency"
        clean.py:6: csv.writer(f): uses the client's file or lines in a way that isn't followed

      2 rewritten, 2 to look at

      """

    expect run_command("{wider} --whole-rows clean.py") == CommandResult { exit_code: 1, stdout }
  })
}

// The body goes in a loop over the rows, from line 6.
fn write_post(body: Str) {
  opening =
    "import csv\n\nreader = csv.reader(open(\"acme.csv\"))\nnext(reader)\nfor row in reader:\n"
  write_file("post.py", opening + body.lines().map(line => "    {line}\n").join(""))
}

const on_post = "post.py --old date,name,net,vat"

test "--rename follows a column, and lists it by its old name" with scenarios {
  with_tool(() => {
    write_post("print(row[0], row[1], row[2])")
    stdout = """
      Taken as the client's file:
        "acme.csv"

      Rewritten:
        post.py:6: row[1] -> row[2] ("name")
        post.py:6: row[2] -> row[3] ("net")

      2 rewritten, 0 to look at

      """

    expect run_command("{on_post} --new date,branch,customer,net,vat --rename name=customer")
      == CommandResult { stdout }
  })
}

test "--rename can be repeated, and is followed from the end and in a slice" with scenarios {
  with_tool(() => {
    write_post("print(row[-1], row[-3])\nprint(row[1:])")
    stdout = """
      Taken as the client's file:
        "acme.csv"

      Rewritten:
        post.py:6: row[-1] -> row[-3] ("vat")
        post.py:6: row[-3] -> row[-4] ("name")
        post.py:7: row[1:] -> row[1:2] + row[3:4] + row[2:3] ("name", "net", "vat")

      3 rewritten, 0 to look at

      """

    expect run_command(
      "{on_post} --new 'date,customer,VAT amount,net,currency' --rename ' vat = VAT amount ' --rename name=customer"
    ) == CommandResult { stdout }
  })
}

test "a new name may hold an =, and an unpacking follows it" with scenarios {
  with_tool(() => {
    write_post("day, who, amount, tax = row\nprint(day, who, amount, tax)")
    stdout = """
      Taken as the client's file:
        "acme.csv"

      Rewritten:
        post.py:6: day, who, amount, tax -> day, _, who, amount, tax ("date", "name", "net", "vat")

      1 rewritten, 0 to look at

      """

    expect run_command(
      "{on_post} --new date,branch,name,net=gross-vat,vat --rename net=net=gross-vat"
    ) == CommandResult { stdout }
  })
}

test "a column that --rename doesn't name is still a removed one" with scenarios {
  with_tool(() => {
    write_post("print(row[1])\nprint(row[2])")
    stdout = """
      Taken as the client's file:
        "acme.csv"

      Rewritten:
        post.py:6: row[1] -> row[2] ("name")

      Needs attention:
        post.py:7: row[2]: uses "net", which the new file doesn't have

      1 rewritten, 1 to look at

      """

    expect run_command("{on_post} --new id,date,customer,amount,vat --rename name=customer")
      == CommandResult { exit_code: 1, stdout }
  })
}

test "a bad --rename is refused, and nothing is saved" with scenarios {
  with_tool(() => {
    write_post("print(row[1])")
    start = "{on_post} -o new --new"
    expect run_command("{start} date,branch,customer,net,vat --rename Name=customer")
      == refusal(`--rename: "Name=customer": "Name" isn't in the old header exactly once`)
    expect run_command("{start} date,branch,net,vat --rename name=net")
      == refusal(`--rename: "name=net": "net" was already in the old header`)
    expect run_command("{start} date,customer,vat --rename name=customer --rename net=customer")
      == refusal(`--rename: "net=customer": two columns are renamed to "customer"`)
    expect run_command("{start} date,branch,customer,net,vat --rename name")
      == refusal(`--rename: "name": it has no =. Write it as OLD=NEW`)
    expect run_command("{start} date,name,net,vat --rename name=name")
      == refusal(`--rename: "name=name": "name" is still in the new header`)
    expect read_file("new/post.py") is none
  })
}

test "a file that's moved onto the client's is reported" with scenarios {
  with_tool(() => {
    write_file(
      "tidy.py",
      """
        import csv, os
        with open("tidy.tmp", "w") as out:
            for row in csv.reader(open("acme.csv")):
                csv.writer(out).writerow([row[0].strip()] + row[1:])
        os.replace("tidy.tmp", "acme.csv")

        """,
    )

    stdout = """
      Taken as the client's file:
        "acme.csv"

      Rewritten:
        tidy.py:4: row[1:] -> row[2:5] ("name", "net", "vat")

      Needs attention:
        tidy.py:5: os.replace("tidy.tmp", "acme.csv"): uses the client's file or lines in a way that isn't followed

      1 rewritten, 1 to look at

      """

    expect run_command("{wider} tidy.py") == CommandResult { exit_code: 1, stdout }
  })
}

test "a write of the client's whole text is reported, and a copy elsewhere isn't" with scenarios {
  with_tool(() => {
    write_file(
      "tidy.py",
      """
        import csv, shutil
        from pathlib import Path
        shutil.copy("acme.csv", "backup.csv")
        text = ""
        for row in csv.reader(open("acme.csv")):
            text += ",".join([row[0].strip()] + row[1:]) + "\\n"
        Path("acme.csv").write_text(text)
        Path("copy.csv").write_text(text)

        """,
    )

    stdout = """
      Taken as the client's file:
        "acme.csv"

      Rewritten:
        tidy.py:6: row[1:] -> row[2:5] ("name", "net", "vat")

      Needs attention:
        tidy.py:7: Path("acme.csv").write_text(text): uses the client's file or lines in a way that isn't followed

      1 rewritten, 1 to look at

      """

    expect run_command("{wider} tidy.py") == CommandResult { exit_code: 1, stdout }
  })
}

test "a trimmed line that may lose its last tab is reported" with scenarios {
  with_tool(() => {
    write_file(
      "vat.py",
      """
        for line in open("acme.tsv"):
            row = line.strip().split("\\t")
            print(row[-1], row[1])

        """,
    )

    stdout = """
      Taken as the client's file:
        "acme.tsv"

      Rewritten:
        vat.py:3: row[-1] -> row[-2] ("vat")

      Needs attention:
        vat.py:2: line.strip().split("\\t"): trimming the line loses "note" when it's empty

      1 rewritten, 1 to look at

      """

    expect run_command("--old 'date\tname\tnet\tvat' --new 'date\tname\tnet\tvat\tnote' vat.py")
      == CommandResult { exit_code: 1, stdout }
  })
}

test "one whose ends have the columns that they had isn't" with scenarios {
  with_tool(() => {
    write_file(
      "vat.py",
      """
        for line in open("acme.tsv"):
            row = line.strip().split("\\t")
            print(row[-1], row[1])

        """,
    )

    stdout = """
      Taken as the client's file:
        "acme.tsv"

      Rewritten:
        vat.py:3: row[1] -> row[2] ("name")

      1 rewritten, 0 to look at

      """

    expect run_command("--old 'date\tname\tnet\tvat' --new 'date\tnote\tname\tnet\tvat' vat.py")
      == CommandResult { stdout }
  })
}

test "a run that finds no table says so" with scenarios {
  with_tool(() => {
    write_file(
      "net.py",
      """
        import re
        for line in open("acme.csv"):
            print(re.match(r"[^,]*,[^,]*,([^,]*)", line).group(1))

        """,
    )

    stdout = """
      Needs attention:
        net.py:1: no rows were found in this script. If a variable holds them, name it with --row

      0 rewritten, 1 to look at

      """

    expect run_command("{wider} net.py") == CommandResult { exit_code: 1, stdout }
  })
}

test "a reader that splits at another separator than the file's is reported" with scenarios {
  with_tool(() => {
    write_file(
      "net.py",
      """
        import csv
        for row in csv.reader(open("acme.csv")):
            print(row[0].split(";")[2])

        """,
    )

    stdout = """
      Taken as the client's file:
        "acme.csv"

      Needs attention:
        net.py:2: csv.reader(open("acme.csv")): splits at ",", but the file's separator is ";"
        net.py:3: row[0]: it isn't known which column is where in this row, after net.py:2

      0 rewritten, 2 to look at

      """

    expect run_command("--old 'date;name;net;vat' --new 'date;name;vat' net.py")
      == CommandResult { exit_code: 1, stdout }
  })
}

test "uses of the header are reported after --rename, as is the old name in another case"
    with scenarios {
  with_tool(() => {
    write_file(
      "post.py",
      """
        import csv
        reader = csv.reader(open("acme.csv"))
        header = next(reader)
        print(header[2])
        for row in reader:
            if row[1].upper() == "NAME":
                continue
            print("\{name}".format(**dict(zip(header, row))))

        """,
    )

    stdout = """
      Taken as the client's file:
        "acme.csv"

      Rewritten:
        post.py:4: header[2] -> header[3] ("net")
        post.py:6: row[1] -> row[2] ("name")
        post.py:8: header -> header[0:1] + header[2:5] ("date", "name", "net", "vat")
        post.py:8: row -> row[0:1] + row[2:5] ("date", "name", "net", "vat")

      Needs attention:
        post.py:6: "NAME": names a column that the new file doesn't have
        post.py:8: header: uses the header, which renames "name"

      4 rewritten, 2 to look at

      """

    expect run_command(
      "--old date,name,net,vat --new date,branch,customer,net,vat --rename name=customer --whole-rows post.py"
    ) == CommandResult { exit_code: 1, stdout }
  })
}

test "a slice whose bounds are in parentheses is listed once, as it's saved" with scenarios {
  with_tool(() => {
    write_file(
      "part.py",
      """
        import csv
        for row in csv.reader(open("acme.csv")):
            print(row[(1):(3)])

        """,
    )

    stdout = """
      Taken as the client's file:
        "acme.csv"

      Rewritten:
        part.py:3: row[(1):(3)] -> row[(2):(4)] ("name", "net")

      1 rewritten, 0 to look at

      """

    expect run_command("{wider} part.py") == CommandResult { stdout }
  })
}
