// Runs the real main with --whole-rows.
import server/scenarios { CommandResult, run_command, write_file }
import ./main { wider, with_tool }

with scenarios

const post = """
  import collections, csv, sys
  Entry = collections.namedtuple("Entry", "date name net vat")
  out = csv.writer(sys.stdout)
  for row in csv.reader(open("acme.csv")):
      if len(row) != 4:
          continue
      entry = Entry(*row)
      out.writerow(row)
      print(entry.name, row[2])

  """

test "--whole-rows mends a record, a ledger's row and a length check" {
  with_tool(() => {
    write_file("post.py", post)

    stdout = """
      Taken as the client's file:
        "acme.csv"

      Rewritten:
        post.py:5: 4 -> 6 (the row's length)
        post.py:7: row -> (row[0:1] + row[2:5]) ("date", "name", "net", "vat")
        post.py:8: row -> row[0:1] + row[2:5] ("date", "name", "net", "vat")
        post.py:9: row[2] -> row[3] ("net")

      4 rewritten, 0 to look at

      """

    expect run_command("{wider} --whole-rows post.py") == CommandResult { stdout }
  })
}

test "without --whole-rows, those are only reported" {
  with_tool(() => {
    write_file("post.py", post)

    stdout = """
      Taken as the client's file:
        "acme.csv"

      Rewritten:
        post.py:9: row[2] -> row[3] ("net")

      Needs attention:
        post.py:5: len(row): was 4, and is now 6
        post.py:7: *row: uses the whole row, which gains "branch", "currency"
        post.py:8: out.writerow(row): uses the whole row, which gains "branch", "currency"

      1 rewritten, 3 to look at

      """

    expect run_command("{wider} post.py") == CommandResult { exit_code: 1, stdout }
  })
}

test "--whole-rows mends rows that are inserted or mapped, but not sorted" {
  with_tool(() => {
    write_file(
      "load.py",
      """
        import collections, csv, sqlite3, sys
        Entry = collections.namedtuple("Entry", "date name net vat")
        db = sqlite3.connect("ledger.db")
        rows = list(csv.reader(sys.stdin))
        db.executemany("insert into entries values (?, ?, ?, ?)", rows)
        for entry in map(Entry._make, rows):
            print(entry.net)
        for row in sorted(rows):
            print(row[1])

        """,
    )

    stdout = """
      Taken as the client's file:
        sys.stdin

      Rewritten:
        load.py:5: rows -> (r[1:2] + r[0:1] + r[2:4] for r in rows) ("date", "name", "net", "vat")
        load.py:6: rows -> (r[1:2] + r[0:1] + r[2:4] for r in rows) ("date", "name", "net", "vat")
        load.py:9: row[1] -> row[0] ("name")

      Needs attention:
        load.py:8: sorted(rows): uses the whole row, which is laid out differently

      3 rewritten, 1 to look at

      """

    expect run_command("--old date,name,net,vat --new name,date,net,vat --whole-rows load.py")
      == CommandResult { exit_code: 1, stdout }
  })
}

test "--whole-rows mends the header, and a named length" {
  with_tool(() => {
    write_file(
      "check.py",
      """
        import csv, sys
        FIELDS = ["date", "name", "net", "vat"]
        WIDTH = 4
        reader = csv.reader(sys.stdin)
        header = next(reader)
        assert header == FIELDS
        for row in reader:
            assert len(row) >= WIDTH
            assert len(row) == len(header)
            entry = dict(zip(FIELDS, row))
            print(entry["net"])

        """,
    )

    stdout = """
      Taken as the client's file:
        sys.stdin

      Rewritten:
        check.py:3: 4 -> 5 (the row's length)
        check.py:6: header -> header[0:4] ("date", "name", "net", "vat")
        check.py:10: row -> row[0:4] ("date", "name", "net", "vat")

      3 rewritten, 0 to look at

      """

    expect run_command(
      "--old date,name,net,vat --new date,name,net,vat,currency --whole-rows check.py"
    ) == CommandResult { stdout }
  })
}

test "--whole-rows mends a length check though a column is removed" {
  with_tool(() => {
    write_file(
      "copy_out.py",
      """
        import csv, sys
        out = csv.writer(sys.stdout)
        for row in csv.reader(sys.stdin):
            if len(row) < 2:
                continue
            assert len(row) == 4
            out.writerow(row)

        """,
    )

    stdout = """
      Taken as the client's file:
        sys.stdin

      Rewritten:
        copy_out.py:6: 4 -> 3 (the row's length)

      Needs attention:
        copy_out.py:4: len(row): was 4, and is now 3
        copy_out.py:7: out.writerow(row): uses the whole row, which loses "name"

      1 rewritten, 2 to look at

      """

    expect run_command("--old date,name,net,vat --new date,net,vat --whole-rows copy_out.py")
      == CommandResult { exit_code: 1, stdout }
  })
}

test "--whole-rows mends copies and joins, and leaves another table's helper" {
  with_tool(() => {
    write_file(
      "fees.py",
      """
        import csv, sys
        out = csv.writer(sys.stdout)
        def show(cells):
            print(*cells)
        for rate in csv.reader(open("rates.csv")):
            show(rate)
            out.writerow(rate)
        for row in csv.reader(open("acme.csv")):
            show(row)
            out.writerow(row + ["2.50"])
            print("%s %s %s %s" % tuple(row))

        """,
    )

    stdout = """
      Taken as the client's file:
        "acme.csv"

      Rewritten:
        fees.py:10: row -> (row[0:1] + row[2:5]) ("date", "name", "net", "vat")
        fees.py:11: row -> row[0:1] + row[2:5] ("date", "name", "net", "vat")

      Needs attention:
        fees.py:4: *cells: uses the whole row, which gains "branch", "currency"

      2 rewritten, 1 to look at

      """

    expect run_command("{wider} --whole-rows --input acme fees.py")
      == CommandResult { exit_code: 1, stdout }
  })
}

test "--whole-rows leaves searches, numbering and outside code" {
  with_tool(() => {
    write_file(
      "send.py",
      """
        import csv, sys
        import legacy
        reader = csv.reader(sys.stdin)
        header = next(reader)
        at = header.index("net")
        for row in reader:
            legacy.check(row)
            legacy.post(*row)
            print(row[at])
            for number, cell in enumerate(row):
                print(number, cell)

        """,
    )

    stdout = """
      Taken as the client's file:
        sys.stdin

      Rewritten:
        send.py:8: row -> (row[0:1] + row[2:5]) ("date", "name", "net", "vat")

      Needs attention:
        send.py:5: header.index("net"): uses the whole row, which gains "branch", "currency"
        send.py:7: legacy.check(row): uses the whole row, which gains "branch", "currency"
        send.py:9: row[at]: the position is worked out while the script runs
        send.py:10: row: uses the whole row, which gains "branch", "currency"

      1 rewritten, 4 to look at

      """

    expect run_command("{wider} --whole-rows send.py") == CommandResult { exit_code: 1, stdout }
  })
}

test "--whole-rows leaves rows that are written back to the client's file" {
  with_tool(() => {
    write_file(
      "clean.py",
      """
        import csv
        PATH = "acme.csv"
        with open(PATH) as f:
            rows = [row for row in csv.reader(f) if row[2]]
        with open(PATH, "w") as f:
            csv.writer(f).writerows(rows)
        with open("backup.csv", "w") as f:
            for row in rows:
                csv.writer(f).writerow(row)

        """,
    )

    stdout = """
      Taken as the client's file:
        "acme.csv"

      Rewritten:
        clean.py:4: row[2] -> row[3] ("net")
        clean.py:9: row -> row[0:1] + row[2:5] ("date", "name", "net", "vat")

      Needs attention:
        clean.py:6: csv.writer(f).writerows(rows): uses the whole row, which gains "branch", "currency"
        clean.py:6: csv.writer(f): uses the client's file or lines in a way that isn't followed

      2 rewritten, 2 to look at

      """

    expect run_command("{wider} --whole-rows clean.py") == CommandResult { exit_code: 1, stdout }
  })
}
