// Runs the real main on positions that are rewritten, and on those that it can't be sure of.
import server/scenarios { CommandResult, read_file, run_command, write_file }
import ./main { wider, with_tool }

with scenarios

test "a helper's constant, an unpacking, a join and a slice all follow their columns" {
  with_tool(() => {
    write_file(
      "cols.py",
      """
        NET = -2
        def net(row):
            return float(row[NET])

        """,
    )

    write_file(
      "intake.py",
      """
        import csv
        from cols import net
        for row in csv.reader(open("acme.csv")):
            date, name, amount, vat = row
            tagged = ["acme"] + row
            print(date, name, amount, vat, tagged[2], net(row))
            print(row[1:])

        """,
    )

    stdout = """
      Taken as the client's file:
        "acme.csv"

      Rewritten:
        cols.py:1: -2 -> -1 ("net")
        intake.py:4: date, name, amount, vat -> vat, date, _, name, amount ("date", "name", "net", "vat")
        intake.py:6: tagged[2] -> tagged[4] ("name")
        intake.py:7: row[1:] -> row[3:5] + row[0:1] ("name", "net", "vat")

      4 rewritten, 0 to look at

      """

    expect run_command("--old date,name,net,vat --new vat,date,branch,name,net cols.py intake.py")
      == CommandResult { stdout }
  })
}

test "a slice whose bounds are in parentheses is listed once, as it's saved" {
  with_tool(() => {
    write_file(
      "part.py",
      """
        import csv
        for row in csv.reader(open("acme.csv")):
            print(row[(1):(3)])

        """,
    )

    stdout = """
      Taken as the client's file:
        "acme.csv"

      Rewritten:
        part.py:3: row[(1):(3)] -> row[(2):(4)] ("name", "net")

      1 rewritten, 0 to look at

      """

    expect run_command("{wider} part.py") == CommandResult { stdout }
  })
}

test "a position that serves another table too is reported, as is a repeated column" {
  with_tool(() => {
    write_file(
      "fees.py",
      """
        import csv
        AT = 1
        for rate in csv.reader(open("rates.csv")):
            print(rate[AT], rate[2])
        for row in csv.reader(open("acme.csv")):
            print(row[AT])
            print(row[2])
            print(row[3])

        """,
    )

    stdout = """
      Taken as the client's file:
        "acme.csv"

      Rewritten:
        fees.py:7: row[2] -> row[3] ("net")

      Needs attention:
        fees.py:6: row[AT]: has to change to reach "name", but is shared with a use that needs something else
        fees.py:8: row[3]: uses "vat", and several columns have that name

      1 rewritten, 2 to look at

      """

    expect run_command(
      "--old date,name,net,vat --new date,branch,name,net,vat,vat --input acme fees.py"
    ) == CommandResult { exit_code: 1, stdout }
  })
}

test "an uncalled helper that loops over its argument is reported" {
  with_tool(() => {
    write_file(
      "helpers.py",
      """
        import csv
        def total(rows):
            return sum(float(row[2]) for row in rows)
        def names(rows):
            for row in rows:
                date, name, net, vat = row
                yield name
        for row in csv.reader(open("acme.csv")):
            print(row[1])

        """,
    )

    stdout = """
      Taken as the client's file:
        "acme.csv"

      Rewritten:
        helpers.py:9: row[1] -> row[2] ("name")

      Needs attention:
        helpers.py:3: row[2]: this may be a row, but nothing in these scripts calls total. If so, name it with --row
        helpers.py:6: date, name, net, vat: this may be a row, but nothing in these scripts calls names. If so, name it with --row

      1 rewritten, 2 to look at

      """

    expect run_command("{wider} helpers.py") == CommandResult { exit_code: 1, stdout }
  })
}

test "an enum's unused positions are reported where they go stale" {
  with_tool(() => {
    cols = """
      from enum import IntEnum
      class Col(IntEnum):
          DATE = 0
          NAME = 1
          NET = 2
          VAT = 3

      """

    write_file("cols.py", cols)
    write_file(
      "intake.py",
      """
        import csv
        from cols import Col
        for row in csv.reader(open("acme.csv")):
            print(row[Col.NET])

        """,
    )

    stdout = """
      Taken as the client's file:
        "acme.csv"

      Rewritten:
        cols.py:5: 2 -> 3 ("net")

      Needs attention:
        cols.py:4: 1: isn't used, but may be the position of "name"
        cols.py:6: 3: isn't used, but may be the position of "vat"

      1 rewritten, 2 to look at

      """

    expect run_command("{wider} -o new cols.py intake.py") == CommandResult { exit_code: 1, stdout }
    expect read_file("new/cols.py") == cols.replace("NET = 2", "NET = 3")
  })
}

test "unused constants and a dict's unused values are reported, and other numbers aren't" {
  with_tool(() => {
    write_file(
      "named.py",
      """
        import csv
        NAME = 1
        VAT = 3
        PLACES = 2
        YEAR = 2027
        COL = \{"date": 0, "net": 2, "vat": -1}
        for row in csv.reader(open("acme.csv")):
            print(row[NAME], round(float(row[COL["net"]]), PLACES))

        """,
    )

    stdout = """
      Taken as the client's file:
        "acme.csv"

      Rewritten:
        named.py:2: 1 -> 2 ("name")
        named.py:6: 2 -> 3 ("net")

      Needs attention:
        named.py:3: 3: isn't used, but may be the position of "vat"
        named.py:6: -1: isn't used, but may be the position of "vat"

      2 rewritten, 2 to look at

      """

    expect run_command("{wider} named.py") == CommandResult { exit_code: 1, stdout }
  })
}
