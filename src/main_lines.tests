// Runs the real main on scripts where it matters how a line is trimmed and split.
import server/scenarios { CommandResult, run_command, write_file }
import ./main { with_tool }

with scenarios

test "a column that now has the line's ending is rewritten and reported" {
  with_tool(() => {
    write_file(
      "names.py",
      """
        for line in open("acme.csv"):
            row = line.split(",")
            print(row[1] == "Ann")
            print(float(row[3]))

        """,
    )

    stdout = """
      Taken as the client's file:
        "acme.csv"

      Rewritten:
        names.py:3: row[1] -> row[3] ("name")
        names.py:4: row[3] -> row[2] ("vat")

      Needs attention:
        names.py:3: row[1]: the line's ending was on "vat", and is now on "name". Strip it before the split

      2 rewritten, 1 to look at

      """

    expect run_command("--old date,name,net,vat --new date,net,vat,name names.py")
      == CommandResult { exit_code: 1, stdout }
  })
}

test "a trimmed line that may lose its last tab is reported" {
  with_tool(() => {
    write_file(
      "vat.py",
      """
        for line in open("acme.tsv"):
            row = line.strip().split("\\t")
            print(row[-1], row[1])

        """,
    )

    stdout = """
      Taken as the client's file:
        "acme.tsv"

      Rewritten:
        vat.py:3: row[-1] -> row[-2] ("vat")

      Needs attention:
        vat.py:2: line.strip().split("\\t"): trimming the line loses "note" when it's empty

      1 rewritten, 1 to look at

      """

    expect run_command("--old 'date\tname\tnet\tvat' --new 'date\tname\tnet\tvat\tnote' vat.py")
      == CommandResult { exit_code: 1, stdout }
  })
}

test "one whose ends have the columns that they had isn't" {
  with_tool(() => {
    write_file(
      "vat.py",
      """
        for line in open("acme.tsv"):
            row = line.strip().split("\\t")
            print(row[-1], row[1])

        """,
    )

    stdout = """
      Taken as the client's file:
        "acme.tsv"

      Rewritten:
        vat.py:3: row[1] -> row[2] ("name")

      1 rewritten, 0 to look at

      """

    expect run_command("--old 'date\tname\tnet\tvat' --new 'date\tnote\tname\tnet\tvat' vat.py")
      == CommandResult { stdout }
  })
}

test "a reader that splits at another separator than the file's is reported" {
  with_tool(() => {
    write_file(
      "net.py",
      """
        import csv
        for row in csv.reader(open("acme.csv")):
            print(row[0].split(";")[2])

        """,
    )

    stdout = """
      Taken as the client's file:
        "acme.csv"

      Needs attention:
        net.py:2: csv.reader(open("acme.csv")): splits at ",", but the file's separator is ";"
        net.py:3: row[0]: it isn't known which column is where in this row, after net.py:2

      0 rewritten, 2 to look at

      """

    expect run_command("--old 'date;name;net;vat' --new 'date;name;vat' net.py")
      == CommandResult { exit_code: 1, stdout }
  })
}

test "a new separator is reported at the reader, whose rows are still rewritten" {
  with_tool(() => {
    write_file(
      "post.py",
      """
        import csv
        for row in csv.reader(open("acme.csv")):
            print(row[2])
            print(eval('row[3]'))

        """,
    )

    stdout = """
      Taken as the client's file:
        "acme.csv"

      Rewritten:
        post.py:3: row[2] -> row[3] ("net")

      Needs attention:
        post.py:2: csv.reader(open("acme.csv")): the file's separator was ",", and is now ";"
        post.py:4: eval('row[3]'): can reach any variable, which isn't followed

      1 rewritten, 2 to look at

      """

    expect run_command("--old date,name,net,vat --new 'date;branch;name;net;vat' post.py")
      == CommandResult { exit_code: 1, stdout }
  })
}
