// Runs the real main on scripts whose tables have to be found and told apart.
import server/scenarios { CommandResult, read_file, run_command, write_file }
import ./main { headers, refusal, wider, with_tool }

with scenarios

const several = "the scripts read several tables. Give --input part of the client's line below"

const inbox = """
  import csv, glob
  def import_acme(path):
      for row in csv.reader(open(path)):
          print(row[1])
  def import_birch(path):
      for row in csv.reader(open(path)):
          print(row[2])
  for path in glob.glob("inbox/*.csv"):
      if "acme" in path:
          import_acme(path)
      else:
          import_birch(path)

  """

test "two importers that are handed a folder's entries are two tables" {
  with_tool(() => {
    write_file("inbox.py", inbox)
    expect run_command("{headers} -o new inbox.py") == refusal("""
      {several}
        glob.glob("inbox/*.csv") at inbox.py:8 (read at inbox.py:3)
        glob.glob("inbox/*.csv") at inbox.py:8 (read at inbox.py:6)
      """)
    expect read_file("new/inbox.py") is none
  })
}

test "--input chooses one importer, and the other is left alone" {
  with_tool(() => {
    write_file("inbox.py", inbox)
    stdout = """
      Taken as the client's file:
        glob.glob("inbox/*.csv") at inbox.py:8 (read at inbox.py:3)

      Rewritten:
        inbox.py:4: row[1] -> row[2] ("name")

      1 rewritten, 0 to look at

      """

    expect run_command("{headers} --input 'read at inbox.py:3' -o new inbox.py")
      == CommandResult { stdout }
    expect read_file("new/inbox.py") == inbox.replace("row[1]", "row[2]")
  })
}

test "a shared reading helper is a table for each place that calls it" {
  with_tool(() => {
    write_file(
      "inbox.py",
      """
        import csv, sys
        def load(path):
            return list(csv.reader(open(path)))
        for path in sys.argv[1:]:
            if "acme" in path:
                print([row[1] for row in load(path)])
            else:
                print([row[2] for row in load(path)])

        """,
    )

    expect run_command("{headers} inbox.py") == refusal("""
      {several}
        sys.argv[1:] at inbox.py:4 (read at inbox.py:3, from load(path) at inbox.py:6)
        sys.argv[1:] at inbox.py:4 (read at inbox.py:3, from load(path) at inbox.py:8)
      """)
  })
}

test "a folder's entries that are read in one place are one table" {
  with_tool(() => {
    write_file(
      "months.py",
      """
        import csv, glob
        for path in glob.glob("acme/*.csv"):
            for row in csv.reader(open(path)):
                print(row[1], row[-1])

        """,
    )

    stdout = """
      Taken as the client's file:
        glob.glob("acme/*.csv") at months.py:2

      Rewritten:
        months.py:4: row[1] -> row[2] ("name")
        months.py:4: row[-1] -> row[-2] ("net")

      2 rewritten, 0 to look at

      """

    expect run_command("{headers} months.py") == CommandResult { stdout }
  })
}

test "a dataclass that opens its path is one table" {
  with_tool(() => {
    write_file(
      "export.py",
      """
        import csv, sys
        from dataclasses import dataclass
        @dataclass
        class Export:
            path: str
            def rows(self):
                with open(self.path) as f:
                    yield from csv.reader(f)
        for row in Export(sys.argv[1]).rows():
            print(row[2])

        """,
    )

    stdout = """
      Taken as the client's file:
        self.path at export.py:7

      Rewritten:
        export.py:10: row[2] -> row[3] ("net")

      1 rewritten, 0 to look at

      """

    expect run_command("{wider} export.py") == CommandResult { stdout }
  })
}

test "--row names a variable that holds rows" {
  with_tool(() => {
    write_file("hook.py", "def on_row(cells): return cells[0]")
    expect run_command("--old a,b --new b,a --row cells -o new hook.py").exit_code == 0
    expect read_file("new/hook.py") == "def on_row(cells): return cells[1]"
  })
}

test "a run that finds no table says so" {
  with_tool(() => {
    write_file(
      "net.py",
      """
        import re
        for line in open("acme.csv"):
            print(re.match(r"[^,]*,[^,]*,([^,]*)", line).group(1))

        """,
    )

    stdout = """
      Needs attention:
        net.py:1: no rows were found in this script. If a variable holds them, name it with --row

      0 rewritten, 1 to look at

      """

    expect run_command("{wider} net.py") == CommandResult { exit_code: 1, stdout }
  })
}
