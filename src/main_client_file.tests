// Runs the real main on scripts that open the client's file again, hand its path over or replace
// it.
import server/scenarios { CommandResult, run_command, write_file }
import ./main { headers, wider, with_tool }
import ./test_helpers { unfollowed }

with scenarios

test "a control total from a second opening of the same argument is reported" {
  with_tool(() => {
    write_file(
      "total.py",
      """
        import csv, sys
        lines = open(sys.argv[1]).readlines()[1:]
        print(sum(float(line.rsplit(",", 1)[1]) for line in lines))
        for row in csv.reader(open(sys.argv[1])):
            print(row[1])

        """,
    )

    stdout = """
      Taken as the client's file:
        sys.argv[1]

      Rewritten:
        total.py:5: row[1] -> row[2] ("name")

      Needs attention:
        total.py:3: line.rsplit(",", 1): {unfollowed}

      1 rewritten, 1 to look at

      """

    expect run_command("{headers} total.py") == CommandResult { exit_code: 1, stdout }
  })
}

test "a check of the header is reported, whichever quotes its path has" {
  with_tool(() => {
    write_file(
      "check.py",
      """
        import csv, sys
        print(open("banner.txt").readline())
        if open('acme.csv').readline().strip() != "date,name,net":
            sys.exit("unexpected header")
        for row in csv.reader(open("acme.csv")):
            print(row[2])

        """,
    )

    stdout = """
      Taken as the client's file:
        "acme.csv"

      Rewritten:
        check.py:6: row[2] -> row[3] ("net")

      Needs attention:
        check.py:3: open('acme.csv').readline().strip() != "date,name,net": {unfollowed}

      1 rewritten, 1 to look at

      """

    expect run_command("{headers} check.py") == CommandResult { exit_code: 1, stdout }
  })
}

test "a split with a limit is reported, where the path is in the same words" {
  with_tool(() => {
    write_file(
      "names.py",
      """
        import argparse, csv
        parser = argparse.ArgumentParser()
        parser.add_argument("export")
        args = parser.parse_args()
        for line in open(args.export):
            date, name, rest = line.split(",", 2)
            print(name)
        for row in csv.reader(open(args.export)):
            print(row[2])

        """,
    )

    stdout = """
      Taken as the client's file:
        args.export at names.py:8

      Rewritten:
        names.py:9: row[2] -> row[3] ("net")

      Needs attention:
        names.py:6: line.split(",", 2): {unfollowed}

      1 rewritten, 1 to look at

      """

    expect run_command("{headers} names.py") == CommandResult { exit_code: 1, stdout }
  })
}

test "a call that gives the client's path to a library or a program is reported" {
  with_tool(() => {
    write_file(
      "post.py",
      """
        import csv, shutil, subprocess, sys
        import legacy
        print("reading", sys.argv[1])
        for row in csv.reader(open(sys.argv[1])):
            print(row[1])
        legacy.post_totals(sys.argv[1], amount_column=2)
        legacy.load_rates("rates.csv")
        subprocess.run(["cut", "-d,", "-f3", sys.argv[1]])
        shutil.move(sys.argv[1], "done")

        """,
    )

    stdout = """
      Taken as the client's file:
        sys.argv[1]

      Rewritten:
        post.py:5: row[1] -> row[2] ("name")

      Needs attention:
        post.py:6: legacy.post_totals(sys.argv[1], amount_column=2): {unfollowed}
        post.py:8: subprocess.run(["cut", "-d,", "-f3", sys.argv[1]]): {unfollowed}

      1 rewritten, 2 to look at

      """

    expect run_command("{wider} post.py") == CommandResult { exit_code: 1, stdout }
  })
}

test "a command that's built from the client's path is reported, and logging isn't" {
  with_tool(() => {
    write_file(
      "shell.py",
      """
        import csv, logging, os, subprocess
        path = "acme.csv"
        rates = \{r[0]: r[1] for r in csv.reader(open("rates.csv"))}
        for row in csv.reader(open(path)):
            print(row[2])
        logging.getLogger("intake").info("read %s", path)
        os.system(f"cut -d, -f3 \{path}")
        subprocess.run(["sort", "rates.csv"])

        """,
    )

    stdout = """
      Taken as the client's file:
        "acme.csv"

      Rewritten:
        shell.py:5: row[2] -> row[3] ("net")

      Needs attention:
        shell.py:7: os.system(f"cut -d, -f3 \{path}"): {unfollowed}

      1 rewritten, 1 to look at

      """

    expect run_command("{wider} --input acme.csv shell.py")
      == CommandResult { exit_code: 1, stdout }
  })
}

test "a file that's moved onto the client's is reported" {
  with_tool(() => {
    write_file(
      "tidy.py",
      """
        import csv, os
        with open("tidy.tmp", "w") as out:
            for row in csv.reader(open("acme.csv")):
                csv.writer(out).writerow([row[0].strip()] + row[1:])
        os.replace("tidy.tmp", "acme.csv")

        """,
    )

    stdout = """
      Taken as the client's file:
        "acme.csv"

      Rewritten:
        tidy.py:4: row[1:] -> row[2:5] ("name", "net", "vat")

      Needs attention:
        tidy.py:5: os.replace("tidy.tmp", "acme.csv"): uses the client's file or lines in a way that isn't followed

      1 rewritten, 1 to look at

      """

    expect run_command("{wider} tidy.py") == CommandResult { exit_code: 1, stdout }
  })
}

test "a write of the client's whole text is reported, and a copy elsewhere isn't" {
  with_tool(() => {
    write_file(
      "tidy.py",
      """
        import csv, shutil
        from pathlib import Path
        shutil.copy("acme.csv", "backup.csv")
        text = ""
        for row in csv.reader(open("acme.csv")):
            text += ",".join([row[0].strip()] + row[1:]) + "\\n"
        Path("acme.csv").write_text(text)
        Path("copy.csv").write_text(text)

        """,
    )

    stdout = """
      Taken as the client's file:
        "acme.csv"

      Rewritten:
        tidy.py:6: row[1:] -> row[2:5] ("name", "net", "vat")

      Needs attention:
        tidy.py:7: Path("acme.csv").write_text(text): uses the client's file or lines in a way that isn't followed

      1 rewritten, 1 to look at

      """

    expect run_command("{wider} tidy.py") == CommandResult { exit_code: 1, stdout }
  })
}

test "a library's save to the path that --row's rows came from is reported" {
  with_tool(() => {
    write_file(
      "book.py",
      """
        import sheets
        book = sheets.load("acme.xlsx")
        for row in book.rows():
            print(row[2])
            print(row[:2])
        book.save("acme.xlsx")

        """,
    )

    stdout = """
      Taken as the client's file:
        the name row

      Rewritten:
        book.py:4: row[2] -> row[3] ("net")

      Needs attention:
        book.py:5: row[:2]: has to be written another way to reach "date", "name"
        book.py:6: book.save("acme.xlsx"): uses the client's file or lines in a way that isn't followed

      1 rewritten, 2 to look at

      """

    expect run_command("{wider} --row row book.py") == CommandResult { exit_code: 1, stdout }
  })
}
