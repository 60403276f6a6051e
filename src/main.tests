// These tests run the real main on a simulated machine. This file has those of the command line,
// saving and exit codes, and the helpers that the main_*.tests files share.
import server/scenarios { CommandResult, read_file, run_command, write_file }

with scenarios

// Two changes of layout. Each gains a column after the first, and another at the end.
pub const headers = "--old date,name,net --new date,branch,name,net,currency"
pub const wider = "--old date,name,net,vat --new date,branch,name,net,vat,currency"

const intake = "import csv, sys\nfor row in csv.reader(sys.stdin):\n    print(row[1], row[-1])\n"

const tax = """
  import sys
  for line in open(sys.argv[1]):
      row = line.strip().split(";")
      print(row[1])

  """

pub fn with_tool(scene: fn()) {
  scenarios.run(main, autostart: false, files: [("jobs/intake.py", intake)], scene)
}

pub fn refusal(message: Str) -> CommandResult {
  CommandResult { exit_code: 2, stderr: "renumber: {message}\n" }
}

test "the edited script is saved, and the original is kept" {
  with_tool(() => {
    result = run_command("--old a,b,c --new a,x,b,c,y --out new jobs/intake.py")
    expect result.exit_code == 0 and result.stderr == ""
    expect result.stdout == """
      Taken as the client's file:
        sys.stdin

      Rewritten:
        intake.py:3: row[1] -> row[2] ("b")
        intake.py:3: row[-1] -> row[-2] ("c")

      2 rewritten, 0 to look at

      """

    expect read_file("new/intake.py") == intake.replace("row[1], row[-1]", "row[2], row[-2]")
    expect read_file("jobs/intake.py") == intake
  })
}

test "a use that needs attention gives exit code 1" {
  with_tool(() => {
    result = run_command("--old a,b,c --new a,c jobs/intake.py")
    expect result.exit_code == 1
    expect result.stdout.contains("Needs attention:\n  intake.py:3: row[1]: uses \"b\"")
  })
}

test "identical headers give a copy" {
  with_tool(() => {
    expect run_command("--old a,a --new a,a -o new jobs/intake.py")
      == CommandResult { stdout: "0 rewritten, 0 to look at\n" }
    expect read_file("new/intake.py") == intake
  })
}

test "headers that only differ in spaces are identical, so the scripts aren't looked at" {
  with_tool(() => {
    write_file(
      "post.py",
      """
        import csv
        for row in csv.reader(open("acme.csv")):
            print(row[2])
            print(eval('row[3]'))

        """,
    )

    stdout = "0 rewritten, 0 to look at\n"
    expect run_command("--old date,name,net,vat --new 'date, name, net, vat' post.py")
      == CommandResult { stdout }
  })
}

test "an original is never overwritten" {
  with_tool(() => {
    expect run_command("--old a,b --new b,a -o {each("jobs", "./jobs/")} jobs/intake.py")
      == refusal("--out would overwrite jobs/intake.py")
    expect read_file("jobs/intake.py") == intake
  })
}

test "--out is refused if it's the folder of a script that would be edited" {
  with_tool(() => {
    write_file(
      "jobs/post.py",
      """
        import csv
        for row in csv.reader(open("acme.csv")):
            print(row[2])

        """,
    )

    expect run_command("{wider} --out jobs jobs/post.py")
      == refusal("--out would overwrite jobs/post.py")
  })
}

test "bad input is refused before anything is written" {
  with_tool(() => {
    write_file("intake.py", "")
    write_file("rates.py", "import csv\ncsv.reader(open('rates.csv'))")
    start = "-o new jobs/intake.py --old a,b"
    expect run_command("{start} --new ''") == refusal("--new: it names no column")
    expect run_command("{start} --new b,a x.py") == refusal("\"x.py\": no such file or folder")
    expect run_command("{start} --new b,a intake.py")
      == refusal("two scripts are named intake.py, so give them in separate runs")
    expect run_command("{start} --new b,a rates.py").stderr
      .ends_with("below\n  sys.stdin\n  'rates.csv'\n")
    expect run_command("{start} --new b,a --input acme")
      == refusal("--input acme matches no table that the scripts read\n  sys.stdin")
    expect read_file("new/intake.py") is none
  })
}

test "a folder that can't be written gives exit code 3" {
  with_tool(() => {
    write_file("new", "a file")
    expect run_command("--old a,b --new b,a -o new jobs/intake.py").exit_code == 3
  })
}

test "a header with two kinds of separator is refused, and nothing is saved" {
  with_tool(() => {
    write_file("tax.py", tax)
    (option, before) = each(("--old", "Net, EUR;Tax, EUR"), ("--new", "Net;Tax"))
    expect run_command("--old '{before}' --new 'Net, EUR;Fee, EUR;Tax, EUR' -o new tax.py")
      == refusal(
        "{option}: it has more than one kind of separator. Put quotes around the names that hold one"
      )
    expect read_file("new/tax.py") is none
  })
}

test "a name in quotes may hold another separator" {
  with_tool(() => {
    write_file("tax.py", tax)
    stdout = """
      Taken as the client's file:
        sys.argv[1]

      Rewritten:
        tax.py:4: row[1] -> row[2] ("Tax, EUR")

      1 rewritten, 0 to look at

      """

    quoted = `--old '"Net, EUR";"Tax, EUR"' --new '"Net, EUR";"Fee, EUR";"Tax, EUR"'`
    expect run_command("{quoted} tax.py") == CommandResult { stdout }
  })
}
