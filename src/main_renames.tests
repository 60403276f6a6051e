// Runs the real main with --rename.
import server/scenarios { CommandResult, read_file, run_command, write_file }
import ./main { refusal, with_tool }

with scenarios

const on_post = "post.py --old date,name,net,vat"

// The body goes in a loop over the rows, from line 6.
fn write_post(body: Str) {
  opening =
    "import csv\n\nreader = csv.reader(open(\"acme.csv\"))\nnext(reader)\nfor row in reader:\n"
  write_file("post.py", opening + body.lines().map(line => "    {line}\n").join(""))
}

test "--rename follows a column, and lists it by its old name" {
  with_tool(() => {
    write_post("print(row[0], row[1], row[2])")
    stdout = """
      Taken as the client's file:
        "acme.csv"

      Rewritten:
        post.py:6: row[1] -> row[2] ("name")
        post.py:6: row[2] -> row[3] ("net")

      2 rewritten, 0 to look at

      """

    expect run_command("{on_post} --new date,branch,customer,net,vat --rename name=customer")
      == CommandResult { stdout }
  })
}

test "--rename can be repeated, and is followed from the end and in a slice" {
  with_tool(() => {
    write_post("print(row[-1], row[-3])\nprint(row[1:])")
    stdout = """
      Taken as the client's file:
        "acme.csv"

      Rewritten:
        post.py:6: row[-1] -> row[-3] ("vat")
        post.py:6: row[-3] -> row[-4] ("name")
        post.py:7: row[1:] -> row[1:2] + row[3:4] + row[2:3] ("name", "net", "vat")

      3 rewritten, 0 to look at

      """

    expect run_command(
      "{on_post} --new 'date,customer,VAT amount,net,currency' --rename ' vat = VAT amount ' --rename name=customer"
    ) == CommandResult { stdout }
  })
}

test "a new name may hold an =, and an unpacking follows it" {
  with_tool(() => {
    write_post("day, who, amount, tax = row\nprint(day, who, amount, tax)")
    stdout = """
      Taken as the client's file:
        "acme.csv"

      Rewritten:
        post.py:6: day, who, amount, tax -> day, _, who, amount, tax ("date", "name", "net", "vat")

      1 rewritten, 0 to look at

      """

    expect run_command(
      "{on_post} --new date,branch,name,net=gross-vat,vat --rename net=net=gross-vat"
    ) == CommandResult { stdout }
  })
}

test "a column that --rename doesn't name is still a removed one" {
  with_tool(() => {
    write_post("print(row[1])\nprint(row[2])")
    stdout = """
      Taken as the client's file:
        "acme.csv"

      Rewritten:
        post.py:6: row[1] -> row[2] ("name")

      Needs attention:
        post.py:7: row[2]: uses "net", which the new file doesn't have

      1 rewritten, 1 to look at

      """

    expect run_command("{on_post} --new id,date,customer,amount,vat --rename name=customer")
      == CommandResult { exit_code: 1, stdout }
  })
}

test "uses of the header are reported after --rename, as is the old name in another case" {
  with_tool(() => {
    write_file(
      "post.py",
      """
        import csv
        reader = csv.reader(open("acme.csv"))
        header = next(reader)
        print(header[2])
        for row in reader:
            if row[1].upper() == "NAME":
                continue
            print("\{name}".format(**dict(zip(header, row))))

        """,
    )

    stdout = """
      Taken as the client's file:
        "acme.csv"

      Rewritten:
        post.py:4: header[2] -> header[3] ("net")
        post.py:6: row[1] -> row[2] ("name")
        post.py:8: header -> header[0:1] + header[2:5] ("date", "name", "net", "vat")
        post.py:8: row -> row[0:1] + row[2:5] ("date", "name", "net", "vat")

      Needs attention:
        post.py:6: "NAME": names a column that the new file doesn't have
        post.py:8: header: uses the header, which renames "name"

      4 rewritten, 2 to look at

      """

    expect run_command(
      "--old date,name,net,vat --new date,branch,customer,net,vat --rename name=customer --whole-rows post.py"
    ) == CommandResult { exit_code: 1, stdout }
  })
}

test "a while loop that takes rows by next counts as taking the header" {
  with_tool(() => {
    write_file(
      "post.py",
      """
        import csv
        reader = csv.reader(open("acme.csv"))
        next(reader)
        while row := next(reader, None):
            print(row[1], row[2])

        """,
    )

    stdout = """
      Taken as the client's file:
        "acme.csv"

      Rewritten:
        post.py:5: row[1] -> row[2] ("name")
        post.py:5: row[2] -> row[3] ("net")

      Needs attention:
        post.py:5: row[1]: uses the header, which renames "name"

      2 rewritten, 1 to look at

      """

    expect run_command(
      "--old date,name,net,vat --new date,branch,customer,net,vat --rename name=customer post.py"
    ) == CommandResult { exit_code: 1, stdout }
  })
}

test "a bad --rename is refused, and nothing is saved" {
  with_tool(() => {
    write_post("print(row[1])")
    start = "{on_post} -o new --new"
    expect run_command("{start} date,branch,customer,net,vat --rename Name=customer")
      == refusal(`--rename: "Name=customer": "Name" isn't in the old header exactly once`)
    expect run_command("{start} date,branch,net,vat --rename name=net")
      == refusal(`--rename: "name=net": "net" was already in the old header`)
    expect run_command("{start} date,customer,vat --rename name=customer --rename net=customer")
      == refusal(`--rename: "net=customer": two columns are renamed to "customer"`)
    expect run_command("{start} date,branch,customer,net,vat --rename name")
      == refusal(`--rename: "name": it has no =. Write it as OLD=NEW`)
    expect run_command("{start} date,name,net,vat --rename name=name")
      == refusal(`--rename: "name=name": "name" is still in the new header`)
    expect read_file("new/post.py") is none
  })
}
