# Column Number Updater
Import scripts often refer to a file's columns by position, as in `row[2]`. When a client adds, removes or reorders columns, those positions point at the wrong data.

`renumber` mends such Python scripts. You give it the old and the new header line. It rewrites the positions, slices and unpackings so that they reach the same columns as before, and lists the uses that need a person's attention. It never runs your scripts, and never overwrites them.

## Updating a script
Build the program with `stet build`, which needs Python 3.11 or later and a C compiler. That writes tmp/main, and the folder tmp/main.foreign, which has to stay beside it.

In this example, the client has added a branch and a currency.

    $ cat sample/intake.py
    import csv, sys

    def amount(row):
        return float(row[-2])

    for row in csv.reader(sys.stdin):
        if len(row) != 5:
            continue
        date, name, *_ = row
        print(date, name, amount(row), ",".join(row[2:]))

    $ tmp/main --old date,name,memo,net,vat --new date,branch,name,memo,net,vat,currency --out tmp/new sample/intake.py
    Taken as the client's file:
      sys.stdin

    Rewritten:
      intake.py:4: row[-2] -> row[-3] ("net")
      intake.py:9: date, name, *_ -> date, _, name, *_ ("date", "name", "memo", "net", "vat")
      intake.py:10: row[2:] -> row[3:6] ("memo", "net", "vat")

    Needs attention:
      intake.py:7: len(row): was 5, and is now 7

    3 rewritten, 1 to look at

The edited script is now in tmp/new. Before you use it, check that the report names the right file as the client's, deal with each line under "Needs attention", and read the limits below.

Give the program your scripts together with the helper modules that they import, since a helper is edited to suit the callers that it can see. It follows rows from `csv.reader` or a split line, through slices, joins, collections, functions, classes and imports. A constant such as `NET = 3` is rewritten where it's defined.

| Option | Meaning |
|-|-|
| `--old LINE`, `--new LINE` | These are the header lines, separated by commas, semicolons, tabs or bars. Put quotes around a name that holds another of those, as in `'"Net, EUR";"Tax, EUR"'`. |
| `--out FOLDER` | The scripts are saved here, under their own file names. Without it, only the report is printed. |
| `--input TEXT` | If the scripts read several tables, the program lists them and stops. Give part of the client's line in that list, and the other tables are left alone. |
| `--row NAME` | This variable or parameter holds rows from a source that isn't followed, such as a spreadsheet library. |
| `--rename OLD=NEW` | The column that was called OLD is now called NEW. |
| `--whole-rows` | Rows that are used whole get their old columns, and checks of their length are rewritten. |

You can repeat `--input`, `--row` and `--rename`. The exit code is 0 if nothing needs attention, 1 if something does, 2 for bad input, and 3 if the output couldn't be written. NOTES.md has the detailed rules.

## Renamed columns
A column with a new name counts as one removed and one added, so its uses are reported. If you add `--rename net=amount`, it's followed as if it had only moved, and the report lists it by its old name. Each name has to be in its own header exactly once, and not in the other.

Names in your scripts aren't changed. So a string such as `"net"` is reported, and so is a use of the header row that reads the renamed cell.

## Whole rows
A use of a whole row or its length is normally only reported. With `--whole-rows`, a use that only reads the row is given slices that hold the old columns, in their old order.

    $ cat sample/post.py
    import collections, csv, sys

    Entry = collections.namedtuple("Entry", "date name net vat")
    out = csv.writer(sys.stdout)
    rows = list(csv.reader(open("acme.csv")))
    for row in rows:
        if len(row) == 4:
            print(Entry(*row).name, row[2])
    out.writerows(rows)

    $ tmp/main --old date,name,net,vat --new date,branch,name,net,vat,currency --whole-rows sample/post.py
    Taken as the client's file:
      "acme.csv"

    Rewritten:
      post.py:7: 4 -> 6 (the row's length)
      post.py:8: row -> (row[0:1] + row[2:5]) ("date", "name", "net", "vat")
      post.py:8: row[2] -> row[3] ("net")
      post.py:9: rows -> (r[0:1] + r[2:5] for r in rows) ("date", "name", "net", "vat")

    4 rewritten, 0 to look at

**Whatever the scripts write, print or put in a database keeps the old layout, so the new columns don't reach it.**

## Limits
Each of these can give a wrong result with nothing reported, so check them by hand.

### Which file is the client's
- A lone table is taken as the client's, even if it's only a lookup table. If the report names the wrong one, run it again with `--row NAME --input "the name NAME"`, where NAME holds the client's rows.
- All the files that one place reads are taken to have one layout, as in a loop over clients. `sys.argv[1]` is one file in every script, so leave other clients' scripts out of the run.
- Two files of one name are taken for one, even with a change of folder between them.
- A path that's spelled another way, such as `"./acme.csv"` for `"acme.csv"`, or passed on indirectly, as by `os.environ`, isn't recognized. What's done with that path isn't reported, and **rows that are written to it may lose the new columns.**
- A copy of the client's file counts as another file, so its positions can go stale.
- A loop over more than 16 computed paths, such as `folder / "acme.csv"`, misses those after the 16th.
- If one table's line in the list begins another's, as `s.py:3` does `s.py:30`, `--input` chooses both. Add the closing parenthesis if the line has one.

### Lines and headers
- Every line is taken to have the header's columns. So uses of title and total lines are rewritten like any row's, and so is a guard for a blank line, such as `if not row[0]`, which may then fail.
- A separator that's worked out at run time, as by `csv.Sniffer`, is taken to be right.
- A `replace` or `removesuffix` that mentions a newline is taken to remove the line's ending, even if it doesn't, as with `replace("\r\n", "")`.
- Text that's trimmed from an end of the line, as by `rstrip("%\n")`, stays on its column if another column is now at that end.
- A `seek` past the header isn't reported. Nor are raw uses of the file through `open` under another name, as after `opener = open`.
- After `--rename`, a loop over all the rows sees the new name in the header row, even if it picks that row out by a test such as `if number == 0`.

### Code that isn't followed
- A `--row` row is missed if it's copied, as in `row = list(rows[-1])`, or built by a comprehension. If an earlier loop appended to it, `row[-1]` is wrongly rewritten.
- A position that a descriptor holds is missed. If a name in a class's body hides the module's, the module's number may be edited in its place.
- Imports are matched by file name, so `birch.cols` is taken for any cols.py in the run.
- Code outside your scripts is taken not to rearrange a row. The call is reported, but the row's other uses are still rewritten.

## What's proved
The proofs cover what's done with a use of a row once it has been found and its row's columns are known. **Finding the uses, and what each row holds, is only tested,** so exit code 0 doesn't prove that a script is right.

- A rewritten index reaches a column of the same name as before, counted from the same end. An index of a whole row is moved if each header has its column's name once, unless another use needs its number as it is. One that can't be moved is left and reported.
- A slice or an unpacking is either written in a form that passed the checks below, or left and reported. A starred target's columns are worked out as Python gives them, and may include new ones.
- A use of a removed column is left and reported, if it's an index, a slice with known bounds, or an unpacking's target that the script uses.
- With `--whole-rows`, a row only gets slices that passed the checks below, and none if it holds a removed column. A length check is only edited if all of its numbers were the old number of columns, and each becomes the new number.
- An edited script has every edit that its uses ask for, and every other byte is kept. A number or a helper gets no edit if a use was found to need it as it is.
- Identical headers leave the scripts unchanged, byte for byte.
- Renames are accepted exactly if they meet the rule above, with no name empty or used twice. A renamed column is followed to the one that you named, and no other is taken as renamed.
- A header is only accepted if it has at most one kind of separator outside its quotes.
- If the tables that were found have different lines in the list, only those that `--input` matches or `--row` names are chosen, and without `--input` the program stops. Rows only get the new layout if their reader reads a chosen table and no other that was found.
- Every use that's found to need attention is in the report and gives exit code 1, unless the output can't be written. If the headers differ and nothing is reported, some table was taken as the client's.
- Without `--out`, no script is saved. With it, each path is first checked not to be one of your scripts, though a link that's made after that check isn't covered.

Some rules are checked on every run, and the program stops before it saves anything if one fails. Slices have to give the same columns in the same order, and each plain target of an unpacking has to get the column that it had. A script's edits mustn't overlap, and the edited script has to compile.

## What's only tested
Everything else is only tested. That includes reading the options and headers, finding rows and telling tables apart, which positions a Python slice covers, which uses only read a whole row, finding all else that needs attention, and the report's wording.

`stet test` runs the examples in src. With `--scripts`, it also runs large inputs, and has Python run about 1,800 small programs and several thousand generated scripts before and after they're edited, to compare the columns that they read.
